type Ramps = List<Ramp> where it.size <= max_ramps

fn packet(write: fn(edit Writer)) -> List<u8> {
  var writer = Writer.new(), bytes = List<u8>()
  write(edit writer)
  writer.align()
  writer.drain(edit bytes)
  bytes
}

fn piece_bytes(piece: Piece, heading: Offset = Offset {}) -> List<u8> {
  packet((edit writer) => write_piece(edit writer, piece, heading))
}

fn piece_from(bytes: [u8], heading: Offset = Offset {}) -> Piece {
  var reader = Reader.new(bytes), piece = Piece {}
  read_piece(edit reader, edit piece, heading)
  piece
}

test "a piece, worked by hand" {
  piece = Piece {
    shape: Shape { chord: Offset { x: 3, y: -1 } },
    time: [Ramp { run: 4, rise: 5 }],
    is_last: true,
  }

  // From the lowest bit: last, a line, width 3, the codes 6 and 1, no pressure, and one ramp of
  // time.
  expect piece_bytes(piece) == [0b0_00010_0_1, 0b1_01_001_11, 0b000100_1_1, 0b0101_1]
}

test "a header reads back" (tolerances: Tolerances) {
  bytes = packet((edit writer) => write_header(edit writer, tolerances))
  var reader = Reader.new(bytes)
  expect bytes.size == 28 and read_header(edit reader) == tolerances
}

test "a start reads back" (start: Start, previous: Start) {
  bytes = packet((edit writer) => write_start(edit writer, start, previous))
  var reader = Reader.new(bytes)
  expect read_start_or_edit(edit reader, previous) == :start(start)
}

test "the longest jump isn't taken for an edit" {
  x: geometry.Coordinate = each(-max_coordinate, max_coordinate)
  (start, previous) = (Start { position: Position { x } }, Start { position: Position { x: -x } })
  bytes = packet((edit writer) => write_start(edit writer, start, previous))
  var reader = Reader.new(bytes)
  expect read_start_or_edit(edit reader, previous) == :start(start)
}

test "an edit reads back" (change: Edit, previous: Start) {
  bytes = packet((edit writer) => write_edit(edit writer, change))
  var reader = Reader.new(bytes)
  expect read_start_or_edit(edit reader, previous) == :change(change)
}

test "a piece reads back, unless it's cut short" (
  shape: Shape,
  ramps: Ramps,
  cut: Size,
  heading: Offset,
) {
  time = ramps.map(ramp => Ramp { ..ramp, rise: ramp.rise.abs() })
  piece = Piece { shape, pressure: ramps, time, is_last: each(false, true) }
  bytes = piece_bytes(piece, heading)
  expect piece_from(bytes, heading) == piece
  for size in [cut % bytes.size, bytes.size - 1] {
    expect piece_from(bytes[..size], heading) fails :truncated
  }
}

test "a smooth curve takes fewer bytes, and can't be read without a heading" {
  heading = Offset { x: 30, y: -10 }
  handles = Handles { start: Offset { x: 300, y: -100 }, end: Offset { x: 50 } }
  piece = Piece { shape: Shape { chord: Offset { x: 500 }, handles } }
  bytes = piece_bytes(piece, heading)
  expect bytes.size < piece_bytes(piece).size
  expect piece_from(bytes, heading) == piece
  expect piece_from(bytes) fails :invalid
}

test "a piece with too many ramps is refused before they arrive" {
  bytes = packet((edit writer) => {
    writer.put_flag(false)
    write_shape(edit writer, Shape {}, Offset {})
    writer.put_golomb(max_ramps + 1, count_order)
  })

  expect piece_from(bytes) fails :invalid
}
