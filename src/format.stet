// The bytes of a drawing. They're a series of packets, each padded with zeros to a whole byte: a
// header, and then for each stroke a start and one or more pieces. No packet depends on a later
// one. A drawing with no strokes has no bytes.
//
// In this table, G(k) is a Golomb code of order k, and Z(k) is the same after zigzag (bits.stet).
//
//   Header   4 bytes    "PEN" and the version, 1
//            3 × 64     the tolerances of position, pressure and time, as F64s
//
//   Start    Z(7) × 2   x and y, from the previous stroke's start, or from 0
//            Z(4)       pressure
//            Z(7)       time, from the previous stroke's start, or from 0
//
//   Piece    1 bit      whether it's the stroke's last
//            1 bit      whether it's a cubic, and not a line
//            1 bit      for a cubic, whether it's smooth: it keeps the previous piece's heading
//            5 bits     one less than the width of each of the shape's numbers, after zigzag:
//                         the chord's x and y
//                         for a cubic, the end handle's x and y
//                         for a cubic, the start handle's x and y, or its longer side if it's smooth
//            G(1)       how many ramps of pressure follow, each a run in G(6) and a rise in Z(4)
//            G(1)       how many ramps of time follow, each a run in G(6) and a rise in G(4)
//
// A tap is a start, and a line of no length. A ramp may end in an earlier piece than the one that
// carries it, but not in a later one.

import ./bits { Order, Reader, Signed, Unreadable, Width, Writer, unzigzag, zigzag }
import ./geometry { HandleLength, Handles, Offset, Position, Shape }
import ./track { Level, Ramp, Rise, Run }
import ./units { Tolerance, Tolerances }

const magic: [u8; 4] = ['P', 'E', 'N', 1]

// The most ramps of each kind in a piece. It limits how much a decoder has to buffer.
pub const max_ramps = 256

const jump_order = 7
const count_order = 1
const run_order = 6
const level_order = 4

pub data Start { position: Position = Position {}, pressure: Level = 0, time: Level = 0 }

pub data Piece {
  shape: Shape = Shape {},
  pressure: List<Ramp> = [],
  time: List<Ramp> = [],
  is_last: Bool = false,
}

pub fn write_header(edit writer: Writer, tolerances: Tolerances) {
  for byte in magic { writer.put(byte, 8) }
  for tolerance in [tolerances.position, tolerances.pressure, tolerances.time] {
    for byte in tolerance.bits().le_bytes() { writer.put(byte, 8) }
  }
}

pub fn read_header(edit reader: Reader) -> Tolerances fails Unreadable {
  for byte in magic {
    if reader.get(8) != byte { fail :invalid }
  }

  position = read_tolerance(edit reader)
  pressure = read_tolerance(edit reader)
  Tolerances { position, pressure, time: read_tolerance(edit reader) }
}

fn read_tolerance(edit reader: Reader) -> Tolerance fails Unreadable {
  low = u64(reader.get(32))
  high = u64(reader.get(32))
  Tolerance.of(F64.from_bits(low | (high << 32))) else fail :invalid
}

pub fn write_start(edit writer: Writer, start: Start, previous: Start) {
  jump = previous.position.offset_to(start.position)
  writer.put_golomb(zigzag(jump.x), jump_order)
  writer.put_golomb(zigzag(jump.y), jump_order)
  writer.put_golomb(zigzag(start.pressure), level_order)
  writer.put_golomb(zigzag(start.time - previous.time), jump_order)
}

pub fn read_start(edit reader: Reader, previous: Start) -> Start fails Unreadable {
  x = read_signed(edit reader, jump_order)
  y = read_signed(edit reader, jump_order)
  jump = Offset.of(x, y) else fail :invalid
  position = previous.position.moved(jump) else fail :invalid
  pressure = Level.of(read_signed(edit reader, level_order)) else fail :invalid
  time = Level.of(previous.time + read_signed(edit reader, jump_order)) else fail :invalid
  Start { position, pressure, time }
}

// The heading is that of the previous piece's shape, or zero for a stroke's first piece.
pub fn write_piece(edit writer: Writer, piece: Piece, heading: Offset) {
  require piece.pressure.size <= max_ramps, piece.time.size <= max_ramps

  writer.put_flag(piece.is_last)
  write_shape(edit writer, piece.shape, heading)
  write_ramps(edit writer, piece.pressure, can_fall: true)
  write_ramps(edit writer, piece.time, can_fall: false)
}

// Reads into a piece that the caller can reuse, to save allocating its lists.
pub fn read_piece(edit reader: Reader, edit piece: Piece, heading: Offset) fails Unreadable {
  piece.is_last = reader.get_flag()
  piece.shape = read_shape(edit reader, heading)
  read_ramps(edit reader, edit piece.pressure, can_fall: true)
  read_ramps(edit reader, edit piece.time, can_fall: false)
}

fn write_shape(edit writer: Writer, shape: Shape, heading: Offset) {
  chord = shape.chord
  writer.put_flag(shape.handles is not none)
  Handles { start, end } = shape.handles else return write_numbers(edit writer, [chord.x, chord.y])
  is_smooth = heading.resized(start.longer_side()) == start
  writer.put_flag(is_smooth)
  if is_smooth {
    write_numbers(edit writer, [chord.x, chord.y, end.x, end.y, start.longer_side()])
  } else {
    write_numbers(edit writer, [chord.x, chord.y, end.x, end.y, start.x, start.y])
  }
}

fn read_shape(edit reader: Reader, heading: Offset) -> Shape fails Unreadable {
  is_cubic = reader.get_flag()
  is_smooth = is_cubic and reader.get_flag()
  width = reader.get(5) + 1
  chord = read_offset(edit reader, width)
  if not is_cubic { return Shape { chord } }

  end = read_offset(edit reader, width)
  start = if is_smooth {
    length = HandleLength.of(unzigzag(reader.get(width))) else fail :invalid
    heading.resized(length) else fail :invalid
  } else {
    read_offset(edit reader, width)
  }

  Shape { chord, handles: Handles { start, end } }
}

fn write_numbers(edit writer: Writer, numbers: [Signed]) {
  var width = 1
  for number in numbers { width = max(width, zigzag(number).bit_width()) }
  writer.put(width - 1, 5)
  for number in numbers { writer.put(zigzag(number), width) }
}

fn read_offset(edit reader: Reader, width: Width) -> Offset fails Unreadable {
  x = unzigzag(reader.get(width))
  y = unzigzag(reader.get(width))
  Offset.of(x, y) else fail :invalid
}

fn write_ramps(edit writer: Writer, ramps: [Ramp], can_fall: Bool) {
  writer.put_golomb(ramps.size, count_order)
  for ramp in ramps {
    writer.put_golomb(ramp.run, run_order)
    writer.put_golomb(if can_fall { zigzag(ramp.rise) } else { ramp.rise }, level_order)
  }
}

fn read_ramps(edit reader: Reader, edit ramps: List<Ramp>, can_fall: Bool) fails Unreadable {
  count = reader.get_golomb(count_order)
  if count > max_ramps { fail :invalid }
  ramps.clear()
  for _ in 0..count {
    run = Run.of(reader.get_golomb(run_order)) else fail :invalid
    code = reader.get_golomb(level_order)
    rise = Rise.of(if can_fall { unzigzag(code) } else { code }) else fail :invalid
    ramps.push(Ramp { run, rise })
  }
}

fn read_signed(edit reader: Reader, order: Order) -> Signed fails Unreadable {
  unzigzag(reader.get_golomb(order))
}
