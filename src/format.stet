// The bytes of a drawing. They're a series of packets, each padded with zeros to a whole byte: a
// header, and then for each stroke a start and one or more pieces. Any number of edits may follow a
// stroke. No packet depends on a later one. A drawing with no strokes has no bytes.
//
// In this table, G(k) is a Golomb code of order k, and Z(k) is the same after zigzag (bits.stet).
//
//   Header   4 bytes    "PEN" and the version, 1
//            3 × 64     the tolerances of position, pressure and time, as F64s
//
//   Start    Z(7) × 2   x and y, from the previous stroke's start, or from 0
//            Z(4)       pressure
//            Z(7)       time, from the previous stroke's start, or from 0
//
//   Piece    1 bit      whether it's the stroke's last
//            1 bit      whether it's a cubic, and not a line
//            1 bit      for a cubic, whether it's smooth: it keeps the previous piece's heading
//            5 bits     one less than the width of each of the shape's numbers, after zigzag:
//                         the chord's x and y
//                         for a cubic, the end handle's x and y
//                         for a cubic, the start handle's x and y, or its longer side if it's smooth
//            G(1)       how many ramps of pressure follow, each a run in G(6) and a rise in Z(4)
//            G(1)       how many ramps of time follow, each a run in G(6) and a rise in G(4)
//
//   Edit     Z(7)       2^30 + 1 to erase a stroke, or minus that to restore it. No start has this x
//            G(7)       the stroke's number
//
// A tap is a start, and a line of no length. A ramp may end in an earlier piece than the one that
// carries it, but not in a later one. codes.stet has the same table for the proofs.

part codes

import ./bits { Order, Reader, Signed, Unreadable, Width, Writer, unzigzag, zigzag }
import ./bits { field, flag_code, golomb_code }
import ./geometry { Distance, HandleLength, Handles, Offset, Position, Shape }
import ./track { Level, Ramp, Rise, Run }
import ./units { Tolerance, Tolerances, max_coordinate }

const magic: [u8; 4] = ['P', 'E', 'N', 1]

// The most ramps of each kind in a piece. It limits how much a decoder has to buffer.
pub const max_ramps = 256

// The most ticks in a stroke. A decoder counts them in a Size.
pub const max_stroke_ticks = 1 << 56

// It's one more than the longest jump, so a decoder from before there were edits refuses it.
const edit_mark = 2 * max_coordinate + 1

const jump_order = 7
const count_order = 1
const run_order = 6
const level_order = 4

pub data Start { position: Position = Position {}, pressure: Level = 0, time: Level = 0 }

pub data Piece {
  shape: Shape = Shape {},
  pressure: List<Ramp> = [],
  time: List<Ramp> = [],
  is_last: Bool = false,
}

// Erases a stroke, or restores it.
pub data Edit { stroke: StrokeNumber, is_erased: Bool }

// A Golomb code holds no more, and nor does a list.
pub type StrokeNumber = Int where 0 <= it < 1 << 48

// What can come while the pen is up.
pub type StartOrEdit = start(Start) | change(Edit)

pub fn write_header(edit writer: Writer, tolerances: Tolerances) {
  claim writer.bits() == (old writer).bits() + header_code(tolerances)

  for byte in magic { writer.put(byte, 8) }
  write_tolerance(edit writer, tolerances.position)
  write_tolerance(edit writer, tolerances.pressure)
  write_tolerance(edit writer, tolerances.time)
}

pub fn read_header(edit reader: Reader) -> Tolerances fails Unreadable {
  claim if succeeds { reader.is_beyond(old reader) }
  claim every tolerances: Tolerances {
    code = header_code(tolerances)
    if (old reader).sees(code) {
      if succeeds {
        identical(result, tolerances) and reader.has_passed(code, old reader)
      } else {
        fails :truncated and (old reader).lacks(code)
      }
    }
  }

  for i, byte in magic {
    invariant reader.bytes == (old reader).bytes
    invariant reader.position() == (old reader).position() + 8 * i

    if reader.get(8) != byte { fail :invalid }
  }

  position = read_tolerance(edit reader)
  pressure = read_tolerance(edit reader)
  Tolerances { position, pressure, time: read_tolerance(edit reader) }
}

fn write_tolerance(edit writer: Writer, tolerance: Tolerance) {
  claim writer.bits() == (old writer).bits() + tolerance_code(tolerance)

  writer.put(u32.wrap(tolerance.bits()), 32)
  writer.put(Int(tolerance.bits() >> 32), 32)
}

fn read_tolerance(edit reader: Reader) -> Tolerance fails Unreadable {
  claim if succeeds { reader.is_beyond(old reader) }
  claim every tolerance: Tolerance {
    code = tolerance_code(tolerance)
    if (old reader).sees(code) {
      if succeeds {
        identical(result, tolerance) and reader.has_passed(code, old reader)
      } else {
        fails :truncated and (old reader).lacks(code)
      }
    }
  }

  low = u64(reader.get(32))
  high = u64(reader.get(32))
  prove every tolerance: Tolerance {
    if low == u32.wrap(tolerance.bits()) and high == tolerance.bits() >> 32 {
      identical(F64.from_bits(low | (high << 32)), tolerance)
    }
  }

  Tolerance.of(F64.from_bits(low | (high << 32))) else fail :invalid
}

pub fn write_start(edit writer: Writer, start: Start, previous: Start) {
  claim writer.bits() == (old writer).bits() + start_code(start, previous)

  jump = previous.position.offset_to(start.position)
  writer.put_golomb(zigzag(jump.x), jump_order)
  writer.put_golomb(zigzag(jump.y), jump_order)
  writer.put_golomb(zigzag(start.pressure), level_order)
  writer.put_golomb(zigzag(start.time - previous.time), jump_order)
}

pub fn write_edit(edit writer: Writer, change: Edit) {
  claim writer.bits() == (old writer).bits() + edit_code(change)

  writer.put_golomb(zigzag(if change.is_erased { edit_mark } else { -edit_mark }), jump_order)
  writer.put_golomb(change.stroke, jump_order)
}

pub fn read_start_or_edit(edit reader: Reader, previous: Start) -> StartOrEdit fails Unreadable {
  claim if succeeds { reader.is_beyond(old reader) }
  claim every start: Start {
    code = start_code(start, previous)
    if (old reader).sees(code) {
      if succeeds {
        result == :start(start) and reader.has_passed(code, old reader)
      } else {
        fails :truncated and (old reader).lacks(code)
      }
    }
  }

  claim every change: Edit {
    code = edit_code(change)
    if (old reader).sees(code) {
      if succeeds {
        result == :change(change) and reader.has_passed(code, old reader)
      } else {
        fails :truncated and (old reader).lacks(code)
      }
    }
  }

  x = read_signed(edit reader, jump_order)
  if x.abs() == edit_mark {
    stroke = StrokeNumber.of(reader.get_golomb(jump_order)) else fail :invalid
    return :change(Edit { stroke, is_erased: x > 0 })
  }

  y = read_signed(edit reader, jump_order)
  jump = Offset.of(x, y) else fail :invalid
  position = previous.position.moved(jump) else fail :invalid
  pressure = Level.of(read_signed(edit reader, level_order)) else fail :invalid
  time = Level.of(previous.time + read_signed(edit reader, jump_order)) else fail :invalid
  :start(Start { position, pressure, time })
}

// The heading is that of the previous piece's shape, or zero for a stroke's first piece.
pub fn write_piece(edit writer: Writer, piece: Piece, heading: Offset) {
  proved require piece.can_be_written()

  claim never panics
  claim writer.bits() == (old writer).bits() + piece_code(piece, heading)

  writer.put_flag(piece.is_last)
  write_shape(edit writer, piece.shape, heading)
  write_ramps(edit writer, piece.pressure, can_fall: true)
  write_ramps(edit writer, piece.time, can_fall: false)
}

// Reads into a piece that the caller can reuse, to save allocating its lists.
pub fn read_piece(edit reader: Reader, edit piece: Piece, heading: Offset) fails Unreadable {
  claim if succeeds { reader.is_beyond(old reader) }
  claim every written: Piece {
    code = piece_code(written, heading)
    if written.can_be_written() and (old reader).sees(code) {
      if succeeds {
        piece == written and reader.has_passed(code, old reader)
      } else {
        fails :truncated and (old reader).lacks(code)
      }
    }
  }

  piece.is_last = reader.get_flag()
  piece.shape = read_shape(edit reader, heading)
  read_ramps(edit reader, edit piece.pressure, can_fall: true)
  read_ramps(edit reader, edit piece.time, can_fall: false)
}

fn write_shape(edit writer: Writer, shape: Shape, heading: Offset) {
  claim writer.bits() == (old writer).bits() + shape_code(shape, heading)

  chord = shape.chord
  writer.put_flag(shape.handles is not none)
  Handles { start, end } = shape.handles else return write_numbers(edit writer, [chord.x, chord.y])
  is_smooth = heading.resized(start.longer_side()) == start
  writer.put_flag(is_smooth)
  if is_smooth {
    write_numbers(edit writer, [chord.x, chord.y, end.x, end.y, start.longer_side()])
  } else {
    write_numbers(edit writer, [chord.x, chord.y, end.x, end.y, start.x, start.y])
  }
}

fn read_shape(edit reader: Reader, heading: Offset) -> Shape fails Unreadable {
  claim if succeeds { reader.is_beyond(old reader) }
  claim every shape: Shape {
    code = shape_code(shape, heading)
    if (old reader).sees(code) {
      if succeeds {
        result == shape and reader.has_passed(code, old reader)
      } else {
        fails :truncated and (old reader).lacks(code)
      }
    }
  }

  is_cubic = reader.get_flag()
  is_smooth = is_cubic and reader.get_flag()
  width = reader.get(5) + 1
  chord = read_offset(edit reader, width)
  if not is_cubic { return Shape { chord } }

  end = read_offset(edit reader, width)
  start = if is_smooth {
    length = HandleLength.of(unzigzag(reader.get(width))) else fail :invalid
    heading.resized(length) else fail :invalid
  } else {
    read_offset(edit reader, width)
  }

  Shape { chord, handles: Handles { start, end } }
}

fn write_numbers(edit writer: Writer, numbers: [Distance]) {
  claim writer.bits() == (old writer).bits() + numbers_code(numbers)

  width = width_of(numbers)
  writer.put(width - 1, 5)
  for i, number in numbers {
    invariant writer.bits()
      == (old writer).bits()
        + field(width - 1, 5)
        + numbers[..i].flat_map(done => field(zigzag(done), width))

    writer.put(zigzag(number), width)
  }
}

fn width_of(numbers: [Distance]) -> Width {
  claim never panics
  claim 1 <= result <= 32 and every number in numbers { zigzag(number) >> result == 0 }

  var width = 1
  for number in numbers { width = max(width, zigzag(number).bit_width()) }
  width
}

fn read_offset(edit reader: Reader, width: Width) -> Offset fails Unreadable {
  claim every offset: Offset {
    code = offset_code(offset, width)
    if zigzag(offset.x) >> width == 0
        and zigzag(offset.y) >> width == 0
        and (old reader).sees(code) {
      if succeeds {
        result == offset and reader.has_passed(code, old reader)
      } else {
        fails :truncated and (old reader).lacks(code)
      }
    }
  }

  x = unzigzag(reader.get(width))
  y = unzigzag(reader.get(width))
  Offset.of(x, y) else fail :invalid
}

fn write_ramps(edit writer: Writer, ramps: [Ramp], can_fall: Bool) {
  proved require can_write(ramps, can_fall)

  claim writer.bits() == (old writer).bits() + ramps_code(ramps, can_fall)

  writer.put_golomb(ramps.size, count_order)
  for i, ramp in ramps {
    invariant writer.bits()
      == (old writer).bits()
        + golomb_code(ramps.size, count_order)
        + ramps[..i].flat_map(done => ramp_code(done, can_fall))

    writer.put_golomb(ramp.run, run_order)
    writer.put_golomb(if can_fall { zigzag(ramp.rise) } else { ramp.rise }, level_order)
  }
}

fn read_ramps(edit reader: Reader, edit ramps: List<Ramp>, can_fall: Bool) fails Unreadable {
  claim if succeeds { reader.is_beyond(old reader) }
  claim every written: List<Ramp> {
    code = ramps_code(written, can_fall)
    if can_write(written, can_fall) and (old reader).sees(code) {
      if succeeds {
        ramps == written and reader.has_passed(code, old reader)
      } else {
        fails :truncated and (old reader).lacks(code)
      }
    }
  }

  count = reader.get_golomb(count_order)
  if count > max_ramps { fail :invalid }
  ramps.clear()
  for i in 0..count {
    invariant every written: List<Ramp> {
      if can_write(written, can_fall) and (old reader).sees(ramps_code(written, can_fall)) {
        count == written.size
          and ramps == written[..i]
          and reader.has_passed(
            golomb_code(count, count_order) + ramps.flat_map(ramp => ramp_code(ramp, can_fall)),
            old reader,
          )
      }
    }

    ramps.push(read_ramp(edit reader, can_fall))
  }
}

fn read_ramp(edit reader: Reader, can_fall: Bool) -> Ramp fails Unreadable {
  claim if succeeds { reader.is_beyond(old reader) }
  claim every ramp: Ramp {
    code = ramp_code(ramp, can_fall)
    if (can_fall or ramp.rise >= 0) and (old reader).sees(code) {
      if succeeds {
        result == ramp and reader.has_passed(code, old reader)
      } else {
        fails :truncated and (old reader).lacks(code)
      }
    }
  }

  run = Run.of(reader.get_golomb(run_order)) else fail :invalid
  number = reader.get_golomb(level_order)
  Ramp { run, rise: Rise.of(if can_fall { unzigzag(number) } else { number }) else fail :invalid }
}

fn read_signed(edit reader: Reader, order: Order) -> Signed fails Unreadable {
  unzigzag(reader.get_golomb(order))
}
