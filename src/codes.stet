// The table at the top of format.stet, as the bits of each packet before its padding. Each writer
// there is proved to write these, and each reader to read them back.

part of format

pub spec fn header_code(tolerances: Tolerances) -> [Bool] {
  opaque

  magic.flat_map(byte => field(byte, 8))
    + tolerance_code(tolerances.position)
    + tolerance_code(tolerances.pressure)
    + tolerance_code(tolerances.time)
}

spec fn tolerance_code(tolerance: Tolerance) -> [Bool] {
  field(u32.wrap(tolerance.bits()), 32) + field(tolerance.bits() >> 32, 32)
}

pub spec fn start_code(start: Start, previous: Start) -> [Bool] {
  opaque

  golomb_code(zigzag(start.position.x - previous.position.x), jump_order)
    + golomb_code(zigzag(start.position.y - previous.position.y), jump_order)
    + golomb_code(zigzag(start.pressure), level_order)
    + golomb_code(zigzag(start.time - previous.time), jump_order)
}

pub spec fn edit_code(change: Edit) -> [Bool] {
  opaque

  golomb_code(zigzag(if change.is_erased { edit_mark } else { -edit_mark }), jump_order)
    + golomb_code(change.stroke, jump_order)
}

pub spec fn piece_code(piece: Piece, heading: Offset) -> [Bool] {
  opaque

  flag_code(piece.is_last)
    + shape_code(piece.shape, heading)
    + ramps_code(piece.pressure, can_fall: true)
    + ramps_code(piece.time, can_fall: false)
}

pub spec fn Piece.can_be_written(self) -> Bool {
  can_write(@pressure, can_fall: true) and can_write(@time, can_fall: false)
}

spec fn can_write(ramps: [Ramp], can_fall: Bool) -> Bool {
  ramps.size <= max_ramps and (can_fall or every ramp in ramps { ramp.rise >= 0 })
}

spec fn shape_code(shape: Shape, heading: Offset) -> [Bool] {
  opaque

  chord = shape.chord
  Handles { start, end } = shape.handles else {
    width = width_of([chord.x, chord.y])
    return flag_code(false) + field(width - 1, 5) + offset_code(chord, width)
  }

  length = start.longer_side()
  is_smooth = heading.resized(length) == start
  width = if is_smooth {
    width_of([chord.x, chord.y, end.x, end.y, length])
  } else {
    width_of([chord.x, chord.y, end.x, end.y, start.x, start.y])
  }

  flag_code(true)
    + flag_code(is_smooth)
    + field(width - 1, 5)
    + offset_code(chord, width)
    + offset_code(end, width)
    + if is_smooth { field(zigzag(length), width) } else { offset_code(start, width) }
}

spec fn numbers_code(numbers: [Distance]) -> [Bool] {
  width = width_of(numbers)
  field(width - 1, 5) + numbers.flat_map(number => field(zigzag(number), width))
}

spec fn offset_code(offset: Offset, width: Int) -> [Bool] {
  field(zigzag(offset.x), width) + field(zigzag(offset.y), width)
}

spec fn ramps_code(ramps: [Ramp], can_fall: Bool) -> [Bool] {
  golomb_code(ramps.size, count_order) + ramps.flat_map(ramp => ramp_code(ramp, can_fall))
}

spec fn ramp_code(ramp: Ramp, can_fall: Bool) -> [Bool] {
  golomb_code(ramp.run, run_order)
    + golomb_code(if can_fall { zigzag(ramp.rise) } else { ramp.rise }, level_order)
}
