const arch = Shape {
  chord: Offset { x: 8 },
  handles: Handles { start: Offset { y: 4 }, end: Offset { y: -4 } },
}

test "an arch, worked by hand" {
  expect arch.cubic().at(0.5) == vec2(4.0, 3.0)
  expect arch.ticks() == 16
  expect arch.heading() == Offset { y: -4 }
}

test "a line is travelled at a steady speed" {
  line = Shape { chord: Offset { x: 12, y: -24 } }
  expect line.cubic().at(0.25) == vec2(3.0, -6.0)
  expect line.ticks() == 36
}

test "rounding refuses what the grid can't hold" {
  expect Offset.nearest(vec2(1.4, -2.6)) == Offset { x: 1, y: -3 }
  expect Offset.nearest(vec2(0.0, each(F64.nan(), 2e9))) is none
  expect Position { x: max_coordinate }.moved(Offset { x: 1 }) is none
}

test "resizing keeps a direction to within half a step" (offset: Offset, length: HandleLength) {
  expect (offset.resized(length) is none) == offset.is_zero()
  resized = offset.resized(length) else return
  expect resized.longer_side() == length
  expect 2 * (resized.x * offset.y - resized.y * offset.x).abs() <= offset.longer_side()
}

test "no part of a curve sags more than its bound" (shape: Shape, from: u8, to: u8) {
  cubic = shape.cubic()
  (a, b) = (F64(from) / 255.0, F64(to) / 255.0)
  sag = (cubic.at((a + b) / 2.0) - (cubic.at(a) + cubic.at(b)) / 2.0).length()
  expect sag <= cubic.sag() * (b - a) * (b - a) + 1e-5
  expect sag <= cubic.sag(a, b) * (b - a) * (b - a) + 1e-5
}
