const origin = vec2(0.0, 0.0)
const wave = Cubic { first: vec2(30.0, 60.0), second: vec2(80.0, -20.0), end: vec2(120.0, 10.0) }

// Starts from a straight line, and returns the cubic after six rounds, with its worst error.
fn solve_wave(count: Size, directions: Directions) -> (Cubic, F64) {
  var solver = Solver.new()
  solver.load(List.filled(max_samples, vec2(9.0, 9.0)), origin)  // This has to be forgotten.
  solver.load(List.filled_by(count, i => wave.at(F64(i) / F64(count - 1))), origin)

  var cubic = Cubic { first: wave.end / 3.0, second: wave.end / 1.5, end: wave.end }
  for _ in 0..6 { cubic = solver.measure(cubic).improve(cubic, directions) }
  (cubic, solver.measure(cubic).worst_error)
}

test "it finds the cubic that the samples came from, however they fill the rows" {
  (_, error) = solve_wave(each(7, 8, 9, 50, max_samples), Directions { start: origin, end: origin })
  expect error < 0.5
}

test "a start direction is kept, even against the samples" {
  direction = vec2(0.6, 0.8)
  (cubic, _) = solve_wave(50, Directions { start: direction, end: origin })
  expect cubic.first.cross(direction).abs() < 0.1 and cubic.first.dot(direction) > 10.0
}
