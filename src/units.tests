test "a step is half of its own tolerance" {
  tolerances = Tolerances { position: 0.5, pressure: 0.25, time: 16.0 }
  expect tolerances.to_steps(Sample { x: 1.0, y: -2.0, pressure: 0.75, time: 20.0 })
    == Reading { point: vec2(4.0, -8.0), pressure: 6.0, time: 2.5 }
}

test "a huge or missing number is out of range, whichever it is" {
  var parts = [0.0; 4]
  parts[each(0..4)] = each(F64.nan(), F64.infinity(), 1e15, -1e15)
  reading = Reading { point: vec2(parts[0], parts[1]), pressure: parts[2], time: parts[3] }
  expect not reading.is_in_range()
}

test "rounding agrees with the standard library's, even on a tie" (eighths: i32) {
  steps = F64(eighths) / 8.0
  expect F64(nearest_step(steps)) == steps.round_half_even()
}
