// Lemmas that the two kinds of curve meet the inker's requirements.

part of tracer

proof fn rest_can_be_inked(start: Position, readings: [Reading], ticks: [Int]) {
  require every reading in readings {
    reading.is_in_range() and is_resting_at(start, reading.point)
  }

  require ticks.size == readings.size - 1, every tick in ticks { tick == 0 }

  claim can_ink(start, Shape {}, readings[1..], ticks)
}

proof fn fit_can_be_inked(
  fit: Fit,
  start: Position,
  points: [Point],
  readings: [Reading],
  ticks: [Int],
) {
  require fit.covers(start, points, ticks), points.size <= readings.size
  require every i, point in points { identical(point, readings[i].point) }
  require every reading in readings { reading.is_in_range() }

  spec end = Position.nearest(readings[fit.end].point)

  claim can_ink(start, fit.shape, readings[1..fit.end + 1], ticks)
  claim start.moved(fit.shape.chord) == end

  prove is_within_tolerance(readings[fit.end].point - end.point())
}
