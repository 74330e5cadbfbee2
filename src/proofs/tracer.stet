// Lemmas that the two kinds of curve meet the inker's requirements.

part of tracer

proof fn rest_can_be_inked(readings: [Reading], ticks: [Int]) {
  require is_resting_on_first(readings), every reading in readings { reading.is_in_range() }
  require ticks.size == readings.size - 1, every tick in ticks { tick == 0 }

  spec start = Position.nearest(readings[0].point)

  claim can_ink(start, Shape {}, readings[1..], ticks, true)
}

proof fn fit_can_be_inked(
  fit: Fit,
  points: [Point],
  readings: [Reading],
  ticks: [Int],
  is_last: Bool,
) {
  require fit.covers(points, ticks), points.size <= readings.size
  require every i, point in points { identical(point, readings[i].point) }
  require every reading in readings { reading.is_in_range() }

  spec start = Position.nearest(readings[0].point)
  spec end = Position.nearest(readings[fit.end].point)

  claim can_ink(start, fit.shape, readings[1..fit.end + 1], ticks, is_last)
  claim start.moved(fit.shape.chord) == end

  prove start.moved(fit.shape.chord) == end
  prove is_within_tolerance(readings[fit.end].point - end.point())
}
