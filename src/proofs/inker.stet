// Lemmas about a path that grows by a curve.

part of inker

spec fn places_of(ticks: [Int], start: Int) -> [Size] {
  opaque

  claim result.size == ticks.size
  claim every i, tick in ticks { result[i] == (Size.of(start + tick) else 0) }

  ticks.map(tick => Size.of(start + tick) else 0)
}

spec fn extended(trace: Trace, readings: [Reading], places: [Size], has_end: Bool) -> Trace {
  ends = if has_end { trace.ends + [trace.readings.size + readings.size - 1] } else { trace.ends }
  Trace { readings: trace.readings + readings, places: trace.places + places, ends }
}

proof fn path_starts(reading: Reading) {
  require reading.is_in_range()

  spec path = Path { end: Position.nearest(reading.point) }

  claim path.follows(Trace { readings: [reading], places: [0], ends: [0] })

  path_has_end(path)
}

proof fn path_has_end(path: Path) {
  claim path.has_joint(path.ticks(), path.end)
  claim every point: Point {
    if is_within_tolerance(point - path.end.point()) { path.passes(path.ticks(), point) }
  }

  prove path.ticks_before(path.segments.size) == path.ticks()
}

proof fn path_keeps_points(path: Path, shape: Shape, end: Position, place: Int, point: Point) {
  require path.end.offset_to(end) == shape.chord

  claim if path.passes(place, point) { path.extended(shape, end).passes(place, point) }

  spec next = path.extended(shape, end)
  prove every count in 0..=path.segments.size {
    next.ticks_before(count) == path.ticks_before(count) and next.joint(count) == path.joint(count)
  }
}

proof fn path_keeps_joints(path: Path, shape: Shape, end: Position, place: Int, joint: Position) {
  require path.end.offset_to(end) == shape.chord

  claim if path.has_joint(place, joint) { path.extended(shape, end).has_joint(place, joint) }
}

proof fn path_has_curve(path: Path, shape: Shape, end: Position, tick: Int, point: Point) {
  require path.end.offset_to(end) == shape.chord

  claim if shape.passes(tick, point - path.end.point()) {
    path.extended(shape, end).passes(path.ticks() + tick, point)
  }

  spec next = path.extended(shape, end)
  prove next.ticks_before(path.segments.size) == path.ticks()
  prove next.joint(path.segments.size) == path.end
  if shape.ticks() == 0 {
    still_curve_is_its_start(shape, tick, point - path.end.point())
  }
}

proof fn still_curve_is_its_start(shape: Shape, tick: Int, point: Point) {
  require shape.ticks() == 0

  claim if shape.passes(tick, point) { tick == 0 and is_within_tolerance(point) }
}

proof fn path_follows_more(
  path: Path,
  trace: Trace,
  shape: Shape,
  readings: [Reading],
  ticks: [Int],
) {
  spec end = path.end.moved(shape.chord) else path.end
  spec next = path.extended(shape, end)
  spec longer = extended(trace, readings, places_of(ticks, path.ticks()), is_end_of(end, readings))

  require path.follows(trace), can_ink(path.end, shape, readings, ticks)
  require path.ticks() + shape.ticks() <= max_stroke_ticks

  claim next.follows(longer) and next.ticks() == path.ticks() + shape.ticks()

  prove next.ticks() == path.ticks() + shape.ticks()
  path_has_end(next)
  prove every i, reading in trace.readings { next.passes(trace.places[i], reading.point) } by {
    path_keeps_points(path, shape, end, trace.places[i], reading.point)
  }

  prove every i, reading in readings { next.passes(path.ticks() + ticks[i], reading.point) } by {
    path_has_curve(path, shape, end, ticks[i], reading.point)
  }

  prove every sample in trace.ends { next.ends_at(longer, sample) } by {
    path_keeps_joints(
      path,
      shape,
      end,
      trace.places[sample],
      Position.nearest(trace.readings[sample].point),
    )
  }
}
