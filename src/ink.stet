// A stroke as proofs describe it, in steps. Only proofs use this file.

import ./format { Piece, Start, max_stroke_ticks }
import ./geometry { Position, Shape, fits_grid, is_within_tolerance }
import ./stroke { Segment }
import ./track { Knot, Level, Ramp }
import ./units { Point, Reading, Tolerances, steps_per_tolerance }

pub spec data Ink {
  tolerances: Tolerances,
  path: Path,
  pressure: Profile,
  time: Profile,
  is_finished: Bool = false,
}

pub spec data Path { segments: List<Segment> = [], end: Position }

// How a pressure or a time varies along a stroke. The first knot is at the stroke's start.
pub spec data Profile { knots: List<Knot> }

pub spec fn Profile.new(level: Level) -> Profile { Profile { knots: [Knot { place: 0, level }] } }

pub spec fn Path.ticks(self) -> Int { @segments.sum(segment => segment.shape.ticks()) }

pub spec fn Path.extended(self, shape: Shape, end: Position) -> Path {
  segments = if shape.ticks() > 0 {
    @segments + [Segment { start: @end, shape }]
  } else {
    @segments
  }

  Path { segments, end }
}

pub spec fn Ink.new(start: Start, tolerances: Tolerances) -> Ink {
  Ink {
    tolerances,
    path: Path { end: start.position },
    pressure: Profile.new(start.pressure),
    time: Profile.new(start.time),
  }
}

// Whether `next` is this ink with the piece added, and the format allows that.
pub spec fn Ink.grows_by(self, piece: Piece, next: Ink) -> Bool {
  opaque

  ticks = next.path.ticks()
  identical(next.tolerances, @tolerances)
    and @path.end.offset_to(next.path.end) == piece.shape.chord
    and next.path == @path.extended(piece.shape, next.path.end)
    and ticks <= max_stroke_ticks
    and @pressure.climbs(piece.pressure, next.pressure)
    and @time.climbs(piece.time, next.time)
    and next.pressure.ends_by(ticks)
    and next.time.ends_by(ticks)
    and next.is_finished == piece.is_last
}

// Whether `later` has these knots, and then one at the end of each ramp.
pub spec fn Profile.climbs(self, ramps: [Ramp], later: Profile) -> Bool {
  @knots.size > 0
    and later.knots.size == @knots.size + ramps.size
    and @knots.is_prefix_of(later.knots)
    and every i, ramp in ramps {
      (from, to) = (later.knots[@knots.size + i - 1], later.knots[@knots.size + i])
      to.place == from.place + ramp.run and to.level == from.level + ramp.rise
    }
}

pub spec fn Profile.ends_by(self, place: Int) -> Bool {
  every knot in @knots { knot.place <= place }
}

// Whether the level at this place is within the tolerance of the value, and doesn't erase it. It
// stays the same after the last knot.
pub spec fn Profile.passes(self, place: Size, value: F64) -> Bool {
  opaque

  @passes_between_knots(place, value)
    or (@knots.last() is some(last)
      and place >= last.place
      and is_near(F64(last.level), value)
      and not line_erases(last, last, value))
}

pub spec fn Profile.passes_between_knots(self, place: Size, value: F64) -> Bool {
  opaque

  any i in 0..@knots.size {
    (from, to) = (@knots[max(i - 1, 0)], @knots[i])
    line_passes(from, to, place, value) and not line_erases(from, to, value)
  }
}

// Whether a pen that was pressing would leave no ink anywhere between these knots.
pub spec fn line_erases(from: Knot, to: Knot, value: F64) -> Bool {
  value > 0.0 and from.level <= 0 and to.level <= 0
}

// Between two knots at one place, the level goes through all those between theirs.
pub spec fn line_passes(from: Knot, to: Knot, place: Size, value: F64) -> Bool {
  opaque

  if not (from.place <= place <= to.place) { return false }
  if from.place == to.place {
    return value - F64(min(from.level, to.level)) >= -steps_per_tolerance
      and value - F64(max(from.level, to.level)) <= steps_per_tolerance
  }

  share = F64(place - from.place) / F64(to.place - from.place)
  is_near(F64(to.level - from.level) * share, value - F64(from.level))
}

pub spec fn is_near(level: F64, value: F64) -> Bool { (value - level).abs() <= steps_per_tolerance }

// The samples of a stroke, the place on its ink that stands for each, and the numbers of some
// samples at which a curve ends.
pub spec data Trace { readings: List<Reading> = [], places: List<Size> = [], ends: List<Int> = [] }

// The main promise: the ink passes each sample in turn, with the sample's pressure and time.
pub spec fn Ink.follows(self, trace: Trace) -> Bool {
  opaque

  @is_finished
    and trace.places.size == trace.readings.size
    and @path.follows(trace)
    and every i, reading in trace.readings {
      @pressure.passes(trace.places[i], reading.pressure)
        and @time.passes(trace.places[i], reading.time)
    }
}

pub spec fn Path.follows(self, trace: Trace) -> Bool {
  opaque

  claim if result { trace.is_in_order(@ticks()) }

  trace.is_in_order(@ticks())
    and (every i, reading in trace.readings { @passes(trace.places[i], reading.point) })
    and every sample in trace.ends { @ends_at(trace, sample) }
}

// Whether the places run from the start of the ink to its end, and never turn back.
pub spec fn Trace.is_in_order(self, ticks: Int) -> Bool {
  @places.size == @readings.size
    and @places.first() == 0
    and @places.last() is some(last)
    and last == ticks
    and every i in 1..@places.size { @places[i - 1] <= @places[i] }
}

// Whether this place is within the tolerance of the point.
pub spec fn Path.passes(self, place: Int, point: Point) -> Bool {
  opaque

  any count in 0..=@segments.size {
    tick = place - @ticks_before(count)
    way = point - @joint(count).point()
    (tick == 0 and is_within_tolerance(way))
      or (count < @segments.size and @segments[count].shape.passes(tick, way))
  }
}

// Whether a curve starts or ends at this sample, rounded to the grid.
pub spec fn Path.ends_at(self, trace: Trace, sample: Int) -> Bool {
  trace.readings.get(sample) is some(reading)
    and trace.places.get(sample) is some(place)
    and fits_grid(reading.point)
    and @has_joint(place, Position.nearest(reading.point))
}

pub spec fn Path.has_joint(self, place: Int, position: Position) -> Bool {
  opaque

  any count in 0..=@segments.size { @ticks_before(count) == place and @joint(count) == position }
}

// Where the path is after this many of its curves.
pub spec fn Path.joint(self, count: Int) -> Position { @segments.get(count)?.start else @end }

pub spec fn Path.ticks_before(self, count: Int) -> Int {
  require 0 <= count <= @segments.size

  @segments[..count].sum(segment => segment.shape.ticks())
}

const tap_radius = steps_per_tolerance * 63.0 / 64.0

// Whether the ink is a dot, if these samples are a tap.
pub spec fn Ink.is_dot_if_tap(self, readings: [Reading]) -> Bool {
  is_tap = readings.size == 1 or is_resting_on_first(readings)
  @path.segments == [] or not is_tap
}

// Whether the samples all stay near the first, once that's rounded. They do if there's only one.
pub spec fn is_resting_on_first(readings: [Reading]) -> Bool {
  readings.first() is some(first)
    and fits_grid(first.point)
    and every reading in readings { is_resting_at(Position.nearest(first.point), reading.point) }
}

pub spec fn is_resting_at(position: Position, point: Point) -> Bool {
  opaque

  claim if result { is_within_tolerance(point - position.point()) }

  (point - position.point()).length_squared() <= tap_radius * tap_radius
}
