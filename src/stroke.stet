// A decoded stroke: a chain of curves, with a track of pressure and one of time along it.

import ./format { Piece, Start }
import ./geometry { Position, Shape }
import ./ink { Ink, Path, Profile }
import ./track { Knot, Level, Ramp }
import ./units { Point, Tolerances, step }

// A cubic Bézier curve, in the units of the samples.
pub data Curve { start: Point, first_control: Point, second_control: Point, end: Point }

// A curve as it's stored. It has at least one tick.
pub data Segment { start: Position, shape: Shape }

pub type Stroke {
  internal readonly tolerances: Tolerances,
  internal readonly segments: List<Segment> = [],
  internal readonly pressure: Track,
  internal readonly time: Track,
  internal readonly last_position: Position,
  internal readonly ticks: Size = 0,

  // It's false while more of the stroke has yet to arrive.
  pub readonly is_finished: Bool = false,

  // An erased stroke keeps its curves, so that it can be restored, but its replay has no points.
  pub readonly is_erased: Bool = false,
}
  claim @ticks == @segments.sum(segment => segment.shape.ticks())
  claim @pressure.profile().ends_by(@ticks) and @time.profile().ends_by(@ticks)

  // Each curve ends where the next starts.
  claim every i, segment in @segments {
    segment.start.offset_to(@segments.get(i + 1)?.start else @last_position) == segment.shape.chord
  }

pub Stroke is Equal

// The level at the start of the stroke, and the knots after it.
pub data Track { first: Level, knots: List<Knot> = [] }

internal spec fn Stroke.ink(self) -> Ink {
  Ink {
    tolerances: @tolerances,
    path: Path { segments: @segments, end: @last_position },
    pressure: @pressure.profile(),
    time: @time.profile(),
    is_finished: @is_finished,
  }
}

spec fn Track.profile(self) -> Profile { Profile { knots: Profile.new(@first).knots + @knots } }

// Whether `later` is this stroke, with only more curves and knots after those that it has. Either
// may be erased.
internal spec fn Stroke.is_start_of(self, later: Stroke) -> Bool {
  if @is_finished {
    return identical(later, Stroke { ..self, is_erased: later.is_erased })
  }

  identical(later.tolerances, @tolerances)
    and later.joint(0) == @joint(0)
    and @segments.is_prefix_of(later.segments)
    and @pressure.is_start_of(later.pressure)
    and @time.is_start_of(later.time)
}

spec fn Track.is_start_of(self, later: Track) -> Bool {
  later.first == @first and @knots.is_prefix_of(later.knots)
}

// Where the stroke is after this many of its curves.
spec fn Stroke.joint(self, count: Int) -> Position {
  @segments.get(count)?.start else @last_position
}

// What an app has drawn of a stroke stays where it is. A dot may turn out to start a curve.
pub proof fn curves_never_move(stroke: Stroke, later: Stroke) {
  require stroke.is_start_of(later)

  claim identical(later.curves()[0].start, stroke.curves()[0].start)
  claim if not stroke.is_dot() {
    identical(later.curves()[..stroke.curves().size], stroke.curves()[..])
  }
}

// Returns the stroke's curves in order. Each starts where the one before it ended. A dot is one
// curve whose four points are the same, so that drawing it with round caps shows it.
pub fn Stroke.curves(self) -> List<Curve> {
  claim never panics
  claim terminates
  claim result.size == max(@segments.size, 1)
  claim every i, curve in result {
    segment = @segments.get(i) else Segment { start: @last_position, shape: Shape {} }
    is_to_scale(curve, segment, step(@tolerances.position))
  }

  if @is_dot() {
    return [@curve(Segment { start: @last_position, shape: Shape {} })]
  }

  @segments.map(segment => @curve(segment))
}

pub fn Stroke.is_dot(self) -> Bool {
  claim result == (@ink().path.segments == [])

  @segments.is_empty()
}

// Whether the curve has the segment's four points, in units of which a step is this many.
spec fn is_to_scale(curve: Curve, segment: Segment, scale: F64) -> Bool {
  start = segment.start.point()
  (first, second, end) = segment.shape.control_points()
  identical(curve.start, start * scale)
    and identical(curve.first_control, (start + first) * scale)
    and identical(curve.second_control, (start + second) * scale)
    and identical(curve.end, (start + end) * scale)
}

fn Stroke.curve(self, segment: Segment) -> Curve {
  scale = step(@tolerances.position)
  start = segment.start.point()
  cubic = segment.shape.cubic()
  Curve {
    start: start * scale,
    first_control: (start + cubic.first) * scale,
    second_control: (start + cubic.second) * scale,
    end: (start + cubic.end) * scale,
  }
}

internal fn Stroke.new(start: Start, tolerances: Tolerances) -> Stroke {
  claim identical(result.ink(), Ink.new(start, tolerances)) and not result.is_erased

  Stroke {
    tolerances,
    pressure: Track { first: start.pressure },
    time: Track { first: start.time },
    last_position: start.position,
  }
}

// Returns false, and changes nothing, if the piece would go out of range or has a knot past its
// end.
internal fn Stroke.add_piece(edit self, piece: Piece) -> Bool {
  claim if not result { identical(self, old self) }
  claim if not old @is_finished { (old self).is_start_of(self) }
  claim every next: Ink {
    if (old self).ink().grows_by(piece, next) { result and identical(@ink(), next) }
  }

  end = @last_position.moved(piece.shape.chord) else return false
  ticks = Size.of(@ticks + piece.shape.ticks()) else return false
  (pressure_knots, time_knots) = (@pressure.knots.size, @time.knots.size)
  if not (@pressure.extend(piece.pressure, ticks) and @time.extend(piece.time, ticks)) {
    @pressure.knots.truncate(pressure_knots)
    @time.knots.truncate(time_knots)
    return false
  }

  if ticks > @ticks {
    @segments.push(Segment { start: @last_position, shape: piece.shape })
  }

  @last_position = end
  @ticks = ticks
  @is_finished = piece.is_last
  true
}

internal fn Stroke.set_erased(edit self, is_erased: Bool) { @is_erased = is_erased }

// Stops and returns false at the first knot that's out of range.
fn Track.extend(edit self, ramps: [Ramp], last_place: Size) -> Bool {
  claim (old self).is_start_of(self)
  claim if (old self).profile().ends_by(last_place) { @profile().ends_by(last_place) }
  claim every later: Profile {
    if (old self).profile().climbs(ramps, later) and later.ends_by(last_place) {
      result and @profile() == later
    }
  }

  var knot = @knots.last() else Knot { place: 0, level: @first }
  for i, ramp in ramps {
    invariant knot == @profile().knots[@knots.size]
    invariant (old self).is_start_of(self) and @knots.size == (old @knots).size + i
    invariant every later: Profile {
      if (old self).profile().climbs(ramps, later) { @profile().knots.is_prefix_of(later.knots) }
    }

    if knot.place > last_place - ramp.run { return false }
    level = Level.of(knot.level + ramp.rise) else return false
    knot = Knot { place: knot.place + ramp.run, level }
    @knots.push(knot)
  }

  true
}
