// Finds a rounded curve for as long a run of samples as it can.
//
// The solver proposes curves, and `accepts` decides. It measures a curve after rounding, just as
// it will be decoded, so the tolerance doesn't depend on the solver.

import vectors { vec2 }

import ./geometry { Cubic, Handles, Offset, Position, Shape, fits_grid }
import ./solver { Directions, Solver, max_samples }
import ./units { Point, allowed_error }

const max_rounds = 6

// Over fewer steps than this, the first guess is taken if it fits. The solver would mostly be
// making up for the rounding of the ends, with a hook that the next curve can't follow.
const short_path = 64.0

// Between two samples, a curve may bulge by the tolerance, or by this share of their distance.
const max_bulge = 0.25

// A shorter heading says more about the grid than about where the pen was going.
const min_heading = 3

// The tangent of the largest angle at which a straight line may join a smooth stretch.
const max_line_kink = 0.05

// How far to look on each side of a sample to tell the pen's direction there.
const direction_reach = 6.0

const no_direction = vec2(0.0, 0.0)

// A curve, and the index of the sample at which it ends.
pub data Fit { shape: Shape, end: End }
pub type End = Int where 0 < it < max_samples

// Whether the curve leads from the start to its last point, once that's rounded, and passes each of
// those between at its tick. There's a tick for each point after the first.
pub spec fn Fit.covers(self, start: Position, points: [Point], ticks: [Int]) -> Bool {
  if not (0 < @end < points.size and fits_grid(points[@end])) { return false }

  @shape.chord == start.offset_to(Position.nearest(points[@end]))
    and ticks.size == @end
    and ticks[@end - 1] == @shape.ticks()
    and are_in_order(ticks, @shape.ticks())
    and every i in 1..@end { @shape.passes(ticks[i - 1], points[i] - start.point()) }
}

pub spec fn are_in_order(ticks: [Int], last: Int) -> Bool {
  every i, tick in ticks {
    0 <= tick <= last and every j in 0..i { ticks[j] <= tick }
  }
}

pub type Fitter {
  solver: Solver = Solver.new(),
  trial_ticks: List<Int> = [],

  // The tick of the last curve found that stands for each of its samples, after the first.
  pub readonly ticks: List<Int> = [],
}

// A run of samples to cover with one curve. The heading is zero unless the curve has to keep it.
type Span { points: [Point], origin: Point, chord: Offset, heading: Offset, directions: Directions }
  where 2 <= points.size <= max_samples

spec fn Span.is_covered(self, shape: Shape, ticks: [Int]) -> Bool {
  shape.chord == @chord
    and ticks.size == @points.size - 1
    and ticks.last() == shape.ticks()
    and are_in_order(ticks, shape.ticks())
    and every i, tick in ticks { shape.passes(tick, @points[i + 1] - @origin) }
}

pub fn Fitter.new() -> Fitter { Fitter {} }

// Returns a curve from the start, which stands for the first point, to a later point, rounded to
// the grid. It carries on in the direction of the heading if it can. A heading of zero leaves it
// free.
pub fn Fitter.next_curve(edit self, start: Position, points: [Point], heading: Offset) -> Fit {
  require 2 <= points.size <= max_samples

  proved require every point in points { fits_grid(point) }

  claim never panics
  claim terminates
  claim 0 < result.end < points.size
  claim result.covers(start, points, @ticks)

  if heading.longer_side() >= min_heading and @longest(start, points, heading) is some(fit) {
    return fit
  }

  @longest(start, points, Offset {}) else @first_line(start, points)
}

// A straight line joins any two neighbors, so there's always a curve.
fn Fitter.first_line(edit self, start: Position, points: [Point]) -> Fit {
  require points.size >= 2

  proved require fits_grid(points[1])

  shape = Shape { chord: start.offset_to(Position.nearest(points[1])) }
  @ticks = [shape.ticks()]
  Fit { shape, end: 1 }
}

// Tries all the points, and then searches by halves. It stops when little is left to gain.
fn Fitter.longest(edit self, start: Position, points: [Point], heading: Offset) -> Fit? {
  require 2 <= points.size <= max_samples

  proved require every point in points { fits_grid(point) }

  claim if result is some(fit) { fit.covers(start, points, @ticks) }

  var best: Fit? = none, reached = 0, missed = points.size, end = points.size - 1
  while missed - reached > 1 + reached / 8 {
    invariant if missed - reached > 1 { reached < end < missed }

    // A failed try only writes to trial_ticks, so `ticks` stays that of the best curve.
    invariant if best is some(fit) { fit.covers(start, points, @ticks) }
    decreases missed - reached

    span = Span {
      points: points[..end + 1],
      origin: start.point(),
      chord: start.offset_to(Position.nearest(points[end])),
      heading,
      directions: Directions { start: unit(heading.point()), end: direction_at(points, end) },
    }

    if (@try_line(span) else @try_cubic(span)) is some(shape) {
      swap(edit @ticks, edit @trial_ticks)
      best = Fit { shape, end }
      reached = end
    } else {
      missed = end
    }

    end = (reached + missed) / 2
  }

  best
}

fn Fitter.try_line(edit self, span: Span) -> Shape? {
  claim if result is some(shape) { span.is_covered(shape, @trial_ticks) }

  chord = span.chord.point()
  if not is_along(chord, span.directions.start) { return none }
  if span.points.size > 2 and not is_along(chord, span.directions.end) { return none }

  line = Shape { chord: span.chord }
  axis = chord / max(chord.length_squared(), 1.0)
  fits = accepts(span, line, edit @trial_ticks, i => (span.points[i] - span.origin).dot(axis))
  if fits { line } else { none }
}

fn Fitter.try_cubic(edit self, span: Span) -> Shape? {
  claim if result is some(shape) { span.is_covered(shape, @trial_ticks) }

  @solver.load(span.points, span.origin)
  path_length = span.rough_length()
  var cubic = first_guess(span, path_length)
  var last_error = F64.infinity()
  for round in 0..max_rounds {
    system = @solver.measure(cubic)
    error = system.worst_error
    may_take = round > 0 or path_length < short_path
    if may_take and error <= allowed_error and rounded(cubic, span) is some(shape) {
      if accepts(span, shape, edit @trial_ticks, i => @solver.parameter(i)) { return shape }
    }

    // Give up unless two more rounds as good as the last would be enough.
    progress = error / last_error
    if round > 1 and error * progress * progress > allowed_error { return none }
    last_error = error
    cubic = system.improve(cubic, span.directions)
  }

  none
}

// Whether the curve passes each sample in turn, within the tolerance, and doesn't swing wide
// between them. It lists the tick at which it passes each. `parameter` only suggests where to look.
inline fn accepts(
  span: Span,
  shape: Shape,
  edit ticks: List<Int>,
  parameter: fn(Int) -> F64,
) -> Bool {
  claim if result and shape.chord == span.chord { span.is_covered(shape, ticks) }

  cubic = shape.cubic()
  sag = cubic.sag()
  last_tick = shape.ticks()
  per_tick = 1.0 / F64(max(last_tick, 1))
  var previous = 0
  ticks.clear()
  for i in 1..span.points.size {
    invariant ticks.size == i - 1 and previous == (ticks.last() else 0)
    invariant if i == span.points.size { previous == last_tick }
    invariant 0 <= previous <= last_tick and are_in_order(ticks, last_tick)

    tick = if i == span.points.size - 1 {
      last_tick
    } else {
      (parameter(i) * F64(last_tick) + 0.5).to_int_clamped(previous, last_tick)
    }

    miss = (span.points[i] - span.origin) - cubic.at(F64(tick) / F64(max(last_tick, 1)))
    if not (miss.length_squared() <= allowed_error * allowed_error) { return false }
    prove shape.passes(tick, span.points[i] - span.origin)

    advance = F64(tick - previous) * per_tick
    bulge = sag * advance * advance
    gap = span.points[i] - span.points[i - 1]
    if bulge > allowed_error and bulge > max_bulge * gap.length_squared().sqrt() { return false }
    ticks.push(tick)
    previous = tick
  }

  true
}

// It's measured in four straight parts, so that a tremor doesn't add to it.
fn Span.rough_length(self) -> F64 {
  last = @points.size - 1
  var length = 0.0
  for part in 0..4 {
    length += (@points[last * (part + 1) / 4] - @points[last * part / 4]).length_squared().sqrt()
  }

  length
}

fn first_guess(span: Span, path_length: F64) -> Cubic {
  Span { points, directions, .. } = span
  last = points.size - 1
  inset = max(last / 4, 1)
  leaving = given_or(directions.start, points[inset] - points[0])
  arriving = given_or(directions.end, points[last] - points[last - inset])
  end = span.chord.point()
  handle = path_length / 3.0
  Cubic { first: leaving * handle, second: end - arriving * handle, end }
}

// Returns none if a handle is out of range, or points against its direction.
fn rounded(cubic: Cubic, span: Span) -> Shape? {
  var start = try Offset.nearest(cubic.first)
  end = try Offset.nearest(cubic.end - cubic.second)
  if end.point().dot(span.directions.end) < 0.0 { return none }
  if not span.heading.is_zero() {
    if start.point().dot(span.directions.start) <= 0.0 { return none }
    start = try span.heading.resized(start.longer_side())
  }

  Shape { chord: span.chord, handles: Handles { start, end } }
}

// The last point has no direction, since it may be a corner.
fn direction_at(points: [Point], at: Int) -> Point {
  require 0 < at < points.size

  if at == points.size - 1 { return no_direction }
  var before = at - 1, after = at + 1
  while before > 0 and is_within_reach(points[before] - points[at]) { before -= 1 }
  while after < points.size - 1 and is_within_reach(points[after] - points[at]) { after += 1 }
  unit(unit(points[at] - points[before]) + unit(points[after] - points[at]))
}

fn is_within_reach(way: Point) -> Bool { way.length_squared() < direction_reach * direction_reach }

// Any chord is along no_direction.
fn is_along(chord: Point, direction: Point) -> Bool {
  chord.cross(direction).abs() <= max_line_kink * chord.dot(direction)
}

fn given_or(direction: Point, way: Point) -> Point {
  if direction == no_direction { unit(way) } else { direction }
}

fn unit(way: Point) -> Point {
  length = way.length_squared().sqrt()
  if length > 0.0 { way * (1.0 / length) } else { no_direction }
}
