// Turns a stroke into short lines on a screen, with as many as the zoom needs.

import vectors { vec2 }

import ./format { max_stroke_ticks }
import ./geometry { Cubic, Shape }
import ./stroke { Segment, Stroke, Track }
import ./track { Knot }
import ./units { Point, Sample, Tolerances, step }

// How many pixels a line may be from the curve that it stands for.
const flatness = 0.1

// Or this share of the view's size or the curve's sag, whichever is less. It only matters once both
// are over a million pixels, and it keeps a curve to thousands of lines.
const flatness_share = 1e-7

// A part of a curve that needs more lines than this is halved, to see if some of it is out of
// sight.
const max_lines = 16

// The way between two stops is halved in whole units, of which it has this many.
const whole_way = 1 << 50

// Over fewer units than this, a curve is as straight as an F64 can tell.
const min_span = whole_way >> 30

// The limit keeps every position on the screen finite.
pub type Zoom = F64 where 0.0 < it <= 1e100

// A screen of width by height pixels. Its corner is at (left, top) in the drawing, and it has zoom
// pixels to each of the drawing's units.
pub data View { width: F64, height: F64, zoom: Zoom = 1.0, left: F64 = 0.0, top: F64 = 0.0 }

// Visits the points to join with straight lines, in order. Their x and y are in the view's pixels,
// and pressure and time vary evenly between them. A dot is visited at least twice, so it's a line
// too. An erased stroke has no points.
//
// It stops where the pen was at the time `until`, and visits nothing if that's before the stroke.
//
// Parts that are more than a screen out of sight get few points, so a deep zoom stays cheap. If the
// ink reaches further than that from its middle, give that many pixels as `ink_reach`, and all
// within that distance of the screen is as exact as on a view that's so much larger. No view makes
// a curve take more than 20,000 points, besides those for its pressure and time.
pub fn View.replay(
  self,
  stroke: Stroke,
  visit: fn(Sample),
  until: F64 = F64.infinity(),
  ink_reach: F64 = 0.0,
) {
  if stroke.is_erased { return }

  var route = Route.new(stroke), tracks = Tracks.new(stroke)
  if tracks.stop.time > until { return }

  frame = Frame.new(self, ink_reach)
  loop {
    decreases route.ahead.size

    curve = frame.project(route.segment, stroke.tolerances)
    if route.start == 0 { visit(curve.sample(tracks.stop)) }
    is_whole = frame.follow(curve, route, edit tracks, until, visit)
    if not is_whole or route.ahead.is_empty() { return }
    route.advance()
  }
}

// A view, with room around it for the ink. Both numbers are in pixels.
type Frame {
  view: View,
  margin: F64,  // How far off the screen a curve is still followed closely.
  size: F64,    // The screen's longer side, with the ink's reach added at each end.
}

// A reach that isn't above zero, or is NaN, counts as none.
fn Frame.new(view: View, ink_reach: F64) -> Frame {
  side = max(view.width, view.height)
  if ink_reach > 0.0 {
    Frame { view, margin: max(side, ink_reach), size: side + 2.0 * ink_reach }
  } else {
    Frame { view, margin: max(side, 0.0), size: side }
  }
}

// Visits the points of the route's current curve after its start, from one stop to the next.
// Returns false if the time `until` cuts it short.
fn Frame.follow(
  self,
  curve: Projected,
  route: Route,
  edit tracks: Tracks,
  until: F64,
  visit: fn(Sample),
) -> Bool {
  var from = Stop { ..tracks.stop, t: 0.0 }
  loop {
    decreases tracks.pressure.ahead.size + tracks.time.ahead.size

    tracks.advance(route.start, route.end)
    if tracks.stop.time > until {
      @flatten(curve, from, from.cut_at(until, tracks.stop), visit)
      return false
    }

    @flatten(curve, from, tracks.stop, visit)
    if tracks.have_passed(route.end) { return true }
    from = tracks.stop
  }
}

// Visits points along a curve, after one stop and up to the next.
fn Frame.flatten(self, curve: Projected, from: Stop, to: Stop, visit: fn(Sample)) {
  var done = 0, span = whole_way
  while done < whole_way {
    decreases (whole_way - done, span)

    next = min(done + span, whole_way)
    span = next - done
    (first, last) = (from.mix(to, share_of_way(done)), from.mix(to, share_of_way(next)))
    sag = curve.sag(first.t, last.t)
    var lines = (sag / curve.flatness).sqrt().ceil().to_int_clamped(1, max_lines + 1)
    if lines > max_lines {
      if span > min_span and @is_near(curve.at(first.t), curve.at(last.t), sag) {
        span /= 2
        continue
      }

      lines = 1
    }

    // A caller may draw each line at one width, so even a straight part has to taper in stages.
    stages = (last.pressure - first.pressure).abs() / curve.pressure_per_line
    lines = stages.ceil().to_int_clamped(lines, max_lines)

    for line in 1..lines { visit(curve.sample(first.mix(last, F64(line) / F64(lines)))) }
    visit(curve.sample(last))
    done = next
    span *= 2
  }
}

fn share_of_way(units: Int) -> F64 { F64(units) / F64(whole_way) }

// Whether a curve that sags by this much from the line between two points might be in the margin,
// or on the screen.
fn Frame.is_near(self, a: Point, b: Point, sag: F64) -> Bool {
  (low, high, near) = (a.min(b), a.max(b), @margin + sag)
  high.x >= -near
    and high.y >= -near
    and low.x <= @view.width + near
    and low.y <= @view.height + near
}

// A point of a curve at which it ends or a track has a knot. Everything varies evenly between two.
type Stop { t: F64, pressure: F64, time: F64 }

Stop is vector

fn Stop.mix(self, other: Stop, share: F64) -> Stop {
  if share == 1.0 { other } else { self + (other - self) * share }
}

// Where the pen was at this time, on its way from here to the next stop.
fn Stop.cut_at(self, time: F64, next: Stop) -> Stop {
  @mix(next, (time - @time) / (next.time - @time))
}

// A curve in steps, with what's needed to put it on the screen. Its flatness is in pixels.
type Projected {
  start: Point,
  cubic: Cubic,
  scale: F64,
  corner: Point,
  zoom: F64,
  flatness: F64,
  pressure_per_line: F64,
}

fn Frame.project(self, segment: Segment, tolerances: Tolerances) -> Projected {
  View { zoom, left, top, .. } = @view
  scale = step(tolerances.position)
  cubic = segment.shape.cubic()
  sag = cubic.sag() * scale * zoom

  // Floats can't tell apart points that are closer than this, so more lines would show no more.
  steps_from_zero = max(segment.start.x.abs(), segment.start.y.abs()) + segment.shape.ticks()
  blur = F64(steps_from_zero) * F64.epsilon() * scale * zoom
  Projected {
    start: segment.start.point(),
    cubic,
    scale,
    corner: vec2(left, top),
    zoom,
    flatness: max(max(flatness, blur), min(@size, sag) * flatness_share),
    pressure_per_line: tolerances.pressure,
  }
}

fn Projected.at(self, t: F64) -> Point { ((@start + @cubic.at(t)) * @scale - @corner) * @zoom }

// How many pixels this part of the curve may be from its chord.
fn Projected.sag(self, from: F64, to: F64) -> F64 {
  @cubic.sag(from, to) * (to - from) * (to - from) * @scale * @zoom
}

fn Projected.sample(self, stop: Stop) -> Sample {
  point = @at(stop.t)
  Sample { x: point.x, y: point.y, pressure: stop.pressure, time: stop.time }
}

// Reads a stroke's curves from start to end. It has the current one, between the places at which
// that starts and ends. `replay` can't add up their ticks itself, since each app's release proves
// its guards again, and fails on one that needs a fact about a sum.
type Route { segment: Segment, start: Size, end: Size, ahead: [Segment] }
  claim @end + @ahead.sum(segment => segment.shape.ticks()) <= max_stroke_ticks

// A dot is read as one curve that never moves.
fn Route.new(stroke: Stroke) -> Route {
  segment = stroke.segments.first() else {
    dot = Segment { start: stroke.last_position, shape: Shape {} }
    return Route { segment: dot, start: 0, end: 0, ahead: stroke.segments }
  }

  Route { segment, start: 0, end: segment.shape.ticks(), ahead: stroke.segments[1..] }
}

fn Route.advance(edit self) {
  require not @ahead.is_empty()

  claim @ahead.size < old @ahead.size

  @segment = @ahead[0]
  @start = @end
  @end += @segment.shape.ticks()
  @ahead = @ahead[1..]
}

// Reads the tracks of pressure and time together. It has the last stop that it made, and its place.
type Tracks { pressure: Cursor, time: Cursor, stop: Stop, place: Size = 0 }

fn Tracks.new(stroke: Stroke) -> Tracks {
  pressure = Cursor.new(stroke.pressure, step(stroke.tolerances.pressure))
  time = Cursor.new(stroke.time, step(stroke.tolerances.time))
  Tracks {
    pressure,
    time,
    stop: Stop { t: 0.0, pressure: pressure.last_value(), time: time.last_value() },
  }
}

// Goes on to the next knot of either track, or to the end of the curve between these two places.
inline fn Tracks.advance(edit self, start: Size, end: Size) {
  @place = min(end, @next_knot())
  t = F64(@place - start) / F64(max(end - start, 1))
  @stop = Stop { t, pressure: @pressure.advance(@place), time: @time.advance(@place) }
}

// Several knots may share a place, so reaching one isn't enough.
inline fn Tracks.have_passed(self, place: Size) -> Bool { @place == place and @next_knot() > place }

inline fn Tracks.next_knot(self) -> Int { min(@pressure.next_place(), @time.next_place()) }

// Reads a track from start to end.
type Cursor { last: Knot, ahead: [Knot], scale: F64 }

fn Cursor.new(track: Track, scale: F64) -> Cursor {
  Cursor { last: Knot { place: 0, level: track.first }, ahead: track.knots, scale }
}

fn Cursor.last_value(self) -> F64 { F64(@last.level) * @scale }
inline fn Cursor.next_place(self) -> Int { @ahead.first()?.place else Int.max_value() }

// Returns the value at a place that's no further than the next knot. It passes at most one knot.
inline fn Cursor.advance(edit self, place: Size) -> F64 {
  next = @ahead.first() else return @last_value()
  if place < next.place {
    share = F64(place - @last.place) / F64(next.place - @last.place)
    return (F64(@last.level) + F64(next.level - @last.level) * share) * @scale
  }

  @last = next
  @ahead = @ahead[1..]
  @last_value()
}
