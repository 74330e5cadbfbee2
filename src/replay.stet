// Turns a stroke into short lines on a screen, with as many as the zoom needs.

import vectors { vec2 }

import ./format { max_stroke_ticks }
import ./geometry { Cubic, Shape }
import ./stroke { Segment, Stroke, Track }
import ./track { Knot }
import ./units { Point, Sample, Tolerances, step }

// How many pixels a line may be from the curve that it stands for.
const flatness = 0.1

// Or this share of the view's size or the curve's sag, whichever is less. It only matters once both
// are over a million pixels, and it keeps a curve to thousands of lines.
const flatness_share = 1e-7

// A part of a curve that needs more lines than this is halved, to see if some of it is out of
// sight.
const max_lines = 16

// The way between two stops is halved in whole units, of which it has this many.
const whole_way = 1 << 50

// Over fewer units than this, a curve is as straight as an F64 can tell.
const min_span = whole_way >> 30

// The limit keeps every position on the screen finite.
pub type Zoom = F64 where 0.0 < it <= 1e100

// A screen of width by height pixels. Its corner is at (left, top) in the drawing, and it has zoom
// pixels to each of the drawing's units.
pub data View { width: F64, height: F64, zoom: Zoom = 1.0, left: F64 = 0.0, top: F64 = 0.0 }

// Visits the points to join with straight lines, in order. Their x and y are in the view's pixels,
// and pressure and time vary evenly between them. A dot is visited at least twice, so it's a line
// too. An erased stroke has no points.
//
// It stops where the pen was at the time `until`, and visits nothing if that's before the stroke.
//
// Parts that are more than a screen out of sight get few points, so a deep zoom stays cheap. If the
// ink reaches further than that from its middle, give that many pixels as `ink_reach`, and all
// within that distance of the screen is as exact as on a view that's so much larger. No view makes
// a curve take more than 20,000 points, besides those for its pressure and time.
pub fn View.replay(
  self,
  stroke: Stroke,
  visit: fn(Sample),
  until: F64 = F64.infinity(),
  ink_reach: F64 = 0.0,
) {
  if stroke.is_erased { return }

  var pressure = Cursor.new(stroke.pressure, step(stroke.tolerances.pressure))
  var time = Cursor.new(stroke.time, step(stroke.tolerances.time))
  var from = Stop { t: 0.0, pressure: pressure.last_value(), time: time.last_value() }
  if from.time > until { return }

  dot = [Segment { start: stroke.last_position, shape: Shape {} }]
  segments = if stroke.is_dot() { dot[..] } else { stroke.segments[..] }
  var route = Route { ahead: segments }
  while not route.ahead.is_empty() {
    decreases route.ahead.size

    (start, segment, end) = route.advance()
    curve = @project(segment, stroke.tolerances, ink_reach)
    if start == 0 { visit(curve.sample(from)) }
    from = Stop { ..from, t: 0.0 }
    loop {
      decreases pressure.ahead.size + time.ahead.size

      place = min(end, min(pressure.next_place(), time.next_place()))
      t = F64(place - start) / F64(max(end - start, 1))
      to = Stop { t, pressure: pressure.advance(place), time: time.advance(place) }
      if to.time > until {
        return @flatten(
          curve,
          from,
          from.mix(to, (until - from.time) / (to.time - from.time)),
          visit,
        )
      }

      @flatten(curve, from, to, visit)
      from = to
      if place == end and min(pressure.next_place(), time.next_place()) > end { break }
    }
  }
}

// Visits points along a curve, after one stop and up to the next.
fn View.flatten(self, curve: Projected, from: Stop, to: Stop, visit: fn(Sample)) {
  var done = 0, span = whole_way
  while done < whole_way {
    decreases (whole_way - done, span)

    next = min(done + span, whole_way)
    span = next - done
    (first, last) = (from.mix(to, share_of_way(done)), from.mix(to, share_of_way(next)))
    sag = curve.sag(first.t, last.t)
    var lines = (sag / curve.flatness).sqrt().ceil().to_int_clamped(1, max_lines + 1)
    if lines > max_lines {
      if span > min_span and @is_near(curve.at(first.t), curve.at(last.t), curve.margin + sag) {
        span /= 2
        continue
      }

      lines = 1
    }

    // A caller may draw each line at one width, so even a straight part has to taper in stages.
    stages = (last.pressure - first.pressure).abs() / curve.pressure_per_line
    lines = stages.ceil().to_int_clamped(lines, max_lines)

    for line in 1..lines { visit(curve.sample(first.mix(last, F64(line) / F64(lines)))) }
    visit(curve.sample(last))
    done = next
    span *= 2
  }
}

fn share_of_way(units: Int) -> F64 { F64(units) / F64(whole_way) }

// Whether the line between two points might come within this many pixels of the screen.
fn View.is_near(self, a: Point, b: Point, margin: F64) -> Bool {
  (low, high) = (a.min(b), a.max(b))
  high.x >= -margin and high.y >= -margin and low.x <= @width + margin and low.y <= @height + margin
}

// A point of a curve at which it ends or a track has a knot. Everything varies evenly between two.
type Stop { t: F64, pressure: F64, time: F64 }

Stop is vector

fn Stop.mix(self, other: Stop, share: F64) -> Stop {
  if share == 1.0 { other } else { self + (other - self) * share }
}

// A curve in steps, with what's needed to put it on the screen. Its flatness is in pixels.
type Projected {
  start: Point,
  cubic: Cubic,
  scale: F64,
  corner: Point,
  zoom: F64,
  flatness: F64,
  margin: F64,  // How many pixels off the screen it's still followed closely, for wide ink.
  pressure_per_line: F64,
}

fn View.project(self, segment: Segment, tolerances: Tolerances, ink_reach: F64) -> Projected {
  size = max(@width, @height)
  border = if ink_reach > 0.0 { ink_reach } else { 0.0 }  // NaN counts as none too.
  scale = step(tolerances.position)
  cubic = segment.shape.cubic()
  sag = cubic.sag() * scale * @zoom

  // Floats can't tell apart points that are closer than this, so more lines would show no more.
  reach = max(segment.start.x.abs(), segment.start.y.abs()) + segment.shape.ticks()
  blur = F64(reach) * F64.epsilon() * scale * @zoom
  Projected {
    start: segment.start.point(),
    cubic,
    scale,
    corner: vec2(@left, @top),
    zoom: @zoom,
    flatness: max(max(flatness, blur), min(size + 2.0 * border, sag) * flatness_share),
    margin: max(size, border),
    pressure_per_line: tolerances.pressure,
  }
}

fn Projected.at(self, t: F64) -> Point { ((@start + @cubic.at(t)) * @scale - @corner) * @zoom }

// How many pixels this part of the curve may be from its chord.
fn Projected.sag(self, from: F64, to: F64) -> F64 {
  @cubic.sag(from, to) * (to - from) * (to - from) * @scale * @zoom
}

fn Projected.sample(self, stop: Stop) -> Sample {
  point = @at(stop.t)
  Sample { x: point.x, y: point.y, pressure: stop.pressure, time: stop.time }
}

// Reads a stroke's curves from start to end. `replay` can't add up their ticks itself, since each
// app's release proves its guards again, and fails on one that needs a fact about a sum.
type Route { place: Size = 0, ahead: [Segment] }
  claim @place + @ahead.sum(segment => segment.shape.ticks()) <= max_stroke_ticks

// Returns the next curve, between the places at which it starts and ends.
fn Route.advance(edit self) -> (Size, Segment, Size) {
  require not @ahead.is_empty()

  claim @ahead.size < old @ahead.size

  (start, segment) = (@place, @ahead[0])
  @place += segment.shape.ticks()
  @ahead = @ahead[1..]
  (start, segment, @place)
}

// Reads a track from start to end.
type Cursor { last: Knot, ahead: [Knot], scale: F64 }

fn Cursor.new(track: Track, scale: F64) -> Cursor {
  Cursor { last: Knot { place: 0, level: track.first }, ahead: track.knots, scale }
}

fn Cursor.last_value(self) -> F64 { F64(@last.level) * @scale }
inline fn Cursor.next_place(self) -> Int { @ahead.first()?.place else Int.max_value() }

// Returns the value at a place that's no further than the next knot. It passes at most one knot.
inline fn Cursor.advance(edit self, place: Size) -> F64 {
  next = @ahead.first() else return @last_value()
  if place < next.place {
    share = F64(place - @last.place) / F64(next.place - @last.place)
    return (F64(@last.level) + F64(next.level - @last.level) * share) * @scale
  }

  @last = next
  @ahead = @ahead[1..]
  @last_value()
}
