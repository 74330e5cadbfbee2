// Finds the strokes that an eraser touches as it moves in a straight line.
//
// A curve within the radius has to be found, and one that's more than a step beyond it mustn't be.
// Each verdict has a witness: a point of the curve that's within three quarters of that step, or a
// straight line that keeps a part of the curve beyond the first quarter. A part with neither is
// halved. That leaves a *margin* of a quarter on each side for the rounding of floats.

import vectors { vec2 }

import ./stroke { Curve, Stroke }
import ./units { Point, step }

// Rounding grows with the radius, so the margin is at least this share of it. That's more than a
// quarter of a step once the radius is over 2^43 tolerances.
const margin_share = 1.0 / F64(1 << 46)

// A curve is halved in whole units, of which it has this many. One is so much shorter than a margin
// that every part has its witness sooner.
const whole_curve = 1 << 40

// All that's within the radius of a level line.
type Capsule { left: F64, right: F64, y: F64, radius: F64 }

Capsule is vector

// What the eraser covers, once the drawing has been multiplied by the scale, and turned about its
// origin to make the direction level. The ink is then measured as precisely from a move whose ends
// are far away as from a short one.
pub type Sweep { direction: Point, scale: F64, capsule: Capsule }

// Returns none for a negative radius, or a number that isn't finite.
pub fn Sweep.of(from: Point, to: Point, radius: F64) -> Sweep? {
  if not (from.is_finite() and to.is_finite() and radius.is_finite() and radius >= 0.0) {
    return none
  }

  // A power of two loses nothing, and keeps the product of any two numbers finite.
  largest = max(radius, max(from.max_abs_component(), to.max_abs_component()))
  scale = if largest > 1e150 { F64(0.5).powi(520) } else { 1.0 }
  (start, end) = (from * scale, to * scale)
  length = (end.x - start.x).hypot(end.y - start.y)

  // So short a move is far less than a margin, and dividing by its length isn't precise.
  (direction, y) = if length < 1e-150 {
    (vec2(1.0, 0.0), start.y)
  } else {
    ((end - start) / length, precise_cross(end, start) / length)
  }

  (first, last) = (direction.dot(start), direction.dot(end))
  capsule = Capsule { left: min(first, last), right: max(first, last), y, radius: radius * scale }
  Sweep { direction, scale, capsule }
}

// Kahan's method, which is precise even if the two products nearly cancel.
fn precise_cross(a: Point, b: Point) -> F64 {
  product = a.y * b.x
  a.x.mul_add(b.y, -product) - a.y.mul_add(b.x, -product)
}

pub fn Sweep.touches(self, stroke: Stroke) -> Bool {
  // From here on, lengths are in margins, so only those far out of reach can overflow.
  step_size = step(stroke.tolerances.position) * @scale
  margin = max(step_size / 4.0, @capsule.radius * margin_share)
  capsule = @capsule / margin
  per_step = step_size / margin
  axis = @direction * per_step

  // Ink is no more steps from either of its ends than it has ticks, which rules out most of it.
  if capsule.is_clear_of(turned(stroke.last_position.point(), axis), F64(stroke.ticks) * per_step) {
    return false
  }

  for segment in stroke.segments {
    start = turned(segment.start.point(), axis)
    if capsule.is_clear_of(start, F64(segment.shape.ticks()) * per_step) { continue }

    cubic = segment.shape.cubic()
    curve = Curve {
      start,
      first_control: start + turned(cubic.first, axis),
      second_control: start + turned(cubic.second, axis),
      end: start + turned(cubic.end, axis),
    }

    if capsule.touches(curve) { return true }
  }

  stroke.is_dot()  // It has no ticks, so it would have been ruled out if it were clear.
}

fn turned(point: Point, axis: Point) -> Point { vec2(axis.dot(point), axis.cross(point)) }

// The shortest way from the capsule's middle line to the point.
fn Capsule.way_to(self, point: Point) -> Point { point - vec2(point.x.clamp(@left, @right), @y) }

// Whether a disc is more than a margin away.
fn Capsule.is_clear_of(self, center: Point, radius: F64) -> Bool {
  @way_to(center).length_squared() > (@radius + 1.0 + radius).powi(2)
}

fn Capsule.touches(self, curve: Curve) -> Bool {
  var done = 0, span = whole_curve
  while done < whole_curve {
    decreases (whole_curve - done, span)

    span = min(span, whole_curve - done)
    (from, to) = (F64(done) / F64(whole_curve), F64(done + span) / F64(whole_curve))
    halfway = (from + to) / 2.0
    middle = blossom(curve, halfway, halfway, halfway)
    way = @way_to(middle)
    distance = way.length()
    gap = distance - @radius
    if gap <= 3.0 or span == 1 { return true }

    // A part stays between its control points, and the capsule stays behind its tangent.
    controls = [
      blossom(curve, from, from, from),
      blossom(curve, from, from, to),
      blossom(curve, from, to, to),
      blossom(curve, to, to, to),
    ]

    outward = way / distance
    if controls.all(control => gap + (control - middle).dot(outward) > 1.0) {
      done += span
      span *= 2
    } else {
      span /= 2
    }
  }

  false
}

// De Casteljau's construction, with a parameter for each round. If all three are the same, it gives
// the curve's point there. If each is one end or the other of a part, it gives a control point.
fn blossom(curve: Curve, first: F64, second: F64, third: F64) -> Point {
  a = curve.start.mix(curve.first_control, first)
  b = curve.first_control.mix(curve.second_control, first)
  c = curve.second_control.mix(curve.end, first)
  a.mix(b, second).mix(b.mix(c, second), third)
}
