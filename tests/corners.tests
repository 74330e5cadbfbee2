// Checks that the corners that anyone would see are kept, within the limits in README.md.
import math { tau }
import random
import vectors { vec2 }

import penstroke { Curve, Options, Sample }

import ./helpers { corners_of, curves_of, flushed_curves, sharpest_joint }
import ./inputs { polar, right_angle, stroke_along }

// Each stroke here has its tip at (0, 0).
fn has_end_at_tip(curves: [Curve], distance: F64) -> Bool {
  curves.any(curve => curve.end.length() <= distance)
}

fn check_corner(samples: List<Sample>, distance: F64) {
  expect has_end_at_tip(curves_of(samples), distance)
  expect corners_of(samples, Options {}).any(corner => corner.length() <= distance)
}

fn check_with_any_flush(samples: List<Sample>, distance: F64) {
  check_corner(samples, distance)
  for count in 1..=samples.size {
    expect has_end_at_tip(flushed_curves([samples[..count], samples[count..]]), distance)
  }
}

test "a brisk right angle is kept when its tip falls between two samples" {
  check_with_any_flush(stroke_along(20, i => right_angle(3.0 * i - 28.5)), 1.5)
}

test "a slow right angle is kept when the pen trembles" {
  check_with_any_flush(
    stroke_along(401, i => right_angle(0.05 * (i - 200.0)) + polar(0.15, 3.0 * (i - 200.0))),
    1.0,
  )
}

test "a clean turn of 53 degrees is kept" {
  check_with_any_flush(
    stroke_along(102, i => {
      if i < 51.0 { vec2((i - 51.0) / 5.0, 0.0) } else { vec2(0.12, 0.16) * (i - 51.0) }
    }),
    1.0,
  )
}

test "a brisk loop and a trembling line have no corners" {
  small_loop = stroke_along(22, i => polar(10.0, 0.3 * i))
  line = stroke_along(401, i => vec2(0.05 * (i - 200.0), 0.0) + polar(0.15, 3.0 * (i - 200.0)))
  expect corners_of(each(small_loop, line), Options {}) == []
}

test "a right angle is kept wherever a flush falls" {
  samples = stroke_along(101, i => right_angle(0.3 * (i - 50.0)))
  count = each(1..=101)
  curves = flushed_curves([samples[..count], samples[count..]])
  expect has_end_at_tip(curves, 1.0) and sharpest_joint(curves) > 50.0
}

// From 0.02 to 4 pixels a sample.
fn any_speed(edit rng: random.Rng) -> F64 {
  if rng.chance(0.5) { 0.02 * F64(50).pow(rng.float()) } else { 1.0 + 3.0 * rng.float() }
}

// Two straight legs that point any way, with the tip anywhere between two samples. The tremor goes
// round at any rate, or jumps about.
fn any_turn(edit rng: random.Rng, degrees: F64, speed: F64, tremor: F64) -> List<Sample> {
  (heading, phase, rate) = (tau * rng.float(), rng.float(), tau * rng.float())
  turn = degrees.to_radians() * if rng.chance(0.5) { 1.0 } else { -1.0 }
  is_steady = rng.chance(0.5)
  leg = 3 + (6.0 / speed).to_int_clamped(0, 1000)
  stroke_along(2 * leg, i => {
    along = (i - F64(leg) + phase) * speed
    shake = if is_steady {
      polar(tremor, rate * i)
    } else {
      polar(tremor * rng.float().sqrt(), tau * rng.float())
    }

    polar(along, if along < 0.0 { heading } else { heading + turn }) + shake
  })
}

// How far a hand trembles, the turn that's always a corner for it, and the one that never is.
table Hand | tremor: F64 | plain_degrees: F64 | gentle_degrees: F64 {
  steady   | 0.0         | 52.0               | 48.0
  unsteady | 0.15        | 70.0               | 30.0
  shaky    | 0.25        | 90.0               | 15.0
}

test "a plain corner is kept at any speed, wherever its tip falls" (seed: Int) {
  var rng = random.new(seed)
  (hand, speed) = (each(Hand.all), any_speed(edit rng))
  degrees = hand.plain_degrees + each(0.0, rng.float()) * (180.0 - hand.plain_degrees)
  check_corner(any_turn(edit rng, degrees, speed, hand.tremor), 1.0 + speed / 2.0)
}

test "a plain corner is kept however it's flushed" (seed: Int) {
  var rng = random.new(seed)
  (hand, speed) = (each(Hand.all), any_speed(edit rng))
  degrees = hand.plain_degrees + each(0.0, rng.float()) * (180.0 - hand.plain_degrees)
  samples = any_turn(edit rng, degrees, speed, hand.tremor)
  distance = 1.0 + speed / 2.0 + 2.0 * hand.tremor
  for _ in 0..5 {
    count = rng.between(samples.size / 2, samples.size * 5 / 6)
    expect has_end_at_tip(flushed_curves([samples[..count], samples[count..]]), distance)
  }

  expect has_end_at_tip(flushed_curves(samples.chunks(rng.between(1, 30)).list()), distance)
}

test "a gentle turn is no corner at any speed" (seed: Int) {
  var rng = random.new(seed)
  (hand, speed) = (each(Hand.all), any_speed(edit rng))
  samples = any_turn(edit rng, each(0.0, hand.gentle_degrees), speed, hand.tremor)
  expect corners_of(samples, Options {}) == []
}

test "a bend is no corner unless it's tight for its speed" (seed: Int) {
  var rng = random.new(seed)
  speed = any_speed(edit rng)
  radius = max(5.0, 3.5 * speed)
  arc = stroke_along(
    (20.0 / speed).to_int_clamped(10, 1000),
    i => polar(radius, i * speed / radius),
  )
  expect corners_of(arc, Options {}) == []
}
