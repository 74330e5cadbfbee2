// Checks that the corners that anyone would see are kept, within the limits in README.md.
import random
import vectors { vec2 }

import penstroke { Options, Sample }

import ./helpers { corners_of, curves_of, has_end_at_tip }
import ./inputs {
  Hand, any_speed, any_turn, brisk_right_angle, polar, stroke_along, trembling_right_angle,
  turn_of_53_degrees,
}

fn check_corner(samples: List<Sample>, distance: F64) {
  expect has_end_at_tip(curves_of(samples), distance)
  expect corners_of(samples, Options {}).any(corner => corner.length() <= distance)
}

test "a brisk right angle is kept when its tip falls between two samples" {
  check_corner(brisk_right_angle(), 1.5)
}

test "a slow right angle is kept when the pen trembles" {
  check_corner(trembling_right_angle(), 1.0)
}

test "a clean turn of 53 degrees is kept" { check_corner(turn_of_53_degrees(), 1.0) }

test "a brisk loop and a trembling line have no corners" {
  small_loop = stroke_along(22, i => polar(10.0, 0.3 * i))
  line = stroke_along(401, i => vec2(0.05 * (i - 200.0), 0.0) + polar(0.15, 3.0 * (i - 200.0)))
  expect corners_of(each(small_loop, line), Options {}) == []
}

test "a plain corner is kept at any speed, wherever its tip falls" (seed: Int) {
  var rng = random.new(seed)
  (hand, speed) = (each(Hand.all), any_speed(edit rng))
  degrees = hand.plain_degrees + each(0.0, rng.float()) * (180.0 - hand.plain_degrees)
  check_corner(any_turn(edit rng, degrees, speed, hand.tremor), 1.0 + speed / 2.0)
}

test "a gentle turn is no corner at any speed" (seed: Int) {
  var rng = random.new(seed)
  (hand, speed) = (each(Hand.all), any_speed(edit rng))
  samples = any_turn(edit rng, each(0.0, hand.gentle_degrees), speed, hand.tremor)
  expect corners_of(samples, Options {}) == []
}

test "a bend is no corner unless it's tight for its speed" (seed: Int) {
  var rng = random.new(seed)
  speed = any_speed(edit rng)
  radius = max(5.0, 3.5 * speed)
  arc = stroke_along(
    (20.0 / speed).to_int_clamped(10, 1000),
    i => polar(radius, i * speed / radius),
  )
  expect corners_of(arc, Options {}) == []
}
