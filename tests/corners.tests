// Checks that the corners that anyone would see are kept, within the limits in README.md.
import vectors { vec2 }

import penstroke { Curve, Options, Sample }

import ./helpers { Point, corners_of, curves_of, stroke_along }

fn polar(length: F64, angle: F64) -> Point { vec2(angle.cos(), angle.sin()) * length }

// Each stroke here has its tip at (0, 0).
fn has_end_at_tip(curves: [Curve], distance: F64) -> Bool {
  curves.any(curve => curve.end.length() <= distance)
}

fn check_corner(samples: List<Sample>, distance: F64) {
  expect has_end_at_tip(curves_of(samples), distance)
  expect corners_of(samples, Options {}).any(corner => corner.length() <= distance)
}

fn right_angle(along: F64) -> Point { vec2(min(along, 0.0), max(along, 0.0)) }

test "a brisk right angle is kept when its tip falls between two samples" {
  check_corner(stroke_along(20, i => right_angle(3.0 * i - 28.5)), 1.5)
}

test "a slow right angle is kept when the pen trembles" {
  check_corner(
    stroke_along(401, i => right_angle(0.05 * (i - 200.0)) + polar(0.15, 3.0 * (i - 200.0))),
    1.0,
  )
}

test "a clean turn of 53 degrees is kept" {
  check_corner(
    stroke_along(102, i => {
      if i < 51.0 { vec2((i - 51.0) / 5.0, 0.0) } else { vec2(0.12, 0.16) * (i - 51.0) }
    }),
    1.0,
  )
}

test "a brisk loop and a trembling line have no corners" {
  small_loop = stroke_along(22, i => polar(10.0, 0.3 * i))
  line = stroke_along(401, i => vec2(0.05 * (i - 200.0), 0.0) + polar(0.15, 3.0 * (i - 200.0)))
  expect corners_of(each(small_loop, line), Options {}) == []
}
