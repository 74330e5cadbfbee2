// Checks on decoded strokes that curves share a direction where they meet, except at a corner.
import math { pi }
import random
import vectors { vec2 }

import penstroke { Options }

import ../demo/sketch
import ./helpers { corners_of, curves_of, kinks }
import ./inputs { polar, stroke_along }

test "a circle and a wave have no kinks, whether the window or the tolerance ends their curves" {
  (window, speed) = (each(24, 128, 256), each(0.5, 1.0, 3.0, 10.0))
  circle = stroke_along(600, i => polar(60.0, i * speed / 60.0))
  wave = stroke_along(600, i => vec2(i * speed, 30.0 * (i * speed / 25.0).sin()))
  for samples in [circle, wave] {
    curves = curves_of(samples, Options { window })
    expect curves.size >= 3 and kinks(curves) == []
  }
}

test "a row of arches has kinks at its corners, and nowhere else" {
  arches = stroke_along(600, i => vec2(i, 80.0 * (pi * i / 150.0).sin().abs()))
  curves = curves_of(arches, Options { window: each(24, 128) })
  expect curves.size >= 8
  expect kinks(curves) == [vec2(150.0, 0.0), vec2(300.0, 0.0), vec2(450.0, 0.0)]
}

test "a corner frees the next curve, even where the old direction would have fitted" {
  // It turns by 12 degrees, and its samples are too far apart to rule out a curve.
  bend = stroke_along(3, i => vec2(10.0 * i, 2.0 * max(i - 1.0, 0.0)))
  expect kinks(curves_of(bend, Options { window: 2 })) == []
  expect kinks(curves_of(bend, Options { corner_degrees: 10.0 })) == [vec2(10.0, 0.0)]
}

test "handwriting has kinks only at its corners" {
  var rng = random.new(each(0..5))
  for samples in sketch.diagram(edit rng, samples_per_second: each(120.0, 240.0)) {
    corners = corners_of(samples, Options {})
    expect kinks(curves_of(samples)).all(kink => corners.has(kink))
  }
}
