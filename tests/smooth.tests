// Checks on decoded strokes that curves share a direction where they meet, except at a corner.
import math { pi }
import random
import vectors { vec2 }

import penstroke { Options, Sample }

import ../demo/sketch
import ./helpers { corners_of, curves_of, flushed_curves, kinks, sharpest_joint }
import ./inputs { polar, stroke_along }

test "a circle and a wave have no kinks, whether the window or the tolerance ends their curves" {
  (window, speed) = (each(24, 128, 256), each(0.5, 1.0, 3.0, 10.0))
  circle = stroke_along(600, i => polar(60.0, i * speed / 60.0))
  wave = stroke_along(600, i => vec2(i * speed, 30.0 * (i * speed / 25.0).sin()))
  for samples in [circle, wave] {
    curves = curves_of(samples, Options { window })
    expect curves.size >= 3 and kinks(curves) == []
  }
}

test "a row of arches has kinks at its corners, and nowhere else" {
  arches = stroke_along(600, i => vec2(i, 80.0 * (pi * i / 150.0).sin().abs()))
  curves = curves_of(arches, Options { window: each(24, 128) })
  expect curves.size >= 8
  expect kinks(curves) == [vec2(150.0, 0.0), vec2(300.0, 0.0), vec2(450.0, 0.0)]
}

test "a corner frees the next curve, even where the old direction would have fitted" {
  // It turns by 12 degrees, and its samples are too far apart to rule out a curve.
  bend = stroke_along(3, i => vec2(10.0 * i, 2.0 * max(i - 1.0, 0.0)))
  expect kinks(curves_of(bend, Options { window: 2 })) == []
  expect kinks(curves_of(bend, Options { corner_degrees: 10.0 })) == [vec2(10.0, 0.0)]
}

test "handwriting has kinks only at its corners" {
  var rng = random.new(each(0..5))
  for samples in sketch.diagram(edit rng, samples_per_second: each(120.0, 240.0)) {
    corners = corners_of(samples, Options {})
    expect kinks(curves_of(samples)).all(kink => corners.has(kink))
  }
}

test "flushing a circle keeps its heading, even when the window has just been emptied" {
  (window, speed, period) = (each(2, 24, 128), each(3.0, 10.0), each(1, 7, 23, 24))
  circle = stroke_along(100, i => polar(60.0, i * speed / 60.0))
  curves = flushed_curves(circle.chunks(period).list(), Options { window })

  // Flushed or not, the fitter can't always keep the heading when each sample ends a curve.
  if window == 2 or period == 1 {
    expect curves == curves_of(circle, Options { window: 2 })
  } else {
    expect kinks(curves) == []
  }
}

test "any arc stays smooth, at about a curve a flush, if the pen goes 3 pixels between them" (
  seed: Int,
) {
  var rng = random.new(seed)
  (period, tremor) = (rng.between(6, 100), each(0.0, 0.05))
  speed = 3.0 * F64(8).pow(rng.float()) / F64(period)
  radius = max(10.0, 4.0 * speed) * F64(100).pow(rng.float())
  (center, first) = (vec2(rng.float(), rng.float()), 2.0 * pi * rng.float())
  arc = stroke_along(
    12 * period,
    i => center + polar(radius, first + i * speed / radius) + polar(tremor, 3.0 * i),
  )
  curves = flushed_curves(arc.chunks(period).list())
  expect curves.size <= 15 and sharpest_joint(curves) <= 20.0
}

test "a rest that's flushed adds no curve, and frees the next only if it's in a corner" {
  // The pen trembles at (10, 0), and then turns by 12 degrees.
  samples = [(0.0, 0.0), (10.0, 0.0), (10.0, 0.15), (9.85, 0.0), (20.0, 2.0)].map(((x, y)) => {
    Sample { x, y, pressure: 0.5, time: 0.0 }
  })

  batches = [samples[..2], samples[2..3], samples[3..4], samples[4..]]
  curves = flushed_curves(batches)
  expect curves.size == 2 and kinks(curves) == []
  expect kinks(flushed_curves(batches, Options { corner_degrees: 10.0 })) == [vec2(10.0, 0.0)]
}
