import math { tau }
import random
import vectors { vec2 }

import penstroke { Point, Sample, Stroke, View }

import ./helpers { distance_to_line, point_of, point_on, replayed }
import ./inputs { polar, stroke_along }

const screen = View { width: 800.0, height: 600.0 }

fn round_trip(samples: List<Sample>) -> Stroke { penstroke.decode(penstroke.encode([samples]))[0] }

// It takes 100 ms for each radian.
fn circle(center: F64 = 0.0) -> Stroke {
  path = stroke_along(126, i => vec2(center, 0.0) + polar(50.0, i / 20.0))
  round_trip(path.map(sample => Sample { ..sample, pressure: 0.6, time: 1.25 * sample.time }))
}

// The distance to the nearest of the lines that join a replay's points.
fn distance_to_replay(pixel: Point, points: [Sample]) -> F64 {
  distances = List.filled_by(points.size - 1, i => {
    distance_to_line(pixel, point_of(points[i]), point_of(points[i + 1]))
  })

  distances.min() else panic("a replay has at least one line")
}

test "a dot is a line of no length, wherever the view is" {
  dot = round_trip([Sample { x: 3.0, y: 4.0, pressure: 0.6, time: 80.0 }])
  spot = Sample { x: 20.0, y: 50.0, pressure: 0.6, time: 80.0 }
  expect replayed(dot, View { ..screen, zoom: 10.0, left: 1.0, top: -1.0 }) == [spot, spot]
}

test "strokes replay in the order drawn, even with an earlier time and a negative pressure" {
  first = Sample { x: 10.0, y: 10.0, pressure: 0.6, time: 1600.0 }
  second = Sample { x: 20.0, y: 10.0, pressure: -0.3, time: -800.0 }
  strokes = penstroke.decode(penstroke.encode([[first], [second]]))
  expect strokes.map(stroke => replayed(stroke, screen)) == [[first, first], [second, second]]
}

test "at any zoom, a few lines follow the curve to a tenth of a pixel" {
  stroke = circle()
  zoom = each(1e-6, 0.1, 1.0, 5.0, 100.0, 1e4, 1e7, 1e11)
  for curve in stroke.curves() {
    for i in 0..=17 {
      corner = point_on(curve, F64(i) / 17.0) - vec2(400.0, 300.0) / zoom
      points = replayed(stroke, View { ..screen, zoom, left: corner.x, top: corner.y })
      expect points.size < 400
      expect distance_to_replay(vec2(400.0, 300.0), points) <= 0.1
    }
  }
}

test "lines follow the curve as closely on a huge view, and far from zero" {
  (size, center, zoom) = each((1e6, 0.0, 1e7), (F64.infinity(), 0.0, 1e4), (800.0, 1e8, 1e6))
  stroke = circle(center)
  for i in 0..=17 {
    corner = point_on(stroke.curves()[0], F64(i) / 17.0)
    points =
      replayed(stroke, View { width: size, height: size, zoom, left: corner.x, top: corner.y })
    expect distance_to_replay(vec2(0.0, 0.0), points) <= 0.1
  }
}

test "a zoom past what floats can show still ends quickly" {
  expect replayed(circle(), View { ..screen, zoom: 1e100, left: 50.0 }).size < 400
}

test "a replay stops where the pen was at that time" {
  stroke = circle()
  expect replayed(stroke, screen, until: -1.0) == []

  until = each(0.0, 100.0, 333.0, 600.0)
  last = replayed(stroke, screen, until).last() else panic("the stroke has begun")
  expect last.time.is_near(until, 1e-9)

  // The pen moves 8 pixels in the 16 ms that the time may be out by.
  expect (point_of(last) - polar(50.0, until / 100.0)).length() <= 8.5
}

test "a replay waits where the pen did" {
  stroke = round_trip(List.filled_by(400, i => {
    Sample { x: F64(min(i, 50) + max(i - 350, 0)), y: 0.0, pressure: 0.6, time: 4.0 * F64(i) }
  }))

  expect replayed(stroke, screen, until: each(250.0, 800.0, 1350.0)).last()?.x == 50.0
}

test "a straight line tapers gradually" {
  stroke = round_trip([
    Sample { x: 0.0, y: 0.0, pressure: 0.3, time: 0.0 },
    Sample { x: 100.0, y: 0.0, pressure: 0.7, time: 0.0 },
  ])

  points = replayed(stroke, screen)
  for i in 1..points.size {
    expect 0.0 < points[i].pressure - points[i - 1].pressure <= 0.03
  }
}

test "a light touch leaves ink, even if it starts and ends with no pressure" {
  speed = each(0.0, 1.0)
  stroke = round_trip(List.filled_by(100, i => {
    Sample {
      x: speed * F64(i),
      y: 0.0,
      pressure: if 0 < i < 99 { 0.025 } else { 0.0 },
      time: F64(i),
    }
  }))

  expect replayed(stroke, screen).any(point => point.pressure > 0.0)
}

test "a damaged tolerance doesn't stall a replay on an endless view" {
  ends = [0.0, 100.0].map(x => Sample { x, y: x / 7.0, pressure: 0.6, time: 0.0 })
  var bytes = penstroke.encode([ends])
  bytes[11] = 0x4f  // The tolerance of position is now about 10^77.

  var count = 0
  View { width: F64.infinity(), height: F64.infinity() }.replay(penstroke.decode(bytes)[0], _ => {
    count += 1
    expect count < 400
  })
}

// The nearest of many points on each curve, and then of ever closer ones around that.
fn distance_to_curves(point: Point, stroke: Stroke) -> F64 {
  var nearest = F64.infinity()
  for curve in stroke.curves() {
    var best = 0.5
    for spacing in [1e-2, 2e-4, 4e-6, 8e-8, 2e-9] {
      tries = List.filled_by(101, i => (best + spacing * F64(i - 50)).clamp(0.0, 1.0))
      best = tries.min_by(t => (point_on(curve, t) - point).length()) else never
    }

    nearest = min(nearest, (point_on(curve, best) - point).length())
  }

  nearest
}

// Checks that the edge of the ink is in the right place, as seen from each corner of the screen.
fn check_wide_ink(stroke: Stroke, view: View, ink_reach: F64) {
  points = replayed(stroke, view, ink_reach: ink_reach)
  for x in [0.0, view.width] {
    for y in [0.0, view.height] {
      pixel = vec2(x, y)
      exact = distance_to_curves(vec2(view.left, view.top) + pixel / view.zoom, stroke) * view.zoom
      expect exact <= ink_reach
      expect distance_to_replay(pixel, points).is_near(exact, 0.1)
    }
  }
}

test "ink that's several screens wide reaches the screen at a deep zoom" {
  check_wide_ink(circle(), View { ..screen, zoom: 4000.0, top: 50.25 }, ink_reach: 4000.0)
}

test "ink of any width has its edge in the right place, on any side of the screen" (seed: Int) {
  var rng = random.new(seed)
  (zoom, ink_reach) = (F64(10).pow(2.0 + 4.0 * rng.float()), F64(10).pow(3.1 + 2.5 * rng.float()))
  stroke = circle()
  curves = stroke.curves()
  angle = tau * rng.float()

  // The screen's diagonal is 1,000 pixels, so all of it is within reach of this point of the curve.
  corner = point_on(curves[rng.below(curves.size)], rng.float())
    + polar((ink_reach - 1000.0) / zoom, angle)
  check_wide_ink(stroke, View { ..screen, zoom, left: corner.x, top: corner.y }, ink_reach)
}

test "a reach that isn't above zero changes nothing" {
  view = View { ..screen, zoom: each(1.0, 4000.0, 1e9), top: 50.25 }
  var points = List<Sample>()
  view.replay(circle(), point => points.push(point))
  expect replayed(circle(), view, ink_reach: each(0.0, -500.0, -F64.infinity(), F64.nan()))
    == points
}

test "an infinite reach gives the points of an infinite view" {
  stroke = round_trip(stroke_along(126, i => polar(50.0, i / 20.0)))
  view = View { ..screen, zoom: 4000.0, top: 50.25 }
  endless = View { ..view, width: F64.infinity(), height: F64.infinity() }
  expect replayed(stroke, view, ink_reach: F64.infinity()) == replayed(stroke, endless)
}
