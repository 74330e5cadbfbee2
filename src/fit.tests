import random

fn arc(degrees: F64) -> List<Point> {
  List.filled_by(61, i => {
    angle = (degrees * F64(i) / 60.0).to_radians()
    vec2(angle.sin(), 1.0 - angle.cos()) * 200.0
  })
}

fn fit_of(points: [Point], heading: Offset = Offset {}) -> Fit {
  var fitter = Fitter.new()
  fitter.next_curve(Position.nearest(points[0]), points, heading)
}

test "samples that wobble along a line take one straight line" {
  points = List.filled_by(41, i => vec2(5.0 * F64(i), 1.5 * F64(i % 2)))
  expect fit_of(points) == Fit { shape: Shape { chord: Offset { x: 200 } }, end: 40 }
}

test "a quarter circle takes one cubic, and a whole one is split" {
  expect fit_of(arc(90.0)).end == 60
  expect 20 <= fit_of(arc(360.0)).end <= 35
}

test "a curve keeps the heading that it's given" {
  heading = Offset { x: 50, y: 1 }
  handles = fit_of(arc(90.0), heading).shape.handles else panic("an arc isn't straight")
  expect heading.resized(handles.start.longer_side()) == handles.start
}

test "a heading that leads the wrong way is dropped" {
  expect fit_of(arc(90.0), Offset { x: -50 }) == fit_of(arc(90.0))
}

test "a line that doubles back isn't taken for one pass" {
  points = [0.0, 40.0, 80.0, 40.0, 80.0, 120.0].map(x => vec2(x, 0.0))
  expect fit_of(points).shape != Shape { chord: Offset { x: 120 } }
}

test "each sample is within two steps of its own tick, in order" (seed: Int, x: i8, y: i8) {
  var rng = random.new(seed), point = vec2(0.3, -0.4), velocity = vec2(0.0, 0.0)
  scale = each(0.01, 0.5, 20.0, 1e5)
  points = List.filled_by(rng.between(2, 40), _ => {
    velocity += vec2(rng.normal(), rng.normal()) * scale
    point += velocity
    point
  })

  var fitter = Fitter.new()
  Fit { shape, end } = fitter.next_curve(Position.nearest(points[0]), points, Offset { x, y })
  expect fitter.ticks.size == end and fitter.ticks.is_sorted()
  expect fitter.ticks.last() == shape.ticks()
  for i, tick in fitter.ticks {
    on_curve = shape.cubic().at(F64(tick) / F64(max(shape.ticks(), 1)))
    expect (Position.nearest(points[0]).point() + on_curve - points[i + 1]).length() <= 2.0
  }
}
