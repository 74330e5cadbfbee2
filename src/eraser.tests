import math { tau }
import random

import ./format { Piece, Start }
import ./geometry { Handles, Offset, Position, Shape }
import ./units { Tolerances, max_coordinate }

fn stroke_of(start: Position, shape: Shape, tolerances: Tolerances) -> Stroke {
  var stroke = Stroke.new(Start { position: start }, tolerances)
  expect stroke.add_piece(Piece { shape, is_last: true })
  stroke
}

// Any curve that damaged bytes could hold, from a step across to the whole grid.
fn any_stroke(edit rng: random.Rng) -> Stroke {
  size = max_coordinate >> [0, rng.below(30)][rng.below(2)]
  ends = List.filled_by(2, _ => Position {
    x: max_coordinate - rng.below(2 * size + 1),
    y: rng.below(2 * size + 1) - max_coordinate,
  })

  offsets = List.filled_by(2, _ => Offset {
    x: rng.below(4 * size + 1) - 2 * size,
    y: rng.below(4 * size + 1) - 2 * size,
  })

  handles = Handles { start: offsets[0], end: offsets[1] }
  tolerances = Tolerances { position: [1e-100, 0.3, 1e100][rng.below(3)] }
  stroke_of(ends[0], Shape { chord: ends[0].offset_to(ends[1]), handles }, tolerances)
}

fn point_on(curve: Curve, t: F64) -> Point {
  s = 1.0 - t
  inner = curve.first_control * s + curve.second_control * t
  curve.start * (s * s * s) + inner * (3.0 * s * t) + curve.end * (t * t * t)
}

// It's at an end, or where the curve's derivative in that direction, a quadratic, is zero.
fn furthest_point(curve: Curve, direction: Point) -> Point {
  first = (curve.first_control - curve.start).dot(direction)
  second = (curve.second_control - curve.first_control).dot(direction)
  third = (curve.end - curve.second_control).dot(direction)
  root = (second * second - first * third).sqrt()
  larger = first - second + if first < second { -root } else { root }
  var furthest = curve.start
  for t in [1.0, first / larger, larger / (first - 2.0 * second + third)] {
    point = point_on(curve, t)
    if 0.0 <= t <= 1.0 and (point - furthest).dot(direction) > 0.0 { furthest = point }
  }

  furthest
}

fn is_touched(stroke: Stroke, from: Point, to: Point, radius: F64) -> Bool {
  (Sweep.of(from, to, radius) else panic("the numbers are valid")).touches(stroke)
}

test "an eraser of no radius finds any curve that it rests on" (seed: Int) {
  var rng = random.new(seed)
  stroke = any_stroke(edit rng)
  spot = point_on(stroke.curves()[0], each(0.0, rng.float(), 1.0))
  expect is_touched(stroke, spot, spot, 0.0)
}

test "an eraser of any size finds a curve that it grazes, but not from a step away" (seed: Int) {
  var rng = random.new(seed)
  stroke = any_stroke(edit rng)
  step_size = stroke.tolerances.position / 2.0
  angle = tau * rng.float()
  outward = vec2(angle.cos(), angle.sin())
  radius = step_size * each(0.0, F64(1 << rng.below(44)), F64(1 << 44))
  way = outward.perpendicular() * step_size * each(0.0, F64(1 << rng.below(42)))
  spot = furthest_point(stroke.curves()[0], outward) + outward * radius
  expect is_touched(stroke, spot - way, spot + way, radius)

  further = spot + outward * step_size
  expect not is_touched(stroke, further - way, further + way, radius)
}
