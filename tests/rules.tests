// Tries the checks in checks.tests on scribbles, and on strokes that are at some extreme.
import random
import vectors { vec2 }

import penstroke { Options, Sample }

import ./checks { check_flushed, check_rules }
import ./helpers { curves_of, point_of }
import ./inputs { any_options, polar, right_angle, scribble, stroke_along }

test "the rules hold for scribbles" (seed: Int) {
  set_time_limit(120s)
  var rng = random.new(seed)
  drawing = List.filled_by(3, _ => scribble(edit rng, rng.between(1, [3, 40, 400][rng.below(3)])))
  check_rules(drawing, any_options(edit rng))
}

test "the rules hold when the pen rests in a corner for longer than the window" {
  (rest, speed) = (each(0, 120, 127, 128, 600), each(0.1, 2.0))
  path = stroke_along(200 + rest, i => {
    along = min(i - 100.0, 0.0) + max(i - 100.0 - F64(rest), 0.0)
    (vec2(100.0, 0.0) + right_angle(along)) * speed
  })

  samples =
    path.map(sample => Sample { ..sample, pressure: 0.5 + 0.4 * (sample.time / 120.0).sin() })
  check_rules([samples])
  expect curves_of(samples).any(curve => (curve.end - vec2(100.0 * speed, 0.0)).length() <= 0.5)
}

test "a pen that trembles on its start makes a dot, and the rules hold if it then leaves" (
  seed: Int,
) {
  var rng = random.new(seed)
  options = Options { window: each(2, 5, 128), corner_degrees: F64(rng.between(10, 60)) }
  onward = scribble(edit rng, 30)
  tap = List.filled_by(rng.between(1, 300), i => {
    shake = vec2(rng.float() - 0.5, rng.float() - 0.5) * if i == 0 { 0.0 } else { 0.44 }
    point = point_of(onward[0]) + shake
    Sample { x: point.x, y: point.y, pressure: rng.float(), time: onward[0].time + F64(i - 300) }
  })

  expect penstroke.decode(penstroke.encode([tap], options))[0].is_dot()
  expect check_flushed(tap, tap.size.ceil_div(4), options).is_dot()
  check_rules([tap, tap + onward[1..]], options)
}

test "the rules hold when every sample of the largest window needs its own knots" {
  speed = each(0.0, 1.0)
  samples = List.filled_by(each(255, 256, 257, 510, 511), i => {
    Sample { x: speed * F64(i), y: 0.0, pressure: F64(i % 2), time: 100.0 * F64(i * i) }
  })

  check_rules([samples], Options { window: 256 })
}

test "the rules hold at the limits of every range" {
  (far, hard, late) = (0.5 * F64(1 << 28), 0.03 * F64(1 << 43), 16.0 * F64(1 << 43))
  low = Sample { x: -far, y: -far, pressure: -hard, time: -late }
  high = Sample { x: far, y: far, pressure: hard, time: late }
  var rng = random.new(1)
  in_the_corner = scribble(edit rng, 300).map(sample => Sample {
    x: far - sample.x.abs(),
    y: sample.y.abs() - far,
    pressure: hard - sample.pressure,
    time: sample.time - late,
  })

  huge_arc = stroke_along(40, i => polar(far, i / 400.0))
    .map(sample => { Sample { ..low, x: sample.x, y: sample.y } })

  check_rules([[low, high], [high], [low], in_the_corner, huge_arc])
  expect penstroke.encode([
    [Sample { ..high, x: far + 0.01 }],
  ]) fails penstroke.BadSample.out_of_range
}
