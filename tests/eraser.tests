import math { tau }
import random
import vectors { vec2 }

import penstroke {
  Decoder, Encoder, Options, Point, Sample, Stroke, Tolerances, decode, encode, touched_strokes,
}

import ./helpers { add_and_flush, distance_to_line, point_of, point_on, unfinished_stroke }
import ./inputs { page, polar, scribble, stroke_along }

test "a move finds the strokes that it crosses" {
  strokes = decode(page())
  expect touched_strokes(strokes, vec2(50.0, -10.0), vec2(50.0, 50.0), 1.0) == [0, 1, 2]
  expect touched_strokes(strokes, vec2(20.0, -10.0), vec2(20.0, 50.0), each(0.0, -0.0)) == [0, 2]
  expect touched_strokes(strokes, vec2(20.0, 38.0), vec2(20.0, 2.0), 1.0) == []
}

test "an eraser that rests finds what's within its radius" {
  (strokes, spot) = (decode(page()), vec2(53.0, 24.0))
  expect touched_strokes(strokes, spot, spot, 5.0) == [1]
  expect touched_strokes(strokes, spot, spot, each(4.5, -1.0)) == []
}

test "an erased stroke isn't found, and nor is an unfinished one" {
  (from, to) = (vec2(50.0, -10.0), vec2(50.0, 50.0))
  var bytes = page(), decoder = Decoder.new()
  var encoder = Encoder.open(bytes, edit bytes)
  encoder.erase(1, edit bytes)
  encoder.add(Sample { x: 50.0, y: 30.0, pressure: 0.5, time: 0.0 }, edit bytes)
  decoder.push(bytes)
  expect decoder.strokes.size == 4 and touched_strokes(decoder.strokes, from, to, 1.0) == [0, 2]

  encoder.lift(edit bytes)
  encoder.restore(1, edit bytes)
  expect touched_strokes(decode(bytes), from, to, 1.0) == [0, 1, 2, 3]
}

test "a stroke that was flushed isn't found until opening finishes it" {
  (from, to) = (vec2(25.0, -10.0), vec2(25.0, 10.0))
  var encoder = Encoder.new(), bytes = List<u8>()
  add_and_flush(edit encoder, stroke_along(2, i => vec2(50.0 * i, 0.0)), edit bytes)
  expect touched_strokes([unfinished_stroke(bytes)], from, to, 0.0) == []

  _ = Encoder.open(bytes, edit bytes)
  expect touched_strokes(decode(bytes), from, to, 0.0) == [0]
}

test "the inside of a circle isn't part of it" {
  center = vec2(200.0, 200.0)
  circle = stroke_along(480, i => center + polar(80.0, tau * i / 479.0))
  strokes = decode(encode([circle]))
  expect touched_strokes(strokes, center, center, 78.0) == []
  expect touched_strokes(strokes, center, center, 81.0) == [0]
}

test "a negative radius, or a number that isn't finite, finds nothing" {
  var numbers = [50.0, -10.0, 50.0, 50.0, 1.0]
  numbers[each(0..5)] = each(F64.nan(), F64.infinity(), -F64.infinity())
  (from, to) = (vec2(numbers[0], numbers[1]), vec2(numbers[2], numbers[3]))
  expect touched_strokes(decode(page()), from, to, numbers[4]) == []
  expect touched_strokes(decode(page()), vec2(50.0, -10.0), vec2(50.0, 50.0), -1e-300) == []
}

test "a move may be as long or as short as floats allow" {
  (strokes, far) = (decode(page()), each(1e9, 1e17, 1e150, 2e150, F64.max_value()))
  expect touched_strokes(strokes, vec2(-far, 21.0), vec2(far, 21.0), 1.0) == [1]
  expect touched_strokes(strokes, vec2(-far, 21.0), vec2(far, 21.0), 0.7) == []
  expect touched_strokes(strokes, vec2(far, far), vec2(53.0, 24.0), 5.0) == [1, 2]
  expect touched_strokes(strokes, vec2(far, far), vec2(53.0, 24.0), 4.7) == [2]

  // The dot is 21.21 from the diagonal.
  expect touched_strokes(strokes, vec2(far, far) / -3.0, vec2(far, far), 21.22) == [0, 1, 2]
  expect touched_strokes(strokes, vec2(far, far) / -3.0, vec2(far, far), 20.95) == [0, 2]
  expect touched_strokes(strokes, vec2(0.0, 40.3), vec2(1e-15 / far, 40.3), 0.3) == [2]
}

test "a long move is placed precisely, though its ends only differ in their last bits" {
  // Near the page, this is the line y = x - 32, which is 1.414 from the dot.
  (n, far) = (F64(1 << 40), F64(1 << 46))
  (from, to) = (vec2(n, n + 1.0) * -far, vec2(n + 1.0, n + 2.0) * far)
  expect touched_strokes(decode(page()), from, to, 1.42) == [0, 1, 2]
  expect touched_strokes(decode(page()), from, to, 1.16) == [0, 2]
}

test "a radius may be as large as floats allow" {
  (strokes, far) = (decode(page()), each(1e9, 1e17, 1e150, 2e150, F64.max_value()))
  expect touched_strokes(strokes, vec2(far, 20.0), vec2(far, 20.0), far) == [0, 1, 2]
  expect touched_strokes(strokes, vec2(0.0, 0.0), vec2(1.0, 1.0), far) == [0, 1, 2]
  expect touched_strokes(strokes, vec2(far, far), vec2(far, far), far) == []
  expect touched_strokes(strokes, vec2(-far, far), vec2(-far, -far), far * (1.0 - 1e-13) - 0.3)
    == []
}

// Whether the line through a and b passes between c and d.
fn separates(a: Point, b: Point, c: Point, d: Point) -> Bool {
  (b - a).cross(c - a) * (b - a).cross(d - a) < 0.0
}

// A plain version, which measures to each of many short lines. It returns the least and the most
// that the true distance can be.
fn distance_between(stroke: Stroke, from: Point, to: Point) -> (F64, F64) {
  var nearest = F64.infinity()
  for curve in stroke.curves() {
    // A curve's second derivative is under 18 times its size, so these lines are within 0.005 of
    // it.
    size = [curve.first_control, curve.second_control, curve.end].sum(
      point => (point - curve.start).length()
    )
    lines = (450.0 * size).sqrt().ceil().to_int_clamped(1, Int.max_value())
    for i in 0..lines {
      (a, b) = (point_on(curve, F64(i) / F64(lines)), point_on(curve, F64(i + 1) / F64(lines)))
      if separates(a, b, from, to) and separates(from, to, a, b) { nearest = 0.0 }
      nearest = min(nearest, min(distance_to_line(a, from, to), distance_to_line(b, from, to)))
      nearest = min(nearest, min(distance_to_line(from, a, b), distance_to_line(to, a, b)))
    }
  }

  (nearest - 0.005, nearest + 0.005)
}

test "a scribble is found at its distance, and not at half a tolerance less" (seed: Int) {
  var rng = random.new(seed)
  position = [0.1, 0.5, 7.0][rng.below(3)]
  samples = scribble(edit rng, rng.between(1, 40))
  strokes = decode(encode([samples], Options { tolerances: Tolerances { position } }))
  for length in [0.0, 3.0, 300.0] {
    near = point_of(samples[rng.below(samples.size)]) + vec2(rng.normal(), rng.normal()) * 10.0
    way = vec2(rng.normal(), rng.normal()) * length
    (from, to) = (near - way * rng.float(), near + way)
    (least, most) = distance_between(strokes[0], from, to)
    expect touched_strokes(strokes, from, to, most) == [0]
    expect touched_strokes(strokes, from, to, least - position / 2.0) == []
  }
}
