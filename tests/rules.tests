// Checks the rules in NOTES.md from outside, by comparing what's replayed with what was drawn.
import math { tau }
import random
import vectors { vec2 }

import penstroke { Decoder, Encoder, Options, Point, Sample, Stroke, Tolerances, View, decode }

import ./helpers {
  add_and_flush, any_options, corners_of, curves_of, distance_to_line, point_of, polar, replayed,
  right_angle, scribble, sharpest_joint, stroke_along,
}

// The part of a line between two shares of its length. It's empty if low is above high.
data Interval { low: F64, high: F64 }

// Returns the part of a line that's within the radius of (0, 0).
fn part_within(radius: F64, from: Point, to: Point) -> Interval {
  nothing = Interval { low: 2.0, high: -1.0 }
  line = to - from
  length = line.length()
  if length == 0.0 {
    return if from.length() <= radius { Interval { low: 0.0, high: 1.0 } } else { nothing }
  }

  across = from.cross(line / length)
  if across.abs() > radius { return nothing }
  (middle, half) = (-from.dot(line / length), (radius * radius - across * across).sqrt())
  Interval { low: max((middle - half) / length, 0.0), high: min((middle + half) / length, 1.0) }
}

// Whether someone who follows the ink, and never turns back, comes near each sample in turn, at a
// spot where the value is near the sample's too.
fn passes_all(
  ink: [Sample],
  samples: [Sample],
  radius: F64,
  slack: F64,
  value: fn(Sample) -> F64,
) -> Bool {
  var line = 0, share = 0.0
  for sample in samples {
    loop {
      [from, to, ..] = ink[line..] else return false
      near = part_within(radius, point_of(from) - point_of(sample), point_of(to) - point_of(sample))
      (before, after) = (value(from) - value(sample), value(to) - value(sample))
      alike = part_within(slack, vec2(before, 0.0), vec2(after, 0.0))
      share = max(share, max(near.low, alike.low))
      if share <= min(near.high, alike.high) { break }
      (line, share) = (line + 1, 0.0)
    }
  }

  true
}

// Whether all of the ink is near the lines that join the samples, in their order.
fn stays_close(ink: [Sample], samples: [Sample], tolerance: F64) -> Bool {
  var line = 0
  for spot in ink {
    loop {
      to = samples.get(line) else return false
      from = samples[max(line - 1, 0)]
      limit = tolerance + max(tolerance, (point_of(to) - point_of(from)).length() / 4.0)
      if distance_to_line(point_of(spot), point_of(from), point_of(to)) <= limit { break }
      line += 1
    }
  }

  true
}

// Whether every value along the ink is near one that the pen went through, in their order.
fn invents_nothing(ink: [Sample], samples: [Sample], slack: F64, value: fn(Sample) -> F64) -> Bool {
  var line = 0
  for spot in ink {
    loop {
      to = value(samples.get(line) else return false)
      from = value(samples[max(line - 1, 0)])
      if min(from, to) - slack <= value(spot) <= max(from, to) + slack { break }
      line += 1
    }
  }

  true
}

// A flush may change which sample near it counts as a corner, as far as the arms of a corner's
// neighbor reach. corners.tests checks that plain ones are kept there.
fn keeps_corners(stroke: Stroke, samples: [Sample], options: Options, flushes: [Point]) -> Bool {
  curves = stroke.curves()
  endpoints = [curves[0].start] + curves.map(curve => curve.end)
  var passed = 0
  for corner in corners_of(samples, options) {
    if flushes.any(flush => (flush - corner).length() <= 16.0 * options.tolerances.position) {
      continue
    }

    passed += endpoints[passed..].find(corner) else return false
  }

  true
}

fn ink_of(stroke: Stroke, options: Options) -> List<Sample> {
  // At this zoom, the lines are within a thousandth of the tolerance of the curves.
  zoom = 100.0 / options.tolerances.position
  view = View { width: F64.infinity(), height: F64.infinity(), zoom }
  replayed(stroke, view).map(spot => Sample { ..spot, x: spot.x / zoom, y: spot.y / zoom })
}

fn check_stroke(stroke: Stroke, samples: [Sample], options: Options, flushes: [Point] = []) {
  Tolerances { position, pressure, time } = options.tolerances
  ink = ink_of(stroke, options)
  expect passes_all(ink, samples, position, pressure, sample => sample.pressure)
  expect passes_all(ink, samples, position, time, sample => sample.time)
  expect stays_close(ink, samples, position)
  expect invents_nothing(ink, samples, pressure, sample => sample.pressure)
  expect invents_nothing(ink, samples, time, sample => sample.time)
  expect keeps_corners(stroke, samples, options, flushes)
  expect (ink.size - 1).all_below(i => ink[i].time <= ink[i + 1].time)
}

// Flushes after each `period` samples and after the last. Each time, the rules have to hold for all
// the samples so far, at the far end and in a drawing that's reopened there.
fn check_flushed(samples: [Sample], period: Int, options: Options) -> Stroke {
  var encoder = Encoder.new(options), far_end = Decoder.new(), bytes = List<u8>(), count = 0
  var flushes = List<Point>()
  for batch in samples.chunks(period) {
    add_and_flush(edit encoder, batch, edit bytes)
    count += batch.size
    flushes.push(point_of(samples[count - 1]))
    far_end.push(bytes[far_end.received..])
    expect far_end.strokes.size == 1 and not far_end.strokes[0].is_finished
    check_stroke(far_end.strokes[0], samples[..count], options, flushes)

    encoder.flush(edit bytes)
    expect bytes.size == far_end.received

    var ending = List<u8>()
    _ = Encoder.open(bytes, edit ending)
    expect decode(bytes + ending).map(stroke => ink_of(stroke, options))
      == [ink_of(far_end.strokes[0], options)]
  }

  encoder.lift(edit bytes)
  strokes = decode(bytes)
  expect strokes.size == 1
  check_stroke(strokes[0], samples, options, flushes)
  strokes[0]
}

// Checks each stroke as it is, and flushed one, two and five times.
fn check_rules(drawing: [List<Sample>], options: Options = Options {}) {
  strokes = decode(penstroke.encode(drawing, options))
  expect strokes.size == drawing.size
  for index, samples in drawing {
    check_stroke(strokes[index], samples, options)
    for flushes in [1, 2, 5] {
      _ = check_flushed(samples, samples.size.ceil_div(flushes), options)
    }
  }
}

test "the rules hold for scribbles" (seed: Int) {
  set_time_limit(120s)
  var rng = random.new(seed)
  drawing = List.filled_by(3, _ => scribble(edit rng, rng.between(1, [3, 40, 400][rng.below(3)])))
  check_rules(drawing, any_options(edit rng))
}

test "the rules hold for a scribble that's flushed every few samples" (seed: Int) {
  set_time_limit(120s)
  var rng = random.new(seed)
  samples = scribble(edit rng, 50)
  period = rng.between(1, 5)
  _ = check_flushed(samples, period, any_options(edit rng))
}

test "wherever the bytes stop, the ink has the pressures and times of its samples" (seed: Int) {
  set_time_limit(120s)
  var rng = random.new(seed), far_end = Decoder.new(), checked = List<Stroke>()
  (samples, options) = (scribble(edit rng, 60), any_options(edit rng))
  Tolerances { position, pressure, time } = options.tolerances
  for byte in penstroke.encode([samples], options) {
    far_end.push([byte])
    if far_end.strokes == checked { continue }
    checked = far_end.strokes

    // The ink is that of some first samples, and goes no further than they do.
    ink = ink_of(checked[0], options)
    expect samples.size.any_below(last => {
      (point_of(samples[last]) - point_of(ink[ink.size - 1])).length() <= position
        and passes_all(ink, samples[..last + 1], position, pressure, sample => sample.pressure)
        and passes_all(ink, samples[..last + 1], position, time, sample => sample.time)
        and stays_close(ink, samples[..last + 1], position)
    })
  }
}

test "the rules hold for a circle that's flushed after every 24th sample" {
  circle = stroke_along(480, i => vec2(200.0, 200.0) + polar(80.0, tau * i / 480.0))
  expect check_flushed(circle, 24, Options {}).curves().size <= 40
}

test "a slow arc that's flushed ten times a second stays smooth" {
  arc = stroke_along(480, i => vec2(200.0, 200.0) + polar(80.0, 0.00375 * i))
  curves = check_flushed(arc, 24, Options {}).curves()
  expect curves.size <= 40 and sharpest_joint(curves) <= 20.0
}

test "a corner is kept when a flush comes before it's known" {
  speed = each(0.25, 1.0, 5.0)
  samples = stroke_along(60, i => (vec2(30.0, 0.0) + right_angle(i - 30.0)) * speed)

  // If the flush comes while the pen is still within the tolerance of the tip, that's the corner.
  period = each(28..50)
  past_tip = samples[period - 1].y
  corner = vec2(30.0 * speed, if past_tip <= 0.5 { past_tip } else { 0.0 })
  expect check_flushed(samples, period, Options {}).curves().any(curve => curve.end == corner)
}

test "the rules hold when the pen rests in a corner for longer than the window" {
  (rest, speed) = (each(0, 120, 127, 128, 600), each(0.1, 2.0))
  path = stroke_along(200 + rest, i => {
    along = min(i - 100.0, 0.0) + max(i - 100.0 - F64(rest), 0.0)
    (vec2(100.0, 0.0) + right_angle(along)) * speed
  })

  samples =
    path.map(sample => Sample { ..sample, pressure: 0.5 + 0.4 * (sample.time / 120.0).sin() })
  check_rules([samples])
  expect curves_of(samples).any(curve => (curve.end - vec2(100.0 * speed, 0.0)).length() <= 0.5)
}

test "a pen that trembles on its start makes a dot, and the rules hold if it then leaves" (
  seed: Int,
) {
  var rng = random.new(seed)
  options = Options { window: each(2, 5, 128), corner_degrees: F64(rng.between(10, 60)) }
  onward = scribble(edit rng, 30)
  tap = List.filled_by(rng.between(1, 300), i => {
    shake = vec2(rng.float() - 0.5, rng.float() - 0.5) * if i == 0 { 0.0 } else { 0.44 }
    point = point_of(onward[0]) + shake
    Sample { x: point.x, y: point.y, pressure: rng.float(), time: onward[0].time + F64(i - 300) }
  })

  expect penstroke.decode(penstroke.encode([tap], options))[0].is_dot()
  expect check_flushed(tap, tap.size.ceil_div(4), options).is_dot()
  check_rules([tap, tap + onward[1..]], options)
}

test "the rules hold when every sample of the largest window needs its own knots" {
  speed = each(0.0, 1.0)
  samples = List.filled_by(each(255, 256, 257, 510, 511), i => {
    Sample { x: speed * F64(i), y: 0.0, pressure: F64(i % 2), time: 100.0 * F64(i * i) }
  })

  check_rules([samples], Options { window: 256 })
}

test "the rules hold at the limits of every range" {
  (far, hard, late) = (0.5 * F64(1 << 28), 0.03 * F64(1 << 43), 16.0 * F64(1 << 43))
  low = Sample { x: -far, y: -far, pressure: -hard, time: -late }
  high = Sample { x: far, y: far, pressure: hard, time: late }
  var rng = random.new(1)
  in_the_corner = scribble(edit rng, 300).map(sample => Sample {
    x: far - sample.x.abs(),
    y: sample.y.abs() - far,
    pressure: hard - sample.pressure,
    time: sample.time - late,
  })

  huge_arc = stroke_along(40, i => polar(far, i / 400.0))
    .map(sample => { Sample { ..low, x: sample.x, y: sample.y } })

  check_rules([[low, high], [high], [low], in_the_corner, huge_arc])
  expect penstroke.encode([
    [Sample { ..high, x: far + 0.01 }],
  ]) fails penstroke.BadSample.out_of_range
}
