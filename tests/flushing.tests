// Checks what a flush sends, and that it keeps lines smooth and corners sharp.
import math { pi, tau }
import random
import vectors { vec2 }

import penstroke { Curve, Decoder, Encoder, Options, Sample, Stroke, View, decode }

import ./checks { check_flushed }
import ./helpers {
  add_all, add_and_flush, add_and_lift, curves_of, has_end_at_tip, kinks, point_of, replayed,
  sharpest_joint, unfinished_stroke,
}
import ./inputs {
  Hand, any_options, any_speed, any_turn, brisk_right_angle, page, polar, right_angle, scribble,
  stroke_a, stroke_along, stroke_b, stroke_c, trembling_right_angle, turn_of_53_degrees,
}

const view = View { width: 200.0, height: 200.0 }

// The curves of one stroke that's flushed after each batch of its samples.
fn flushed_curves(batches: [[Sample]], options: Options = Options {}) -> List<Curve> {
  var encoder = Encoder.new(options), bytes = List<u8>()
  for batch in batches { add_and_flush(edit encoder, batch, edit bytes) }
  encoder.lift(edit bytes)
  decode(bytes)[0].curves()
}

// The same, with a flush after this many of the samples, and another after the last.
fn curves_with_flush(samples: [Sample], count: Int) -> List<Curve> {
  flushed_curves([samples[..count], samples[count..]])
}

// Whether its replay runs from (0, 0) to within the default tolerances of the sample.
fn runs_to(stroke: Stroke, sample: Sample) -> Bool {
  ink = replayed(stroke, view)
  end = ink[ink.size - 1]
  point_of(ink[0]) == vec2(0.0, 0.0)
    and (point_of(end) - point_of(sample)).length() <= 0.5
    and (end.pressure - sample.pressure).abs() <= 0.03
    and (end.time - sample.time).abs() <= 16.0
}

// ## What a flush sends

test "a flush sends a line with its pressure and time, and a second one sends nothing" {
  var encoder = Encoder.new(), bytes = List<u8>(), more = List<u8>()
  samples = stroke_a.map(sample => Sample { ..sample, pressure: 0.2 + 0.006 * sample.x })
  add_and_flush(edit encoder, samples, edit bytes)
  stroke = unfinished_stroke(bytes)
  expect not stroke.is_dot()
  expect runs_to(stroke, Sample { x: 100.0, y: 0.0, pressure: 0.8, time: 400.0 })

  encoder.flush(edit more)
  expect more == []
}

test "a stroke goes on after a flush, and keeps the curves that had arrived" {
  var encoder = Encoder.new(), bytes = List<u8>()
  add_and_flush(edit encoder, stroke_a[..51], edit bytes)
  arrived = unfinished_stroke(bytes).curves()
  add_and_lift(edit encoder, stroke_a[51..], edit bytes)

  strokes = decode(bytes)
  curves = strokes[0].curves()
  expect strokes.size == 1 and strokes[0].is_finished
  expect curves[0].start == vec2(0.0, 0.0) and curves.last()?.end == vec2(100.0, 0.0)
  expect curves.size <= 10 and curves[..arrived.size] == arrived
}

test "samples and edits are still refused after a flush, and leave nothing to flush" {
  var encoder = Encoder.new(), bytes = List<u8>(), more = List<u8>()
  add_and_flush(edit encoder, stroke_a[..51], edit bytes)
  expect encoder.stroke_count() == 1 and encoder.held_samples() == 1
  expect encoder.erase(0, edit more) fails :pen_is_down
  expect encoder.restore(0, edit more) fails :pen_is_down
  expect encoder.add(Sample { ..stroke_a[51], time: 199.0 }, edit more) fails :time_went_back

  encoder.flush(edit more)
  expect more == []
}

test "opening just after a flush loses none of the stroke" {
  var encoder = Encoder.new(), bytes = List<u8>()
  add_and_flush(edit encoder, stroke_a[..51], edit bytes)
  encoder = Encoder.open(bytes, edit bytes)
  add_and_lift(edit encoder, stroke_b, edit bytes)

  strokes = decode(bytes)
  expect strokes.size == 2 and strokes.all(stroke => stroke.is_finished)
  expect runs_to(strokes[0], Sample { x: 50.0, y: 0.0, pressure: 0.5, time: 200.0 })
  expect strokes[1].is_dot() and strokes[1].curves()[0].end == vec2(50.0, 20.0)
}

test "a flush sends the pressure and time of a pen that hasn't moved since the last" {
  var encoder = Encoder.new(), bytes = List<u8>()
  last = Sample { x: 100.0, y: 0.0, pressure: 0.9, time: 500.0 }
  rest = List.filled_by(10, i => Sample { ..last, time: 410.0 + 10.0 * F64(i) })
  add_and_flush(edit encoder, stroke_a, edit bytes)
  add_and_flush(edit encoder, rest, edit bytes)
  expect runs_to(unfinished_stroke(bytes), last)

  encoder.lift(edit bytes)
  strokes = decode(bytes)
  expect strokes.size == 1 and strokes[0].is_finished and runs_to(strokes[0], last)
}

test "a flush has nothing to add when a full window has just been sent" {
  var encoder = Encoder.new(Options { window: 2 }), bytes = List<u8>(), more = List<u8>()
  last = Sample { x: 10.0, y: 0.0, pressure: 0.9, time: 100.0 }
  add_all(edit encoder, [stroke_a[0], last], edit bytes)
  encoder.flush(edit more)
  expect more == [] and runs_to(unfinished_stroke(bytes), last)
}

test "a flush does nothing while the pen is up, or has only just come down" {
  var encoder = Encoder.new(), bytes = List<u8>(), flushed = List<u8>()
  encoder.flush(edit flushed)
  for samples in [stroke_a, stroke_b, stroke_c] {
    encoder.add(samples[0], edit bytes)
    if each(false, true) { encoder.flush(edit flushed) }
    add_and_lift(edit encoder, samples[1..], edit bytes)
    encoder.flush(edit flushed)
  }

  expect flushed == [] and bytes == page()
}

test "the rules hold for a scribble that's flushed every few samples" (seed: Int) {
  set_time_limit(120s)
  var rng = random.new(seed)
  samples = scribble(edit rng, 50)
  period = rng.between(1, 5)
  _ = check_flushed(samples, period, any_options(edit rng))
}

test "the rules hold for a circle that's flushed after every 24th sample" {
  circle = stroke_along(480, i => vec2(200.0, 200.0) + polar(80.0, tau * i / 480.0))
  expect check_flushed(circle, 24, Options {}).curves().size <= 40
}

test "flushed strokes stay apart and in order, through edits and sittings" (seed: Int) {
  var rng = random.new(seed)
  options = any_options(edit rng)
  var steady = Encoder.new(options), expected = List<u8>(), bytes = List<u8>()
  var far_end = Decoder.new(), erased = List<Bool>()
  for count in 1..=5 {
    var reopened = Encoder.open(bytes, edit bytes, options)
    erased.push(false)
    for sample in scribble(edit rng, rng.between(1, 40)) {
      steady.add(sample, edit expected)
      reopened.add(sample, edit bytes)
      if rng.chance(0.3) {
        // A second flush mustn't change the bytes that come later, either.
        steady.flush(edit expected)
        for _ in 0..2 { reopened.flush(edit bytes) }
      }
    }

    steady.lift(edit expected)
    reopened.lift(edit bytes)
    number = rng.below(count)
    erased[number] = true
    steady.erase(number, edit expected)
    reopened.erase(number, edit bytes)
    reopened.flush(edit bytes)
    expect bytes == expected

    for chunk in bytes[far_end.received..].chunks(rng.between(1, 9)) { far_end.push(chunk) }
    expect far_end.strokes.map(stroke => stroke.is_erased) == erased
  }
}

// ## Smooth lines

test "a slow arc that's flushed ten times a second stays smooth" {
  arc = stroke_along(480, i => vec2(200.0, 200.0) + polar(80.0, 0.00375 * i))
  curves = check_flushed(arc, 24, Options {}).curves()
  expect curves.size <= 40 and sharpest_joint(curves) <= 20.0
}

test "flushing a circle keeps its heading, even when the window has just been emptied" {
  (window, speed, period) = (each(2, 24, 128), each(3.0, 10.0), each(1, 7, 23, 24))
  circle = stroke_along(100, i => polar(60.0, i * speed / 60.0))
  curves = flushed_curves(circle.chunks(period).list(), Options { window })

  // Flushed or not, the fitter can't always keep the heading when each sample ends a curve.
  if window == 2 or period == 1 {
    expect curves == curves_of(circle, Options { window: 2 })
  } else {
    expect kinks(curves) == []
  }
}

test "any arc stays smooth, at about a curve a flush, if the pen goes 3 pixels between them" (
  seed: Int,
) {
  var rng = random.new(seed)
  (period, tremor) = (rng.between(6, 100), each(0.0, 0.05))
  speed = 3.0 * F64(8).pow(rng.float()) / F64(period)
  radius = max(10.0, 4.0 * speed) * F64(100).pow(rng.float())
  (center, first) = (vec2(rng.float(), rng.float()), 2.0 * pi * rng.float())
  arc = stroke_along(
    12 * period,
    i => center + polar(radius, first + i * speed / radius) + polar(tremor, 3.0 * i),
  )
  curves = flushed_curves(arc.chunks(period).list())
  expect curves.size <= 15 and sharpest_joint(curves) <= 20.0
}

test "a rest that's flushed adds no curve, and frees the next only if it's in a corner" {
  // The pen trembles at (10, 0), and then turns by 12 degrees.
  samples = [(0.0, 0.0), (10.0, 0.0), (10.0, 0.15), (9.85, 0.0), (20.0, 2.0)].map(((x, y)) => {
    Sample { x, y, pressure: 0.5, time: 0.0 }
  })

  batches = [samples[..2], samples[2..3], samples[3..4], samples[4..]]
  curves = flushed_curves(batches)
  expect curves.size == 2 and kinks(curves) == []
  expect kinks(flushed_curves(batches, Options { corner_degrees: 10.0 })) == [vec2(10.0, 0.0)]
}

// ## Corners

test "a corner is kept when a flush comes before it's known" {
  speed = each(0.25, 1.0, 5.0)
  samples = stroke_along(60, i => (vec2(30.0, 0.0) + right_angle(i - 30.0)) * speed)

  // If the flush comes while the pen is still within the tolerance of the tip, that's the corner.
  period = each(28..50)
  past_tip = samples[period - 1].y
  corner = vec2(30.0 * speed, if past_tip <= 0.5 { past_tip } else { 0.0 })
  expect check_flushed(samples, period, Options {}).curves().any(curve => curve.end == corner)
}

test "a right angle is kept wherever a flush falls" {
  samples = stroke_along(101, i => right_angle(0.3 * (i - 50.0)))
  count = each(1..=101)
  curves = curves_with_flush(samples, count)
  expect has_end_at_tip(curves, 1.0) and sharpest_joint(curves) > 50.0
}

test "a corner that's hard to find is kept wherever a flush falls" {
  (samples, distance) =
    each((brisk_right_angle(), 1.5), (trembling_right_angle(), 1.0), (turn_of_53_degrees(), 1.0))
  for count in 1..=samples.size {
    expect has_end_at_tip(curves_with_flush(samples, count), distance)
  }
}

test "a plain corner is kept however it's flushed" (seed: Int) {
  var rng = random.new(seed)
  (hand, speed) = (each(Hand.all), any_speed(edit rng))
  degrees = hand.plain_degrees + each(0.0, rng.float()) * (180.0 - hand.plain_degrees)
  samples = any_turn(edit rng, degrees, speed, hand.tremor)
  distance = 1.0 + speed / 2.0 + 2.0 * hand.tremor
  for _ in 0..5 {
    count = rng.between(samples.size / 2, samples.size * 5 / 6)
    expect has_end_at_tip(curves_with_flush(samples, count), distance)
  }

  expect has_end_at_tip(flushed_curves(samples.chunks(rng.between(1, 30)).list()), distance)
}

test "a flush makes a corner of a brisk turn of 30 degrees, which is otherwise none" {
  samples =
    stroke_along(21, i => (if i < 10.0 { vec2(3.0, 0.0) } else { vec2(2.6, 1.5) }) * (i - 10.0))
  expect not has_end_at_tip(curves_of(samples), 0.0)

  var encoder = Encoder.new(), bytes = List<u8>()
  add_and_flush(edit encoder, samples[..12], edit bytes)
  add_and_lift(edit encoder, samples[12..], edit bytes)
  expect has_end_at_tip(decode(bytes)[0].curves(), 0.0)
}
