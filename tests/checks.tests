// Checks the rules in NOTES.md from outside, by comparing what's replayed with what was drawn.
import vectors { vec2 }

import penstroke { Decoder, Encoder, Options, Point, Sample, Stroke, Tolerances, View, decode }

import ./helpers { add_and_flush, corners_of, distance_to_line, point_of, replayed }

// The part of a line between two shares of its length. It's empty if low is above high.
data Interval { low: F64, high: F64 }

// Returns the part of a line that's within the radius of (0, 0).
fn part_within(radius: F64, from: Point, to: Point) -> Interval {
  nothing = Interval { low: 2.0, high: -1.0 }
  line = to - from
  length = line.length()
  if length == 0.0 {
    return if from.length() <= radius { Interval { low: 0.0, high: 1.0 } } else { nothing }
  }

  across = from.cross(line / length)
  if across.abs() > radius { return nothing }
  (middle, half) = (-from.dot(line / length), (radius * radius - across * across).sqrt())
  Interval { low: max((middle - half) / length, 0.0), high: min((middle + half) / length, 1.0) }
}

// Whether someone who follows the ink, and never turns back, comes near each sample in turn, at a
// spot where the value is near the sample's too.
pub fn passes_all(
  ink: [Sample],
  samples: [Sample],
  radius: F64,
  slack: F64,
  value: fn(Sample) -> F64,
) -> Bool {
  var line = 0, share = 0.0
  for sample in samples {
    loop {
      [from, to, ..] = ink[line..] else return false
      near = part_within(radius, point_of(from) - point_of(sample), point_of(to) - point_of(sample))
      (before, after) = (value(from) - value(sample), value(to) - value(sample))
      alike = part_within(slack, vec2(before, 0.0), vec2(after, 0.0))
      share = max(share, max(near.low, alike.low))
      if share <= min(near.high, alike.high) { break }
      (line, share) = (line + 1, 0.0)
    }
  }

  true
}

// Whether all of the ink is near the lines that join the samples, in their order.
pub fn stays_close(ink: [Sample], samples: [Sample], tolerance: F64) -> Bool {
  var line = 0
  for spot in ink {
    loop {
      to = samples.get(line) else return false
      from = samples[max(line - 1, 0)]
      limit = tolerance + max(tolerance, (point_of(to) - point_of(from)).length() / 4.0)
      if distance_to_line(point_of(spot), point_of(from), point_of(to)) <= limit { break }
      line += 1
    }
  }

  true
}

// Whether every value along the ink is near one that the pen went through, in their order.
fn invents_nothing(ink: [Sample], samples: [Sample], slack: F64, value: fn(Sample) -> F64) -> Bool {
  var line = 0
  for spot in ink {
    loop {
      to = value(samples.get(line) else return false)
      from = value(samples[max(line - 1, 0)])
      if min(from, to) - slack <= value(spot) <= max(from, to) + slack { break }
      line += 1
    }
  }

  true
}

// A flush may change which sample near it counts as a corner, as far as the arms of a corner's
// neighbor reach. flushing.tests checks that plain ones are kept there.
fn keeps_corners(stroke: Stroke, samples: [Sample], options: Options, flushes: [Point]) -> Bool {
  curves = stroke.curves()
  endpoints = [curves[0].start] + curves.map(curve => curve.end)
  var passed = 0
  for corner in corners_of(samples, options) {
    if flushes.any(flush => (flush - corner).length() <= 16.0 * options.tolerances.position) {
      continue
    }

    passed += endpoints[passed..].find(corner) else return false
  }

  true
}

pub fn ink_of(stroke: Stroke, options: Options) -> List<Sample> {
  // At this zoom, the lines are within a thousandth of the tolerance of the curves.
  zoom = 100.0 / options.tolerances.position
  view = View { width: F64.infinity(), height: F64.infinity(), zoom }
  replayed(stroke, view).map(spot => Sample { ..spot, x: spot.x / zoom, y: spot.y / zoom })
}

fn check_stroke(stroke: Stroke, samples: [Sample], options: Options, flushes: [Point] = []) {
  Tolerances { position, pressure, time } = options.tolerances
  ink = ink_of(stroke, options)
  expect passes_all(ink, samples, position, pressure, sample => sample.pressure)
  expect passes_all(ink, samples, position, time, sample => sample.time)
  expect stays_close(ink, samples, position)
  expect invents_nothing(ink, samples, pressure, sample => sample.pressure)
  expect invents_nothing(ink, samples, time, sample => sample.time)
  expect keeps_corners(stroke, samples, options, flushes)
  expect (ink.size - 1).all_below(i => ink[i].time <= ink[i + 1].time)
}

// Flushes after each `period` samples and after the last. Each time, the rules have to hold for all
// the samples so far, at the far end and in a drawing that's reopened there.
pub fn check_flushed(samples: [Sample], period: Int, options: Options) -> Stroke {
  var encoder = Encoder.new(options), far_end = Decoder.new(), bytes = List<u8>(), count = 0
  var flushes = List<Point>()
  for batch in samples.chunks(period) {
    add_and_flush(edit encoder, batch, edit bytes)
    count += batch.size
    flushes.push(point_of(samples[count - 1]))
    far_end.push(bytes[far_end.received..])
    expect far_end.strokes.size == 1 and not far_end.strokes[0].is_finished
    check_stroke(far_end.strokes[0], samples[..count], options, flushes)

    encoder.flush(edit bytes)
    expect bytes.size == far_end.received

    var ending = List<u8>()
    _ = Encoder.open(bytes, edit ending)
    expect decode(bytes + ending).map(stroke => ink_of(stroke, options))
      == [ink_of(far_end.strokes[0], options)]
  }

  encoder.lift(edit bytes)
  strokes = decode(bytes)
  expect strokes.size == 1
  check_stroke(strokes[0], samples, options, flushes)
  strokes[0]
}

// Checks each stroke as it is, and flushed one, two and five times.
pub fn check_rules(drawing: [List<Sample>], options: Options = Options {}) {
  strokes = decode(penstroke.encode(drawing, options))
  expect strokes.size == drawing.size
  for index, samples in drawing {
    check_stroke(strokes[index], samples, options)
    for flushes in [1, 2, 5] {
      _ = check_flushed(samples, samples.size.ceil_div(flushes), options)
    }
  }
}
