// Checks flushing from outside.
import vectors { vec2 }

import penstroke { Encoder, Options, Sample, Stroke, View, decode }

import ./helpers { add_all, add_and_flush, add_and_lift, point_of, replayed, unfinished_stroke }
import ./inputs { page, stroke_a, stroke_b, stroke_c }

const view = View { width: 200.0, height: 200.0 }

// Whether its replay runs from (0, 0) to within the default tolerances of the sample.
fn runs_to(stroke: Stroke, sample: Sample) -> Bool {
  ink = replayed(stroke, view)
  end = ink[ink.size - 1]
  point_of(ink[0]) == vec2(0.0, 0.0)
    and (point_of(end) - point_of(sample)).length() <= 0.5
    and (end.pressure - sample.pressure).abs() <= 0.03
    and (end.time - sample.time).abs() <= 16.0
}

test "a flush sends a line with its pressure and time, and a second one sends nothing" {
  var encoder = Encoder.new(), bytes = List<u8>(), more = List<u8>()
  samples = stroke_a.map(sample => Sample { ..sample, pressure: 0.2 + 0.006 * sample.x })
  add_and_flush(edit encoder, samples, edit bytes)
  stroke = unfinished_stroke(bytes)
  expect not stroke.is_dot()
  expect runs_to(stroke, Sample { x: 100.0, y: 0.0, pressure: 0.8, time: 400.0 })

  encoder.flush(edit more)
  expect more == []
}

test "a stroke goes on after a flush, and keeps the curves that had arrived" {
  var encoder = Encoder.new(), bytes = List<u8>()
  add_and_flush(edit encoder, stroke_a[..51], edit bytes)
  arrived = unfinished_stroke(bytes).curves()
  add_and_lift(edit encoder, stroke_a[51..], edit bytes)

  strokes = decode(bytes)
  curves = strokes[0].curves()
  expect strokes.size == 1 and strokes[0].is_finished
  expect curves[0].start == vec2(0.0, 0.0) and curves.last()?.end == vec2(100.0, 0.0)
  expect curves.size <= 10 and curves[..arrived.size] == arrived
}

test "samples and edits are still refused after a flush, and leave nothing to flush" {
  var encoder = Encoder.new(), bytes = List<u8>(), more = List<u8>()
  add_and_flush(edit encoder, stroke_a[..51], edit bytes)
  expect encoder.stroke_count() == 1 and encoder.held_samples() == 1
  expect encoder.erase(0, edit more) fails :pen_is_down
  expect encoder.restore(0, edit more) fails :pen_is_down
  expect encoder.add(Sample { ..stroke_a[51], time: 199.0 }, edit more) fails :time_went_back

  encoder.flush(edit more)
  expect more == []
}

test "opening just after a flush loses none of the stroke" {
  var encoder = Encoder.new(), bytes = List<u8>()
  add_and_flush(edit encoder, stroke_a[..51], edit bytes)
  encoder = Encoder.open(bytes, edit bytes)
  add_and_lift(edit encoder, stroke_b, edit bytes)

  strokes = decode(bytes)
  expect strokes.size == 2 and strokes.all(stroke => stroke.is_finished)
  expect runs_to(strokes[0], Sample { x: 50.0, y: 0.0, pressure: 0.5, time: 200.0 })
  expect strokes[1].is_dot() and strokes[1].curves()[0].end == vec2(50.0, 20.0)
}

test "a flush sends the pressure and time of a pen that hasn't moved since the last" {
  var encoder = Encoder.new(), bytes = List<u8>()
  last = Sample { x: 100.0, y: 0.0, pressure: 0.9, time: 500.0 }
  rest = List.filled_by(10, i => Sample { ..last, time: 410.0 + 10.0 * F64(i) })
  add_and_flush(edit encoder, stroke_a, edit bytes)
  add_and_flush(edit encoder, rest, edit bytes)
  expect runs_to(unfinished_stroke(bytes), last)

  encoder.lift(edit bytes)
  strokes = decode(bytes)
  expect strokes.size == 1 and strokes[0].is_finished and runs_to(strokes[0], last)
}

test "a flush has nothing to add when a full window has just been sent" {
  var encoder = Encoder.new(Options { window: 2 }), bytes = List<u8>(), more = List<u8>()
  last = Sample { x: 10.0, y: 0.0, pressure: 0.9, time: 100.0 }
  add_all(edit encoder, [stroke_a[0], last], edit bytes)
  encoder.flush(edit more)
  expect more == [] and runs_to(unfinished_stroke(bytes), last)
}

test "a flush does nothing while the pen is up, or has only just come down" {
  var encoder = Encoder.new(), bytes = List<u8>(), flushed = List<u8>()
  encoder.flush(edit flushed)
  for samples in [stroke_a, stroke_b, stroke_c] {
    encoder.add(samples[0], edit bytes)
    if each(false, true) { encoder.flush(edit flushed) }
    add_and_lift(edit encoder, samples[1..], edit bytes)
    encoder.flush(edit flushed)
  }

  expect flushed == [] and bytes == page()
}
