// Times the package on about an hour of handwriting, and on single strokes that are as long.

import random

import penstroke { Encoder, Sample, View }

import ../demo/sketch

const sample_count = 1_000_000

fn nanoseconds_each(elapsed: Duration, count: Int) -> Text {
  (elapsed.float_seconds() * 1e9 / F64(count)).to_fixed(1).pad_start(10)
}

// Flushes after each `period` samples. Like a timer, it doesn't start again with each stroke.
fn encode_with_flushes(drawing: [List<Sample>], period: Int) -> List<u8> {
  var encoder = Encoder.new(), bytes = List<u8>(), count = 0
  for samples in drawing {
    for sample in samples {
      encoder.add(sample, edit bytes)
      count += 1
      if count % period == 0 { encoder.flush(edit bytes) }
    }

    encoder.lift(edit bytes)
  }

  bytes
}

fn report(name: Str, drawing: [List<Sample>], flush_period: Int? = none) {
  count = drawing.sum(samples => samples.size)
  started = Clock.monotonic()
  bytes = if flush_period is some(period) {
    encode_with_flushes(drawing, period)
  } else {
    penstroke.encode(drawing)
  }

  encoded = Clock.monotonic()
  strokes = penstroke.decode(bytes)
  decoded = Clock.monotonic()

  view = View { width: 2000.0, height: 1500.0, zoom: 4.0 }
  var points = List<Sample>()
  for stroke in strokes {
    points.clear()
    view.replay(stroke, point => points.push(point))
  }

  replayed = Clock.monotonic()
  times = [encoded - started, decoded - encoded, replayed - decoded]
  curves = strokes.sum(stroke => stroke.curves().size)
  sizes = [curves, bytes.size].map(size => (F64(size) / F64(count)).to_fixed(3).pad_start(8))
  Console.print(
    name.pad_end(14) + sizes.join("") + times.map(time => nanoseconds_each(time, count)).join("")
  )
}

fn one_stroke(position: fn(F64) -> (F64, F64)) -> List<List<Sample>> {
  samples = List.filled_by(sample_count, i => {
    (x, y) = position(F64(i))
    Sample { x, y, pressure: 0.5, time: 4.0 * F64(i) }
  })

  [samples]
}

fn main() {
  var rng = random.new(1), handwriting = List<List<Sample>>(), dense = List<List<Sample>>()
  for _ in 0..600 { handwriting.append(sketch.diagram(edit rng)) }
  for _ in 0..150 {
    dense.append(sketch.diagram(edit rng, samples_per_second: 1000.0))
  }

  Console.print("each sample     curves   bytes encode ns decode ns replay ns")
  report("hand, 240 Hz", handwriting)
  report(" 10 flushes/s", handwriting, flush_period: 24)
  report(" 240 flushes/s", handwriting, flush_period: 1)
  report("hand, 1000 Hz", dense)
  report("loops", one_stroke(i => (0.3 * i + 20.0 * (i / 12.0).cos(), 30.0 * (i / 12.0).sin())))
  report("resting", one_stroke(_ => (0.05 * rng.normal(), 0.05 * rng.normal())))
  report("trembling", one_stroke(i => (0.5 * i + 0.3 * rng.normal(), 0.3 * rng.normal())))
  report("noise", one_stroke(_ => (500.0 * rng.float(), 500.0 * rng.float())))
}
