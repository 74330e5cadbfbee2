// Checks the ink that has arrived, or was saved, of a stroke whose pen is still down.
import random
import vectors { vec2 }

import penstroke { Decoder, Encoder, Sample, Stroke, Tolerances, View, decode }

import ./checks { ink_of, passes_all, stays_close }
import ./helpers { add_all, point_of, replayed, unfinished_stroke }
import ./inputs { any_options, right_angle, scribble, stroke_along }

fn tip_of(stroke: Stroke) -> Sample {
  replayed(stroke, View { width: 800.0, height: 600.0 }).last() else panic("the stroke has begun")
}

// Where the replay ends while the stroke is unfinished, and where it does once it's reopened.
fn tips_of(samples: [Sample]) -> List<Sample> {
  var encoder = Encoder.new(), bytes = List<u8>()
  add_all(edit encoder, samples, edit bytes)
  unfinished = unfinished_stroke(bytes)
  _ = Encoder.open(bytes, edit bytes)
  [tip_of(unfinished), tip_of(decode(bytes)[0])]
}

test "a line that began lightly has its pressure and time when the window has filled" {
  samples = List.filled_by(200, i => {
    Sample { x: F64(i) / 2.0, y: 0.0, pressure: 0.004 * F64(i), time: 4.0 * F64(i) }
  })

  for tip in tips_of(samples) {
    expect tip.x >= 36.0 and tip.y == 0.0
    expect tip.pressure.is_near(0.008 * tip.x, 0.03) and tip.time.is_near(8.0 * tip.x, 16.0)
  }
}

test "a line that began lightly has its pressure and time when it has turned a corner" {
  path = stroke_along(71, i => vec2(50.0, 0.0) + right_angle(i - 50.0))
  samples = path.map(sample => Sample { ..sample, pressure: 0.01 * sample.x })
  for tip in tips_of(samples) {
    expect tip.x == 50.0 and tip.y == 0.0
    expect tip.pressure.is_near(0.5, 0.03) and tip.time.is_near(200.0, 16.0)
  }
}

test "a steady pen's pressure and time arrive before it's lifted" {
  samples = List.filled_by(5000, i => {
    Sample { x: 0.1 * F64(i), y: 0.0, pressure: F64(i) / 5000.0, time: 4.0 * F64(i) }
  })

  for tip in tips_of(samples) {
    expect tip.x > 450.0
    expect tip.pressure > 0.9 and tip.time > 18_000.0
  }
}

test "wherever the bytes stop, the ink has the pressures and times of its samples" (seed: Int) {
  set_time_limit(120s)
  var rng = random.new(seed), far_end = Decoder.new(), checked = List<Stroke>()
  (samples, options) = (scribble(edit rng, 60), any_options(edit rng))
  Tolerances { position, pressure, time } = options.tolerances
  for byte in penstroke.encode([samples], options) {
    far_end.push([byte])
    if far_end.strokes == checked { continue }
    checked = far_end.strokes

    // The ink is that of some first samples, and goes no further than they do.
    ink = ink_of(checked[0], options)
    expect samples.size.any_below(last => {
      (point_of(samples[last]) - point_of(ink[ink.size - 1])).length() <= position
        and passes_all(ink, samples[..last + 1], position, pressure, sample => sample.pressure)
        and passes_all(ink, samples[..last + 1], position, time, sample => sample.time)
        and stays_close(ink, samples[..last + 1], position)
    })
  }
}
