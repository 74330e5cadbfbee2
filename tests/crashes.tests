// Checks the ink that was saved of a stroke that was neither flushed nor lifted.
import vectors { vec2 }

import penstroke { Encoder, Sample, View, decode }

import ./helpers { add_all, replayed, unfinished_stroke }
import ./inputs { right_angle, stroke_along }

// Where the replay ends while the stroke is unfinished, and where it does once it's reopened.
fn tips_of(samples: [Sample]) -> List<Sample> {
  var encoder = Encoder.new(), bytes = List<u8>()
  add_all(edit encoder, samples, edit bytes)
  unfinished = unfinished_stroke(bytes)
  _ = Encoder.open(bytes, edit bytes)
  [unfinished, decode(bytes)[0]].map(stroke => {
    replayed(stroke, View { width: 800.0, height: 600.0 }).last() else panic("the stroke has begun")
  })
}

test "a line that began lightly has its pressure and time when the window has filled" {
  samples = List.filled_by(200, i => {
    Sample { x: F64(i) / 2.0, y: 0.0, pressure: 0.004 * F64(i), time: 4.0 * F64(i) }
  })

  for tip in tips_of(samples) {
    expect tip.x >= 36.0 and tip.y == 0.0
    expect tip.pressure.is_near(0.008 * tip.x, 0.03) and tip.time.is_near(8.0 * tip.x, 16.0)
  }
}

test "a line that began lightly has its pressure and time when it has turned a corner" {
  path = stroke_along(71, i => vec2(50.0, 0.0) + right_angle(i - 50.0))
  samples = path.map(sample => Sample { ..sample, pressure: 0.01 * sample.x })
  for tip in tips_of(samples) {
    expect tip.x == 50.0 and tip.y == 0.0
    expect tip.pressure.is_near(0.5, 0.03) and tip.time.is_near(200.0, 16.0)
  }
}
