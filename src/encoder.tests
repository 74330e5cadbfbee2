import random
import vectors { vec2 }

import ./decoder { Decoder }
import ./fit { Fitter }
import ./geometry { Offset, Position }
import ./stroke { Segment }

const header_size = 28

fn sample_at(x: F64, y: F64, time: F64) -> Sample { Sample { x, y, pressure: 0.6, time } }

test "a tap, worked by hand" {
  var encoder = Encoder.new(), bytes = List<u8>()
  encoder.add(Sample { x: 1.0, y: -0.5, pressure: 0.06, time: 24.0 }, edit bytes)
  encoder.lift(edit bytes)
  expect bytes.starts_with("PEN")

  // In steps it's 4, -2, 4 and 3, whose codes are 8, 3, 8 and 6. A last line of no length follows.
  expect bytes[header_size..] == [0b1000_1, 0b11_1, 0b10_1_1000_1, 0b1, 0b1, 0b01_01_0]
}

test "lifting a pen that's already up writes nothing" {
  var encoder = Encoder.new(), bytes = List<u8>()
  encoder.lift(edit bytes)
  expect bytes == []
}

test "a refused sample leaves no trace" {
  var encoder = Encoder.new()
  var bytes = List<u8>()
  var undisturbed = Encoder.new()
  var expected = List<u8>()
  for i in 1..20 {
    sample = sample_at(F64(i), F64(i * i), F64(i))
    expect encoder.add(Sample { ..sample, y: F64.nan() }, edit bytes) fails :out_of_range
    encoder.add(sample, edit bytes)
    expect encoder.add(sample_at(9.0, 9.0, F64(i) - 0.1), edit bytes) fails :time_went_back
    undisturbed.add(sample, edit expected)
  }

  encoder.lift(edit bytes)
  undisturbed.lift(edit expected)
  expect bytes == expected
}

test "bytes keep coming while the pen is down, however fast it moves" {
  (window, speed) = (each(2, 3, 32, 256), each(0.0, 0.001, 0.05, 2.0))
  var encoder = Encoder.new(Options { window }), silence = 0
  for i in 0..1000 {
    var bytes = List<u8>()
    encoder.add(sample_at(speed * F64(i), 0.0, F64(i)), edit bytes)
    silence = if bytes.is_empty() { silence + 1 } else { 0 }
    expect silence < window and encoder.held_samples() < window
  }
}

test "a corner is written soon after the pen leaves it, before the window fills" {
  var encoder = Encoder.new(), bytes = List<u8>()
  for i in 0..=50 { encoder.add(sample_at(F64(i), 0.0, 0.0), edit bytes) }
  expect encoder.held_samples() == 51
  for i in 1..=6 { encoder.add(sample_at(50.0, F64(i), 0.0), edit bytes) }
  expect encoder.held_samples() == 7
}

// Whether the fitter gives this curve for some run of the readings, when it's asked to keep the
// heading. It only drops one if no curve that it tries can keep it.
fn is_fitted_with(heading: Offset, segment: Segment, readings: [Reading], window: Window) -> Bool {
  points = readings.map(reading => reading.point)
  var fitter = Fitter.new()
  for first, point in points {
    if Position.nearest(point) != segment.start { continue }
    for size in 2..=min(window, points.size - first) {
      if fitter.next_curve(segment.start, points[first..first + size], heading).shape
          == segment.shape {
        return true
      }
    }
  }

  false
}

test "without corners, each decoded curve was asked to keep the heading of the last" (seed: Int) {
  options = Options { window: each(3, 16), corner_degrees: 180.0 }
  var rng = random.new(seed), point = vec2(0.0, 0.0), angle = 0.0
  samples = List.filled_by(40, _ => {
    angle += 0.3 * rng.normal()
    point += vec2(angle.cos(), angle.sin()) * (1.0 + 3.0 * rng.float())
    sample_at(point.x, point.y, 0.0)
  })

  var encoder = Encoder.new(options), decoder = Decoder.new(), bytes = List<u8>()
  for sample in samples { encoder.add(sample, edit bytes) }
  encoder.lift(edit bytes)
  decoder.push(bytes)

  readings = samples.map(sample => options.tolerances.to_steps(sample))
  segments = decoder.strokes[0].segments
  for i in 1..segments.size {
    expect is_fitted_with(segments[i - 1].shape.heading(), segments[i], readings, options.window)
  }
}
