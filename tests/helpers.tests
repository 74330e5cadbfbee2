// Makes the calls that many tests need, and measures what comes back.
import vectors { vec2 }

import penstroke { Curve, Decoder, Encoder, Options, Point, Sample, Stroke, Tolerances, View }

import ../src/corners { Detector }

pub fn point_of(sample: Sample) -> Point { vec2(sample.x, sample.y) }

pub fn replayed(
  stroke: Stroke,
  view: View,
  until: F64 = F64.infinity(),
  ink_reach: F64 = 0.0,
) -> List<Sample> {
  var samples = List<Sample>()
  view.replay(stroke, sample => samples.push(sample), until, ink_reach)
  samples
}

pub fn add_all(edit encoder: Encoder, samples: [Sample], edit bytes: List<u8>) {
  for sample in samples { encoder.add(sample, edit bytes) }
}

pub fn add_and_flush(edit encoder: Encoder, samples: [Sample], edit bytes: List<u8>) {
  add_all(edit encoder, samples, edit bytes)
  encoder.flush(edit bytes)
}

pub fn add_and_lift(edit encoder: Encoder, samples: [Sample], edit bytes: List<u8>) {
  add_all(edit encoder, samples, edit bytes)
  encoder.lift(edit bytes)
}

// The one stroke that a far end has once these bytes have arrived, with the pen still down.
pub fn unfinished_stroke(bytes: [u8]) -> Stroke {
  var decoder = Decoder.new()
  decoder.push(bytes)
  expect decoder.strokes.size == 1 and not decoder.strokes[0].is_finished
  decoder.strokes[0]
}

pub fn curves_of(samples: List<Sample>, options: Options = Options {}) -> List<Curve> {
  penstroke.decode(penstroke.encode([samples], options))[0].curves()
}

// Where two curves meet, with the directions in which the ink arrives and leaves.
data Joint { point: Point, arriving: Point, leaving: Point, has_both_handles: Bool }

fn joints(curves: [Curve]) -> List<Joint> {
  List.filled_by(curves.size - 1, i => {
    (before, after) = (curves[i], curves[i + 1])
    point = after.start
    Joint {
      point,
      arriving: -way_from(point, [before.second_control, before.first_control, before.start]),
      leaving: way_from(point, [after.first_control, after.second_control, after.end]),
      has_both_handles: before.second_control != point and after.first_control != point,
    }
  })
}

// A control point may be on its curve's end, and then the next one gives the direction.
fn way_from(end: Point, others: [Point]) -> Point {
  (others.first_where(other => other != end) else panic("a curve moves")) - end
}

// Whether one handle carries on from the other. A cubic's control point may be half a step to one
// side, and a line may turn by 1 in 20.
fn Joint.is_smooth(self) -> Bool {
  step = Tolerances {}.position / 2.0
  (along, across) = (@arriving.dot(@leaving), @arriving.cross(@leaving).abs())
  @has_both_handles
    and along > 0.0
    and (across <= @arriving.length() * step / 2.0 or across <= 0.0501 * along)
}

fn Joint.degrees(self) -> F64 {
  @arriving.cross(@leaving).abs().atan2(@arriving.dot(@leaving)).to_degrees()
}

// The points at which the direction changes, for the default tolerance.
pub fn kinks(curves: [Curve]) -> List<Point> {
  joints(curves).filter(joint => not joint.is_smooth()).map(joint => joint.point)
}

// The most degrees by which the ink turns where two curves meet.
pub fn sharpest_joint(curves: [Curve]) -> F64 {
  joints(curves).map(joint => joint.degrees()).max() else 0.0
}

// De Casteljau's construction. A replay finds its points in another way, but the eraser uses this
// one too, so src/eraser.tests checks it with a `point_on` of its own.
pub fn point_on(curve: Curve, t: F64) -> Point {
  a = curve.start.mix(curve.first_control, t)
  b = curve.first_control.mix(curve.second_control, t)
  c = curve.second_control.mix(curve.end, t)
  a.mix(b, t).mix(b.mix(c, t), t)
}

pub fn distance_to_line(point: Point, from: Point, to: Point) -> F64 {
  (way, line) = (point - from, to - from)
  if line.length_squared() == 0.0 { return way.length() }
  (way - line * (way.dot(line) / line.length_squared()).clamp(0.0, 1.0)).length()
}

// Returns the corners, rounded to the grid. The detector runs by itself here, so it knows nothing
// of the encoder's window. There are none until the pen has left its start.
pub fn corners_of(samples: [Sample], options: Options) -> List<Point> {
  step = options.tolerances.position / 2.0
  start = (point_of(samples[0]) / step).map(steps => steps.round_half_even())
  departure = samples.find_where(sample => (point_of(sample) / step - start).length() > 63.0 / 32.0)
  var detector = Detector.new(options.corner_degrees), corners = List<Point>()
  for number in 0..=samples.size {
    if number < samples.size {
      is_forbidden = number < (departure else samples.size)
      detector.add(point_of(samples[number]) / step, is_forbidden)
    } else {
      detector.end_stroke()
    }

    while detector.next_corner() is some(corner) {
      corners.push((point_of(samples[corner]) / step).map(steps => steps.round_half_even()) * step)
    }
  }

  corners
}

// Whether a curve ends near (0, 0), where each corner in inputs.tests has its tip.
pub fn has_end_at_tip(curves: [Curve], distance: F64) -> Bool {
  curves.any(curve => curve.end.length() <= distance)
}
