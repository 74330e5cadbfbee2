// Turns pen samples into a few cubic curves while they're being written, and replays them.
//
// Use an Encoder and a Decoder for a drawing that's still in progress, or `encode` and `decode` for
// a whole one. The bytes are described in src/format.stet.

pub module

must only panic explicitly
must terminate

import ./src/decoder
import ./src/encoder
import ./src/eraser { Sweep }
import ./src/promises { encodes, has_taken, ink_of, is_valid_stroke }
import ./src/replay
import ./src/stroke
import ./src/transcript { Transcript }
import ./src/units

pub type Window = encoder.Window

pub type Degrees = encoder.Degrees

pub type Point = units.Point
pub type Sample = units.Sample
pub type Tolerance = units.Tolerance
pub type Tolerances = units.Tolerances
pub type Options = encoder.Options
pub type Encoder = encoder.Encoder
pub type BadSample = encoder.BadSample
pub type BadEdit = encoder.BadEdit
pub type Decoder = decoder.Decoder
pub type Damaged = decoder.Damaged
pub type Stroke = stroke.Stroke
pub type Curve = stroke.Curve
pub type View = replay.View
pub type Zoom = replay.Zoom

// A stroke with no samples has no position, and leaving it out would renumber those after it.
pub data EmptyStroke { index: Size }

pub EmptyStroke is Shown {
  fn text(self) -> Text { "stroke {@index} has no samples" }
}

pub fn encode(strokes: [List<Sample>], options: Options = Options {}) -> List<u8>
    fails EmptyStroke | BadSample {
  claim never panics
  claim terminates
  claim if every samples in strokes { is_valid_stroke(samples, options.tolerances) } { succeeds }
  claim if succeeds { encodes(result, strokes, options.tolerances) }

  var pen = Encoder.new(options), bytes = List<u8>()
  for index, samples in strokes {
    if samples.is_empty() { fail EmptyStroke { index } }
    for i, sample in samples {
      invariant has_taken(pen, options, bytes, strokes[..index], samples[..i])

      proof promises.steps_keep_time_order(samples[max(i - 1, 0)], sample, options.tolerances)
      pen.add(sample, edit bytes)
    }

    pen.lift(edit bytes)
  }

  proof promises.taken_strokes_are_encoded(pen, options, bytes, strokes)
  bytes
}

pub fn decode(bytes: [u8]) -> List<Stroke> fails Damaged {
  claim never panics
  claim terminates
  claim every sent: Transcript {
    if sent.is_whole() and sent.bytes() == bytes {
      succeeds and identical(result.map(stroke => ink_of(stroke)), sent.drawing().strokes)
    }
  }

  var receiver = Decoder.new()
  receiver.push(bytes)
  receiver.finish()
}

// Returns the numbers, rising, of the strokes that an eraser touches as it moves straight between
// two points. Those are the finished strokes that aren't erased and come within its radius, and
// maybe some that are up to half the position tolerance further away. A negative radius, or a
// number that isn't finite, finds nothing.
pub fn touched_strokes(strokes: [Stroke], from: Point, to: Point, radius: F64) -> List<Size> {
  claim never panics
  claim terminates
  claim every i in 1..result.size { result[i - 1] < result[i] }
  claim every number in result {
    number < strokes.size and strokes[number].is_finished and not strokes[number].is_erased
  }

  claim if radius < 0.0 or not (from.is_finite() and to.is_finite() and radius.is_finite()) {
    result == []
  }

  sweep = Sweep.of(from, to, radius) else return []
  var numbers = List<Size>()
  for number, drawn in strokes {
    if drawn.is_finished and not drawn.is_erased and sweep.touches(drawn) { numbers.push(number) }
  }

  numbers
}
