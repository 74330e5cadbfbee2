// Turns pen samples into a few cubic curves while they're being written, and replays them.
//
// Use an Encoder and a Decoder for a drawing that's still in progress, or `encode` and `decode` for
// a whole one. The bytes are described in src/format.stet.

pub module

import ./src/decoder
import ./src/encoder
import ./src/replay
import ./src/stroke
import ./src/units

pub type Window = encoder.Window

pub type Degrees = encoder.Degrees

pub type Sample = units.Sample
pub type Tolerance = units.Tolerance
pub type Tolerances = units.Tolerances
pub type Options = encoder.Options
pub type Encoder = encoder.Encoder
pub type BadSample = encoder.BadSample
pub type Decoder = decoder.Decoder
pub type Damaged = decoder.Damaged
pub type Stroke = stroke.Stroke
pub type Curve = stroke.Curve
pub type View = replay.View
pub type Zoom = replay.Zoom

// A stroke with no samples has no position, and leaving it out would renumber those after it.
pub data EmptyStroke { index: Size }

pub EmptyStroke is Shown {
  fn text(self) -> Text { "stroke {@index} has no samples" }
}

pub fn encode(strokes: [List<Sample>], options: Options = Options {}) -> List<u8>
    fails EmptyStroke | BadSample {
  var pen = Encoder.new(options), bytes = List<u8>()
  for index, samples in strokes {
    if samples.is_empty() { fail EmptyStroke { index } }
    for sample in samples { pen.add(sample, edit bytes) }
    pen.lift(edit bytes)
  }

  bytes
}

pub fn decode(bytes: [u8]) -> List<Stroke> fails Damaged {
  var receiver = Decoder.new()
  receiver.push(bytes)
  receiver.finish()
}
