// The promises that join the encoder to the decoder. Only proofs use this file. The words that they
// use for "within the tolerance" are in ink.stet.

import ./decoder { Damaged, Decoder, has_all_of }
import ./encoder { Encoder, Options, is_true_to }
import ./ink { Ink, Trace }
import ./stroke { Stroke }
import ./tracer { sure_stroke_samples }
import ./transcript { Transcript }
import ./units { Reading, Sample, Tolerances, max_level, step }

// ## Streaming
// These are about any sound encoder, after any calls. A new one is sound, and every decoder is
// faithful, by their own claims.

// An encoder that's opened on any beginning of a sound one's bytes is sound too.
pub proof fn reopening_stays_sound(earlier: Encoder, later: Encoder) {
  require earlier.is_sound(), later.saved().is_prefix_of(earlier.emitted())

  claim later.is_sound()
}

// Whatever the options, the next sitting loses no stroke, adds none, and brings none back.
pub fn reopened(earlier: Encoder, saved: [u8], options: Options) -> Encoder fails Damaged {
  spec first = earlier.inherited.size

  claim if earlier.is_sound() and saved == earlier.emitted() {
    succeeds
      and result.erased() == earlier.erased()
      and result.inherited.size == earlier.stroke_count()
      and (every i, ink in earlier.inherited { identical(result.inherited[i], ink) })
      and every i, trace in earlier.drawn { is_true_to(result.inherited[first + i], trace) }
  }

  // The stroke that it finishes has all that the far end would, which is everything after a flush.
  claim if earlier.is_sound() and saved == earlier.emitted() and earlier.held_samples() > 0 {
    succeeds and result.inherited.last() is some(ink) and lacks_only_the_window(ink, earlier)
  }

  var output = List<u8>()
  Encoder.open(saved, edit output, options)
}

// However few of an encoder's bytes have arrived, and in whatever chunks, they aren't refused.
pub proof fn any_prefix_is_accepted(encoder: Encoder, decoder: Decoder) {
  require encoder.is_sound(), decoder.is_faithful()
  require decoder.pushed.is_prefix_of(encoder.emitted())

  claim not decoder.is_damaged()
}

// Once they all have, the decoder has each stroke that was drawn, in order, and any that's still
// being drawn. Those that it has as erased are just the ones that the encoder does.
pub proof fn every_stroke_arrives(encoder: Encoder, decoder: Decoder) {
  require encoder.is_sound(), decoder.is_faithful()
  require decoder.pushed == encoder.emitted()

  spec first = encoder.inherited.size

  claim decoder.strokes.size == first + encoder.drawn.size + Int(encoder.held_samples() > 0)
  claim decoder.strokes.size == encoder.stroke_count()
  claim decoder.strokes.map(stroke => stroke.is_erased) == encoder.erased()
  claim every i, ink in encoder.inherited { identical(decoder.strokes[i].ink(), ink) }
  claim every i, trace in encoder.drawn {
    ink = decoder.strokes[first + i].ink()
    is_true_to(ink, trace) and identical(ink.tolerances, encoder.options.tolerances)
  }

  has_all_of(decoder, encoder.sent())
}

// The one promise about a stroke whose pen is still down: the far end lacks only the samples in the
// window, after its first. By their own claims, a flush leaves only that first one, and each `add`
// holds at most one more. So a flush sends everything, and then only later samples can be missing.
pub proof fn only_the_window_is_held_back(encoder: Encoder, decoder: Decoder) {
  require encoder.is_sound(), decoder.is_faithful()
  require decoder.pushed == encoder.emitted(), encoder.held_samples() > 0

  claim encoder.held_samples() < encoder.options.window
  claim decoder.strokes.last() is some(stroke)
    and not stroke.is_finished
    and lacks_only_the_window(Ink { ..stroke.ink(), is_finished: true }, encoder)

  has_all_of(decoder, encoder.sent())
}

// Whether the ink follows the stroke that's being drawn, with its pressures and times, up to and
// including the window's first sample, and is a dot if the stroke is a tap so far.
spec fn lacks_only_the_window(ink: Ink, encoder: Encoder) -> Bool {
  (samples, inked) = (encoder.stroke(), encoder.inked())
  identical(inked.readings, samples[..samples.size - encoder.held_samples() + 1])
    and ink.follows(inked)
    and ink.is_dot_if_tap(samples)
}

// ## Whole drawings

// Whether the samples make a stroke that an encoder has to accept.
pub spec fn is_valid_stroke(samples: [Sample], tolerances: Tolerances) -> Bool {
  0 < samples.size <= sure_stroke_samples and every i, sample in samples {
    tolerances.to_steps(sample).is_in_range() and (i == 0 or samples[i - 1].time <= sample.time)
  }
}

// Whether the ink follows these samples, and is a dot if they're a tap.
pub spec fn is_ink_of(ink: Ink, samples: [Sample], tolerances: Tolerances) -> Bool {
  opaque

  identical(ink.tolerances, tolerances) and any trace: Trace {
    are_in_steps(trace.readings, samples, tolerances) and is_true_to(ink, trace)
  }
}

spec fn are_in_steps(readings: [Reading], samples: [Sample], tolerances: Tolerances) -> Bool {
  readings.size == samples.size
    and every i, sample in samples { identical(readings[i], tolerances.to_steps(sample)) }
}

pub spec fn ink_of(stroke: Stroke) -> Ink { stroke.ink() }

// Whether the bytes are those of a whole transcript, which has an ink for each list of samples.
pub spec fn encodes(bytes: [u8], drawing: [List<Sample>], tolerances: Tolerances) -> Bool {
  any sent: Transcript {
    inks = sent.drawing().strokes
    sent.is_whole()
      and sent.bytes() == bytes
      and inks.size == drawing.size
      and every i, samples in drawing { is_ink_of(inks[i], samples, tolerances) }
  }
}

// Whether the encoder has output these bytes, and has been given these strokes and then the
// samples.
pub spec fn has_taken(
  encoder: Encoder,
  options: Options,
  bytes: [u8],
  strokes: [List<Sample>],
  samples: [Sample],
) -> Bool {
  identical(encoder.options, options)
    and encoder.is_sound()
    and encoder.saved() == []
    and encoder.inherited.is_empty()
    and encoder.emitted() == bytes
    and are_in_steps(encoder.stroke(), samples, options.tolerances)
    and encoder.drawn.size == strokes.size
    and every i, trace in encoder.drawn {
      are_in_steps(trace.readings, strokes[i], options.tolerances)
    }
}

pub proof fn taken_strokes_are_encoded(
  encoder: Encoder,
  options: Options,
  bytes: [u8],
  strokes: [List<Sample>],
) {
  require has_taken(encoder, options, bytes, strokes, [])

  claim encodes(bytes, strokes, options.tolerances)
}

pub proof fn steps_keep_time_order(earlier: Sample, later: Sample, tolerances: Tolerances) {
  claim if earlier.time <= later.time and tolerances.to_steps(later).is_in_range() {
    tolerances.to_steps(earlier).time <= tolerances.to_steps(later).time
  }

  division_keeps_order(earlier.time, later.time, step(tolerances.time))
}

proof fn division_keeps_order(a: F64, b: F64, divisor: F64) {
  require 0.0 <= divisor <= 1e100

  claim if a <= b and (b / divisor).abs() <= F64(max_level) { a / divisor <= b / divisor }
}
