// Turns samples into packets while the pen is moving.

import ./corners { Detector, max_stroke_samples }
import ./decoder { Damaged, Decoder, has_all_of }
import ./format { Edit }
import ./ink { Ink, Trace }
import ./sender { Sender }
import ./solver { max_samples }
import ./tracer { Tracer, sure_stroke_samples }
import ./transcript { Sent, is_undamaged }
import ./units { Reading, Sample, Tolerances }

// A piece can have a ramp for each sample in the window.
pub type Window = Int where 2 <= it <= min(max_samples, format.max_ramps)
pub type Degrees = F64 where 0.0 < it <= 180.0

pub data Options {
  tolerances: Tolerances = Tolerances {},

  // A turn of more than this, within four tolerances of a point, is a corner.
  corner_degrees: Degrees = 50.0,

  // The most samples that are held. A smaller window emits its bytes sooner, but needs more of
  // them.
  window: Window = 128,
}

pub type BadSample = out_of_range | time_went_back | stroke_too_long

pub BadSample is Shown {
  fn text(self) -> Text {
    match self {
      :out_of_range => "a sample has a number that isn't finite, or is too large for its tolerance"
      :time_went_back => "a sample is earlier than the one before it in its stroke"
      :stroke_too_long => "a stroke is too long to take another sample, so the pen has to be lifted"
    }
  }
}

pub type BadEdit = pen_is_down | no_such_stroke

pub BadEdit is Shown {
  fn text(self) -> Text {
    match self {
      :pen_is_down => "a stroke can't be erased or restored until the pen is lifted"
      :no_such_stroke => "the drawing has no stroke with that number"
    }
  }
}

pub type Encoder {
  internal readonly options: Options,
  detector: Detector,
  tracer: Tracer,

  // The strokes of earlier sittings.
  internal readonly inherited: ProofOnly<List<Ink>>,

  // The samples of each stroke finished since. The `ends` of each are the corners that were
  // detected.
  internal readonly drawn: ProofOnly<List<Trace>> = proof_only([]),
}
  // Between calls, the window is never full, and no bytes are held back.
  claim @tracer.readings.size < @options.window and @tracer.inker.sender.ready == []
  claim identical(@tracer.inker.sender.tolerances, @options.tolerances)

  // Each stroke that was drawn has been sent, in order, and then only the one that's being drawn.
  claim @tracer.inker.sender.strokes().size
    == @inherited.size + @drawn.size + Int(@tracer.readings.size > 0)
  claim every i, ink in @inherited { identical(@tracer.inker.sender.strokes()[i], ink) }
  claim every i, trace in @drawn {
    is_true_to(@tracer.inker.sender.strokes()[@inherited.size + i], trace)
  }

  claim if @tracer.readings.size > 0 { @detector.is_ready() and keeps_corners(@detector, @tracer) }

  claim every pub method {
    identical(@options, old @options)
      and identical(@inherited, old @inherited)
      and @saved() == (old self).saved()
  }

// Whether the ink follows these samples, and is a dot if they're a tap.
pub spec fn is_true_to(ink: Ink, trace: Trace) -> Bool {
  opaque

  ink.follows(trace) and ink.is_dot_if_tap(trace.readings)
}

// Whether a curve ends at each corner so far, and at each sample that has left the window and may
// yet turn out to be one. A tap has no curves, so none of its samples may.
spec fn keeps_corners(detector: Detector, tracer: Tracer) -> Bool {
  detector.samples == tracer.first_number + tracer.readings.size
    and (every corner in detector.found { tracer.has_end_at(corner) })
    and (not tracer.is_tap
      or every sample in 0..detector.samples { not detector.is_undecided(sample) })
    and every sample in 0..=tracer.first_number {
      if detector.is_undecided(sample) { tracer.has_end_at(sample) }
    }
}

// The samples since the pen went down, the drawing so far, and its bytes from every sitting.
internal spec fn Encoder.stroke(self) -> [Reading] { @tracer.stroke() }
internal spec fn Encoder.sent(self) -> Sent { @tracer.inker.sender.sent }
internal spec fn Encoder.emitted(self) -> [u8] { @tracer.inker.sender.emitted }

internal spec fn Encoder.erased(self) -> [Bool] { @tracer.inker.sender.erased }

// The bytes that it was opened on, and whether they're such as an encoder writes.
internal spec fn Encoder.saved(self) -> [u8] { @tracer.inker.sender.saved }
internal spec fn Encoder.is_sound(self) -> Bool { is_undamaged(@saved()) }

// The first samples of the stroke, which the packets so far cover.
internal spec fn Encoder.inked(self) -> Trace { @tracer.inker.trace }

pub fn Encoder.new(options: Options = Options {}) -> Encoder {
  claim never panics
  claim identical(result.options, options) and result.held_samples() == 0
  claim result.drawn.is_empty() and result.emitted() == []
  claim result.inherited.is_empty() and result.saved() == [] and result.is_sound()

  Encoder.with_sender(Sender.new(options.tolerances), options)
}

// Returns an encoder whose bytes continue a saved drawing. It keeps that drawing's tolerances,
// whatever the options say. If the saved bytes stop with the pen down, it appends those that finish
// the stroke as it stands. If they stop inside a packet, it fails with how many of them would open.
pub fn Encoder.open(saved: [u8], edit output: List<u8>, options: Options = Options {}) -> Encoder
    fails Damaged {
  claim never panics
  claim terminates
  claim if fails { output == old output }
  claim output.starts_with(old output)
  claim if succeeds {
    result.saved() == saved
      and result.emitted() == saved + output[(old output).size..]
      and result.drawn.is_empty()
      and result.held_samples() == 0
      and identical(result.options, Options { ..options, tolerances: result.options.tolerances })
  }

  // A beginning of a drawing is never called invalid.
  claim if is_undamaged(saved) { succeeds or fails :truncated(_) }

  // Whole packets open, with the strokes that they hold.
  claim every sent: Sent {
    if sent.is_valid() and sent.bytes == saved {
      succeeds
        and identical(result.inherited, sent.drawing.lifted().strokes)
        and result.erased() == sent.drawing.erased
        and identical(result.options.tolerances, sent.drawing.tolerances else options.tolerances)
        and (sent.drawing.is_pen_down() or output == old output)
    }
  }

  var decoder = Decoder.new()
  prove decoder.received == 0
  decoder.push(saved)
  prove every sent: Sent {
    if sent.is_valid() and sent.bytes == saved {
      identical(decoder.drawing(), sent.drawing) and decoder.decoded_size() == saved.size
    }
  } by {
    has_all_of(decoder, sent)
  }

  if decoder.decoded_size() < saved.size { fail :truncated(decoder.decoded_size()) }
  tolerances = decoder.tolerances else return Encoder.new(options)

  var sender = Sender.after(decoder, tolerances)
  sender.emit(edit output)
  Encoder.with_sender(sender, Options { ..options, tolerances })
}

fn Encoder.with_sender(take sender: Sender, options: Options) -> Encoder {
  proved require not sender.is_pen_down(), sender.ready == []
  proved require identical(sender.tolerances, options.tolerances)

  Encoder {
    options,
    detector: Detector.new(options.corner_degrees),
    inherited: proof_only(sender.strokes()),
    tracer: Tracer.new(sender),
  }
}

// Takes the pen's next sample, which starts a stroke if the pen was up, and appends any bytes that
// are now settled. If the sample is refused, nothing changes, and the stroke can go on.
pub fn Encoder.add(edit self, sample: Sample, edit output: List<u8>) fails BadSample {
  spec steps = (old @options.tolerances).to_steps(sample)
  spec is_earlier = (old self).stroke().last() is some(last) and steps.time < last.time

  claim never panics
  claim terminates
  claim if not steps.is_in_range() {
    fails :out_of_range
  } else if is_earlier {
    fails :time_went_back
  } else {
    succeeds or (fails :stroke_too_long and (old self).stroke().size >= sure_stroke_samples)
  }

  claim if fails { identical(self, old self) and output == old output }
  claim if succeeds { identical(@stroke(), (old self).stroke() + [steps]) }
  claim @held_samples() <= old @held_samples() + 1
  claim identical(@drawn, old @drawn)
  claim @erased()
    == if succeeds and (old self).stroke().is_empty() {
      (old self).erased() + [false]
    } else {
      (old self).erased()
    }

  claim output.starts_with(old output)
  claim @emitted() == (old self).emitted() + output[(old output).size..]

  reading = @options.tolerances.to_steps(sample)
  if not reading.is_in_range() { fail :out_of_range }
  if @tracer.readings.last() is some(last) and reading.time < last.time { fail :time_went_back }
  if @tracer.is_full() { fail :stroke_too_long }

  if @tracer.readings.is_empty() { @detector.start_stroke() }
  @tracer.hold(reading)
  @detector.add(reading.point, is_forbidden: @tracer.is_tap)
  write_up_to_corners(edit @detector, edit @tracer)
  if @tracer.readings.size >= @options.window { make_room(@detector, edit @tracer) }
  @tracer.emit(edit output)
}

// Appends the bytes for all that's held back, and leaves the pen down. It does nothing if the pen
// is up, or if no sample has been accepted since the last flush.
pub fn Encoder.flush(edit self, edit output: List<u8>) {
  claim never panics
  claim terminates

  // The window keeps only its first sample, which has been sent.
  claim @held_samples() == min(old @held_samples(), 1)
  claim if old @held_samples() <= 1 { identical(self, old self) and output == old output }

  // It's still the same stroke, with the same samples, and no corner is taken back.
  claim identical(@stroke(), (old self).stroke())
    and (old @detector.found).is_prefix_of(@detector.found)
  claim identical(@drawn, old @drawn) and @erased() == (old self).erased()

  claim output.starts_with(old output)
  claim @emitted() == (old self).emitted() + output[(old output).size..]

  if @held_samples() <= 1 { return }

  @detector.hurry(@tracer.readings[@tracer.readings.size - 1].point)
  write_up_to_corners(edit @detector, edit @tracer)
  @tracer.write_all(is_lifted: false)

  // Bytes can't be taken back, so a corner that shows up later has to be where the last curve ends.
  @detector.stand_in(@tracer.heading_number)
  @tracer.emit(edit output)
}

// Ends the stroke, and appends the rest of its bytes. It does nothing if the pen is already up.
pub fn Encoder.lift(edit self, edit output: List<u8>) {
  claim never panics
  claim terminates
  claim @held_samples() == 0 and @erased() == (old self).erased()
  claim output.starts_with(old output)
  claim @emitted() == (old self).emitted() + output[(old output).size..]
  claim if (old self).stroke().is_empty() {
    identical(self, old self) and output == old output
  } else {
    @drawn.last() is some(trace)
      and identical(@drawn, old @drawn + [trace])
      and identical(trace.readings, (old self).stroke())
      and trace.ends == @detector.found
      and @detector.samples == trace.readings.size
      and @detector.has_ended
      and @detector.has_reported_all()
  }

  if @tracer.readings.is_empty() { return }
  @detector.end_stroke()
  write_up_to_corners(edit @detector, edit @tracer)
  @tracer.write_all(is_lifted: true)

  spec trace = Trace { ..@tracer.inker.trace, ends: @detector.found }
  proof follows_with_fewer_ends(@tracer.inker.sender.ink(), @tracer.inker.trace, @detector.found)
  prove is_true_to(@tracer.inker.sender.ink(), trace)
  @drawn = proof_only(@drawn + [trace])
  @tracer.emit(edit output)
}

// Erases a stroke, and appends the bytes that say so, unless it's erased already.
pub fn Encoder.erase(edit self, number: Int, edit output: List<u8>) fails BadEdit {
  claim never panics
  claim terminates
  claim if old @held_samples() > 0 {
    fails :pen_is_down
  } else if 0 <= number < old @stroke_count() {
    succeeds and @erased() == (old self).erased().with_item_at(number, true)
  } else {
    fails :no_such_stroke
  }

  claim @has_only_edited(old self, output, old output)

  @set_erased(number, true, edit output)
}

// Brings an erased stroke back, and appends the bytes that say so. Any other is left as it is.
pub fn Encoder.restore(edit self, number: Int, edit output: List<u8>) fails BadEdit {
  claim never panics
  claim terminates
  claim if old @held_samples() > 0 {
    fails :pen_is_down
  } else if 0 <= number < old @stroke_count() {
    succeeds and @erased() == (old self).erased().with_item_at(number, false)
  } else {
    fails :no_such_stroke
  }

  claim @has_only_edited(old self, output, old output)

  @set_erased(number, false, edit output)
}

fn Encoder.set_erased(edit self, number: Int, is_erased: Bool, edit output: List<u8>)
    fails BadEdit {
  if not @tracer.readings.is_empty() { fail :pen_is_down }
  was_erased = @tracer.inker.sender.erased.get(number) else fail :no_such_stroke
  if was_erased == is_erased { return }

  @tracer.send_edit(Edit { stroke: number, is_erased })
  @tracer.emit(edit output)
}

// Whether it has the same strokes as before, and has appended its new bytes to the output. Unless
// it has erased or restored one, nothing at all has changed.
internal spec fn Encoder.has_only_edited(
  self,
  before: Encoder,
  output: [u8],
  old_output: [u8],
) -> Bool {
  identical(@drawn, before.drawn)
    and @held_samples() == before.held_samples()
    and old_output.is_prefix_of(output)
    and @emitted() == before.emitted() + output[old_output.size..]
    and (@erased() != before.erased() or identical(self, before))
}

// How many strokes have been begun, erased or not. They're numbered from 0, in that order.
pub fn Encoder.stroke_count(self) -> Size { @tracer.inker.sender.erased.size }

// How many samples are in the window. The bytes so far cover all earlier ones.
// A flush leaves one there, which it has sent, for the next curve to start from.
pub fn Encoder.held_samples(self) -> Size { @tracer.readings.size }

inline fn write_up_to_corners(edit detector: Detector, edit tracer: Tracer) {
  proved require tracer.readings.size > 0, keeps_corners(detector, tracer)

  claim never panics
  claim terminates
  claim keeps_corners(detector, tracer) and detector.has_reported_all()
  claim tracer.has_traced_more(old tracer) and tracer.readings.size > 0

  while detector.next_corner() is some(corner) {
    invariant keeps_corners(detector, tracer) and tracer.has_traced_more(old tracer)
    invariant tracer.readings.size > 0
    decreases max_stroke_samples - detector.judged

    // If it has left the window, make_room or a flush ended a curve there while it was undecided.
    if corner >= tracer.first_number { write_up_to(edit tracer, corner) }
    tracer.turn_corner(corner)
  }
}

fn write_up_to(edit tracer: Tracer, sample: Size) {
  proved require 0 <= sample - tracer.first_number < tracer.readings.size, not tracer.is_tap

  claim terminates
  claim sample == old tracer.first_number or tracer.has_end_at(sample)
  claim tracer.has_traced_more(old tracer) and tracer.first_number == sample
  claim sample + tracer.readings.size == old tracer.first_number + old tracer.readings.size

  while tracer.first_number < sample {
    invariant tracer.has_traced_more(old tracer) and tracer.first_number <= sample
    invariant tracer.first_number == old tracer.first_number
      or tracer.has_end_at(tracer.first_number)

    decreases sample - tracer.first_number

    tracer.write_toward(sample)
  }
}

// Writes one curve, unless the stroke may still be a dot. The curve stops at any sample that may
// yet be a corner, so that it's an endpoint if so.
fn make_room(detector: Detector, edit tracer: Tracer) {
  proved require tracer.readings.size >= 2, keeps_corners(detector, tracer)

  claim keeps_corners(detector, tracer) and tracer.has_traced_more(old tracer)
  claim 0 < tracer.readings.size < old tracer.readings.size

  if tracer.is_tap { return tracer.write_rest(is_lifted: false) }
  undecided = detector.first_undecided_after(tracer.first_number)
  tracer.write_toward(undecided else (detector.samples - 1))
}

proof fn follows_with_fewer_ends(ink: Ink, trace: Trace, ends: [Int]) {
  require ink.follows(trace), every sample in ends { trace.ends.has(sample) }

  claim ink.follows(Trace { ..trace, ends })
}
