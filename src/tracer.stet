// Holds the window of samples that no curve covers yet, and turns them into curves when it's told.

part proofs/tracer

import ./corners { max_stroke_samples }
import ./fit { Fit, Fitter }
import ./format { Edit, max_stroke_ticks }
import ./geometry { Offset, Position, Shape, is_within_tolerance, max_curve_ticks }
import ./ink { is_resting_at, is_resting_on_first }
import ./inker { Inker, can_ink, is_in_time_order }
import ./sender { Sender }
import ./solver { max_samples }
import ./units { Point, Reading, allowed_error }

// A stroke can have at least this many samples, even if each needs the longest curve there is.
pub const sure_stroke_samples = 1 << 22

// Every sample of a rest is at the one tick of a curve that never moves.
const resting_ticks = [0; max_samples]

pub type Tracer {
  fitter: Fitter = Fitter.new(),
  pub readonly inker: Inker,

  // The window, which is empty while the pen is up. Its first sample is the one at which the last
  // curve ended, so it's the only one that has been sent. The two fields after the lists describe
  // it.
  pub readonly readings: List<Reading> = [],
  points: List<Point> = [],  // Those of the readings, side by side for the fitter.
  pub readonly first_number: Size = 0,
  reached: Position = Position {},  // Where the ink is.

  // The direction that the next curve should keep, or zero, and the number of the sample at which
  // the ink took it. The sender's heading won't do, since a flush in a rest makes that zero.
  heading: Offset = Offset {},
  pub readonly heading_number: Size = 0,

  // Whether the pen has yet to leave the tap radius of the stroke's start.
  pub readonly is_tap: Bool = false,
}
  claim @points.size == @readings.size <= max_samples and is_in_time_order(@readings)
  claim every i, reading in @readings {
    reading.is_in_range() and identical(@points[i], reading.point)
  }

  claim @inker.sender.is_pen_down() == (@readings.size > 0)
  claim if @readings.size > 0 {
    @inker.trace.readings.size == @first_number + 1
      and identical(@inker.trace.readings[@first_number], @readings[0])
      and @first_number + @readings.size <= max_stroke_samples
      and @inker.place <= @first_number * max_curve_ticks
      and @inker.place + (@readings.size - 1) * max_curve_ticks <= max_stroke_ticks
      and @reached == @inker.sender.ink().path.end
      and is_resting_at(@reached, @readings[0].point)
      and @heading_number <= @first_number
      and @inker.trace.ends.has(@heading_number)
  }

  claim if @readings.size > 0 {
    @is_tap == is_resting_on_first(@inker.trace.readings + @readings[1..])
  }

  claim if @readings.size > 0 and @is_tap {
    @inker.sender.ink().path.segments == []
      and @reached == Position.nearest(@inker.trace.readings[0].point)
      and every reading in @readings { is_resting_at(@reached, reading.point) }
  }

// All the samples since the pen went down.
pub spec fn Tracer.stroke(self) -> [Reading] {
  if @readings.is_empty() { [] } else { @inker.trace.readings + @readings[1..] }
}

// Whether a curve ends at this sample of the stroke.
pub spec fn Tracer.has_end_at(self, sample: Int) -> Bool { @inker.trace.ends.has(sample) }

// Whether it has the same samples as before, and has only turned some into curves.
pub spec fn Tracer.has_traced_more(self, before: Tracer) -> Bool {
  @inker.sender.is_in_same_stroke(before.inker.sender)
    and @is_tap == before.is_tap
    and @readings.size <= before.readings.size
    and before.inker.trace.ends.is_prefix_of(@inker.trace.ends)
    and identical(
      if @readings.is_empty() { @inker.trace.readings } else { @stroke() },
      before.stroke(),
    )
    and (not @readings.is_empty() or @inker.sender.ink().follows(@inker.trace))
}

pub fn Tracer.new(take sender: Sender) -> Tracer {
  proved require not sender.is_pen_down()

  claim result.readings.is_empty() and identical(result.inker.sender, sender)

  Tracer { inker: Inker.new(sender) }
}

// Whether one more sample might make the stroke longer than the format allows.
pub fn Tracer.is_full(self) -> Bool {
  claim if result { @stroke().size >= sure_stroke_samples }

  not @readings.is_empty()
    and (@inker.place > max_stroke_ticks - max_samples * max_curve_ticks
      or @first_number + @readings.size >= max_stroke_samples)
}

// Adds a sample to the window, and starts a stroke if the pen was up.
pub inline fn Tracer.hold(edit self, reading: Reading) {
  proved require reading.is_in_range(), @readings.size < max_samples, not @is_full()
  proved require if @readings.last() is some(last) { last.time <= reading.time }

  claim never panics
  claim identical(@stroke(), (old self).stroke() + [reading])
  claim @readings.size == old @readings.size + 1
  claim if (old @readings).is_empty() {
    @first_number == 0
      and @has_end_at(0)
      and @inker.sender.has_written_after((old @inker.sender).strokes(), old @inker.sender)
  } else {
    @first_number == old @first_number
      and identical(@inker, old @inker)
      and (old @is_tap or not @is_tap)
  }

  if @readings.is_empty() {
    @inker.start(reading)
    @first_number = 0
    @reached = Position.nearest(reading.point)
    @heading = Offset {}
    @heading_number = 0
    @is_tap = true
  }

  @is_tap = @is_tap and is_in_tap_radius(@reached, reading.point)
  @points.push(reading.point)
  @readings.push(reading)
}

// Writes one curve, which ends at the sample with this number if it can, and otherwise earlier.
pub fn Tracer.write_toward(edit self, sample: Size) {
  proved require 0 < sample - @first_number < @readings.size, not @is_tap

  claim never panics
  claim terminates
  claim @first_number > old @first_number
  claim @has_traced_more(old self) and @first_number <= sample and @has_end_at(@first_number)
  claim @first_number + @readings.size == old @first_number + old @readings.size

  @write_curve(sample - @first_number, is_lifted: false)
}

// Lets the next curve start in any direction, unless the ink has moved on from this sample.
pub fn Tracer.turn_corner(edit self, sample: Size) {
  if sample == @heading_number { @heading = Offset {} }
}

// Writes all that's held back, and ends the stroke if the pen has been lifted.
pub fn Tracer.write_all(edit self, is_lifted: Bool) {
  proved require not @readings.is_empty()

  claim never panics
  claim terminates
  claim @has_traced_more(old self) and @readings.size == Int(not is_lifted)
  claim if is_resting_on_first((old self).stroke()) { @inker.sender.ink().path.segments == [] }

  while not @is_resting() {
    invariant @has_traced_more(old self) and not @readings.is_empty()

    decreases @readings.size

    @write_curve(@readings.size - 1, is_lifted)
    if @readings.is_empty() { return }
  }

  if is_lifted or @readings.size > 1 { @write_rest(is_lifted) }
}

// Writes the whole window as a curve that never moves, which ends the stroke if the pen has been
// lifted.
pub fn Tracer.write_rest(edit self, is_lifted: Bool) {
  proved require not @readings.is_empty()
  proved require @is_tap or @is_resting()

  claim never panics
  claim terminates
  claim @has_traced_more(old self) and @readings.size == Int(not is_lifted)
  claim @first_number == old @first_number + old @readings.size - 1
  claim @inker.sender.ink().path.segments == (old @inker.sender).ink().path.segments

  count = @readings.size - 1
  proof rest_can_be_inked(@reached, @readings, resting_ticks[..count])
  @inker.add_curve(Shape {}, @readings[1..], resting_ticks[..count], is_last: is_lifted)
  move_window(edit @readings, edit @points, edit @first_number, count, is_last: is_lifted)
}

// An edit has nothing to do with the window. But it goes in the same bytes as the curves, so it
// needs the same sender, which the encoder can only read because the tracer's claims depend on it.
// So this and `emit` just pass the encoder's calls on, by way of the inker.
pub fn Tracer.send_edit(edit self, change: Edit) {
  proved require @readings.is_empty(), change.stroke < @inker.sender.erased.size

  @inker.send_edit(change)
}

pub fn Tracer.emit(edit self, edit output: List<u8>) {
  claim output == old output + old @inker.sender.ready and @inker.sender.ready == []
  claim @inker.sender.emitted == old @inker.sender.emitted + old @inker.sender.ready
  claim identical(@inker.sender.sent, old @inker.sender.sent)

  @inker.emit(edit output)
}

// Whether the whole window rests at the point that the ink has reached, as it does for a tap.
fn Tracer.is_resting(self) -> Bool {
  claim result == every reading in @readings { is_resting_at(@reached, reading.point) }

  @readings.all(reading => is_in_tap_radius(@reached, reading.point))
}

// Whether the pen is resting at this position. That decides what a tap is: a stroke whose samples
// all rest at its rounded start. allowed_error is 63/64 of the tolerance, so it equals the
// tap_radius of ink.stet. That's written apart, and the claim holds the two together.
fn is_in_tap_radius(position: Position, point: Point) -> Bool {
  claim result == is_resting_at(position, point)

  (point - position.point()).length_squared() <= allowed_error * allowed_error
}

// Writes a curve that ends no later than this index of the window, and removes its samples. If the
// pen has been lifted, a curve that reaches the last sample ends the stroke.
fn Tracer.write_curve(edit self, limit: Int, is_lifted: Bool) {
  proved require 0 < limit < @readings.size, not @is_tap

  claim never panics
  claim terminates
  claim @first_number > old @first_number
  claim @readings.size < old @readings.size
  claim @has_traced_more(old self)
  claim if not is_lifted {
    0 < @first_number - old @first_number <= limit
      and @has_end_at(@first_number)
      and @first_number + @readings.size == old @first_number + old @readings.size
  }

  Fit { shape, end } = @fitter.next_curve(@reached, @points[..limit + 1], @heading)
  is_last = is_lifted and end == @readings.size - 1
  proof fit_can_be_inked(
    Fit { shape, end },
    @reached,
    @points[..limit + 1],
    @readings,
    @fitter.ticks,
  )
  @inker.add_curve(shape, @readings[1..end + 1], @fitter.ticks, is_last)

  @reached = Position.nearest(@points[end])
  move_window(edit @readings, edit @points, edit @first_number, end, is_last)
  @heading = shape.heading()
  @heading_number = @first_number
}

// Drops the samples of a piece that ends at this index of the window. The sample there stays for
// the next piece to start from, unless there won't be one. This takes only the window's fields,
// since the tracer's claims don't hold between sending a piece and dropping its samples.
inline fn move_window(
  edit readings: List<Reading>,
  edit points: List<Point>,
  edit first_number: Size,
  end: Int,
  is_last: Bool,
) {
  count = if is_last { readings.size } else { end }
  points.remove_range(0, count)
  readings.remove_range(0, count)
  first_number += end
}
