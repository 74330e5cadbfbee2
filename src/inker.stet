// Inks strokes a curve at a time. Given a curve and the samples that it passes, it thins their
// pressures and times, and sends the piece.

part proofs/inker

import ./fit { are_in_order }
import ./format { Edit, Piece, Start, max_ramps, max_stroke_ticks }
import ./geometry { Offset, Position, Shape, is_within_tolerance, max_curve_ticks }
import ./ink { Ink, Path, Profile, Trace }
import ./sender { Sender }
import ./track { Thinner, level_of, levels_keep_order }
import ./units { Point, Reading }

pub type Inker {
  pub readonly sender: Sender,

  // The ticks in the stroke so far.
  pub readonly place: Size = 0,

  pressure: Thinner,
  time: Thinner,
  piece: Piece = Piece {},  // It's reused, to save allocating its lists.

  // The samples of the last stroke that have been inked. Its `ends` are those that end a curve.
  pub readonly trace: ProofOnly<Trace> = proof_only(Trace {}),
}
  claim @piece.pressure == [] and @piece.time == []
  claim if @sender.is_pen_down() {
    ink = @sender.ink()
    ink.path.follows(@trace)
      and @place == ink.path.ticks()
      and @trace.readings.last() is some(last)
      and last.is_in_range()
      and ink.pressure == @pressure.made
      and ink.time == @time.made
      and @pressure.newest.place == @place
      and @time.newest.place == @place
      and @time.newest.level == level_of(last.time)
      and @time.is_rising([])
      and covers(@pressure, @time, @trace)
  }

  // The bytes may stop after any piece, so none may leave a pressure or a time for the next.
  claim if @sender.is_pen_down() {
    every i, reading in @trace.readings {
      @sender.ink().pressure.passes(@trace.places[i], reading.pressure)
        and @sender.ink().time.passes(@trace.places[i], reading.time)
    }
  }

spec fn covers(pressure: Thinner, time: Thinner, trace: Trace) -> Bool {
  trace.places.size == trace.readings.size and every i, reading in trace.readings {
    pressure.covers(trace.places[i], reading.pressure)
      and time.covers(trace.places[i], reading.time)
  }
}

pub fn Inker.new(take sender: Sender) -> Inker {
  proved require not sender.is_pen_down()

  claim identical(result.sender, sender)

  track = Thinner.new(0)
  Inker { sender, pressure: track, time: track }
}

pub fn Inker.start(edit self, reading: Reading) {
  proved require not @sender.is_pen_down(), reading.is_in_range()

  claim never panics
  claim @sender.has_written_after((old @sender).strokes(), old @sender)
  claim @sender.is_pen_down() and @place == 0 and @sender.ink().path.segments == []
  claim identical(@trace.readings, [reading]) and @trace.ends == [0]
  claim @sender.ink().path.end == Position.nearest(reading.point)

  start = Start {
    position: Position.nearest(reading.point),
    pressure: level_of(reading.pressure),
    time: level_of(reading.time),
  }

  @sender.send_start(start)
  @place = 0
  @pressure = Thinner.new(start.pressure)
  @time = Thinner.new(start.time)
  @trace = proof_only(Trace { readings: [reading], places: [0], ends: [0] })
  proof path_starts(reading)
}

// Whether a curve that starts here passes each of the readings at its tick.
pub spec fn can_ink(start: Position, shape: Shape, readings: [Reading], ticks: [Int]) -> Bool {
  end = start.moved(shape.chord) else return false
  ticks.size == readings.size
    and are_in_order(ticks, shape.ticks())
    and (ticks.last() else 0) == shape.ticks()
    and (every reading in readings { reading.is_in_range() })
    and every i, reading in readings {
      shape.passes(ticks[i], reading.point - start.point())
        or (ticks[i] == shape.ticks() and is_within_tolerance(reading.point - end.point()))
    }
}

// Whether this is where the last of the readings is, once it's rounded.
pub spec fn is_end_of(end: Position, readings: [Reading]) -> Bool {
  readings.last() is some(last) and last.is_in_range() and end == Position.nearest(last.point)
}

// Whether no reading is earlier than the one before it.
pub spec fn is_in_time_order(readings: [Reading]) -> Bool {
  every i in 1..readings.size { readings[i - 1].time <= readings[i].time }
}

// Takes a curve, the samples after the one that it starts at, and the tick at which it passes each.
pub fn Inker.add_curve(edit self, shape: Shape, readings: [Reading], ticks: [Int], is_last: Bool) {
  proved require @sender.is_pen_down(), @place + shape.ticks() <= max_stroke_ticks
  proved require readings.size < max_ramps
  proved require can_ink(@sender.ink().path.end, shape, readings, ticks)
  proved require is_in_time_order(@trace.readings[@trace.readings.size - 1..] + readings)

  claim never panics
  claim @sender.is_in_same_stroke(old @sender) and @sender.is_pen_down() != is_last
  claim @place == old @place + shape.ticks()
  claim if shape.ticks() == 0 {
    @sender.ink().path.segments == (old @sender).ink().path.segments
  }

  claim identical(@trace.readings, old @trace.readings + readings)
  claim (old @trace.ends).is_prefix_of(@trace.ends)
  claim (old @sender).ink().path.end.moved(shape.chord) == @sender.ink().path.end
  claim if is_end_of(@sender.ink().path.end, readings) { @trace.ends.has(@trace.readings.size - 1) }
  claim if is_last { @sender.ink().follows(@trace) }

  spec ink = @sender.ink()
  spec end = ink.path.end.moved(shape.chord) else ink.path.end
  spec trace = extended(@trace, readings, places_of(ticks, @place), is_end_of(end, readings))
  proof path_follows_more(ink.path, @trace, shape, readings, ticks)

  thin(edit @pressure, edit @time, edit @piece, readings, ticks, @trace)
  @pressure.settle(edit @piece.pressure)
  @time.settle(edit @piece.time)

  @piece.shape = shape
  @piece.is_last = is_last
  next: ProofOnly<Ink> = proof_only(
    Ink {
      ..ink,
      path: ink.path.extended(shape, end),
      pressure: @pressure.made,
      time: @time.made,
      is_finished: is_last,
    }
  )

  @sender.send_piece(@piece, next)
  @piece.pressure.clear()
  @piece.time.clear()
  @place += shape.ticks()
  @trace = proof_only(trace)
}

// Gives each sample's pressure and time to their tracks, which have reached the curve's start.
fn thin(
  edit pressure: Thinner,
  edit time: Thinner,
  edit piece: Piece,
  readings: [Reading],
  ticks: [Int],
  trace: ProofOnly<Trace>,
) {
  spec start = old pressure.newest.place
  spec all = trace.readings[trace.readings.size - 1..] + readings

  proved require trace.readings.size > 0, covers(pressure, time, trace)
  proved require ticks.size == readings.size, are_in_order(ticks, max_curve_ticks)
  proved require time.newest.place == start, start + (ticks.last() else 0) <= max_stroke_ticks
  proved require is_in_time_order(all), every reading in all { reading.is_in_range() }
  proved require time.newest.level == level_of(all[0].time), time.is_rising([])
  proved require piece.pressure == [], piece.time == []

  claim covers(pressure, time, extended(trace, readings, places_of(ticks, start), false))
  claim pressure.newest.place == start + (ticks.last() else 0)
  claim time.newest.place == pressure.newest.place
  claim time.newest.level == level_of(all[readings.size].time) and time.is_rising(piece.time)
  claim piece.pressure.size <= readings.size and piece.time.size <= readings.size
  claim (old pressure.made).climbs(piece.pressure, pressure.made)
  claim (old time.made).climbs(piece.time, time.made)

  place = pressure.newest.place
  for i, reading in readings {
    invariant every j, earlier in trace.readings {
      pressure.covers(trace.places[j], earlier.pressure)
        and time.covers(trace.places[j], earlier.time)
    }

    invariant every j in 0..i {
      pressure.covers(Size(start + ticks[j]), readings[j].pressure)
        and time.covers(Size(start + ticks[j]), readings[j].time)
    }

    invariant pressure.newest.place == start + (ticks[..i].last() else 0)
    invariant time.newest.place == pressure.newest.place
    invariant time.newest.level == level_of(all[i].time) and time.is_rising(piece.time)
    invariant piece.pressure.size <= i and piece.time.size <= i

    proof levels_keep_order(all[i].time, reading.time)
    pressure.add(place + ticks[i], reading.pressure, edit piece.pressure)
    time.add(place + ticks[i], reading.time, edit piece.time)
  }
}

// This and `emit` only pass a call on. The inker's claims tie the sender's last stroke to its own
// tracks, so no other module may change the sender, even for an edit that touches no ink.
pub fn Inker.send_edit(edit self, change: Edit) {
  proved require not @sender.is_pen_down(), change.stroke < @sender.erased.size

  @sender.send_edit(change)
}

pub fn Inker.emit(edit self, edit output: List<u8>) {
  claim output == old output + old @sender.ready
  claim @sender.emitted == old @sender.emitted + old @sender.ready and @sender.ready == []
  claim identical(@sender.sent, old @sender.sent)

  @sender.emit(edit output)
}
