// Thins a quantity that varies along a stroke, such as pressure, to a few knots joined by straight
// lines. A pen can press harder without moving, so several knots may share a place, and there the
// quantity passes through every level between them.
//
// No samples are kept. Each one narrows the slopes that a line from the last knot may have, and a
// knot is made when the line to the newest sample falls outside them, or when it's told to settle.

part proofs/track

import ./ink { Profile, is_near, line_erases, line_passes }
import ./units { allowed_error, max_level, nearest_step, rounding_keeps_order }

// The most ticks between two knots, so that the format can hold the gap. Any one curve has fewer.
pub const max_gap = 1 << 40

pub type Level = Int where -max_level <= it <= max_level

// The place is in ticks from the start of the stroke, and the level is in steps.
pub data Knot { place: Size, level: Level }

// The way from one knot to the next, which is what's stored.
pub data Ramp { run: Run, rise: Rise }
pub type Run = Int where 0 <= it <= max_gap
pub type Rise = Int where -2 * max_level <= it <= 2 * max_level

pub type Thinner {
  anchor: Knot,  // The last knot that was made.

  // The newest sample, rounded. A line to it passes all those since the anchor.
  pub readonly newest: Knot,

  min_slope: F64 = -F64.infinity(),
  max_slope: F64 = F64.infinity(),

  // The extremes of the samples at the anchor's own place, measured from its level.
  lowest: F64 = 0.0,
  highest: F64 = 0.0,

  pub readonly made: ProofOnly<Profile>,
}
  claim @made.knots.last() == @anchor and @made.ends_by(@anchor.place)
  claim 0 <= @newest.place - @anchor.place <= max_gap
  claim not (@min_slope.is_nan() or @max_slope.is_nan() or @lowest.is_nan() or @highest.is_nan())

// Whether the track will pass this sample, whichever samples come after it.
pub spec fn Thinner.covers(self, place: Size, value: F64) -> Bool {
  opaque

  @made.passes_between_knots(place, value)
    or (@is_bound_by(place, value)
      and line_passes(@anchor, @newest, place, value)
      and not line_erases(@anchor, @newest, value))
}

// Whether this sample has narrowed the lines that may leave the anchor.
spec fn Thinner.is_bound_by(self, place: Size, value: F64) -> Bool {
  if not (fits_level(value) and @anchor.place <= place <= @newest.place) { return false }
  rise = value - F64(@anchor.level)
  if place == @anchor.place { return @lowest <= rise <= @highest }
  per_tick = 1.0 / F64(place - @anchor.place)
  @min_slope >= (rise - allowed_error) * per_tick
    and @max_slope <= (rise + allowed_error) * per_tick
}

// Whether neither these ramps nor the next one fall.
pub spec fn Thinner.is_rising(self, ramps: [Ramp]) -> Bool {
  @anchor.level <= @newest.level and every ramp in ramps { ramp.rise >= 0 }
}

// Whether it has gone on from `before`, and has appended a ramp for each knot that it made.
pub spec fn Thinner.continues(self, ramps: [Ramp], before: Thinner, ramps_before: [Ramp]) -> Bool {
  ramps_before.size <= ramps.size <= ramps_before.size + 1 and every sent: Profile {
    if sent.climbs(ramps_before, before.made) { sent.climbs(ramps, @made) }
  }
}

pub spec fn fits_level(value: F64) -> Bool { value.abs() <= F64(max_level) }

// A value above zero never becomes zero, or a very light tap would leave no ink.
pub fn level_of(value: F64) -> Level {
  proved require fits_level(value)

  claim never panics
  claim (F64(result) - value).abs() <= 1.0
  claim if value > 0.0 { result > 0 }

  if 0.0 < value < 1.0 { 1 } else { nearest_step(value) }
}

pub fn Thinner.new(first: Level) -> Thinner {
  claim result.made == Profile.new(first) and result.newest == Knot { place: 0, level: first }
  claim result.is_rising([])
  claim every value: F64 {
    if (F64(first) - value).abs() <= 1.0 and (first > 0 or value <= 0.0) {
      result.covers(0, value) and result.made.passes(0, value)
    }
  }

  anchor = Knot { place: 0, level: first }
  Thinner { anchor, newest: anchor, made: proof_only(Profile.new(first)) }
}

// Takes the next sample, and appends a ramp if that settles one.
pub fn Thinner.add(edit self, place: Size, value: F64, edit ramps: List<Ramp>) {
  proved require fits_level(value), 0 <= place - @newest.place <= max_gap

  claim never panics
  claim @covers(place, value)
  claim every at: Size {
    every earlier: F64 {
      if (old self).covers(at, earlier) { @covers(at, earlier) }
    }
  }

  claim @newest == Knot { place, level: level_of(value) }
  claim @continues(ramps, old self, old ramps)
  claim if (old self).is_rising(old ramps) and old @newest.level <= @newest.level {
    @is_rising(ramps)
  }

  knot = Knot { place, level: level_of(value) }
  prove every at: Size {
    every earlier: F64 {
      if @can_reach(knot) and @is_bound_by(at, earlier) { line_passes(@anchor, knot, at, earlier) }
    }
  } by {
    reachable_line_passes(self, knot, at, earlier)
  }

  if not @can_reach(knot) { @make_knot(edit ramps) }

  proof line_passes_its_end(@anchor, knot, value)
  @newest = knot

  rise = value - F64(@anchor.level)
  if place == @anchor.place {
    @lowest = min(@lowest, rise)
    @highest = max(@highest, rise)
  } else {
    per_tick = 1.0 / F64(place - @anchor.place)
    (low, high) = ((rise - allowed_error) * per_tick, (rise + allowed_error) * per_tick)

    // No slope is NaN, and `max` and `min` would take time to look for one.
    @min_slope = if low > @min_slope { low } else { @min_slope }
    @max_slope = if high < @max_slope { high } else { @max_slope }
  }
}

// Makes the knots pass every sample so far. A track stays level after its last knot, so a level
// ramp is left out.
pub fn Thinner.settle(edit self, edit ramps: List<Ramp>) {
  claim never panics
  claim every at: Size {
    every value: F64 {
      if (old self).covers(at, value) { @made.passes(at, value) and @covers(at, value) }
    }
  }

  claim identical(self, old self) or @has_made_knot(old self)
  claim @newest == old @newest and @continues(ramps, old self, old ramps)
  claim if (old self).is_rising(old ramps) { @is_rising(ramps) }

  if @newest.level != @anchor.level { return @make_knot(edit ramps) }
  prove every at: Size {
    every value: F64 {
      if line_passes(@anchor, @newest, at, value) { is_near(F64(@anchor.level), value) }
    }
  } by {
    level_line_stays_near(@anchor, @newest, at, value)
  }
}

// Whether a line from the anchor to this knot would pass every sample between them.
fn Thinner.can_reach(self, knot: Knot) -> Bool {
  // A light touch may be within the tolerance of zero, but it has to leave some ink.
  if knot.level <= 0 and @anchor.level <= 0 and @newest.level > 0 { return false }

  run = F64(knot.place - @anchor.place)
  rise = F64(knot.level - @anchor.level)
  if run == 0.0 { return @rest_is_within(min(rise, 0.0), max(rise, 0.0)) }
  @rest_is_within(0.0, 0.0) and @min_slope * run <= rise <= @max_slope * run and run <= F64(max_gap)
}

fn Thinner.rest_is_within(self, low: F64, high: F64) -> Bool {
  @lowest >= low - allowed_error and @highest <= high + allowed_error
}

// Whether it has started afresh from the newest sample, with knots that pass all those so far.
spec fn Thinner.has_made_knot(self, before: Thinner) -> Bool {
  newest = before.newest
  identical(self, Thinner { anchor: newest, newest, made: @made }) and every at: Size {
    every value: F64 {
      if before.covers(at, value) { @made.passes_between_knots(at, value) }
    }
  }
}

fn Thinner.make_knot(edit self, edit ramps: List<Ramp>) {
  claim @has_made_knot(old self)
  claim @continues(ramps, old self, old ramps)
  claim if (old self).is_rising(old ramps) { @is_rising(ramps) }

  ramps.push(Ramp { run: @newest.place - @anchor.place, rise: @newest.level - @anchor.level })
  made: ProofOnly<Profile> = proof_only(Profile { knots: @made.knots + [@newest] })
  self = Thinner { anchor: @newest, newest: @newest, made }
}
