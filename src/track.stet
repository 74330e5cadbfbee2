// Thins a quantity that varies along a stroke, such as pressure, to a few knots joined by straight
// lines. A pen can press harder without moving, so several knots may share a place, and there the
// quantity passes through every level between them.
//
// No samples are kept. Each one narrows the slopes that a line from the last knot may have, and a
// knot is made when the line to the newest sample falls outside them.

import ./units { allowed_error, max_level }

// The most ticks between two knots, so that the format can hold the gap. Any one curve has fewer.
pub const max_gap = 1 << 40

pub type Level = Int where -max_level <= it <= max_level

// The place is in ticks from the start of the stroke, and the level is in steps.
pub data Knot { place: Size, level: Level }

// The way from one knot to the next, which is what's stored.
pub data Ramp { run: Run, rise: Rise }
pub type Run = Int where 0 <= it <= max_gap
pub type Rise = Int where -2 * max_level <= it <= 2 * max_level

pub type Thinner {
  anchor: Knot,  // The last knot that was made.
  newest: Knot,  // The newest sample, rounded. A line to it passes all those since the anchor.
  min_slope: F64 = -F64.infinity(),
  max_slope: F64 = F64.infinity(),

  // The extremes of the samples at the anchor's own place, measured from its level.
  lowest: F64 = 0.0,
  highest: F64 = 0.0,
}

// A value above zero never becomes zero, or a very light tap would leave no ink.
pub fn level_of(value: F64) -> Level {
  if 0.0 < value < 1.0 { return 1 }
  value.round_half_even().to_int() else panic("a sample's range is checked as it comes in")
}

pub fn Thinner.new(first: Level) -> Thinner { Thinner.after(Knot { place: 0, level: first }) }

fn Thinner.after(anchor: Knot) -> Thinner { Thinner { anchor, newest: anchor } }

// Takes the next sample, and appends a ramp if that settles one.
pub fn Thinner.add(edit self, place: Int, value: F64, edit ramps: List<Ramp>) {
  require place >= @newest.place

  knot = Knot { place, level: level_of(value) }
  if not @can_reach(knot) { @make_knot(edit ramps) }
  @newest = knot

  rise = value - F64(@anchor.level)
  if place == @anchor.place {
    @lowest = min(@lowest, rise)
    @highest = max(@highest, rise)
  } else {
    per_tick = 1.0 / F64(place - @anchor.place)
    @min_slope = max(@min_slope, (rise - allowed_error) * per_tick)
    @max_slope = min(@max_slope, (rise + allowed_error) * per_tick)
  }
}

// A track stays level after its last knot, so a level ramp at the end is left out.
pub fn Thinner.finish(edit self, edit ramps: List<Ramp>) {
  if @newest.level != @anchor.level { @make_knot(edit ramps) }
}

// Whether a line from the anchor to this knot would pass every sample between them.
fn Thinner.can_reach(self, knot: Knot) -> Bool {
  run = F64(knot.place - @anchor.place)
  rise = F64(knot.level - @anchor.level)
  if run == 0.0 { return @rest_is_within(min(rise, 0.0), max(rise, 0.0)) }
  @rest_is_within(0.0, 0.0) and @min_slope * run <= rise <= @max_slope * run and run <= F64(max_gap)
}

fn Thinner.rest_is_within(self, low: F64, high: F64) -> Bool {
  @lowest >= low - allowed_error and @highest <= high + allowed_error
}

fn Thinner.make_knot(edit self, edit ramps: List<Ramp>) {
  ramps.push(Ramp { run: @newest.place - @anchor.place, rise: @newest.level - @anchor.level })
  self = Thinner.after(@newest)
}
