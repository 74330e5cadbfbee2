// Lemmas about the rounding of floats in a Thinner.

part of track

pub proof fn levels_keep_order(a: F64, b: F64) {
  require fits_level(a), fits_level(b), a <= b

  claim level_of(a) <= level_of(b)

  rounding_keeps_order(a, b)
}

proof fn line_passes_its_end(from: Knot, to: Knot, value: F64) {
  require 0 <= to.place - from.place <= max_gap, (F64(to.level) - value).abs() <= 1.0

  claim line_passes(from, to, to.place, value)

  if from.place < to.place {
    prove F64(to.level - from.level) == F64(to.level) - F64(from.level)
  }
}

proof fn level_line_stays_near(from: Knot, to: Knot, place: Size, value: F64) {
  require from.level == to.level

  claim if line_passes(from, to, place, value) { is_near(F64(from.level), value) }

  if from.place < to.place and from.place <= place <= to.place {
    spec share = F64(place - from.place) / F64(to.place - from.place)
    prove 0.0 <= share <= 2.0
    nothing_is_taken(value - F64(from.level), F64(to.level - from.level), share)
  }
}

proof fn nothing_is_taken(value: F64, rise: F64, share: F64) {
  require rise == 0.0, 0.0 <= share <= 2.0

  claim if is_near(rise * share, value) { value.abs() <= 2.0 }
}

proof fn reachable_line_passes(thinner: Thinner, knot: Knot, place: Size, value: F64) {
  require knot.place >= thinner.newest.place

  claim if thinner.can_reach(knot) and thinner.is_bound_by(place, value) {
    line_passes(thinner.anchor, knot, place, value)
  }

  if not (thinner.can_reach(knot) and thinner.is_bound_by(place, value)) { return }
  spec anchor = thinner.anchor
  if place > anchor.place {
    slopes_bound_line(
      F64(anchor.level),
      value,
      F64(place - anchor.place),
      F64(knot.place - anchor.place),
      F64(knot.level - anchor.level),
      thinner.min_slope,
      thinner.max_slope,
    )
  } else if knot.place > anchor.place {
    spec rise = F64(knot.level - anchor.level) * (F64(0) / F64(knot.place - anchor.place))
    prove rise == 0.0
    prove is_near(rise, value - F64(anchor.level))
  } else {
    prove F64(knot.level - anchor.level) == F64(knot.level) - F64(anchor.level)
    prove value - F64(min(anchor.level, knot.level)) >= -2.0
    prove value - F64(max(anchor.level, knot.level)) <= 2.0
  }
}

// A line leaves `level`, and has risen by `rise` after `run` ticks. The value is `ticks` along it.
proof fn slopes_bound_line(
  level: F64,
  value: F64,
  ticks: F64,
  run: F64,
  rise: F64,
  min_slope: F64,
  max_slope: F64,
) {
  spec low = (value - level - allowed_error) * (1.0 / ticks)
  spec high = (value - level + allowed_error) * (1.0 / ticks)

  require fits_level(level), fits_level(value), rise.abs() <= F64(2 * max_level)
  require 1.0 <= ticks <= run, run <= F64(max_gap)
  require min_slope >= low, max_slope <= high, min_slope * run <= rise <= max_slope * run

  claim is_near(rise * (ticks / run), value - level)

  prove low * run <= min_slope * run
  prove max_slope * run <= high * run
  prove (value - level).abs() <= F64(2 * max_level)
  rise_is_enough(value - level, ticks, run, rise)
  rise_is_not_too_much(value - level, ticks, run, rise)
}

// The allowed error, and six roundings of 1/256 of a step.
const max_rise_error = 1.993

proof fn rise_is_enough(wanted: F64, ticks: F64, run: F64, rise: F64) {
  require wanted.abs() <= F64(2 * max_level), rise.abs() <= F64(2 * max_level)
  require 1.0 <= ticks <= run, run <= F64(max_gap)
  require (wanted - allowed_error) * (1.0 / ticks) * run <= rise

  claim wanted - rise * (ticks / run) <= max_rise_error
}

proof fn rise_is_not_too_much(wanted: F64, ticks: F64, run: F64, rise: F64) {
  require wanted.abs() <= F64(2 * max_level), rise.abs() <= F64(2 * max_level)
  require 1.0 <= ticks <= run, run <= F64(max_gap)
  require rise <= (wanted + allowed_error) * (1.0 / ticks) * run

  claim wanted - rise * (ticks / run) >= -max_rise_error
}
