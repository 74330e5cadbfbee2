// Converts between the caller's units and steps.
//
// Positions, pressures and times are all stored as whole numbers of steps, and a step is a fixed
// fraction of its quantity's tolerance. So the rest of the package needs only one tolerance.

import vectors { Vec2, vec2 }

pub const steps_per_tolerance = 2.0

// How many steps a decoded value may be from its sample. It's a little under the tolerance, to
// leave room for the rounding of floats, which at max_level is 1/256 of a step for each operation.
pub const allowed_error = steps_per_tolerance - 1.0 / 32.0

// How many steps from zero a position can be. Products of two distances have to fit in an Int.
pub const max_coordinate = 1 << 29

// How many steps from zero a pressure or a time can be.
pub const max_level = 1 << 44

pub type Point = Vec2<F64>

// One reading of the pen, in any units. The default tolerances suit positions in pixels, pressures
// from 0 to 1, and times in milliseconds.
pub data Sample { x: F64, y: F64, pressure: F64, time: F64 }

// The limits keep every multiple of a step finite and precise.
pub type Tolerance = F64 where 1e-100 <= it <= 1e100

// How far a decoded stroke may be from a sample, in the sample's units.
pub data Tolerances {
  position: Tolerance = 0.5,
  pressure: Tolerance = 0.03,
  time: Tolerance = 16.0,
}

// A sample in steps, before any rounding.
pub data Reading { point: Point, pressure: F64, time: F64 }

internal fn Tolerances.to_steps(self, sample: Sample) -> Reading {
  Reading {
    point: vec2(sample.x, sample.y) / step(@position),
    pressure: sample.pressure / step(@pressure),
    time: sample.time / step(@time),
  }
}

pub fn step(tolerance: Tolerance) -> F64 { tolerance / steps_per_tolerance }

// Rounds as `round_half_even` does. The prover knows too little about that one.
pub fn nearest_step(steps: F64) -> Int {
  proved require steps.abs() <= F64(max_level)

  claim never panics
  claim (F64(result) - steps).abs() <= 0.6 and result.abs() <= max_level
  claim if steps.abs() <= F64(max_coordinate) { result.abs() <= max_coordinate }

  below = steps.floor().to_int_clamped()
  fraction = steps - F64(below)
  prove 0.0 <= fraction <= 1.01

  // Which way a sample rounds can't be predicted, so that mustn't be a branch.
  if fraction == 0.5 { below + (below & 1) } else { below + Int(fraction > 0.5) }
}

pub proof fn rounding_keeps_order(a: F64, b: F64) {
  require -F64(max_level) <= a <= b <= F64(max_level)

  claim nearest_step(a) <= nearest_step(b)

  spec (below_a, below_b) = (a.floor().to_int_clamped(), b.floor().to_int_clamped())
  prove below_a <= below_b
  prove nearest_step(a) <= below_a + 1 and below_b <= nearest_step(b)
  if below_a == below_b { prove a - F64(below_a) <= b - F64(below_b) }
}

// Whether the format can hold this reading. It's false if any part is NaN.
pub fn Reading.is_in_range(self) -> Bool {
  @point.x.abs() <= F64(max_coordinate)
    and @point.y.abs() <= F64(max_coordinate)
    and @pressure.abs() <= F64(max_level)
    and @time.abs() <= F64(max_level)
}
