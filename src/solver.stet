// Proposes a cubic for a run of samples, by least squares. Nothing relies on its answers, since
// fit.stet measures each curve after rounding it. So it works in F32, on eight samples at a time.
//
// A round slides each sample's parameter toward the nearest point of the curve, and then moves the
// two inner control points. An error along the curve counts for little, because the next slide
// removes most of it. That takes far fewer rounds than counting both directions alike.

import vectors { vec2 }

import ./geometry { Cubic }
import ./units { Point }

pub const max_samples = 256

const lanes = 8

type Row = [F32; lanes]
type Rows = [Row; max_samples / lanes]
type SampleCount = Int where 0 <= it <= max_samples

const zeros: Row = [0.0; lanes]

// How much an error along the curve counts, against 1 for an error across it.
const along_weight: F32 = 0.02

// How firmly each handle is held to its direction, when it has one, and how firmly both are held
// where they are. The last decides only what the samples don't.
const start_stiffness = 1000.0
const end_stiffness = 0.3
const damping = 0.002

// The directions in which a curve should start and end, each of length 1. A zero leaves one free.
pub data Directions { start: Point, end: Point }

// The samples, measured from the curve's start, and the parameter of each. The last row is filled
// with samples at the start itself, which have no effect.
pub type Solver {
  count: SampleCount = 0,
  x: Rows = [zeros; max_samples / lanes],
  y: Rows = [zeros; max_samples / lanes],
  t: Rows = [zeros; max_samples / lanes],
}

pub fn Solver.new() -> Solver { Solver {} }

// Spaces the samples' parameters by distance.
pub fn Solver.load(edit self, points: [Point], origin: Point) {
  require 1 <= points.size <= max_samples

  @count = points.size
  last_row = (points.size - 1) / lanes
  (@x[last_row], @y[last_row], @t[last_row]) = (zeros, zeros, zeros)

  var length = 0.0, previous = points[0]
  for i, point in points {
    length += (point - previous).length_squared().sqrt()
    previous = point
    @x[i / lanes][i % lanes] = F32(point.x - origin.x)
    @y[i / lanes][i % lanes] = F32(point.y - origin.y)
    @t[i / lanes][i % lanes] = F32(length)
  }

  scale = F32(1.0 / max(length, 1e-9))
  for row in 0..=last_row {
    for k in 0..lanes { @t[row][k] *= scale }
  }
}

pub fn Solver.parameter(self, sample: Int) -> F64 {
  require 0 <= sample < max_samples

  @t[sample / lanes][sample % lanes]
}

// The equations for the moves of the two control points, and the worst error before those moves.
pub type System {
  first: Symmetric,
  both: Symmetric,
  second: Symmetric,
  first_pull: Point,
  second_pull: Point,
  pub readonly worst_error: F64,
}

// Slides the parameters, and adds up the equations.
pub simd fn Solver.measure(edit self, cubic: Cubic) -> System {
  x = Polynomial.through(cubic.first.x, cubic.second.x, cubic.end.x)
  y = Polynomial.through(cubic.first.y, cubic.second.y, cubic.end.y)
  rows = (@count + lanes - 1) / lanes
  for row in 0..rows {
    for k in 0..lanes {
      t = @t[row][k]
      (dx, dy) = (x.slope(t), y.slope(t))
      ahead = (@x[row][k] - x.at(t)) * dx + (@y[row][k] - y.at(t)) * dy
      @t[row][k] = limited(t + limited(ahead / (dx * dx + dy * dy + 1.0), -0.2, 0.2), 0.0, 1.0)
    }
  }

  var first = [zeros; 3], both = [zeros; 3], second = [zeros; 3], pulls = [zeros; 4], worst = zeros
  for row in 0..rows {
    for k in 0..lanes {
      t = @t[row][k]
      (dx, dy) = (x.slope(t), y.slope(t))
      (error_x, error_y) = (@x[row][k] - x.at(t), @y[row][k] - y.at(t))
      error = error_x * error_x + error_y * error_y
      worst[k] = if error > worst[k] { error } else { worst[k] }

      // This matrix shrinks the part of an error that's along the curve.
      shrink = (1.0 - along_weight) / (dx * dx + dy * dy + 1.0)
      (xx, xy, yy) = (1.0 - shrink * dx * dx, -shrink * dx * dy, 1.0 - shrink * dy * dy)
      (pull_x, pull_y) = (xx * error_x + xy * error_y, xy * error_x + yy * error_y)

      // These say how far the curve moves at t when each control point does.
      (a, b) = (3.0 * t * (1.0 - t) * (1.0 - t), 3.0 * t * (1.0 - t) * t)
      first[0][k] += a * a * xx
      first[1][k] += a * a * xy
      first[2][k] += a * a * yy
      both[0][k] += a * b * xx
      both[1][k] += a * b * xy
      both[2][k] += a * b * yy
      second[0][k] += b * b * xx
      second[1][k] += b * b * xy
      second[2][k] += b * b * yy
      pulls[0][k] += a * pull_x
      pulls[1][k] += a * pull_y
      pulls[2][k] += b * pull_x
      pulls[3][k] += b * pull_y
    }
  }

  var worst_squared = F32(0)
  for k in 0..lanes {
    worst_squared = if worst[k] > worst_squared { worst[k] } else { worst_squared }
  }

  System {
    first: Symmetric.total(first),
    both: Symmetric.total(both),
    second: Symmetric.total(second),
    first_pull: vec2(total(pulls[0]), total(pulls[1])),
    second_pull: vec2(total(pulls[2]), total(pulls[3])),
    worst_error: worst_squared.sqrt(),
  }
}

// Solves the equations that were measured for this cubic, and returns the improved one.
pub fn System.improve(self, cubic: Cubic, directions: Directions) -> Cubic {
  start_spring = Symmetric.across(directions.start) * start_stiffness
  end_spring = Symmetric.across(directions.end) * end_stiffness
  drag = Symmetric { xx: damping, xy: 0.0, yy: damping }
  first_inverse = (@first + start_spring + drag).inverse()
  first_pull = @first_pull - start_spring.apply(cubic.first)
  second_pull = @second_pull + end_spring.apply(cubic.end - cubic.second)

  // Eliminating the first control point leaves two equations for the second.
  reduced = @second + end_spring + drag - first_inverse.between(@both)
  second_move = reduced.inverse().apply(second_pull - @both.apply(first_inverse.apply(first_pull)))
  first_move = first_inverse.apply(first_pull - @both.apply(second_move))
  Cubic { first: cubic.first + first_move, second: cubic.second + second_move, end: cubic.end }
}

// One coordinate of a cubic that starts at 0.
type Polynomial { linear: F32, square: F32, cube: F32 }

inline fn Polynomial.through(first: F64, second: F64, end: F64) -> Polynomial {
  Polynomial {
    linear: F32(3.0 * first),
    square: F32(3.0 * second - 6.0 * first),
    cube: F32(end + 3.0 * (first - second)),
  }
}

inline fn Polynomial.at(self, t: F32) -> F32 { ((@cube * t + @square) * t + @linear) * t }
inline fn Polynomial.slope(self, t: F32) -> F32 { (3.0 * @cube * t + 2.0 * @square) * t + @linear }

inline fn limited(value: F32, low: F32, high: F32) -> F32 {
  raised = if value > low { value } else { low }
  if raised < high { raised } else { high }
}

inline fn total(row: Row) -> F64 {
  ((row[0] + row[4]) + (row[2] + row[6])) + ((row[1] + row[5]) + (row[3] + row[7]))
}

// A symmetric matrix of two rows.
type Symmetric { xx: F64, xy: F64, yy: F64 }

Symmetric is vector

inline fn Symmetric.total(rows: [Row; 3]) -> Symmetric {
  Symmetric { xx: total(rows[0]), xy: total(rows[1]), yy: total(rows[2]) }
}

// The matrix that keeps just the part of a vector that's across this direction.
fn Symmetric.across(direction: Point) -> Symmetric {
  Point { x, y } = direction
  Symmetric { xx: y * y, xy: -x * y, yy: x * x }
}

fn Symmetric.apply(self, v: Point) -> Point { vec2(@xx * v.x + @xy * v.y, @xy * v.x + @yy * v.y) }

fn Symmetric.inverse(self) -> Symmetric {
  Symmetric { xx: @yy, xy: -@xy, yy: @xx } * (1.0 / (@xx * @yy - @xy * @xy))
}

// Returns the product of outer, self and outer.
fn Symmetric.between(self, outer: Symmetric) -> Symmetric {
  (left, right) = (vec2(outer.xx, outer.xy), vec2(outer.xy, outer.yy))
  Symmetric {
    xx: left.dot(@apply(left)),
    xy: left.dot(@apply(right)),
    yy: right.dot(@apply(right)),
  }
}
