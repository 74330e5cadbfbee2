// Curves whose control points are on the grid, as they're stored, and cubics in floats, to evaluate
// them. Distances are in steps.

import vectors { vec2 }

import ./units { Point, max_coordinate, nearest_step, steps_per_tolerance }

pub const max_curve_ticks = 20 * max_coordinate

pub type Distance = Int where -2 * max_coordinate <= it <= 2 * max_coordinate
pub type HandleLength = Int where 0 <= it <= 2 * max_coordinate

// The way from one point of the grid to another.
pub data Offset { x: Distance = 0, y: Distance = 0 }

// Returns none if the point is out of range, or NaN.
pub fn Offset.nearest(point: Point) -> Offset? {
  Offset.of(try point.x.round_half_even().to_int(), try point.y.round_half_even().to_int())
}

pub fn Offset.of(x: Int, y: Int) -> Offset? {
  Offset { x: try Distance.of(x), y: try Distance.of(y) }
}

pub fn Offset.point(self) -> Point { vec2(F64(@x), F64(@y)) }
pub fn Offset.is_zero(self) -> Bool { @x == 0 and @y == 0 }
pub fn Offset.longer_side(self) -> HandleLength { max(@x.abs(), @y.abs()) }

// Returns the offset that has this direction, as nearly as the grid allows, and the given longer
// side. It uses only integers, so that the encoder and every decoder agree on it.
pub fn Offset.resized(self, length: HandleLength) -> Offset? {
  side = @longer_side()
  if side == 0 { return none }
  Offset.of((@x * length + side / 2).floor_div(side), (@y * length + side / 2).floor_div(side))
}

// A point of the grid.
pub data Position { x: Coordinate = 0, y: Coordinate = 0 }
pub type Coordinate = Int where -max_coordinate <= it <= max_coordinate

pub spec fn fits_grid(point: Point) -> Bool {
  point.x.abs() <= F64(max_coordinate) and point.y.abs() <= F64(max_coordinate)
}

pub spec fn is_within_tolerance(miss: Point) -> Bool {
  miss.x * miss.x + miss.y * miss.y <= steps_per_tolerance * steps_per_tolerance
}

pub fn Position.nearest(point: Point) -> Position {
  proved require fits_grid(point)

  claim never panics
  claim (point - result.point()).length_squared() <= 1.0

  (x, y) = (nearest_step(point.x), nearest_step(point.y))
  proof rounding_is_within_a_step(point, vec2(F64(x), F64(y)))
  Position { x, y }
}

proof fn rounding_is_within_a_step(point: Point, rounded: Point) {
  require fits_grid(point), fits_grid(rounded)
  require (rounded.x - point.x).abs() <= 0.6, (rounded.y - point.y).abs() <= 0.6

  claim (point - rounded).length_squared() <= 1.0

  prove (point.x - rounded.x).abs() <= 0.7 and (point.y - rounded.y).abs() <= 0.7
}

pub fn Position.point(self) -> Point { vec2(F64(@x), F64(@y)) }
pub fn Position.offset_to(self, end: Position) -> Offset { Offset { x: end.x - @x, y: end.y - @y } }

// Returns none if that would leave the grid.
pub fn Position.moved(self, offset: Offset) -> Position? {
  Position { x: try Coordinate.of(@x + offset.x), y: try Coordinate.of(@y + offset.y) }
}

// Both handles point the way that the pen moves: from the curve's start to its first control
// point, and from its second control point to its end.
pub data Handles { start: Offset, end: Offset }

// A curve, wherever it starts. The chord leads from its start to its end. Without handles, it's a
// straight line.
pub data Shape { chord: Offset = Offset {}, handles: Handles? = none }

// The direction in which the curve ends.
pub fn Shape.heading(self) -> Offset { @handles?.end else @chord }

// A curve's parameter is divided into this many equal ticks, each about a step long. A place on a
// stroke is a count of ticks from its start. Only a curve that never moves has none.
pub fn Shape.ticks(self) -> Int {
  claim 0 <= result <= max_curve_ticks

  Handles { start, end } = @handles else return @chord.x.abs() + @chord.y.abs()
  middle = (@chord.x - start.x - end.x).abs() + (@chord.y - start.y - end.y).abs()
  start.x.abs() + start.y.abs() + middle + end.x.abs() + end.y.abs()
}

// Whether the curve is within the tolerance of a point at this tick. The point is measured from the
// curve's start.
pub spec fn Shape.passes(self, tick: Int, point: Point) -> Bool {
  opaque

  if not (0 <= tick <= @ticks()) { return false }
  (first, second, end) = @control_points()
  t = F64(tick) / F64(max(@ticks(), 1))
  s = 1.0 - t
  is_within_tolerance(
    point - (first * (3.0 * s * s * t) + second * (3.0 * s * t * t) + end * (t * t * t))
  )
}

// The three that come after its start, measured from there.
pub spec fn Shape.control_points(self) -> (Point, Point, Point) {
  end = @chord.point()
  handles = @handles else return (end / 3.0, end - end / 3.0, end)
  (handles.start.point(), end - handles.end.point(), end)
}

pub fn Shape.cubic(self) -> Cubic {
  end = @chord.point()
  handles = @handles else return Cubic { first: end / 3.0, second: end - end / 3.0, end }
  Cubic { first: handles.start.point(), second: end - handles.end.point(), end }
}

// The other three control points of a Bézier curve that starts at (0, 0).
pub data Cubic { first: Point, second: Point, end: Point }

pub fn Cubic.at(self, t: F64) -> Point {
  s = 1.0 - t
  @first * (3.0 * s * s * t) + @second * (3.0 * s * t * t) + @end * (t * t * t)
}

// The part of the curve from t to t + d is never further than sag * d² from its own chord, as long
// as it's between `from` and `to`.
pub fn Cubic.sag(self, from: F64 = 0.0, to: F64 = 1.0) -> F64 {
  at_start = @second - @first * 2.0
  at_end = @end - @second * 2.0 + @first
  (at_from, at_to) = (at_start * (1.0 - from) + at_end * from, at_start * (1.0 - to) + at_end * to)
  0.75 * max(at_from.length_squared(), at_to.length_squared()).sqrt()
}
