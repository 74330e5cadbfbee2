// Curves whose control points are on the grid, as they're stored, and cubics in floats, to evaluate
// them. Distances are in steps.

import vectors { vec2 }

import ./units { Point, max_coordinate }

pub type Distance = Int where -2 * max_coordinate <= it <= 2 * max_coordinate
pub type HandleLength = Int where 0 <= it <= 2 * max_coordinate

// The way from one point of the grid to another.
pub data Offset { x: Distance = 0, y: Distance = 0 }

// Returns none if the point is out of range, or NaN.
pub fn Offset.nearest(point: Point) -> Offset? {
  Offset.of(try point.x.round_half_even().to_int(), try point.y.round_half_even().to_int())
}

pub fn Offset.of(x: Int, y: Int) -> Offset? {
  Offset { x: try Distance.of(x), y: try Distance.of(y) }
}

pub fn Offset.point(self) -> Point { vec2(F64(@x), F64(@y)) }
pub fn Offset.is_zero(self) -> Bool { @x == 0 and @y == 0 }
pub fn Offset.longer_side(self) -> HandleLength { max(@x.abs(), @y.abs()) }

// Returns the offset that has this direction, as nearly as the grid allows, and the given longer
// side. It uses only integers, so that the encoder and every decoder agree on it.
pub fn Offset.resized(self, length: HandleLength) -> Offset? {
  side = @longer_side()
  if side == 0 { return none }
  Offset.of((@x * length + side / 2).floor_div(side), (@y * length + side / 2).floor_div(side))
}

// A point of the grid.
pub data Position { x: Coordinate = 0, y: Coordinate = 0 }
pub type Coordinate = Int where -max_coordinate <= it <= max_coordinate

// The point has to be in range.
pub fn Position.nearest(point: Point) -> Position {
  offset = Offset.nearest(point) else panic("a sample's range is checked as it comes in")
  Position { x: offset.x, y: offset.y }
}

pub fn Position.point(self) -> Point { vec2(F64(@x), F64(@y)) }
pub fn Position.offset_to(self, end: Position) -> Offset { Offset { x: end.x - @x, y: end.y - @y } }

// Returns none if that would leave the grid.
pub fn Position.moved(self, offset: Offset) -> Position? {
  Position { x: try Coordinate.of(@x + offset.x), y: try Coordinate.of(@y + offset.y) }
}

// Both handles point the way that the pen moves: from the curve's start to its first control
// point, and from its second control point to its end.
pub data Handles { start: Offset, end: Offset }

// A curve, wherever it starts. The chord leads from its start to its end. Without handles, it's a
// straight line.
pub data Shape { chord: Offset = Offset {}, handles: Handles? = none }

// The direction in which the curve ends.
pub fn Shape.heading(self) -> Offset { @handles?.end else @chord }

// A curve's parameter is divided into this many equal ticks, each about a step long. A place on a
// stroke is a count of ticks from its start. Only a curve that never moves has none.
pub fn Shape.ticks(self) -> Int {
  claim 0 <= result <= 20 * max_coordinate

  Handles { start, end } = @handles else return @chord.x.abs() + @chord.y.abs()
  middle = (@chord.x - start.x - end.x).abs() + (@chord.y - start.y - end.y).abs()
  start.x.abs() + start.y.abs() + middle + end.x.abs() + end.y.abs()
}

pub fn Shape.cubic(self) -> Cubic {
  end = @chord.point()
  handles = @handles else return Cubic { first: end / 3.0, second: end - end / 3.0, end }
  Cubic { first: handles.start.point(), second: end - handles.end.point(), end }
}

// The other three control points of a Bézier curve that starts at (0, 0).
pub data Cubic { first: Point, second: Point, end: Point }

pub fn Cubic.at(self, t: F64) -> Point {
  s = 1.0 - t
  @first * (3.0 * s * s * t) + @second * (3.0 * s * t * t) + @end * (t * t * t)
}

// The part of the curve from t to t + d is never further than sag * d² from its own chord.
pub fn Cubic.sag(self) -> F64 {
  at_start = @second - @first * 2.0
  at_end = @end - @second * 2.0 + @first
  0.75 * max(at_start.length_squared(), at_end.length_squared()).sqrt()
}
