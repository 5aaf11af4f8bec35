// Positions on the site's flat survey grid. Seen from above, x runs east and y runs north.
import json { Json }
import ./units { Millimeters, from_thousandths, to_thousandths }

// This has room for any map projection, even one that puts a zone's number in front of x.
pub type Coordinate = F64 where -1e8 <= it <= 1e8

// A point as clients write it, in meters.
pub data PointJson is Json { x: Coordinate, y: Coordinate }

pub data Point { x: Millimeters, y: Millimeters }
pub data Vector { x: Millimeters, y: Millimeters }

pub fn Point.from_meters(x: Coordinate, y: Coordinate) -> Point {
  Point { x: to_thousandths(x), y: to_thousandths(y) }
}

pub fn Point.in_meters(self) -> PointJson {
  PointJson { x: from_thousandths(@x), y: from_thousandths(@y) }
}

pub fn Point.to(self, other: Point) -> Vector { Vector { x: other.x - @x, y: other.y - @y } }

pub fn Vector.length(self) -> F64 { (F64(@x) * F64(@x) + F64(@y) * F64(@y)).sqrt() }

// This is positive if the two point the same way, give or take less than a right angle.
pub fn Vector.dot(self, other: Vector) -> Int { @x * other.x + @y * other.y }

// This is positive if `other` points to the left.
pub fn Vector.cross(self, other: Vector) -> Int { @x * other.y - @y * other.x }

// Each axis is tested first, since the square of a wild fix's distance wouldn't fit.
pub fn Vector.is_within(self, reach: Millimeters) -> Bool {
  @x.abs() <= reach and @y.abs() <= reach and @dot(self) <= reach * reach
}

expect Point.from_meters(1.0, 1.0).to(Point.from_meters(4.0, -3.0)).length() == 5000.0
