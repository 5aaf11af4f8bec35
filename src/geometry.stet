// Positions on the site's flat survey grid. Seen from above, x runs east and y runs north.
part proofs/geometry

import json { Json }
import ./units { Millimeters, from_thousandths, nearest_int, to_thousandths }

// This has room for any map projection, even one that puts a zone's number in front of x.
pub type Coordinate = F64 where -1e8 <= it <= 1e8

// A point as it's shown to clients, in meters.
pub data PointJson is Json { x: F64, y: F64 }

pub data Point { x: Millimeters, y: Millimeters }
pub data Vector { x: Millimeters, y: Millimeters }

pub fn Point.from_meters(x: Coordinate, y: Coordinate) -> Point {
  Point { x: to_thousandths(x), y: to_thousandths(y) }
}

pub fn Point.in_meters(self) -> PointJson {
  PointJson { x: from_thousandths(@x), y: from_thousandths(@y) }
}

pub fn Point.to(self, other: Point) -> Vector { Vector { x: other.x - @x, y: other.y - @y } }

pub fn Point.plus(self, way: Vector) -> Point { Point { x: @x + way.x, y: @y + way.y } }

pub fn Point.distance_to(self, other: Point) -> F64 {
  (east, north) = (F64(other.x) - F64(@x), F64(other.y) - F64(@y))
  (east * east + north * north).sqrt()
}

pub fn Vector.length(self) -> F64 { (F64(@x) * F64(@x) + F64(@y) * F64(@y)).sqrt() }

// This is positive if the two point the same way, give or take less than a right angle.
pub fn Vector.dot(self, other: Vector) -> Int { @x * other.x + @y * other.y }

// Of two points, this is larger for the one that's further in the vector's direction.
pub spec fn Vector.progress(self, point: Point) -> Int { @x * point.x + @y * point.y }

// This is positive if `other` points to the left.
pub fn Vector.cross(self, other: Vector) -> Int { @x * other.y - @y * other.x }

// The square of a wild fix's distance, or of several days' reach, may not fit in an Int.
pub fn Vector.is_within(self, reach: Millimeters) -> Bool {
  reach >= 0 and i128(@x) * @x + i128(@y) * @y <= i128(reach) * reach
}

expect Point.from_meters(1.0, 1.0).to(Point.from_meters(4.0, -3.0)).length() == 5000.0

// A rectangle on the grid's axes, which includes its edges.
pub data Bounds { low: Point, high: Point }

pub fn Bounds.has(self, point: Point) -> Bool {
  @low.x <= point.x <= @high.x and @low.y <= point.y <= @high.y
}

pub fn Bounds.widened(self, margin: Millimeters) -> Bounds {
  Bounds {
    low: Point { x: @low.x - margin, y: @low.y - margin },
    high: Point { x: @high.x + margin, y: @high.y + margin },
  }
}

pub fn Bounds.joined(self, other: Bounds) -> Bounds {
  Bounds { low: southwest_of(@low, other.low), high: northeast_of(@high, other.high) }
}

pub fn Bounds.overlap(self, other: Bounds) -> Bounds? {
  (low, high) = (northeast_of(@low, other.low), southwest_of(@high, other.high))
  if low.x <= high.x and low.y <= high.y { Bounds { low, high } } else { none }
}

fn southwest_of(a: Point, b: Point) -> Point { Point { x: min(a.x, b.x), y: min(a.y, b.y) } }

fn northeast_of(a: Point, b: Point) -> Point { Point { x: max(a.x, b.x), y: max(a.y, b.y) } }

// Its ends may be the same point.
pub data Segment { from: Point, to: Point }

// Where a point is, as seen from a segment. `along` is negative behind its start, and `distance` is
// from its nearest point.
pub data Projection { along: F64, distance: F64, is_left: Bool }

pub fn Segment.length(self) -> F64 { @from.to(@to).length() }

pub fn Segment.bounds(self) -> Bounds {
  Bounds { low: southwest_of(@from, @to), high: northeast_of(@from, @to) }
}

// Returns whether some part of the segment is within `reach` of the point. Unlike `project`, this
// is exact.
pub fn Segment.is_near(self, point: Point, reach: Millimeters) -> Bool {
  require reach >= 0
  claim result == @comes_within(point, reach)

  proof nearest_point_decides(self, point, reach)
  (way, offset) = (@from.to(@to), @from.to(point))
  if way.dot(offset) <= 0 { return offset.is_within(reach) }
  if way.dot(offset) >= way.dot(way) { return @to.to(point).is_within(reach) }

  across = i128(way.cross(offset))
  across * across <= i128(reach * reach) * way.dot(way)
}

pub fn Segment.point_at(self, along: F64) -> Point {
  (way, share) = (@from.to(@to), along / @length())
  Point {
    x: @from.x + nearest_int(F64(way.x) * share),
    y: @from.y + nearest_int(F64(way.y) * share),
  }
}

pub fn Segment.project(self, point: Point) -> Projection {
  (way, offset, length) = (@from.to(@to), @from.to(point), @length())
  if @from == @to {
    return Projection { along: 0.0, distance: offset.length(), is_left: false }
  }

  along = (F64(way.x) * F64(offset.x) + F64(way.y) * F64(offset.y)) / length
  left = (F64(way.x) * F64(offset.y) - F64(way.y) * F64(offset.x)) / length
  beyond = along - along.clamp(0.0, length)
  Projection { along, distance: (left * left + beyond * beyond).sqrt(), is_left: left > 0.0 }
}

// Some point of the segment is within `reach` of this one.
pub spec fn Segment.comes_within(self, point: Point, reach: Int) -> Bool {
  opaque
  any share: Share { @is_within_at(share, point, reach) }
}

// The fraction `part / whole`.
spec data Share { part: Int, whole: Int }

// The point that's this share of the way along is on the segment, and within `reach` of `point`.
spec fn Segment.is_within_at(self, share: Share, point: Point, reach: Int) -> Bool {
  Share { part, whole } = share
  east = whole * (point.x - @from.x) - part * (@to.x - @from.x)
  north = whole * (point.y - @from.y) - part * (@to.y - @from.y)
  0 <= part <= whole and whole > 0 and is_no_longer(east, north, whole * reach)
}

pub spec fn is_no_longer(east: Int, north: Int, length: Int) -> Bool {
  opaque
  east * east + north * north <= length * length
}
