// Where a road lies.
import ./geometry { Point }
import ./units { Millimeters }

// The road's surface reaches half of `width` to each side of the centerline. Distances along the
// road count from `start`, at the centerline's first point.
pub data Alignment { centerline: List<Point>, start: Millimeters, width: Millimeters }

pub fn Alignment.end(self) -> Millimeters {
  var length = 0.0
  for i in 1..@centerline.size { length += @centerline[i - 1].to(@centerline[i]).length() }
  @start + units.nearest_int(length)
}

// The distances along a road from `from` up to, but not including, `to`.
pub data Stretch { from: Millimeters, to: Millimeters } where from < to

pub fn Stretch.has(self, distance: Millimeters) -> Bool { @from <= distance < @to }

pub fn Stretch.overlaps(self, other: Stretch) -> Bool {
  claim if not result {
    every distance: Int { not (@has(distance) and other.has(distance)) }
  }

  @from < other.to and other.from < @to
}
