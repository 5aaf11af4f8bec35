// The convex hull of some nearby points. One that's inside it is further than none of them in any
// direction.
import ./geometry { Bounds, Point }

// The corners are counterclockwise. Points that are all in line have just one or two.
pub type Outline { corners: List<Point> = [] }

pub fn Outline.new() -> Outline { Outline {} }

// Returns whether the point was outside.
pub fn Outline.add(edit self, point: Point) -> Bool {
  if @has(point) { return false }

  @corners.push(point)
  @corners.sort_by(corner => (corner.x, corner.y))
  if @corners.size > 1 { @corners = side_of(@corners) + side_of(@corners.reversed()) }
  true
}

fn Outline.has(self, point: Point) -> Bool {
  var from = @corners.last() else return false
  var bounds = Bounds { low: from, high: from }
  for to in @corners {
    if from.to(to).cross(from.to(point)) < 0 { return false }
    bounds = bounds.joined(Bounds { low: to, high: to })
    from = to
  }

  bounds.has(point)
}

// The corners from the first point up to the last, but without that one. The points are sorted.
fn side_of(points: [Point]) -> List<Point> {
  var side = List<Point>()
  for point in points {
    while side is [.., a, b] and a.to(b).cross(b.to(point)) <= 0 { _ = side.pop() }
    side.push(point)
  }

  _ = side.pop()
  side
}
