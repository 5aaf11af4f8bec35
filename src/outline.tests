import ./geometry { Vector }

type Near = Int where -3 <= it <= 3

// Among points that are this close, one of these ways shows any that's outside the others.
fn is_furthest_some_way(point: Point, others: [Point]) -> Bool {
  for x in -12..=12 {
    for y in -12..=12 {
      if others.all(other => Vector { x, y }.dot(other.to(point)) > 0) { return true }
    }
  }

  false
}

test "a point is outside just if it's further than all the others in some direction" (
  places: List<(Near, Near)>,
) {
  points = places.map(((x, y)) => Point { x, y })
  var outline = Outline()
  for at, point in points {
    expect outline.add(point) == is_furthest_some_way(point, points[..at])
  }
}
