// The algebra behind the claims on distances.
part of geometry

// A segment comes within reach of a point just when its nearest point does. That's one of its ends,
// or the foot of the perpendicular.
proof fn nearest_point_decides(segment: Segment, point: Point, reach: Int) {
  spec (x, y) = (point.x - segment.from.x, point.y - segment.from.y)
  spec (way_x, way_y) = (segment.to.x - segment.from.x, segment.to.y - segment.from.y)
  spec is_reached = is_nearest_within(way_x, way_y, x, y, reach)
  claim segment.comes_within(point, reach) == is_reached

  (along, length) = (way_x * x + way_y * y, way_x * way_x + way_y * way_y)
  if not is_reached {
    prove every share: Share { not segment.is_within_at(share, point, reach) } by {
      if 0 <= share.part <= share.whole and share.whole > 0 {
        none_is_nearer(way_x, way_y, x, y, reach, share.part, share.whole)
      }
    }
  } else if along <= 0 {
    prove segment.is_within_at(Share { part: 0, whole: 1 }, point, reach)
  } else if along >= length {
    prove segment.is_within_at(Share { part: 1, whole: 1 }, point, reach)
  } else {
    foot_is_within(way_x, way_y, x, y, reach)
    prove segment.is_within_at(Share { part: along, whole: length }, point, reach)
  }
}

// The segment starts at the origin. Here and below, `length` is squared.
spec fn is_nearest_within(way_x: Int, way_y: Int, x: Int, y: Int, reach: Int) -> Bool {
  (along, length) = (way_x * x + way_y * y, way_x * way_x + way_y * way_y)
  if along <= 0 { return x * x + y * y <= reach * reach }
  if along >= length {
    return (x - way_x) * (x - way_x) + (y - way_y) * (y - way_y) <= reach * reach
  }

  across = way_x * y - way_y * x
  across * across <= reach * reach * length
}

proof fn foot_is_within(way_x: Int, way_y: Int, x: Int, y: Int, reach: Int) {
  spec (along, length) = (way_x * x + way_y * y, way_x * way_x + way_y * way_y)
  spec across = way_x * y - way_y * x

  require across * across <= reach * reach * length

  claim is_no_longer(length * x - along * way_x, length * y - along * way_y, length * reach)
}

proof fn none_is_nearer(way_x: Int, way_y: Int, x: Int, y: Int, reach: Int, part: Int, whole: Int) {
  require 0 <= part <= whole, whole > 0, not is_nearest_within(way_x, way_y, x, y, reach)

  spec (east, north) = (whole * x - part * way_x, whole * y - part * way_y)
  claim not is_no_longer(east, north, whole * reach)

  (along, length) = (way_x * x + way_y * y, way_x * way_x + way_y * way_y)
  if along <= 0 {
    start_is_nearest(way_x, way_y, x, y, reach, part, whole)
  } else if along >= length {
    start_is_nearest(-way_x, -way_y, x - way_x, y - way_y, reach, whole - part, whole)
  } else {
    (across, ahead) = (way_x * y - way_y * x, whole * along - part * length)
    prove whole * whole > 0 and ahead * ahead >= 0
    if east * east + north * north <= whole * whole * reach * reach {
      mul_monotonic(east * east + north * north, whole * whole * reach * reach, length)
    }
  }
}

proof fn start_is_nearest(
  way_x: Int,
  way_y: Int,
  x: Int,
  y: Int,
  reach: Int,
  part: Int,
  whole: Int,
) {
  require part >= 0, whole > 0, way_x * x + way_y * y <= 0, x * x + y * y > reach * reach

  spec (east, north) = (whole * x - part * way_x, whole * y - part * way_y)
  claim not is_no_longer(east, north, whole * reach)
}

pub proof fn triangle_inequality(x1: Int, y1: Int, a: Int, x2: Int, y2: Int, b: Int, sum: Int) {
  spec fits =
    a >= 0 and b >= 0 and a + b <= sum and is_no_longer(x1, y1, a) and is_no_longer(x2, y2, b)
  claim if fits { is_no_longer(x1 + x2, y1 + y2, sum) }

  if fits {
    (dot, cross) = (x1 * x2 + y1 * y2, x1 * y2 - y1 * x2)
    (a_squared, b_squared) = (x1 * x1 + y1 * y1, x2 * x2 + y2 * y2)
    prove b_squared >= 0 and cross * cross >= 0
    mul_monotonic(a_squared, a * a, b_squared)

    // This is the Cauchy-Schwarz inequality.
    prove dot * dot <= (a * b) * (a * b)
    squares_keep_order(a * b, dot)
  }
}

proof fn squares_keep_order(small: Int, large: Int) {
  claim if 0 <= small < large { small * small < large * large }
}
