// It's 4 m wide, and runs 10 m east from 1 km along, and then turns left for 10 m more.
const corner = Alignment {
  centerline: [Point { x: 0, y: 0 }, Point { x: 10_000, y: 0 }, Point { x: 10_000, y: 10_000 }],
  start: 1_000_000,
  width: 4000,
}

// The center of each cell in the stretch, with its location.
fn cells_in(road: Alignment, from: Millimeters, to: Millimeters) -> Map<Point, Location> {
  surface = Surface(road, Stretch { from, to })
  var found = Map<Point, Location>()
  for tile in surface.tiles {
    for i in 0..100 {
      center = tile.tile.cell(i / 10, i % 10).center()
      if surface.locate(tile, center) is some(location) { found[center] = location }
    }
  }

  found
}

test "a cell is located by the nearest point of the centerline" {
  cells = cells_in(corner, 1_000_000, 1_020_000)
  expect cells.get(Point { x: 2050, y: 1950 }) == Location { distance: 1_002_050, offset: -1950 }
  expect cells.get(Point { x: 10_550, y: 5050 }) == Location { distance: 1_015_050, offset: 550 }
  expect cells.get(Point { x: 9550, y: 1050 }) == Location { distance: 1_011_050, offset: -450 }
  expect cells.get(Point { x: 11_050, y: -1050 }) == Location { distance: 1_010_000, offset: 1485 }
}

test "the road stops at its edges and its ends" {
  cells = cells_in(corner, 1_000_000, 1_020_000)
  for (x, y) in [(2050, 2050), (2050, -2050), (-50, 50), (10_050, 10_050), (11_950, -1950)] {
    expect not cells.has(Point { x, y })
  }

  expect cells_in(corner, 1_000_000, 1_005_000).size == 50 * 40
}

fn road_through(points: [(Int, Int)], width: Millimeters) -> Alignment {
  centerline = points.map(((x, y)) => Point { x: x * 1000, y: y * 1000 })
  Alignment { centerline, start: 0, width }
}

test "a road that ends beside itself takes no bite out of itself" {
  turning_loop = road_through([(-20, 0), (20, 0), (20, 20), (0, 20), (0, 4)], 8000)
  expect cells_in(turning_loop, 10_000, 30_000).size == 200 * 80
}

test "a ring has its corner where its ends meet" {
  ring = road_through([(0, 0), (10, 0), (10, 10), (0, 10), (0, 0)], 4000)
  cells = cells_in(ring, 0, ring.end())
  expect cells.get(Point { x: -1050, y: -1050 }) == Location { distance: 0, offset: 1485 }
}

test "the outside of a sharp left bend is on the right" {
  cells = cells_in(road_through([(0, 0), (10, 0), (0, 10)], 4000), 0, 20_000)
  for (x, y) in [(10_550, -1050), (11_050, 550)] {
    expect cells.get(Point { x, y }) == Location { distance: 10_000, offset: 1185 }
  }
}

test "a short stretch of a long diagonal has its area in cells" {
  far = Point { x: -30_000_000_000, y: 40_000_000_000 }
  road = Alignment { centerline: [Point { x: 0, y: 0 }, far], start: 0, width: 4000 }
  expect cells_in(road, 7_000_000_000, 7_000_010_000).size == 100 * 40
}

type Meters = Int where -6 <= it <= 6
type Cut = Int where 1 <= it < 10_000

fn winding_road(bends: [(Meters, Meters)]) -> Alignment {
  var centerline = bends.map(((x, y)) => Point { x: x * 1000, y: y * 1000 })
  centerline.dedup()
  centerline.push(Point { x: 16_000, y: 0 })
  Alignment { centerline, start: 0, width: 4501 }
}

test "tiles leave out no cell, and no piece that's nearest to one" (bends: [(Meters, Meters); 3]) {
  road = winding_road(bends)
  (cells, pieces) = (cells_in(road, 0, road.end() + 1), pieces_of(road))
  for row in -90..90 {
    for column in -90..190 {
      center = tiles.Cell { row, column }.center()
      offset = pieces.map(piece => piece.distance_to(center)).min() else panic("there's a piece")
      ends = [road.centerline[0], Point { x: 16_000, y: 0 }]
      if ends.any(end => end.to(center).length() < offset + 0.001) { continue }

      expected = if offset < 2250.5 { some(nearest_int(offset)) } else { none }
      expect cells.get(center).map(location => location.offset.abs()) == expected
    }
  }
}

test "all the ground beside the centerline is road, wherever its ends are" (
  bends: [(Meters, Meters); 4],
  is_ring: Bool,
) {
  var points: List<(Int, Int)> = [(7, 0)]
  for (x, y) in bends { points.push((x, y)) }
  if is_ring { points.push((7, 0)) }
  points.dedup()
  road = road_through(points, 4500)
  (cells, pieces) = (cells_in(road, 0, road.end() + 1), pieces_of(road))
  for row in -90..90 {
    for column in -90..100 {
      center = tiles.Cell { row, column }.center()
      is_beside = pieces.any(piece => {
        geometry.Projection { along, distance, .. } = piece.segment.project(center)
        distance < 2249.0 and (is_ring or 0.0 < along < piece.segment.length())
      })

      if is_beside { expect cells.has(center) }
    }
  }
}

test "the cells that are nearest to a bend's point are on its outside" (x: Meters, y: Meters) {
  if y == 0 { return }

  cells = cells_in(road_through([(-5, 0), (0, 0), (x, y)], 2000), 0, 5500)
  for center, location in cells {
    is_outside = center.x > 0 and center.x * x + center.y * y < 0
    if is_outside { expect location.offset.sign() == y.sign() }
  }
}

test "two stretches share out a winding road's cells between them" (
  bends: [(Meters, Meters); 3],
  cut: Cut,
) {
  road = winding_road(bends)
  whole = cells_in(road, 0, road.end())
  (first, second) = (cells_in(road, 0, cut), cells_in(road, cut, road.end()))
  expect first.size + second.size == whole.size
  expect whole.all((center, _) => first.has(center) != second.has(center))
}
