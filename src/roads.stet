// The routes that set out a road.
import error
import json { Json }
import server/http { Created, Reply, Request, Response }
import server/verbs { Verbs }
import ./access { Foreman }
import ./alignment { Alignment }
import ./geometry { Point, PointJson }
import ./state { database, Road }
import ./units { from_thousandths, to_thousandths }

pub fn add_routes(edit router: http.Router<Text>) { router.write("POST /roads", add_road) }

type Name = Text where 1 <= it.char_count() <= 200
type Centerline = List<PointJson> where 2 <= it.size <= 10_000
type RoadWidth = F64 where 0.5 <= it <= 50.0
type RoadStart = F64 where 0.0 <= it <= 1e7

data NewRoad is Json {
  name: Name,
  centerline: Centerline,
  width_m: RoadWidth,
  start_m: RoadStart = 0.0,
}

fn NewRoad.to_road(self) -> Road {
  centerline = @centerline.map(point => Point.from_meters(point.x, point.y))
  for i in 1..centerline.size {
    error.check(
      centerline[i - 1] != centerline[i],
      "Point {i} of the centerline repeats the one before it.",
      code: "repeated_point",
    )
  }

  Road {
    name: @name,
    alignment: Alignment {
      centerline,
      start: to_thousandths(@start_m),
      width: to_thousandths(@width_m),
    },
  }
}

data RoadJson is Json { id: Text, name: Text, width_m: F64, start_m: F64, end_m: F64 }

fn RoadJson.new(id: Str, road: Road) -> RoadJson {
  RoadJson {
    id,
    name: road.name,
    width_m: from_thousandths(road.alignment.width),
    start_m: from_thousandths(road.alignment.start),
    end_m: from_thousandths(road.alignment.end()),
  }
}

fn add_road(foreman: Foreman, request: Request, new: NewRoad) -> Response {
  road = new.to_road()
  database.write(request, foreman.caller, (state, tx) => {
    id = tx.new_id()
    state.roads.insert(id, road)
    Created(RoadJson(id, road)).respond()
  })
}
