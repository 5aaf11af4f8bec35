// The routes that set out a road.
import error
import format
import json { Json }
import server/http { Created, Reply, Request, Response }
import server/verbs { Verbs }
import ./access { Foreman, Person }
import ./alignment { Alignment }
import ./geometry { Coordinate, Point, PointJson }
import ./layer { Layer, LayerNumber }
import ./report { Limits }
import ./state { database, Road }
import ./units { Celsius, from_thousandths, to_thousandths }

pub fn add_routes(edit router: http.Router<Text>) {
  router.write("POST /roads", add_road)
  router.read("GET /roads", list_roads)
  router.read("GET /roads/:road_id", show_road)
  router.write("PUT /roads/:road_id/layers/:number", add_layer)
}

data NewPoint { x: Coordinate, y: Coordinate }

type Name = Text where 1 <= it.char_count() <= 200
type Centerline = List<NewPoint> where 2 <= it.size <= 10_000
type RoadWidth = F64 where 0.5 <= it <= 50.0
type RoadStart = F64 where 0.0 <= it <= 1e7
type GapSeconds = Int where 1 <= it <= 60
type Speed = F64 where 0.1 <= it <= 10.0

data NewRoad is Json {
  name: Name,
  centerline: Centerline,
  width_m: RoadWidth,
  start_m: RoadStart = 0.0,
  max_gap_seconds: GapSeconds = 10,
  max_speed_m_per_s: Speed = 4.0,
}

fn NewRoad.to_road(self) -> Road {
  centerline = @centerline.map(point => Point.from_meters(point.x, point.y))
  for i in 1..centerline.size {
    error.check(
      centerline[i - 1] != centerline[i],
      "Point {i} of the centerline repeats the one before it.",
      code: "repeated_point",
    )
  }

  Road {
    name: @name,
    alignment: Alignment {
      centerline,
      start: to_thousandths(@start_m),
      width: to_thousandths(@width_m),
    },
    limits: Limits {
      max_gap: 1s * @max_gap_seconds,
      max_speed: to_thousandths(@max_speed_m_per_s),
    },
  }
}

data RoadJson is Json {
  id: Text,
  name: Text,
  width_m: F64,
  start_m: F64,
  end_m: F64,
  max_gap_seconds: Int,
  max_speed_m_per_s: F64,
}

fn RoadJson.new(id: Str, road: Road) -> RoadJson {
  RoadJson {
    id,
    name: road.name,
    width_m: from_thousandths(road.alignment.width),
    start_m: from_thousandths(road.alignment.start),
    end_m: from_thousandths(road.alignment.end()),
    max_gap_seconds: road.limits.max_gap.seconds(),
    max_speed_m_per_s: from_thousandths(road.limits.max_speed),
  }
}

fn add_road(foreman: Foreman, request: Request, new: NewRoad) -> Response {
  road = new.to_road()
  database.write(request, foreman.caller, (state, tx) => {
    id = tx.new_id()
    state.roads.insert(id, road)
    Created(RoadJson(id, road)).respond()
  })
}

type PageSize = Int where 1 <= it <= 1000
pub data PageQuery is http.Query { cursor: Text = "", limit: PageSize = 100 }

data RoadsJson is Json { roads: List<RoadJson>, next: Text? }

fn list_roads(_: Person, request: Request, query: PageQuery) -> RoadsJson {
  database.read(request, state => {
    page = state.roads.all().page(query.cursor, query.limit, (id, road) => RoadJson(id, road))
    RoadsJson { roads: page.items, next: page.next }
  })
}

data RoadDetails is Json {
  road: format.Flat<RoadJson>,
  centerline: List<PointJson>,
  layers: List<LayerJson>,
}

fn show_road(_: Person, request: Request, road_id: Str) -> RoadDetails {
  database.read(request, state => {
    road = error.found(state.roads.get(road_id))
    RoadDetails {
      road: format.Flat(RoadJson(road_id, road)),
      centerline: road.alignment.centerline.map(point => point.in_meters()),
      layers: state.layers.all().under(road_id).map(row => LayerJson(row.key().1, row.value())),
    }
  })
}

type RequiredPasses = Int where 1 <= it <= 100
type CoolingMinutes = Int where 1 <= it <= 24 * 60

data NewLayer is Json {
  required_passes: RequiredPasses,
  min_temperature_c: Celsius,
  max_temperature_c: Celsius,
  cooling_minutes: CoolingMinutes = 4 * 60,
}

fn NewLayer.to_layer(self) -> Layer {
  error.check(
    @min_temperature_c <= @max_temperature_c,
    "min_temperature_c is above max_temperature_c.",
    code: "empty_range",
  )

  Layer {
    required_passes: @required_passes,
    min_temperature: to_thousandths(@min_temperature_c),
    max_temperature: to_thousandths(@max_temperature_c),
    cooling_time: 1m * @cooling_minutes,
  }
}

data LayerJson is Json {
  number: Int,
  required_passes: Int,
  min_temperature_c: F64,
  max_temperature_c: F64,
  cooling_minutes: Int,
}

fn LayerJson.new(number: Int, layer: Layer) -> LayerJson {
  LayerJson {
    number,
    required_passes: layer.required_passes,
    min_temperature_c: from_thousandths(layer.min_temperature),
    max_temperature_c: from_thousandths(layer.max_temperature),
    cooling_minutes: layer.cooling_time.seconds() / 60,
  }
}

fn add_layer(
  foreman: Foreman,
  request: Request,
  road_id: Str,
  number: LayerNumber,
  new: NewLayer,
) -> Response {
  layer = new.to_layer()
  database.write(request, foreman.caller, (state, _) => {
    if not state.roads.has(road_id) { fail error.not_found() }
    if state.layers.get((road_id, number)) is some(existing) {
      if existing == layer { return http.json_of(200, LayerJson(number, layer)) }
      fail error.conflict("A layer's requirements can't be changed.", code: "layer_exists")
    }

    state.layers.insert((road_id, number), layer)
    Created(LayerJson(number, layer)).respond()
  })
}
