// Works out how a stretch of one layer stands, from the reports that have been saved.
import error
import server/http
import ./alignment { Alignment, Stretch }
import ./grid { Strip, has_outlooks }
import ./layer { LayerNumber }
import ./outlook { Timing }
import ./shifts { Ground }
import ./state { State }
import ./surface { Surface }
import ./totals { Totals }
import ./units { from_thousandths, to_thousandths }
import ./worklist { Worklist }

// The most road that one request can survey.
const max_square_meters = 100_000

// These leave room for a survey of that size. It shares its core, so `cpu` limits only how long it
// runs without a pause.
pub const survey_limits = http.Options { memory: 1 << 30, cpu: 5s, time_limit: 2m }

pub type Distance = F64 where 0.0 <= it <= 1e13

pub data Survey { stretch: Stretch, required_passes: Int, strips: List<Strip> }

// An end that's left out is the road's own. Reports that are dated after `until` are ignored.
pub fn Survey.new(
  state: State,
  road_id: Str,
  number: LayerNumber,
  from_m: Distance?,
  to_m: Distance?,
  until: Moment? = none,
) -> Survey {
  carry_out(state, road_id, number, from_m, to_m, until, none)
}

pub fn Survey.totals(self) -> Totals { Totals(@strips, @required_passes) }

// A survey as of some moment, with what could still be rolled then.
pub data Forecast { survey: Survey, timing: Timing, worklist: Worklist }

// `window` is the foreman's estimate of how long the mix stays workable.
pub fn Forecast.new(
  state: State,
  road_id: Str,
  number: LayerNumber,
  from_m: Distance?,
  to_m: Distance?,
  at: Moment,
  window: Duration?,
) -> Forecast {
  timing = Timing(at, window, error.found(state.layers.get((road_id, number))))
  survey = carry_out(state, road_id, number, from_m, to_m, at, timing)
  worklist = Worklist(survey.strips, survey.required_passes)
  Forecast { survey, timing, worklist }
}

fn carry_out(
  state: State,
  road_id: Str,
  number: LayerNumber,
  from_m: Distance?,
  to_m: Distance?,
  until: Moment?,
  timing: Timing?,
) -> Survey {
  claim if succeeds and timing is not none { has_outlooks(result.strips, result.required_passes) }

  road = error.found(state.roads.get(road_id))
  layer = error.found(state.layers.get((road_id, number)))
  stretch = stretch_of(road.alignment, from_m, to_m)
  surface = Surface(road.alignment, stretch)
  ground = Ground { bounds: surface.bounds, tiles: Set.of(surface.tiles.map(each => each.tile)) }
  legs = shifts.legs_near(state, road_id, road.limits, ground, until)
  strips = grid.survey(surface, legs, number, layer, timing)
  Survey { stretch, required_passes: layer.required_passes, strips }
}

fn stretch_of(alignment: Alignment, from_m: Distance?, to_m: Distance?) -> Stretch {
  from = from_m.map(meters => to_thousandths(meters)) else alignment.start
  to = to_m.map(meters => to_thousandths(meters)) else alignment.end()
  error.check(
    alignment.start <= from < to <= alignment.end(),
    "from_m has to be less than to_m, and both have to be on the road.",
    code: "bad_stretch",
  )

  error.check(
    from_thousandths(to - from) * from_thousandths(alignment.width) <= F64(max_square_meters),
    "Choose from_m and to_m to take in at most {max_square_meters} square meters.",
    code: "stretch_too_long",
  )

  Stretch { from, to }
}
