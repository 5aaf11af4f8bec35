// The routes that machines post their reports to. A batch is saved whole or not at all.
import error
import json { Json }
import server/http { Request, Response, SignedIn }
import server/verbs { Verbs }
import ./access { Paver, Roller }
import ./geometry { Coordinate, Point }
import ./layer { LayerNumber }
import ./logbook
import ./minute
import ./report { Report }
import ./state { database }
import ./units { Celsius, to_nanometers, to_thousandths }

const max_batch = 10_000
const max_clock_lead = 5m

pub fn add_routes(edit router: http.Router<Text>) {
  router.with(http.Options { max_body: 4 << 20, slow: :finish }, group => {
    group.write("POST /roads/:road_id/paver-reports", post_paving)
    group.write("POST /roads/:road_id/roller-reports", post_rolling)
  })
}

type ScreedWidth = F64 where 0.1 <= it <= 20.0
type DrumWidth = F64 where 0.1 <= it <= 5.0
type Accuracy = F64 where 0.0 <= it <= 10_000.0

data PaverReport {
  time: Moment,
  x: Coordinate,
  y: Coordinate,
  width_m: ScreedWidth,
  layer: LayerNumber,
}

data RollerReport {
  time: Moment,
  x: Coordinate,
  y: Coordinate,
  width_m: DrumWidth,
  temperature_c: Celsius,
  accuracy_m: Accuracy?,
}

RollerReport is Json { null_is_none = false }

type PaverReports = List<PaverReport> where it.size <= max_batch
type RollerReports = List<RollerReport> where it.size <= max_batch

data PaverBatch is Json { reports: PaverReports }
data RollerBatch is Json { reports: RollerReports }

fn post_paving(paver: Paver, request: Request, road_id: Str, batch: PaverBatch) -> Response {
  reports = batch.reports.map(sent => Report {
    time: sent.time,
    position: Point.from_meters(sent.x, sent.y),
    width: to_thousandths(sent.width_m),
    work: :paving(sent.layer),
  })

  save(paver.caller, request, road_id, reports)
}

fn post_rolling(roller: Roller, request: Request, road_id: Str, batch: RollerBatch) -> Response {
  reports = batch.reports.map(sent => Report {
    time: sent.time,
    position: Point.from_meters(sent.x, sent.y),
    width: to_thousandths(sent.width_m),
    work: :rolling(to_thousandths(sent.temperature_c)),
    accuracy: sent.accuracy_m.map(meters => to_nanometers(meters)),
  })

  save(roller.caller, request, road_id, reports)
}

fn save(machine: SignedIn<Text>, request: Request, road_id: Str, reports: [Report]) -> Response {
  database.write(request, machine, (state, tx) => {
    if not state.roads.has(road_id) { fail error.not_found() }
    for at, report in reports {
      is_past = report.time <= tx.now + max_clock_lead
      error.check(is_past, "Report {at} is dated in the future.", code: "future_report")
      if report.work is :paving(number) and not state.layers.has((road_id, number)) {
        fail error.conflict("The road has no layer {number}.", code: "unknown_layer")
      }
    }

    logbook.record(edit state, road_id, tx.user_id, reports) catch refusal {
      fail match refusal {
        :conflicting_report =>
          error.conflict("Two different reports have the same time.", code: "{refusal}")
        :too_many_reports => error.conflict(
          "A minute can have at most {minute.max_reports} reports.",
          code: "{refusal}",
        )
      }
    }

    http.empty(204)
  })
}
