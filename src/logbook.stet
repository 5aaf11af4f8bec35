// Keeps the machines' reports. Coverage is always worked out from these, so a report that arrives
// late takes its place as if it had been on time.
import ./minute { Minute }
import ./report { Report }
import ./state { State }

pub fn record(edit state: State, road_id: Str, machine: Str, reports: [Report]) {
  in_order = reports.sorted_by(report => report.time)
  for together in in_order.chunks_by(report => minute.number_at(report.time)) {
    number = minute.number_at(together[0].time)
    var saved = state.minutes.get((road_id, machine, number)) else Minute()
    for report in together { saved.add(report) }
    state.minutes.put((road_id, machine, number), saved)
  }
}
