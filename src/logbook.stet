// Keeps the machines' reports. Coverage is always worked out from these, so a report that arrives
// late takes its place as if it had been on time.
import ./geometry { Bounds }
import ./leg { Leg }
import ./minute { Minute }
import ./report { Limits, Report }
import ./state { State }
import ./track

pub fn record(edit state: State, road_id: Str, machine: Str, reports: [Report]) {
  in_order = reports.sorted_by(report => report.time)
  for together in in_order.chunks_by(report => minute.number_at(report.time)) {
    number = minute.number_at(together[0].time)
    var saved = state.minutes.get((road_id, machine, number)) else Minute()
    for report in together { saved.add(report) }
    state.minutes.put((road_id, machine, number), saved)
  }
}

// Returns the legs that may reach into `bounds`, with each machine's together and in order.
pub fn legs_near(state: State, road_id: Str, limits: Limits, bounds: Bounds) -> List<Leg> {
  var by_machine = Map<Text, List<Report>>()
  for row in state.minutes.all().under(road_id) {
    by_machine.get_or_insert(row.key().1, []).extend(row.value().reports)
  }

  var found = List<Leg>()
  for machine, reports in by_machine.values() {
    for leg in take track.legs(machine, reports, limits) {
      if leg.axis().bounds().widened(leg.reach()).overlap(bounds) is not none { found.push(leg) }
    }
  }

  found
}
