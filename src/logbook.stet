// Keeps the machines' reports. Coverage is always worked out from these, so a report that arrives
// late takes its place as if it had been on time.
import ./minute { Minute }
import ./report { Report }
import ./state { State }

pub fn record(edit state: State, road_id: Str, machine: Str, reports: [Report]) {
  claim if succeeds {
    every report in reports { is_saved(state, road_id, machine, report) }
  }

  claim loses_nothing(old state, state)
  claim adds_only(old state, state, road_id, machine, reports)

  in_order = reports.sorted_by(report => report.time)
  groups = in_order.chunks_by(report => minute.number_at(report.time))
  for done, together in groups {
    invariant loses_nothing(old state, state)
    invariant adds_only(old state, state, road_id, machine, reports)
    invariant every i in 0..done {
      every report in groups[i] { is_saved(state, road_id, machine, report) }
    }

    number = minute.number_at(together[0].time)
    prove every report in together { minute.number_at(report.time) == number }
    prove every report in together { reports.has(report) }
    var saved = state.minutes.get((road_id, machine, number)) else Minute()
    add_all(edit saved, together)
    state.minutes.put((road_id, machine, number), saved)
  }
}

fn add_all(edit saved: Minute, reports: [Report]) {
  claim if succeeds {
    every report in reports { saved.reports.has(report) }
  }

  claim every earlier in old saved.reports { saved.reports.has(earlier) }
  claim every kept in saved.reports { reports.has(kept) or (old saved.reports).has(kept) }

  for report in reports { saved.add(report) }
}

spec fn loses_nothing(before: State, after: State) -> Bool {
  every key: (Text, Text, Int) {
    every report in saved_in(before, key) { saved_in(after, key).has(report) }
  }
}

// Each new report is one of these, and is under this road and machine, and its own minute.
spec fn adds_only(before: State, after: State, road_id: Str, machine: Str, sent: [Report]) -> Bool {
  every key: (Text, Text, Int) {
    every report in saved_in(after, key) {
      saved_in(before, key).has(report)
        or (key.0 == road_id
          and key.1 == machine
          and key.2 == minute.number_at(report.time)
          and sent.has(report))
    }
  }
}

pub spec fn saved_in(state: State, key: (Text, Text, Int)) -> [Report] {
  if state.minutes.row(key) is some(saved) { saved.reports } else { [] }
}

spec fn is_saved(state: State, road_id: Str, machine: Str, report: Report) -> Bool {
  saved_in(state, (road_id, machine, minute.number_at(report.time))).has(report)
}
