// Keeps the machines' reports. Coverage is always worked out from these, so a report that arrives
// late takes its place as if it had been on time.
import ./geometry { Bounds }
import ./leg { Leg }
import ./minute { Minute }
import ./report { Limits, Report, is_unbroken }
import ./state { State, zone_of }
import ./track

pub fn record(edit state: State, road_id: Str, machine: Str, reports: [Report]) {
  in_order = reports.sorted_by(report => report.time)
  for together in in_order.chunks_by(report => minute.number_at(report.time)) {
    number = minute.number_at(together[0].time)
    var saved = state.minutes.get((road_id, machine, number)) else Minute()
    for report in together { saved.add(report) }
    state.minutes.put((road_id, machine, number), saved)
  }
}

// Returns the legs that may reach into `bounds`, with each machine's together and in order.
pub fn legs_near(state: State, road_id: Str, limits: Limits, bounds: Bounds) -> List<Leg> {
  claim if succeeds {
    every leg in result { is_unbroken(leg.reports, limits) }
  }

  margin = limits.reach_in(limits.max_gap) + report.max_width
  minutes = minutes_near(state, road_id, bounds.widened(margin)).keys().sorted()

  var found = List<Leg>()
  for machine, its_minutes in minutes.chunks_by(((name, _)) => name) {
    var reports = List<Report>()
    for (name, number) in its_minutes {
      saved = state.minutes.get((road_id, name, number)) else panic("that minute was just found")
      reports.extend(saved.reports)
    }

    var legs = track.legs(machine, reports, limits)
    legs.retain(leg => leg.bounds().overlap(bounds) is not none)
    found.append(legs)
  }

  found
}

// Finds, by machine and number, each minute that has a report near `bounds`. Where a leg begins
// depends on the legs before it, so this adds the minutes on either side, up to a silent one.
fn minutes_near(state: State, road_id: Str, bounds: Bounds) -> Set<(Text, Int)> {
  ((west, south), (east, north)) = (zone_of(bounds.low), zone_of(bounds.high))
  var found = Set<(Text, Int)>()
  for column in west..=east {
    rows = state.minutes
      .all_by(it => it.zone)
      .from((road_id, column, south))
      .through((road_id, column, north))
    for (_, machine, number) in rows.keys() {
      if found.has((machine, number)) { continue }

      var first = number, last = number
      while state.minutes.has((road_id, machine, first - 1)) { first -= 1 }
      while state.minutes.has((road_id, machine, last + 1)) { last += 1 }
      for each in first..=last { found.add((machine, each)) }
    }
  }

  found
}
