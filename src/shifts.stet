// Reads back the machines' shifts that came near some ground, and has each made into legs.
import ./fix { Fix, is_unbroken }
import ./geometry { Bounds }
import ./leg { Leg }
import ./logbook { saved_in }
import ./minute
import ./report { Limits, Report }
import ./state { State }
import ./tiles { Tile }
import ./track { Track }
import ./visits { Visits }

// Some tiles, as far as they're within `bounds`. A diagonal road has few of the tiles in its
// bounds.
pub data Ground { bounds: Bounds, tiles: Set<Tile> }

fn Ground.is_reached_by(self, leg: Leg) -> Bool {
  if leg.bounds().overlap(@bounds) is none { return false }
  @tiles.has(Tile.at(leg.start()))
    or tiles.near(leg.axis(), leg.reach(), @bounds).any(tile => @tiles.has(tile))
}

// Returns the legs that may reach the ground, with each machine's together and in order. It's as if
// no report that's dated after `until` had been saved.
pub fn legs_near(
  state: State,
  road_id: Str,
  limits: Limits,
  ground: Ground,
  until: Moment? = none,
) -> List<Leg> {
  claim if succeeds {
    every leg in result { is_unbroken(leg.fixes, limits) }
  }

  // Each leg is made of reports that one machine has sent for this road, and none is too late.
  claim if succeeds {
    every leg in result {
      any name: Text { were_sent(state, road_id, name, leg.fixes, until) }
    }
  }

  area = ground.bounds.widened(limits.reach_in(limits.max_gap) + report.max_width)
  var found = List<Leg>(), visits = Visits(state, road_id, area), machine = 0
  while visits.first() is some((name, number)) {
    if not is_due(number, until) {
      visits.skip_through(state, road_id, name, Int.max_value())
      continue
    }

    var track = Track(machine, limits), shift = shift_at(state, road_id, name, number)
    loop {
      invariant track.limits() == limits and shift.machine == name

      read_shift(edit track, state, road_id, shift, until, leg => ground.is_reached_by(leg))
      visits.skip_through(state, road_id, name, shift.last)
      (next_name, next_number) = visits.first() else break
      if next_name != name or not is_due(next_number, until) { break }

      // Whether a sweep that stopped here goes on later depends on where the machine drives next.
      shift = if track.last_stop() is some(stop) and area.has(stop) {
        shift_after(state, road_id, shift)
      } else {
        shift_at(state, road_id, name, next_number)
      }
    }

    found.append(track.into_legs())
    machine += 1
  }

  found
}

// A visit may be later in the minute of `until`, and then its shift is read but has no leg nearby.
fn is_due(number: Int, until: Moment?) -> Bool {
  not (until is some(time) and number > minute.number_at(time))
}

// A machine's minutes from `first` to `last`, which have a silent one on either side. Where a leg
// begins depends on the legs before it, so a shift is always read from its start.
data Shift { machine: Text, first: Int, last: Int }

fn shift_at(state: State, road_id: Str, machine: Str, number: Int) -> Shift {
  var first = number, last = number
  while state.minutes.has((road_id, machine, first - 1)) { first -= 1 }
  while state.minutes.has((road_id, machine, last + 1)) { last += 1 }
  Shift { machine, first, last }
}

// The machine has to have a later one.
fn shift_after(state: State, road_id: Str, shift: Shift) -> Shift {
  (_, _, first) = state.minutes.all().after((road_id, shift.machine, shift.last)).limit(1).keys()[0]
  shift_at(state, road_id, shift.machine, first)
}

fn read_shift(
  edit track: Track,
  state: State,
  road_id: Str,
  shift: Shift,
  until: Moment?,
  is_wanted: fn(Leg) -> Bool,
) {
  proved require has_had_only_sent(track, state, road_id, shift.machine, until)
  claim if succeeds {
    track.limits() == (old track).limits()
      and has_had_only_sent(track, state, road_id, shift.machine, until)
  }

  for number in shift.first..shift.last + 1 {
    invariant has_had_only_sent(track, state, road_id, shift.machine, until)

    saved = state.minutes.get((road_id, shift.machine, number)) else panic("a shift has no holes")
    sent = saved.reports_until(until)
    if sent.is_empty() { break }
    track.add(sent, is_wanted)
  }

  track.end_shift(is_wanted)
}

spec fn were_sent(state: State, road_id: Str, machine: Str, fixes: [Fix], until: Moment?) -> Bool {
  every fix in fixes { was_sent(state, road_id, machine, fix.report, until) }
}

spec fn has_had_only_sent(
  track: Track,
  state: State,
  road_id: Str,
  machine: Str,
  until: Moment?,
) -> Bool {
  every report in track.given() { was_sent(state, road_id, machine, report, until) }
}

spec fn was_sent(state: State, road_id: Str, machine: Str, report: Report, until: Moment?) -> Bool {
  report.is_dated_by(until)
    and any number: Int { saved_in(state, (road_id, machine, number)).has(report) }
}
