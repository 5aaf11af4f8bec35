// Goes through the minutes in which machines had a good fix near some bounds, by machine and then
// by time. There may be years of them, so it holds only the next one in each zone.
import ./geometry { Bounds }
import ./state { State, zone_of }

// By the zone's column and row, a machine and a minute's number.
pub type Visits { next: Map<(Int, Int), (Text, Int)> }

pub fn Visits.new(state: State, road_id: Str, bounds: Bounds) -> Visits {
  ((west, south), (east, north)) = (zone_of(bounds.low), zone_of(bounds.high))
  var next = Map<(Int, Int), (Text, Int)>()
  for column in west..=east {
    in_column = state.minutes
      .all_by(it => it.zone)
      .from((road_id, column, south))
      .through((road_id, column, north))
    if in_column.limit(1).keys().is_empty() { continue }

    for row in south..=north {
      next[(column, row)] = first_in(state, road_id, (column, row), none) else continue
    }
  }

  Visits { next }
}

pub fn Visits.first(self) -> (Text, Int)? { @next.values().min() }

pub fn Visits.skip_through(edit self, state: State, road_id: Str, machine: Str, number: Int) {
  last: (Text, Int) = (machine, number)
  for zone in @next.keys() {
    if @next[zone] > last { continue }
    match first_in(state, road_id, zone, (road_id, machine, number)) {
      some(visit) => @next[zone] = visit
      none => _ = @next.swap_remove(zone)
    }
  }
}

fn first_in(state: State, road_id: Str, zone: (Int, Int), after: (Str, Str, Int)?) -> (Text, Int)? {
  rows = state.minutes.all_with_key(it => it.zone, (road_id, zone.0, zone.1))
  (_, machine, number) = try rows.after(after).limit(1).keys().first()
  (machine, number)
}
