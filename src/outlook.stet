// Decides whether a point that's short of passes can still be rolled, and by when.
import ./layer { Layer, LayerNumber }
import ./leg { Crossing }
import ./passes { earns_pass, is_hot, is_on_top, precedes }
import ./units { Millidegrees }

// As a rule of thumb, asphalt that reads this far over its minimum stays workable for this long.
const hot_margin: Millidegrees = 10_000
const extra_time = 5m

// The moment that's asked about, and how long the mix stays workable once it's laid.
pub data Timing { at: Moment, window: Duration }

// `estimate` is the foreman's. No pass counts after the layer's cooling time, whatever that says.
pub fn Timing.new(at: Moment, estimate: Duration?, layer: Layer) -> Timing {
  claim result.at == at and result.window <= layer.cooling_time

  Timing { at, window: min(estimate else layer.cooling_time, layer.cooling_time) }
}

pub type Condition = covered | cold | late | open

// The condition that some cells share, with the earliest and the latest of their deadlines.
pub data Outlook { condition: Condition, roll_by: Moment, lost_by: Moment }

// Both have the same condition, or both are none.
pub fn joined(one: Outlook?, other: Outlook?) -> Outlook? {
  (first, second) = (try one, try other)
  Outlook {
    condition: first.condition,
    roll_by: min(first.roll_by, second.roll_by),
    lost_by: max(first.lost_by, second.lost_by),
  }
}

// The sweeps over the point are those up to `timing.at`. Returns none if the layer wasn't laid.
pub fn of_point(sweeps: [Crossing], number: LayerNumber, layer: Layer, timing: Timing) -> Outlook? {
  claim (result is not none) == any sweep in sweeps { sweep.before.work == :paving(number) }
  claim if result is some(found) {
    passes.last_laying(sweeps, number) is some(laying)
      and found.condition == first_that_fits(sweeps, laying, layer, timing)
      and found.roll_by == due_by(sweeps, laying, layer, timing)
      and found.lost_by == found.roll_by
  }

  // No point gets less than its window, and only one that has just read hot gets more.
  claim if result is some(found) and passes.last_laying(sweeps, number) is some(laying) {
    found.roll_by == laying.after.time + timing.window
      or (found.roll_by > laying.after.time + timing.window
        and has_just_read_hot(sweeps, laying, layer))
  }

  laying = try passes.last_laying(sweeps, number)
  latest = latest_sweeps(sweeps, laying)
  deadline = deadline_after(latest, laying, layer, timing)
  condition: Condition = if passes.burial_time(sweeps, laying) is not none {
    :covered
  } else if not latest.is_empty() and latest.all(sweep => read_cold(sweep, layer)) {
    :cold
  } else if timing.at >= deadline {
    :late
  } else {
    :open
  }

  Outlook { condition, roll_by: deadline, lost_by: deadline }
}

// The last of the rollers' sweeps that certainly came after the laying, and any that tie with it.
fn latest_sweeps(sweeps: [Crossing], laying: Crossing) -> List<Crossing> {
  claim result.is_empty() == not any sweep in sweeps { rolls_after(sweep, laying) }
  claim every sweep in result { sweeps.has(sweep) and is_latest(sweep, laying, sweeps) }
  claim every sweep in sweeps {
    if is_latest(sweep, laying, sweeps) { result.has(sweep) }
  }

  since = sweeps.filter(sweep => sweep.before.work is :rolling(_) and precedes(laying, sweep))
  last = since.max_by(sweep => sweep.after.time) else return []
  since.filter(sweep => sweep.after.time == last.after.time)
}

fn deadline_after(latest: [Crossing], laying: Crossing, layer: Layer, timing: Timing) -> Moment {
  window_end = laying.after.time + timing.window
  last = latest.first() else return window_end
  if not latest.all(sweep => read_well_over(sweep, layer)) { return window_end }

  // No sweep is a pass after the cooling time, so there's no use in sending a roller then.
  max(window_end, min(last.after.time + extra_time, laying.after.time + layer.cooling_time))
}

fn read_cold(sweep: Crossing, layer: Layer) -> Bool {
  sweep.before.work is :rolling(first)
    and sweep.after.work is :rolling(second)
    and max(first, second) < layer.min_temperature
}

fn read_well_over(sweep: Crossing, layer: Layer) -> Bool {
  sweep.before.work is :rolling(first)
    and sweep.after.work is :rolling(second)
    and min(first, second) >= layer.min_temperature + hot_margin
}

// This is the rule as README.md gives it.
spec fn first_that_fits(
  sweeps: [Crossing],
  laying: Crossing,
  layer: Layer,
  timing: Timing,
) -> Condition {
  if not is_on_top(laying, sweeps) { return :covered }
  if has_gone_cold(sweeps, laying, layer) { return :cold }
  if timing.at < due_by(sweeps, laying, layer, timing) { :open } else { :late }
}

// The window ends, unless it's stretched to 5 minutes after a hot sweep, within the cooling time.
spec fn due_by(sweeps: [Crossing], laying: Crossing, layer: Layer, timing: Timing) -> Moment {
  window_end = laying.after.time + timing.window
  if not has_just_read_hot(sweeps, laying, layer) { return window_end }

  last = sweeps.first_where(sweep => is_latest(sweep, laying, sweeps)) else return window_end
  (stretched, cooled) = (last.after.time + 5m, laying.after.time + layer.cooling_time)
  if stretched <= window_end or cooled <= window_end { window_end } else { min(stretched, cooled) }
}

// Some sweep came after the laying, and each that no other outlasted was 10 °C over at both ends.
spec fn has_just_read_hot(sweeps: [Crossing], laying: Crossing, layer: Layer) -> Bool {
  (any sweep in sweeps { rolls_after(sweep, laying) }) and every sweep in sweeps {
    if is_latest(sweep, laying, sweeps) {
      sweep.before.work is :rolling(first)
        and sweep.after.work is :rolling(second)
        and first - layer.min_temperature >= 10_000
        and second - layer.min_temperature >= 10_000
    }
  }
}

// Some sweep came after the laying, and each that no other outlasted was cold at both ends.
spec fn has_gone_cold(sweeps: [Crossing], laying: Crossing, layer: Layer) -> Bool {
  (any sweep in sweeps { rolls_after(sweep, laying) }) and every sweep in sweeps {
    if is_latest(sweep, laying, sweeps) {
      sweep.before.work is :rolling(first)
        and sweep.after.work is :rolling(second)
        and max(first, second) < layer.min_temperature
    }
  }
}

spec fn is_latest(sweep: Crossing, laying: Crossing, sweeps: [Crossing]) -> Bool {
  rolls_after(sweep, laying) and every other in sweeps {
    if rolls_after(other, laying) { other.after.time <= sweep.after.time }
  }
}

spec fn rolls_after(sweep: Crossing, laying: Crossing) -> Bool {
  sweep.before.work is :rolling(_) and sweep.before.time >= laying.after.time
}

// No roller is sent where it can't help. If a point is open, and only rollers come after that, a
// hot sweep between the moment that was asked about and the deadline is a pass.
pub proof fn a_sweep_in_time_is_a_pass(
  sweeps: [Crossing],
  meanwhile: [Crossing],
  all: [Crossing],
  sweep: Crossing,
  number: LayerNumber,
  layer: Layer,
  timing: Timing,
) {
  require timing.window <= layer.cooling_time
  require every each in sweeps { each.after.time <= timing.at }
  require all == sweeps + meanwhile, every each in meanwhile { each.before.work is :rolling(_) }
  require meanwhile.has(sweep), is_hot(sweep, layer), timing.at <= sweep.before.time

  claim if of_point(sweeps, number, layer, timing) is some(found)
      and found.condition is :open
      and sweep.after.time <= found.roll_by {
    passes.last_laying(all, number) is some(laying) and earns_pass(sweep, laying, layer, all)
  }
}
