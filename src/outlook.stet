// Decides whether a point that's short of passes can still be rolled, and by when.
import ./layer { Layer, LayerNumber }
import ./leg { Crossing }
import ./passes { earns_pass, is_hot, is_on_top, precedes }
import ./report { Report }

// The moment that's asked about, and how long the mix stays workable once it's laid.
pub data Timing { at: Moment, window: Duration }

// `estimate` is the foreman's. No pass counts after the layer's cooling time, whatever that says.
pub fn Timing.new(at: Moment, estimate: Duration?, layer: Layer) -> Timing {
  claim result.at == at and result.window <= layer.cooling_time

  Timing { at, window: min(estimate else layer.cooling_time, layer.cooling_time) }
}

pub type Condition = covered | cold | late | open

// The condition that some cells share, with the earliest and the latest of their deadlines.
pub data Outlook { condition: Condition, roll_by: Moment, lost_by: Moment }

// Both have the same condition, or both are none.
pub fn joined(one: Outlook?, other: Outlook?) -> Outlook? {
  (first, second) = (try one, try other)
  Outlook {
    condition: first.condition,
    roll_by: min(first.roll_by, second.roll_by),
    lost_by: max(first.lost_by, second.lost_by),
  }
}

// The sweeps over the point are those up to `timing.at`. Returns none if the layer wasn't laid.
pub fn of_point(sweeps: [Crossing], number: LayerNumber, layer: Layer, timing: Timing) -> Outlook? {
  claim (result is not none) == any sweep in sweeps { sweep.before.work == :paving(number) }
  claim if result is some(found) {
    passes.last_laying(sweeps, number) is some(laying)
      and found.condition == first_that_fits(sweeps, laying, layer, timing)
      and found.roll_by == laying.after.time + timing.window
      and found.lost_by == found.roll_by
  }

  laying = try passes.last_laying(sweeps, number)
  deadline = laying.after.time + timing.window
  condition: Condition = if passes.burial_time(sweeps, laying) is not none {
    :covered
  } else if last_read_cold(sweeps, laying, layer) {
    :cold
  } else if timing.at >= deadline {
    :late
  } else {
    :open
  }

  Outlook { condition, roll_by: deadline, lost_by: deadline }
}

fn last_read_cold(sweeps: [Crossing], laying: Crossing, layer: Layer) -> Bool {
  claim result == has_gone_cold(sweeps, laying, layer)

  since = sweeps.filter(sweep => sweep.before.work is :rolling(_) and precedes(laying, sweep))
  latest = since.max_by(sweep => sweep.after.time) else return false
  since.all(sweep => {
    sweep.after.time < latest.after.time
      or (is_too_cold(sweep.before, layer) and is_too_cold(sweep.after, layer))
  })
}

fn is_too_cold(report: Report, layer: Layer) -> Bool {
  report.work is :rolling(temperature) and temperature < layer.min_temperature
}

// This is the rule as NOTES.md gives it.
spec fn first_that_fits(
  sweeps: [Crossing],
  laying: Crossing,
  layer: Layer,
  timing: Timing,
) -> Condition {
  if not is_on_top(laying, sweeps) { return :covered }
  if has_gone_cold(sweeps, laying, layer) { return :cold }
  if timing.at < laying.after.time + timing.window { :open } else { :late }
}

// Some sweep came after the laying, and each that no other outlasted was cold at both ends.
spec fn has_gone_cold(sweeps: [Crossing], laying: Crossing, layer: Layer) -> Bool {
  (any sweep in sweeps { rolls_after(sweep, laying) }) and every sweep in sweeps {
    if is_latest(sweep, laying, sweeps) {
      sweep.before.work is :rolling(first)
        and sweep.after.work is :rolling(second)
        and max(first, second) < layer.min_temperature
    }
  }
}

spec fn is_latest(sweep: Crossing, laying: Crossing, sweeps: [Crossing]) -> Bool {
  rolls_after(sweep, laying) and every other in sweeps {
    if rolls_after(other, laying) { other.after.time <= sweep.after.time }
  }
}

spec fn rolls_after(sweep: Crossing, laying: Crossing) -> Bool {
  sweep.before.work is :rolling(_) and sweep.before.time >= laying.after.time
}

// No roller is sent where it can't help. If a point is open, and only rollers come after that, a
// hot sweep between the moment that was asked about and the deadline is a pass.
pub proof fn a_sweep_in_time_is_a_pass(
  sweeps: [Crossing],
  meanwhile: [Crossing],
  all: [Crossing],
  sweep: Crossing,
  number: LayerNumber,
  layer: Layer,
  timing: Timing,
) {
  require timing.window <= layer.cooling_time
  require every each in sweeps { each.after.time <= timing.at }
  require all == sweeps + meanwhile, every each in meanwhile { each.before.work is :rolling(_) }
  require meanwhile.has(sweep), is_hot(sweep, layer), timing.at <= sweep.before.time

  claim if of_point(sweeps, number, layer, timing) is some(found)
      and found.condition is :open
      and sweep.after.time <= found.roll_by {
    passes.last_laying(all, number) is some(laying) and earns_pass(sweep, laying, layer, all)
  }
}
