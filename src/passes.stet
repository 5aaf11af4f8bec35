// Decides which of the sweeps over one point are passes on a layer.
//
// All that's known of a sweep is the report before it and the report after it. Where those leave
// its temperature or its order with the paver in doubt, it isn't a pass.
import ./layer { Layer, LayerNumber }
import ./leg { Crossing }
import ./report { Report }

// Returns none if the layer wasn't laid here.
pub fn count(sweeps: [Crossing], number: LayerNumber, layer: Layer) -> Int? {
  claim (result is not none) == any sweep in sweeps { sweep.before.work == :paving(number) }
  claim if result is some(passes) {
    last_laying(sweeps, number) is some(laying)
      and passes == sweeps.count(sweep => earns_pass(sweep, laying, layer, sweeps))
  }

  laying = try last_laying(sweeps, number)
  buried = burial_time(sweeps, laying)
  sweeps.count(sweep => is_pass(sweep, laying, layer, buried))
}

// A layer that's laid again, as in a repair, has to be rolled again.
pub fn last_laying(sweeps: [Crossing], number: LayerNumber) -> Crossing? {
  claim (result is not none) == any sweep in sweeps { sweep.before.work == :paving(number) }
  claim if result is some(laying) {
    sweeps.has(laying) and laying.before.work == :paving(number) and every other in sweeps {
      if other.before.work == :paving(number) { other.after.time <= laying.after.time }
    }
  }

  sweeps.filter(sweep => sweep.before.work == :paving(number)).max_by(sweep => sweep.after.time)
}

// The earliest that another layer may have taken this one's place.
pub fn burial_time(sweeps: [Crossing], laying: Crossing) -> Moment? {
  sweeps.filter(other => may_bury(other, laying)).map(other => other.before.time).min()
}

fn may_bury(other: Crossing, laying: Crossing) -> Bool {
  other.before.work is :paving(_)
    and other.before.work != laying.before.work
    and not precedes(other, laying)
}

fn is_pass(sweep: Crossing, laying: Crossing, layer: Layer, buried: Moment?) -> Bool {
  // Nothing too cold or too hot counts.
  claim if result {
    sweep.before.work is :rolling(first)
      and sweep.after.work is :rolling(second)
      and layer.min_temperature <= min(first, second)
      and max(first, second) <= layer.max_temperature
  }

  // Nor does anything from before the layer was there, or after it must have cooled.
  claim if result {
    laying.after.time <= sweep.before.time
      and sweep.after.time - laying.after.time <= layer.cooling_time
  }

  is_in_range(sweep.before, layer)
    and is_in_range(sweep.after, layer)
    and precedes(laying, sweep)
    and sweep.after.time - laying.after.time <= layer.cooling_time
    and not (buried is some(time) and time < sweep.after.time)
}

fn is_in_range(report: Report, layer: Layer) -> Bool {
  report.work is :rolling(temperature)
    and layer.min_temperature <= temperature <= layer.max_temperature
}

pub fn precedes(first: Crossing, second: Crossing) -> Bool {
  first.after.time <= second.before.time
}

// The sweep was hot, came after the laying and before that had cooled, and was certainly on no
// other layer.
pub spec fn earns_pass(
  sweep: Crossing,
  laying: Crossing,
  layer: Layer,
  sweeps: [Crossing],
) -> Bool {
  is_hot(sweep, layer) and is_in_time(sweep, laying, layer) and every other in sweeps {
    other.before.work is :rolling(_)
      or other.before.work == laying.before.work
      or other.after.time <= laying.before.time
      or other.before.time >= sweep.after.time
  }
}

pub spec fn is_hot(sweep: Crossing, layer: Layer) -> Bool {
  sweep.before.work is :rolling(first)
    and sweep.after.work is :rolling(second)
    and layer.min_temperature <= min(first, second)
    and max(first, second) <= layer.max_temperature
}

spec fn is_in_time(sweep: Crossing, laying: Crossing, layer: Layer) -> Bool {
  laying.after.time <= sweep.before.time
    and sweep.after.time - laying.after.time <= layer.cooling_time
}

// A crew that goes back and rolls the top layer while it's hot gets exactly one more pass.
pub proof fn rolling_again_adds_a_pass(
  sweeps: [Crossing],
  again: Crossing,
  all: [Crossing],
  number: LayerNumber,
  layer: Layer,
) {
  require all == sweeps + [again], is_hot(again, layer)

  claim if last_laying(sweeps, number) is some(laying)
      and is_in_time(again, laying, layer)
      and is_on_top(laying, sweeps) {
    count(sweeps, number, layer) is some(had)
      and count(all, number, layer) is some(has)
      and has == had + 1
  }
}

pub spec fn is_on_top(laying: Crossing, sweeps: [Crossing]) -> Bool {
  every other in sweeps {
    other.before.work is :rolling(_)
      or other.before.work == laying.before.work
      or other.after.time <= laying.before.time
  }
}

// No sweep is a pass on two layers, however the pavers' times tie or overlap.
pub proof fn no_sweep_counts_twice(
  sweeps: [Crossing],
  sweep: Crossing,
  lower: Crossing,
  upper: Crossing,
  lower_layer: Layer,
  upper_layer: Layer,
) {
  require every each in sweeps { each.before.time < each.after.time }
  require sweeps.has(sweep), sweeps.has(lower), sweeps.has(upper)
  require lower.before.work is :paving(low) and upper.before.work is :paving(high) and low < high

  claim not (earns_pass(sweep, lower, lower_layer, sweeps)
    and earns_pass(sweep, upper, upper_layer, sweeps))
}
