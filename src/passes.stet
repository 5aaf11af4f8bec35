// Decides which of the sweeps over one point are passes on a layer.
//
// All that's known of a sweep is the report before it and the report after it. Where those leave
// its temperature or its order with the paver in doubt, it isn't a pass.
import ./layer { Layer, LayerNumber }
import ./leg { Crossing }
import ./report { Report }

// Returns none if the layer wasn't laid here.
pub fn count(sweeps: [Crossing], number: LayerNumber, layer: Layer) -> Int? {
  claim (result is not none) == any sweep in sweeps { sweep.before.work == :paving(number) }
  claim if result is some(passes) {
    last_laying(sweeps, number) is some(laying)
      and passes == sweeps.count(sweep => is_pass(sweep, laying, layer, sweeps))
  }

  laying = try last_laying(sweeps, number)
  sweeps.count(sweep => is_pass(sweep, laying, layer, sweeps))
}

// A layer that's laid again, as in a repair, has to be rolled again.
fn last_laying(sweeps: [Crossing], number: LayerNumber) -> Crossing? {
  claim (result is not none) == any sweep in sweeps { sweep.before.work == :paving(number) }
  claim if result is some(laying) {
    sweeps.has(laying) and laying.before.work == :paving(number) and every other in sweeps {
      if other.before.work == :paving(number) { other.after.time <= laying.after.time }
    }
  }

  sweeps.filter(sweep => sweep.before.work == :paving(number)).max_by(sweep => sweep.after.time)
}

fn is_pass(sweep: Crossing, laying: Crossing, layer: Layer, sweeps: [Crossing]) -> Bool {
  // Nothing too cold or too hot counts.
  claim if result {
    sweep.before.work is :rolling(first)
      and sweep.after.work is :rolling(second)
      and layer.min_temperature <= min(first, second)
      and max(first, second) <= layer.max_temperature
  }

  // Nor does anything from before the layer was there, or after it must have cooled.
  claim if result {
    laying.after.time <= sweep.before.time
      and sweep.after.time - laying.after.time <= layer.cooling_time
  }

  is_in_range(sweep.before, layer)
    and is_in_range(sweep.after, layer)
    and precedes(laying, sweep)
    and sweep.after.time - laying.after.time <= layer.cooling_time
    and not sweeps.any(other => may_bury(other, laying, sweep))
}

fn is_in_range(report: Report, layer: Layer) -> Bool {
  report.work is :rolling(temperature)
    and layer.min_temperature <= temperature <= layer.max_temperature
}

fn precedes(first: Crossing, second: Crossing) -> Bool { first.after.time <= second.before.time }

// Whether `other` may have put another layer in this one's place by the time of `sweep`.
fn may_bury(other: Crossing, laying: Crossing, sweep: Crossing) -> Bool {
  other.before.work is :paving(_)
    and other.before.work != laying.before.work
    and not precedes(other, laying)
    and not precedes(sweep, other)
}

// No sweep is a pass on two layers, however the pavers' times tie or overlap.
pub proof fn no_sweep_counts_twice(
  sweeps: [Crossing],
  sweep: Crossing,
  lower: Crossing,
  upper: Crossing,
  lower_layer: Layer,
  upper_layer: Layer,
) {
  require every each in sweeps { each.before.time < each.after.time }
  require sweeps.has(sweep), sweeps.has(lower), sweeps.has(upper)
  require lower.before.work is :paving(low) and upper.before.work is :paving(high) and low < high

  claim not (is_pass(sweep, lower, lower_layer, sweeps)
    and is_pass(sweep, upper, upper_layer, sweeps))
}
