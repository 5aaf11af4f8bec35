// These break each rule in `State.rules` on purpose. The routes never do, so nothing else would
// notice if a rule were weakened or removed.
import ./samples { along_x, usual_limits }

const road = Road {
  name: "A7",
  alignment: Alignment { centerline: [], start: 0, width: 4000 },
  limits: usual_limits,
}

const binder = Layer {
  required_passes: 4,
  min_temperature: 0,
  max_temperature: 1,
  cooling_time: 1h,
}

fn minute_at(places: [F64]) -> Minute {
  var filled = Minute()
  for each in along_x(places) { filled.add(each) }
  filled
}

fn is_allowed(make_edit: fn(edit State)) -> Bool {
  var before = State {}
  before.roads.insert("a7", road)
  before.layers.insert(("a7", 1), binder)
  before.minutes.insert(("a7", "roller", 0), minute_at([1.0, 2.0]))

  var after = copy before, tx = saved_state.fake_tx("fran", Moment.epoch())
  make_edit(edit after)
  saved_state.run_rules(before, after, edit tx)
  tx.broken_rule is none
}

test "a road never changes" {
  expect is_allowed(state => state.roads.insert("a8", road))
  expect not is_allowed(state => state.roads.put("a7", Road { ..road, name: "A8" }))
  expect not is_allowed(state => state.roads.remove("a7"))
}

test "a layer's requirements never change" {
  expect is_allowed(state => state.layers.insert(("a7", 2), binder))
  expect not is_allowed(state => state.layers.put(("a7", 1), Layer {
    ..binder,
    required_passes: 1,
  }))

  expect not is_allowed(state => state.layers.remove(("a7", 1)))
}

test "a report is never changed or removed" {
  key: (Text, Text, Int) = ("a7", "roller", 0)
  (longer, moved, shorter) = (minute_at([1.0, 2.0, 3.0]), minute_at([1.0, 2.5]), minute_at([1.0]))
  expect is_allowed(state => state.minutes.put(key, longer))
  expect not is_allowed(state => state.minutes.put(key, moved))
  expect not is_allowed(state => state.minutes.put(key, shorter))
  expect not is_allowed(state => state.minutes.remove(key))
}
