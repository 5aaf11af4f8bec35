// These break each rule in `State.rules` on purpose. The routes never do, so nothing else would
// notice if a rule were weakened or removed.
import ./samples { along_x, usual_limits }

const road = Road {
  name: "A7",
  alignment: Alignment { centerline: [], start: 0, width: 4000 },
  limits: usual_limits,
}

const binder = Layer {
  required_passes: 4,
  min_temperature: 0,
  max_temperature: 1,
  cooling_time: 1h,
}

const signed = Signature { by: "fran", at: Moment.epoch() }

fn section(from: Int, to: Int) -> Section {
  Section {
    layer: 1,
    stretch: Stretch { from, to },
    required_passes: 4,
    totals: Totals([], 4),
    finished: signed,
  }
}

fn reopened(from: Int, to: Int) -> Section { Section { ..section(from, to), reopened: signed } }

fn minute_at(places: [F64]) -> Minute {
  var filled = Minute()
  for each in along_x(places) { filled.add(each) }
  filled
}

fn is_allowed(make_edit: fn(edit State)) -> Bool {
  var before = State {}
  before.roads.insert("a7", road)
  before.layers.insert(("a7", 1), binder)
  before.sections.insert(("a7", "finished"), section(10, 20))
  before.sections.insert(("a7", "reopened"), reopened(20, 30))
  before.minutes.insert(("a7", "roller", 0), minute_at([1.0, 2.0]))

  var after = copy before, tx = saved_state.fake_tx("fran", Moment.epoch())
  make_edit(edit after)
  saved_state.run_rules(before, after, edit tx)
  tx.broken_rule is none
}

test "a road never changes" {
  expect is_allowed(state => state.roads.insert("a8", road))
  expect not is_allowed(state => state.roads.put("a7", Road { ..road, name: "A8" }))
  expect not is_allowed(state => state.roads.remove("a7"))
}

test "a layer's requirements never change" {
  expect is_allowed(state => state.layers.insert(("a7", 2), binder))
  expect not is_allowed(state => state.layers.put(("a7", 1), Layer {
    ..binder,
    required_passes: 1,
  }))

  expect not is_allowed(state => state.layers.remove(("a7", 1)))
}

test "a report is never changed or removed" {
  key: (Text, Text, Int) = ("a7", "roller", 0)
  (longer, moved, shorter) = (minute_at([1.0, 2.0, 3.0]), minute_at([1.0, 2.5]), minute_at([1.0]))
  expect is_allowed(state => state.minutes.put(key, longer))
  expect not is_allowed(state => state.minutes.put(key, moved))
  expect not is_allowed(state => state.minutes.put(key, shorter))
  expect not is_allowed(state => state.minutes.remove(key))
}

fn may_save(id: Str, saved: Section) -> Bool {
  is_allowed(state => state.sections.put(("a7", id), saved))
}

test "a finished section can only be reopened" {
  var improved = section(10, 20)
  improved.totals.compacted += 1
  expect may_save("finished", reopened(10, 20))
  expect not may_save("finished", improved) and not may_save("reopened", section(20, 30))
  expect not is_allowed(state => state.sections.remove(("a7", "finished")))
}

test "a layer's finished sections don't overlap" {
  expect may_save("new", section(0, 10)) and may_save("new", section(20, 30))
  expect may_save("new", Section { ..section(10, 20), layer: 2 })
  expect is_allowed(state => state.sections.put(("a8", "new"), section(10, 20)))
  for (from, to) in [(0, 11), (19, 30), (12, 13), (0, 30)] {
    expect not may_save("new", section(from, to))
  }
}
