// Surveys a road whose roller reports once a second for 50 days, and parks with its tracker on.
import json { Json }
import ./built_server { Coverage, Fix, client, pave_start, roll, set_out_road, start, stop }

const day = 86_400
const batch_size = 9600

// 2026-06-01T08:05:00Z.
const first_report = Moment.from_seconds(1_780_301_100)

data Surveyed is Json { coverage: Coverage }

// Each day it works 200 m of new road for 10 hours, parks, and then drives to the next.
fn batch(first: Int) -> List<Fix> {
  List.filled_by(batch_size, i => {
    (time, second) = (first_report + 1s * (first + i), (first + i) % day)
    offset = if second < 36_000 { ((second + 200) % 400 - 200).abs() } else { second - 86_200 }
    x = 200 * (first / day) + max(offset, 0)
    Fix { time, x: F64(x), y: 1.0 }
  })
}

data Section is Json { id: Text, coverage: Coverage }

fn check_surveys(id: Str) {
  foreman = client("fran")
  half_done = Coverage { unpaved_m2: 0.0, under_rolled_m2: 40.0, compacted_m2: 40.0 }
  if foreman.get_json<Coverage>("/roads/{id}/layers/1/coverage?to_m=20") != half_done {
    panic("the totals are wrong")
  }

  work = foreman.get_json<Surveyed>("/roads/{id}/layers/1/work?from_m=5000&to_m=5001")
  if work.coverage != Coverage { unpaved_m2: 4.0, under_rolled_m2: 0.0, compacted_m2: 0.0 } {
    panic("the work is wrong")
  }

  section = foreman.post_json<Section>("/roads/{id}/sections", `{"layer":1,"from_m":0,"to_m":20}`)
  if section.coverage != half_done { panic("the section is wrong") }
  _ = client("ines").post("/roads/{id}/sections/{section.id}/reopen", :json(`{}`))
}

fn main() {
  server = start()
  id = set_out_road([0, 8000], width: 4, passes: 2)
  pave_start(id, first_report - 5m)
  for (from, to) in [(0, 33), (33, 50)] {
    for first in from * day..to * day by batch_size { roll(id, batch(first), width: 2) }
    check_surveys(id)
  }

  stop(server)
}
