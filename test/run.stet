// Runs the built server at its limits: the longest centerline, the largest batches and the largest
// survey, with a kill before the survey.
import exec
import json { Json }
import ./built_server { Coverage, Fix, client, pave, roll, set_out_road, start, stop }

const points = 10_000

data Section is Json { coverage: Coverage }
data Patch is Json { from_m: F64, to_m: F64, area_m2: F64 }
data Patches is Json { patches: List<Patch> }
data Work is Json { open: List<Patch>, lost: List<Patch> }

// A drive down the whole road at 4 m/s, which takes 42 minutes.
fn drive(minute: Int, y: F64) -> List<Fix> {
  List.filled_by(points, x => Fix { time: Moment.epoch() + 1m * minute + 250ms * x, x: F64(x), y })
}

fn main() {
  var server = start()
  foreman = client("fran")
  id = set_out_road(List.filled_by(points, x => x), width: 10, passes: 2)
  pave(id, drive(0, 0.0), width: 10)
  for (minute, y) in [(1, 2.5), (45, 2.5), (90, -2.5)] { roll(id, drive(minute, y), width: 5) }

  _ = exec.stop(server, :kill, 0s)
  server = start()

  section = foreman.post_json<Section>("/roads/{id}/sections", `{"layer":1,"from_m":0,"to_m":9999}`)
  half_done = Coverage { unpaved_m2: 0.0, under_rolled_m2: 49_995.0, compacted_m2: 49_995.0 }
  if section.coverage != half_done { panic("the totals are wrong") }

  patches = foreman.get_json<Patches>("/roads/{id}/layers/1/patches").patches
  if patches != [Patch { from_m: 0.05, to_m: 9998.95, area_m2: 49_995.0 }] {
    panic("the right lane isn't one patch")
  }

  // The paver had laid 4,800 m two hours before this.
  at = "1970-01-01T02:20:00Z"
  work = foreman.get_json<Work>("/roads/{id}/layers/1/work?at={at}&window_minutes=120")
  if work.lost != [Patch { from_m: 0.05, to_m: 4799.95, area_m2: 24_000.0 }]
      or work.open != [Patch { from_m: 4800.05, to_m: 9998.95, area_m2: 25_995.0 }] {
    panic("the right lane isn't cut at its deadline")
  }

  stop(server)
}
