// Surveys 10 m beside a roller that has reported 100 times a second for 30 hours without a break.
import ./built_server { Coverage, Fix, client, pave_start, roll, set_out_road, start, stop }

const batch_size = 10_000

// The roller stands at the start of the road, and drives along it in its last 20 s.
fn batch(first: Int, last_of_all: Int) -> List<Fix> {
  List.filled_by(batch_size, i => {
    time = Moment.epoch() + 10ms * (first + i)
    x = F64(max(first + i - last_of_all + 2000, 0)) / 100.0
    Fix { time, x, y: 1.0 }
  })
}

fn main() {
  server = start()
  id = set_out_road([0, 20], width: 4, passes: 1)
  pave_start(id, Moment.epoch() + 29h)

  total = 30 * 3600 * 100
  for first in 0..total by batch_size { roll(id, batch(first, total - 1), width: 2) }

  shown = client("fran").get_json<Coverage>("/roads/{id}/layers/1/coverage?to_m=10")
  if shown != Coverage { unpaved_m2: 0.0, under_rolled_m2: 20.0, compacted_m2: 20.0 } {
    panic("the totals are wrong")
  }

  stop(server)
}
