// Surveys 10 m beside a roller that has reported 100 times a second for 30 hours without a break.
import exec
import web
import ./built_server { Coverage, Road, client, start }

const batch_size = 10_000

// The roller stands at the start of the road, and drives along it in its last 20 s.
fn batch(first: Int, last_of_all: Int) -> Text {
  reports = List.filled_by(batch_size, i => {
    time = Moment.epoch() + 10ms * (first + i)
    x = F64(max(first + i - last_of_all + 2000, 0)) / 100.0
    "\{\"time\":\"{time}\",\"x\":{x},\"y\":1,\"width_m\":2,\"temperature_c\":120}"
  })

  "\{\"reports\":[{reports.join(",")}]}"
}

fn main() {
  server = start()
  foreman = client("fran")
  new_road = `{"name":"A7","width_m":4,"centerline":[{"x":0,"y":0},{"x":20,"y":0}]}`
  id = foreman.post_json<Road>("/roads", new_road).id
  layer = `{"required_passes":1,"min_temperature_c":80,"max_temperature_c":150}`
  _ = foreman.request("/roads/{id}/layers/1", web.Request { method: "PUT", body: :json(layer) })

  paving: Text = `{"reports":[{"time":"1970-01-02T05:00:00Z","x":0,"y":0,"width_m":4,"layer":1},`
    + `{"time":"1970-01-02T05:00:10Z","x":20,"y":0,"width_m":4,"layer":1}]}`
  _ = client("paver").post("/roads/{id}/paver-reports", :json(paving))

  (roller, total) = (client("roller"), 30 * 3600 * 100)
  for first in 0..total by batch_size {
    _ = roller.post("/roads/{id}/roller-reports", :json(batch(first, total - 1)))
  }

  shown = foreman.get_json<Coverage>("/roads/{id}/layers/1/coverage?to_m=10")
  if shown != Coverage { unpaved_m2: 0.0, under_rolled_m2: 20.0, compacted_m2: 20.0 } {
    panic("the totals are wrong")
  }

  if exec.stop(server, :term, 10s) is not :exited(0) { panic("the server didn't stop cleanly") }
}
