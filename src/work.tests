// What can still be rolled and by when, on the real server.
import server/scenarios { Reply }
import ./main { with_server }
import ./scenes {
  Run, areas, by_passes, client, finish, foreman, half_rolled_road, inspector, june, morning,
  on_centerline, paved_road, paving, refusal, roll, roll_there_and_back, send_paving,
}

with scenarios

fn work_at(road: Str, clock: Str, options: Str = "&window_minutes=20") -> Reply {
  foreman().get("{road}/layers/1/work?at={june(clock)}{options}")
}

// Each patch's area and distances, and then an open one's deadlines or a lost one's reason.
fn listed(work: Reply, list: Str) -> List<Text> {
  List.filled_by(work.int_at("{list}.size"), i => {
    patch = "{list}.{i}"
    place = "{work.json_at("{patch}.from_m")}-{work.json_at("{patch}.to_m")}"
    state = if list == "open" {
      ["roll_by", "lost_by"]
        .map(name => {
          work.text_at("{patch}.{name}").replace("2026-06-01T", "").replace(".000Z", "")
        })
        .join("-")
    } else {
      work.text_at("{patch}.reason")
    }

    "{work.json_at("{patch}.area_m2")} at {place} {state}"
  })
}

fn lists(work: Reply) -> List<Text> { listed(work, "open") + listed(work, "lost") }

const right_half = "40 at 0.05-19.95 08:20:05-08:20:10"

// The paver goes through these places on the centerline, from `minute` minutes past 08:00.
fn lay(road: Str, layer: Int, places: [F64], minute: Int, apart: Duration = 5s) {
  reports = paving(on_centerline(places), morning + 1m * minute, apart, layer)
  expect send_paving(road, reports).status() == 204
}

test "a foreman is told what can still be rolled, and by when" {
  with_server(() => {
    road = half_rolled_road()
    work = work_at(road, "08:10:00")
    expect work.json_at("open")
      == `[{"from_m":0.05,"to_m":19.95,"left_m":0.05,"right_m":1.95,"area_m2":40,`
        + `"passes_needed":2,"worst_spot":{"x":0.05,"y":-1.95},`
        + `"roll_by":"2026-06-01T08:20:05.000Z","lost_by":"2026-06-01T08:20:10.000Z"}]`
    expect work.json_at("lost") == "[]" and work.int_at("best_percent") == 100
    expect work.int_at("open_m2") == 40 and work.int_at("lost_m2") == 0
    expect work.text_at("at") == june("08:10:00.000") and work.int_at("window_minutes") == 20
    expect work.json_at("coverage") == foreman().get("{road}/layers/1/coverage").body

    for options in ["", "&window_minutes=90", "&window_minutes=1440"] {
      longest = work_at(road, "08:10:00", options)
      expect longest.int_at("window_minutes") == 60
      expect lists(longest) == ["40 at 0.05-19.95 09:00:05-09:00:10"]
    }

    // Neither the window nor a finished section changes a count.
    expect areas(work_at(road, "08:10:00", "&window_minutes=1"), "coverage.") == (0, 40, 40)
    expect finish(road, 0, 10).status() == 201 and work_at(road, "08:10:00").body == work.body
  })
}

test "a window starts at the later of the paver's two reports" {
  with_server(() => {
    expect lists(work_at(paved_road(), "08:10:00")) == ["80 at 0.05-19.95 08:20:10-08:20:10"]
  })
}

test "a cell is late from its own deadline" {
  with_server(() => {
    road = half_rolled_road()
    expect lists(work_at(road, "08:20:04")) == [right_half]

    work = work_at(road, "08:20:05")
    expect lists(work) == ["20 at 10.05-19.95 08:20:10-08:20:10", "20 at 0.05-9.95 late"]
    expect work.int_at("best_percent") == 75

    for later in [
      work_at(road, "08:20:10"),
      foreman().get("{road}/layers/1/work?window_minutes=20"),
    ] {
      expect lists(later) == ["40 at 0.05-19.95 late"] and later.int_at("best_percent") == 50
    }
  })
}

test "repairs have their own deadlines, and the most urgent comes first" {
  with_server(() => {
    road = half_rolled_road()
    roll_there_and_back(road, 8, -1)
    lay(road, 1, [14.0, 18.0], minute: 30, apart: 4s)
    lay(road, 1, [2.0, 4.0], minute: 35, apart: 2s)
    first = "16 at 14.05-17.95 08:50:04-08:50:04"
    expect lists(work_at(road, "08:40:00")) == [first, "8 at 2.05-3.95 08:55:02-08:55:02"]

    large = work_at(road, "08:40:00", "&window_minutes=20&min_area_m2=10")
    expect lists(large) == [first] and large.int_at("open_m2") == 24
  })
}

test "open patches that are equally urgent are in order along the road" {
  with_server(() => {
    road = half_rolled_road()

    // This leaves two patches in the first 10 m. The second has the more southern cells.
    for (minute, from_x, to_x, y) in [(8, 4, 6, -1), (10, 6, 4, -1)] {
      _ = roll(road, Run { minute, from_x, to_x, y })
    }

    for (minute, from_x, to_x) in [(12, 0, 5), (14, 5, 0)] {
      _ = roll(road, Run { minute, from_x, to_x, y: -2 })
    }

    expect lists(work_at(road, "08:15:00", "&window_minutes=20&to_m=10"))
      == ["4 at 0.05-3.95 08:20:05-08:20:05", "8 at 6.05-9.95 08:20:05-08:20:05"]
  })
}

test "there's no work before the paver, and no percentage of no cells" {
  with_server(() => {
    road = half_rolled_road()
    work = work_at(road, "07:59:00")
    expect lists(work).is_empty() and areas(work, "coverage.") == (80, 0, 0)
    expect work.int_at("best_percent") == 0
    expect not work_at(road, "08:10:00", "&to_m=0.01").contains("percent")
  })
}

test "the work has the patches' roles and errors, and refuses a bad window" {
  with_server(() => {
    road = half_rolled_road()
    for window in ["0", "1441", "2.5", "-1", "", "soon"] {
      refused = work_at(road, "08:10:00", "&window_minutes={window}")
      expect refused.status() == 400 and refused.text_at("field") == "window_minutes"
    }

    expect refusal(work_at(road, "08:10:00", "&to_m=21")) == "400 bad_stretch"
    expect work_at(road, "08:10:00", "&min_area_m2=-1").status() == 400
    expect foreman().get("{road}/layers/3/work").status() == 404
    expect foreman().get("/roads/none/layers/1/work").status() == 404

    path = "{road}/layers/1/work?at={june("08:10:00")}&window_minutes=20"
    expect refusal(client("roller0").get(path)) == "403 wrong_role"
    expect inspector().get(path).body == work_at(road, "08:10:00").body
  })
}

// A run down the right half at 08:08, which reads 70 degrees up to x = 6.
fn roll_cold_start(road: Str, accuracy: Str? = none) {
  cold = Run { minute: 8, from_x: 0, to_x: 6, y: -1, accuracy }
  expect roll(road, cold, 70.0).status() == 204
  expect roll(road, Run { ..cold, second: 7, from_x: 7, to_x: 20 }, 120.0).status() == 204
}

test "what last read cold is lost, until it reads hot" {
  with_server(() => {
    road = half_rolled_road()
    roll_cold_start(road)
    work = work_at(road, "08:10:00")
    expect lists(work) == ["28 at 6.05-19.95 08:20:05-08:20:10", "12 at 0.05-5.95 cold"]
    expect work.int_at("open.0.passes_needed") == 2 and work.int_at("best_percent") == 85
    expect lists(work_at(road, "08:30:00")) == ["12 at 0.05-5.95 cold", "28 at 6.05-19.95 late"]

    large = work_at(road, "08:30:00", "&window_minutes=20&min_area_m2=28")
    expect lists(large) == ["28 at 6.05-19.95 late"] and large.int_at("lost_m2") == 40

    _ = roll(road, Run { minute: 9, from_x: 20, to_x: 0, y: -1 })
    again = work_at(road, "08:10:00")
    expect lists(again) == ["14 at 0.05-6.95 08:20:05-08:20:05"]
    expect again.int_at("open.0.passes_needed") == 1 and again.int_at("lost_m2") == 0
  })
}

test "poor fixes say nothing about temperature" {
  with_server(() => {
    road = half_rolled_road()
    before = work_at(road, "08:10:00")
    roll_cold_start(road, accuracy: "0.3")
    expect work_at(road, "08:10:00").body == before.body
  })
}

test "what's under another layer is lost, once the paver has reported it" {
  with_server(() => {
    road = half_rolled_road()
    lay(road, 2, [0.0, 5.0], minute: 12)
    expect lists(work_at(road, "08:12:04")) == [right_half]

    work = work_at(road, "08:15:00")
    expect lists(work) == ["30 at 5.05-19.95 08:20:05-08:20:10", "10 at 0.05-4.95 covered"]
    expect work.json_at("best_percent") == "87.5"
    expect lists(work_at(road, "08:30:00")) == ["10 at 0.05-4.95 covered", "30 at 5.05-19.95 late"]
  })
}

test "a paver that has only begun to creep covers nothing, until it has set off" {
  with_server(() => {
    road = half_rolled_road()
    lay(road, 2, [0.0, 0.4, 0.8], minute: 12)
    expect lists(work_at(road, "08:12:09")) == [right_half]
    expect listed(work_at(road, "08:12:10"), "lost") == ["1.6 at 0.05-0.75 covered"]
  })
}

// This goes down the right half at 08:18, shortly before a window of 20 minutes ends.
const last_run = Run { minute: 18, from_x: 0, to_x: 20, y: -1 }

const stretched_half = "40 at 0.05-19.95 08:23:01-08:23:20"

fn road_after(run: Run, celsius: F64) -> Text {
  road = half_rolled_road()
  expect roll(road, run, celsius).status() == 204
  road
}

test "what has just read hot stays open past the window" {
  with_server(() => {
    road = road_after(last_run, 100.0)
    work = work_at(road, "08:21:00")
    expect lists(work) == [stretched_half] and work.int_at("open.0.passes_needed") == 1
    expect work.int_at("open_m2") == 40 and work.int_at("lost_m2") == 0
    expect work.int_at("best_percent") == 100 and work.int_at("window_minutes") == 20
    expect work.json_at("coverage") == foreman().get("{road}/layers/1/coverage").body
    expect lists(work_at(road, "08:21:00", "&window_minutes=30"))
      == ["40 at 0.05-19.95 08:30:05-08:30:10"]
  })
}

test "a cell is late 5 minutes after its own hot sweep" {
  with_server(() => {
    road = road_after(last_run, 100.0)
    work = work_at(road, "08:23:10")
    expect lists(work) == ["20 at 10.05-19.95 08:23:11-08:23:20", "20 at 0.05-9.95 late"]
    expect work.int_at("best_percent") == 75
    expect lists(work_at(road, "08:23:20")) == ["40 at 0.05-19.95 late"]
  })
}

test "extra time takes two readings of 10 degrees over the minimum" {
  with_server(() => {
    road = road_after(Run { ..last_run, second: 7, from_x: 7 }, 90.0)
    expect roll(road, Run { ..last_run, to_x: 6 }, 89.9).status() == 204

    work = work_at(road, "08:21:00")
    expect lists(work) == ["26 at 7.05-19.95 08:23:08-08:23:20", "14 at 0.05-6.95 late"]
    expect work.json_at("best_percent") == "82.5"
  })
}

test "a sweep that's too hot for a pass gives extra time, unless a cooler one ties with it" {
  with_server(() => {
    road = road_after(last_run, 155.0)
    work = work_at(road, "08:21:00")
    expect lists(work) == [stretched_half] and work.int_at("open.0.passes_needed") == 2

    expect roll(road, last_run, 85.0, "roller1").status() == 204
    tied = work_at(road, "08:21:00")
    expect lists(tied) == ["40 at 0.05-19.95 late"] and tied.int_at("lost.0.passes_needed") == 1
  })
}

test "a cooler sweep takes the extra time away again" {
  with_server(() => {
    road = road_after(last_run, 155.0)
    expect roll(road, Run { ..last_run, minute: 19, from_x: 20, to_x: 0 }, 85.0).status() == 204
    expect lists(work_at(road, "08:18:59")) == [stretched_half]

    work = work_at(road, "08:20:00")
    expect lists(work) == [right_half] and work.int_at("open.0.passes_needed") == 1
  })
}

test "what was late is open again after a hot sweep" {
  with_server(() => {
    road = road_after(Run { ..last_run, minute: 25 }, 100.0)
    expect lists(work_at(road, "08:24:00")) == ["40 at 0.05-19.95 late"]
    expect lists(work_at(road, "08:26:00")) == ["40 at 0.05-19.95 08:30:01-08:30:20"]
  })
}

test "poor fixes neither give extra time nor take it" {
  with_server(() => {
    road = half_rolled_road()
    expect roll(road, Run { ..last_run, accuracy: "0.3" }, 100.0).status() == 204
    work = work_at(road, "08:21:00")
    expect lists(work) == ["40 at 0.05-19.95 late"] and work.int_at("lost.0.passes_needed") == 2

    hot_road = road_after(last_run, 100.0)
    way_back = Run { ..last_run, minute: 19, from_x: 20, to_x: 0, accuracy: "0.3" }
    expect roll(hot_road, way_back, 85.0).status() == 204
    expect lists(work_at(hot_road, "08:21:00")) == [stretched_half]
  })
}

test "what's covered gets no extra time" {
  with_server(() => {
    road = road_after(last_run, 100.0)
    lay(road, 2, [0.0, 5.0], minute: 19)
    work = work_at(road, "08:21:00")
    expect lists(work) == ["30 at 5.05-19.95 08:23:06-08:23:20", "10 at 0.05-4.95 covered"]
    expect work.json_at("best_percent") == "87.5"
  })
}

test "a patch that has extra time is less urgent than one that hasn't" {
  with_server(() => {
    road = road_after(Run { ..last_run, to_x: 10 }, 100.0)
    for (minute, from_x, to_x) in [(8, 10, 12), (10, 12, 10)] {
      expect roll(road, Run { ..last_run, minute, from_x, to_x }).status() == 204
    }

    expect lists(work_at(road, "08:19:00"))
      == ["16 at 12.05-19.95 08:20:10-08:20:10", "20 at 0.05-9.95 08:23:01-08:23:10"]
  })
}

test "extra time doesn't send a roller after the cooling time, when it would make no pass" {
  with_server(() => {
    road = road_after(Run { ..last_run, minute: 58 }, 100.0)
    for options in ["&window_minutes=20", ""] {
      expect lists(work_at(road, "08:59:00", options)) == ["40 at 0.05-19.95 09:00:05-09:00:10"]
      expect lists(work_at(road, "09:00:10", options)) == ["40 at 0.05-19.95 late"]
    }

    expect roll(road, Run { ..last_run, minute: 61, from_x: 20, to_x: 0 }, 100.0).status() == 204
    expect by_passes(road) == "[0,40,40]"
    expect lists(work_at(road, "09:02:00")) == ["40 at 0.05-19.95 late"]
  })
}
