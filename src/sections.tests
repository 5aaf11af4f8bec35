// Finishing and reopening sections, on the real server.
import json
import tasks
import server/scenarios
import ./main { with_server }
import ./scenes {
  Run, areas_of, finish, foreman, from_100_m, inspector, nearly_finished_road, paved_road, refusal,
  roll, whole_road,
}

with scenarios

test "a section keeps its totals, until it's reopened and finished again" {
  with_server(() => {
    road = nearly_finished_road()
    section = "{road}/sections/{finish(road, 100, 110).text_at("id")}"
    _ = roll(road, Run { ..whole_road, minute: 5, y: -1 })
    expect areas_of(road, query: "?to_m=110") == (0, 0, 40)
    expect inspector().get(section).int_at("coverage.compacted_percent") == 90
    expect inspector().get(section).text_at("finished.by") == "fran"

    expect foreman().post("{section}/reopen", "").status() == 403
    for _ in 0..2 {
      expect inspector().post("{section}/reopen", "").text_at("reopened.by") == "ines"
    }

    expect finish(road, 100, 110).status() == 201

    listed = inspector().get("{road}/sections")
    expect listed.int_at("sections.size") == 1
    expect listed.int_at("sections.0.coverage.compacted_percent") == 100
    expect inspector().get(section).int_at("coverage.compacted_percent") == 90
  })
}

test "a foreman can finish what's paved, once" {
  with_server(() => {
    road = nearly_finished_road()
    expect refusal(finish(road, 100, 110, by: "ines")) == "403 wrong_role"
    expect refusal(finish(road, 100, 110, layer: 2)) == "409 nothing_paved"
    expect refusal(finish(road, 110, 100)) == "400 bad_stretch"
    expect finish(road, 100, 110).status() == 201
    expect refusal(finish(road, 109, 120)) == "409 already_finished"
    expect finish(road, 110, 120).int_at("coverage.unpaved_m2") == 8
  })
}

test "paging through the sections gives each finished one once, and none that's reopened" {
  with_server(() => {
    road = paved_road()
    ids = [0, 5, 10].map(from => finish(road, from, from + 5).text_at("id"))
    expect inspector().post("{road}/sections/{ids[1]}/reopen", "").status() == 200

    var listed = List<Text>(), next: Text? = ""
    while next is some(cursor) {
      page = inspector().get("{road}/sections?limit=1&cursor={cursor}")
      for i in 0..page.int_at("sections.size") { listed.push(page.text_at("sections.{i}.id")) }
      next = json.parse(page.body).at("next").opt_text()
    }

    expect listed.sorted() == [ids[0], ids[2]].sorted()
  })
}

test "when two overlapping sections are finished at once, only one is" {
  with_server(() => {
    road = paved_road(from_100_m)
    statuses =
      simulate(only: [], () => tasks.map_index(2, i => finish(road, 100 + i, 102).status()))
    expect statuses.has(201) and statuses.has(409)
  })
}
