// The options of the four survey routes, on the real server.
import json
import random
import server/scenarios { anonymous }
import ./main { with_server }
import ./scenes {
  areas, areas_of, client, foreman, half_rolled_road, june, lane, paved_road, paving, refusal,
  send_paving, set_out_road,
}

with scenarios

test "an `at` has to be a time" {
  with_server(() => {
    layer = "{half_rolled_road()}/layers/1"
    for route in ["coverage", "patches", "grid", "work"] {
      for at in ["noon", "", "2026-06-01", "2026-06-01T08:10:00", "1780300800"] {
        refused = foreman().get("{layer}/{route}?at={at}")
        expect refused.status() == 400 and refused.text_at("field") == "at"
      }

      for at in ["0000-01-01T00:00:00Z", "9999-12-31T23:59:59.999999Z"] {
        expect foreman().get("{layer}/{route}?from_m=&at={at}").status() == 200
      }
    }
  })
}

test "with no `at`, only the work leaves out reports that are dated in the future" {
  with_server(() => {
    road = set_out_road()
    expect send_paving(road, paving(lane(0, 20, y: 0.0), Clock.now() + 4m)).status() == 204
    expect areas_of(road) == (0, 80, 0)

    (before, work, after) = (Clock.now(), foreman().get("{road}/layers/1/work"), Clock.now())
    at = json.decode<Moment>(work.json_at("at"))
    expect before - 1ms < at <= after and at == at.round_down(1ms)
    expect areas(work, "coverage.") == (80, 0, 0)
    expect foreman().get("{road}/layers/1/work?at={after + 1h}").int_at("open_m2") == 80
  })
}

test "a misspelled option is refused, but a caller who isn't allowed in is told that first" {
  with_server(() => {
    road = paved_road()
    misspelled = "work?at={june("08:10:00")}&window=20"
    for (query, option) in [
      (misspelled, "window"),
      ("patches?min_area=1", "min_area"),
      ("coverage?to=10", "to"),
      ("grid?min_area_m2=1", "min_area_m2"),
    ] {
      refused = foreman().get("{road}/layers/1/{query}")
      expect refused.status() == 400 and refused.text_at("field") == option
    }

    expect refusal(client("roller0").get("{road}/layers/1/{misspelled}")) == "403 wrong_role"
    expect anonymous().get("{road}/layers/1/{misspelled}").status() == 401
    expect foreman().get("{road}/sections?window=20").status() == 200
  })
}

test "a bad value is reported before an unknown option, and that before anything that's looked up" {
  with_server(() => {
    road = paved_road()
    expect foreman().get("{road}/layers/1/coverage?from_m=&to_m=").int_at("area_m2") == 80
    for (path, option) in [
      ("1/coverage?to_m=5&to_m=10", "to_m"),
      ("1/patches?min_area_m2=", "min_area_m2"),
      ("1/coverage?to=10&to_m=21", "to"),
      ("1/coverage?to=10&at=noon", "at"),
      ("3/work?window=1", "window"),
    ] {
      refused = foreman().get("{road}/layers/{path}")
      expect refused.status() == 400 and refused.text_at("field") == option
    }
  })
}

test "which of several bad values is reported doesn't depend on their order in the query" {
  options = ["from_m", "to_m", "min_area_m2", "at", "window_minutes"]
  with_server(() => {
    road = paved_road()
    for at, first in options {
      query = options[at..].reversed().map(name => "{name}=bad").join("&")
      expect foreman().get("{road}/layers/1/work?{query}").text_at("field") == first
    }
  })
}

test "a survey takes just the options that README.md lists for it" (seed: u64) {
  options: List<(Text, Text)> = [
    ("from_m", "1"),
    ("to_m", "2"),
    ("at", june("08:10:00")),
    ("min_area_m2", "1"),
    ("window_minutes", "20"),
  ]

  var dice = random.new(seed)
  with_server(() => {
    road = paved_road()
    for (route, listed) in [("coverage", 3), ("grid", 3), ("patches", 4), ("work", 5)] {
      var sent = List<Text>(), unknown = List<Text>()
      for at, (name, value) in options {
        if dice.chance(0.4) { continue }

        slips: List<Text> = [name[..name.size - 1], name.upper_ascii(), "{name}s", "limit"]
        spelling: Text = if dice.chance(0.2) { slips[dice.below(slips.size)] } else { name }
        is_known = spelling == name and at < listed
        if not is_known { unknown.push(spelling) }

        // Any name may be escaped, and an unknown one is refused even with no value.
        encoded = if dice.chance(0.2) { spelling.replace("_", "%5F") } else { spelling }
        sent.push(if is_known or dice.chance(0.7) { "{encoded}={value}" } else { encoded })
      }

      if dice.chance(0.2) { sent.push("") }
      dice.shuffle(edit sent)
      reply = foreman().get("{road}/layers/1/{route}?{sent.join("&")}")
      if unknown.is_empty() {
        expect reply.status() == 200
      } else {
        expect refusal(reply) == "400 unknown_name" and unknown.has(reply.text_at("field"))
      }
    }
  })
}
