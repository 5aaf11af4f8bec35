// The routes for finished sections, whose totals are the inspector's record.
import error
import json { Json }
import server/http { Created, Reply, Request, Response }
import server/verbs { Verbs }
import ./access { Foreman, Inspector, Person }
import ./layer { LayerNumber }
import ./roads { PageQuery }
import ./state { database, Section, Signature }
import ./survey { Distance, Survey, survey_limits }
import ./survey_json { CoverageJson }

pub fn add_routes(edit router: http.Router<Text>) {
  router.with(survey_limits, group => {
    group.write("POST /roads/:road_id/sections", finish_section)
  })

  router.read("GET /roads/:road_id/sections", list_sections)
  router.read("GET /roads/:road_id/sections/:id", show_section)
  router.write("POST /roads/:road_id/sections/:id/reopen", reopen_section)
}

data SectionJson is Json {
  id: Text,
  layer: Int,
  finished: Signature,
  reopened: Signature?,
  coverage: CoverageJson,
}

fn SectionJson.new(id: Str, section: Section) -> SectionJson {
  SectionJson {
    id,
    layer: section.layer,
    finished: section.finished,
    reopened: section.reopened,
    coverage: CoverageJson(section.stretch, section.required_passes, section.totals),
  }
}

data NewSection is Json { layer: LayerNumber, from_m: Distance, to_m: Distance }

fn finish_section(foreman: Foreman, request: Request, road_id: Str, new: NewSection) -> Response {
  // A survey inside the change would hold up every machine. So a report that arrives during this
  // one is treated as if it had come just after the section was finished.
  (stretch, required_passes, totals) = database.read(request, state => {
    found = Survey(state, road_id, new.layer, new.from_m, new.to_m)
    (found.stretch, found.required_passes, found.totals())
  })

  database.write(request, foreman.caller, (state, tx) => {
    if totals.paved() == 0 {
      fail error.conflict("None of this stretch has that layer.", code: "nothing_paved")
    }

    id = tx.new_id()
    finished = Signature { by: tx.user_id, at: tx.now }
    section = Section { layer: new.layer, stretch, required_passes, totals, finished }
    if state.has_clash(road_id, id, section) {
      fail error.conflict(
        "Part of this stretch is in a finished section.",
        code: "already_finished",
      )
    }

    state.sections.insert((road_id, id), section)
    Created(SectionJson(id, section)).respond()
  })
}

data SectionsJson is Json { sections: List<SectionJson>, next: Text? }

// Reopened sections are left out, so that adding up the list counts nothing twice.
fn list_sections(_: Person, request: Request, road_id: Str, query: PageQuery) -> SectionsJson {
  database.read(request, state => {
    if not state.roads.has(road_id) { fail error.not_found() }
    rows = state.sections.all().under(road_id)
    page = rows.page(query.cursor, query.limit, ((_, id), section) => {
      if section.reopened is none { SectionJson(id, section) } else { none }
    })

    SectionsJson { sections: page.items, next: page.next }
  })
}

fn show_section(_: Person, request: Request, road_id: Str, id: Str) -> SectionJson {
  database.read(request, state => SectionJson(id, error.found(state.sections.get((road_id, id)))))
}

fn reopen_section(inspector: Inspector, request: Request, road_id: Str, id: Str) -> Response {
  database.write(request, inspector.caller, (state, tx) => {
    var section = error.found(state.sections.get((road_id, id)))
    if section.reopened is none {
      section.reopened = Signature { by: tx.user_id, at: tx.now }
      state.sections.put((road_id, id), section)
    }

    http.json_of(200, SectionJson(id, section))
  })
}
