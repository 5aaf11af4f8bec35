// The stored data, and the rules that every change to it has to pass.
import server/saved_state { Tx }
import server/store
import ./alignment { Alignment, Stretch }
import ./geometry { Point }
import ./layer { Layer, LayerNumber }
import ./minute { Minute }
import ./report { Limits }
import ./totals { Totals }

pub data Road { name: Text, alignment: Alignment, limits: Limits }

pub data Signature { by: Text, at: Moment }

// A stretch of one layer, with the totals that it had when it was finished.
pub data Section {
  layer: LayerNumber,
  stretch: Stretch,
  required_passes: Int,
  totals: Totals,
  finished: Signature,
  reopened: Signature? = none,
}

fn Section.clashes_with(self, other: Section) -> Bool {
  // Two sections that don't clash have finished no part of a layer twice.
  claim every layer: Int {
    every distance: Int {
      result or not (@has_finished(layer, distance) and other.has_finished(layer, distance))
    }
  }

  // Two that do have both finished the place where the later one starts.
  spec start = max(@stretch.from, other.stretch.from)
  claim if result {
    @has_finished(@layer, start) and other.has_finished(@layer, start)
  }

  @reopened is none
    and other.reopened is none
    and @layer == other.layer
    and @stretch.overlaps(other.stretch)
}

spec fn Section.has_finished(self, layer: Int, distance: Int) -> Bool {
  @reopened is none and @layer == layer and @stretch.from <= distance < @stretch.to
}

pub type State {
  pub roads: store.Table<Text, Road> = store.Table(),                // by id
  pub layers: store.Table<(Text, Int), Layer> = store.Table(),       // by road and number
  pub sections: store.Table<(Text, Text), Section> = store.Table(),  // by road and id

  // By road, machine and number. These keep growing, so they're on disk.
  pub minutes: store.Table<(Text, Text, Int), Minute, store.OnDisk, MinuteIndexes> = store.Table(),
}

pub State is store.Tables

pub const database = saved_state.Database<State>.new()

// A minute is found by its road, with each zone that it has a good fix in.
pub data MinuteIndexes { zone: store.Index<(Text, Int, Int)> }

MinuteIndexes is store.Indexes<(Text, Text, Int), Minute> {
  fn add_keys(edit self, key: (Text, Text, Int), saved: Minute) {
    good = saved.reports.filter(each => not each.is_poor())
    for (column, row) in Set.of(good.map(each => zone_of(each.position))) {
      @zone.add((key.0, column, row))
    }
  }
}

// Zones are 100 m squares, named by column and row.
pub fn zone_of(point: Point) -> (Int, Int) {
  (point.x.floor_div(100_000), point.y.floor_div(100_000))
}

// Returns whether another finished section of the road has part of this one.
pub fn State.has_clash(self, road_id: Str, id: Str, section: Section) -> Bool {
  claim result == any key: (Text, Text) {
    key.0 == road_id
      and key.1 != id
      and @sections.row(key) is some(other)
      and other.clashes_with(section)
  }

  others = @sections.all().under(road_id).to_list()
  others.any(((key, other)) => key.1 != id and other.clashes_with(section))
}

pub State is saved_state.Stored {
  fn rules(before: State, after: State, edit tx: Tx) {
    // A new table won't compile until it's listed here.
    State { roads, layers, sections, minutes } = after

    kept_roads = tx.keeps_rule("a road never changes", roads.all_old_rows(before.roads, _ => false))
    proved require kept_roads

    layers_are_fixed = layers.all_old_rows(before.layers, _ => false)
    kept_layers = tx.keeps_rule("a layer's requirements never change", layers_are_fixed)
    proved require kept_layers

    totals_are_fixed = sections.all_changes(before.sections, (_, old_section, new_section) => {
      was = old_section else return true
      new_section is some(now) and was == Section { ..now, reopened: none }
    })

    kept_totals = tx.keeps_rule("a finished section can only be reopened", totals_are_fixed)
    proved require kept_totals

    none_clash = sections.all_changes(before.sections, ((road_id, id), _, new_section) => {
      not (new_section is some(now) and after.has_clash(road_id, id, now))
    })

    kept_apart = tx.keeps_rule("a layer's finished sections don't overlap", none_clash)
    proved require kept_apart

    reports_are_kept = minutes.all_changes(before.minutes, (_, old_minute, new_minute) => {
      was = old_minute else return true
      new_minute is some(now) and now.has_all_of(was)
    })

    kept_reports = tx.keeps_rule("a report is never changed or removed", reports_are_kept)
    proved require kept_reports
  }
}
