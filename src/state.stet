// The stored data, and the rules that every change to it has to pass.
import server/saved_state { Tx }
import server/store
import ./alignment { Alignment }
import ./layer { Layer }
import ./minute { Minute }
import ./report { Limits }

pub data Road { name: Text, alignment: Alignment, limits: Limits }

pub type State {
  pub roads: store.Table<Text, Road> = store.Table(),           // by id
  pub layers: store.Table<(Text, Int), Layer> = store.Table(),  // by road and number

  // By road, machine and number. These keep growing, so they're on disk.
  pub minutes: store.Table<(Text, Text, Int), Minute, store.OnDisk> = store.Table(),
}

pub State is store.Tables

pub const database = saved_state.Database<State>.new()

pub State is saved_state.Stored {
  fn rules(before: State, after: State, edit tx: Tx) {
    // A new table won't compile until it's listed here.
    State { roads, layers, minutes } = after

    kept_roads = tx.keeps_rule("a road never changes", roads.all_old_rows(before.roads, _ => false))
    proved require kept_roads

    layers_are_fixed = layers.all_old_rows(before.layers, _ => false)
    kept_layers = tx.keeps_rule("a layer's requirements never change", layers_are_fixed)
    proved require kept_layers

    reports_are_kept = minutes.all_changes(before.minutes, (_, old_minute, new_minute) => {
      was = old_minute else return true
      new_minute is some(now) and now.has_all_of(was)
    })

    tx.guard_rule("a report is never changed or removed", reports_are_kept)
  }
}
