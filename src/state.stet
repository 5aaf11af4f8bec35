// The stored data, and the rules that every change to it has to pass.
import server/saved_state { Tx }
import server/store
import ./alignment { Alignment }

pub data Road { name: Text, alignment: Alignment }

pub type State {
  pub roads: store.Table<Text, Road> = store.Table(),  // by id
}

pub State is store.Tables

pub const database = saved_state.Database<State>.new()

pub State is saved_state.Stored {
  fn rules(before: State, after: State, edit tx: Tx) {
    // A new table won't compile until it's listed here.
    State { roads } = after

    kept_roads = tx.keeps_rule("a road never changes", roads.all_old_rows(before.roads, _ => false))
    proved require kept_roads
  }
}
