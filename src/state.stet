// The stored data, and the rules that every change to it has to follow.
import server/saved_state
import server/store
import ./materials { Catalog }
import ./stations { Stations }

pub data State { catalog: Catalog = Catalog.new(), stations: Stations = Stations.new() }
pub State is store.Tables

pub const database = saved_state.Database<State>.new()

pub State is saved_state.Stored {
  // This runs after every change, and nothing is saved if a rule is broken.
  fn rules(_before: State, _after: State, edit _tx: saved_state.Tx) {}
}
