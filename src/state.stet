// The stored data, and the rules that every change to it has to follow.
import server/saved_state
import server/store
import ./batches { Batch }
import ./materials { Catalog }
import ./stations { Stations }
import ./rejection { Rejection }
import ./steps { Step, StepKey }
import ./units { Name }

pub data BatchIndexes { queue: store.Index<Int>, holder: store.Index<Name> }

pub BatchIndexes is store.Indexes<Name, Batch> {
  fn add_keys(edit self, _name: Name, batch: Batch) {
    if not batch.status.is_open { return }
    @queue.add_unique(batch.serial)
    if batch.hold is some(hold) { @holder.add(hold.station) }
  }
}

pub data State {
  catalog: Catalog = Catalog.new(),
  stations: Stations = Stations.new(),
  batches: store.Table<Name, Batch, store.InMemory, BatchIndexes> = store.Table(),
  steps: store.Table<StepKey, Step> = store.Table(),
}

pub State is store.Tables

pub const database = saved_state.Database<State>.new()

pub State is saved_state.Stored {
  // This runs after every change, and nothing is saved if a rule is broken.
  fn rules(_before: State, _after: State, edit _tx: saved_state.Tx) {}
}

pub fn State.batch(self, name: Name) -> Batch {
  @batches.get(name) else fail Rejection.missing(name)
}

// The batches that haven't ended, oldest first.
pub fn State.open_batches(self) -> store.Iter<Name, Batch, store.InMemory, store.ByIndex<Int>> {
  @batches.all_by(it => it.queue)
}
