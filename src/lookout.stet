// Watches for work on behalf of a waiting station. Searching a full queue takes milliseconds, which
// is too slow for every idle station to repeat, so later looks cover only what may have changed.
import ./dispatch
import ./state { State }
import ./stations { Station }
import ./units { Amount, Name }

pub type Lookout {
  // The position in the batches' edits at the last look, if that found nothing.
  seen: Int? = none,
  // A waiting station can't restock, so this holds until one of its unconfirmed pours is settled
  // or abandoned.
  stock: Map<Name, Amount> = Map(),
  unconfirmed_pours: Int = 0,
}

pub fn Lookout.new() -> Lookout { Lookout {} }

// `state` has to be a saved one, and not a change's draft.
pub fn Lookout.sees_work(edit self, state: State, station: Station, now: Moment) -> Bool {
  has_work = @sees_new_work(state, station, now) else @sees_any_work(state, station, now)
  @seen = if has_work { none } else { state.batches.watch_position() }
  has_work
}

fn Lookout.sees_any_work(edit self, state: State, station: Station, now: Moment) -> Bool {
  @stock = state.free_stock(station.name)
  @unconfirmed_pours = count_unconfirmed_pours(state, station)
  dispatch.next_batch(state, station, now) is not none
}

fn count_unconfirmed_pours(state: State, station: Station) -> Int {
  state.batches.count_by(it => it.pourer, station.name)
}

// With the same stock, a batch only becomes available by being edited, or when a hold on it runs
// out. Returns none if the stock may have changed, or the edits since the last look aren't known.
fn Lookout.sees_new_work(self, state: State, station: Station, now: Moment) -> Bool? {
  if count_unconfirmed_pours(state, station) != @unconfirmed_pours { return none }

  var has_work = false
  are_edits_known = state.batches.edits_since(try @seen, (_, edited) => {
    if edited is some(batch) and batch.task_for(station, @stock, now) is not none {
      has_work = true
    }
  })

  if not are_edits_known { return none }

  has_work or state.batches
    .all_by(it => it.holder)
    .any(row => { row.value().task_for(station, @stock, now) is not none })
}
