// The queue of batches.
import ./batches { Batch }
import ./planning { Formula }
import ./rejection { Rejection }
import ./state { State }
import ./units { Name }

const max_open_batches = 1_000

// The chemist names the batch, so a request that's sent twice can't make two of them.
pub fn enqueue(edit state: State, name: Name, formula: Formula) {
  if state.batches.has(name) { fail Rejection.exists(name) }
  if state.open_batches().count() >= max_open_batches { fail Rejection.full("batches") }
  bottle = planning.plan(formula, state.catalog, state.stations)
  state.batches.insert(name, Batch(state.batches.size(), bottle))
}
