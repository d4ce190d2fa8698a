// The stored data, and the rules that every change to it has to follow.
part free_stock

import server/saved_state
import server/store
import ./batches { Batch }
import ./materials { Catalog }
import ./queue_rules
import ./stations { Stations }
import ./rejection { Rejection }
import ./steps { RefusedReport, Step, StepKey }
import ./units { Amount, Name }

pub data BatchIndexes {
  queue: store.Index<Int>,
  holder: store.Index<Name>,
  pourer: store.Index<Name>,
}

pub BatchIndexes is store.Indexes<Name, Batch> {
  fn add_keys(edit self, _name: Name, batch: Batch) {
    if not batch.status.is_open { return }
    @queue.add_unique(batch.serial)
    if batch.hold is some(hold) { @holder.add(hold.station) }
    if batch.unconfirmed is some(delivery) { @pourer.add(delivery.station) }
  }
}

pub data State {
  catalog: Catalog = Catalog.new(),
  stations: Stations = Stations.new(),
  batches: store.Table<Name, Batch, store.InMemory, BatchIndexes> = store.Table(max_history: 1_000),
  steps: store.Table<StepKey, Step> = store.Table(),
  refused: store.Table<StepKey, RefusedReport> = store.Table(),
}

pub State is store.Tables

pub const database = saved_state.Database<State>.new()

pub State is saved_state.Stored {
  // This runs after every change, and nothing is saved if a rule is broken.
  fn rules(before: State, after: State, edit tx: saved_state.Tx) {
    pours_follow_reports = after.steps.all_changes(before.steps, ((batch, number), _, step) => {
      step?.instruction is not some(:pour(_, _))
        or number == 1
        or after.steps.get((batch, number - 1))?.reported is not none
    })

    tx.guard_rule("a pour only follows a step whose weight was reported", pours_follow_reports)

    history_is_fixed = after.steps.all_changes(before.steps, (_, old_step, new_step) => {
      was = old_step else return true
      was.reported is none and new_step is some(step) and Step { ..step, reported: none } == was
    })

    kept_history =
      tx.keeps_rule("a step only changes by getting its report, once", history_is_fixed)
    proved require kept_history

    records_are_fixed = after.batches.all_old_rows(before.batches, batch => batch.status.is_open)
    kept_records = tx.keeps_rule("a batch that has ended never changes", records_are_fixed)
    proved require kept_records

    // Only the tests that break a rule on purpose skip the proofs.
    if not tx.skips_proof {
      proved require if queue_rules.is_valid(before) { queue_rules.is_valid(after) }
      proved require if queue_rules.is_valid(before) { pours_follow_reports }
      proved require queue_rules.new_steps_are_safe(before, after)
      proved require queue_rules.weights_are_counted(before, after)
      proved require queue_rules.swaps_are_fixed(before, after)
      proved require queue_rules.abandoned_pours_are_charged(before, after)
      proved require queue_rules.refusals_are_only_noted(before, after)
    }
  }
}

pub fn State.batch(self, name: Name) -> Batch {
  @batches.get(name) else fail Rejection.missing(name)
}

// The batches that haven't ended, oldest first.
pub fn State.open_batches(self) -> store.Iter<Name, Batch, store.InMemory, store.ByIndex<Int>> {
  @batches.all_by(it => it.queue)
}
