// These tests break each rule in `State.rules` on purpose, which the commands never do.
import ./lab { Lab }

// Returns whether the rules allow an edit, when batch a has passed and b's first pour is under way.
fn is_allowed(make_edit: fn(edit State)) -> Bool {
  var lab = Lab([
    "MATERIAL rose",
    "STATION bench hand 1",
    "STOCK rose 9000",
    "QUEUE a 2000 1 rose 1000",
    "QUEUE b 2000 1 rose 1000",
  ])
  for line in ["NEXT", "DONE a 1 1000", "NEXT"] { expect not lab.send(line).starts_with("ERR") }

  var after = copy lab.state, tx = saved_state.fake_tx("", Moment.epoch())
  make_edit(edit after)
  saved_state.run_rules(lab.state, after, edit tx)
  tx.broken_rule is none
}

fn step_of(take instruction: steps.Instruction) -> Step {
  Step { station: "bench", instruction, given_at: Moment.epoch() }
}

test "only a weighing can follow an unconfirmed pour" {
  expect is_allowed(state => state.steps.put(("b", 2), step_of(:weigh)))
  expect not is_allowed(state => state.steps.put(("b", 2), step_of(:pour("rose", 1_000))))
}

test "a report can be added to a step, but not changed or removed" {
  expect is_allowed(state => {
    _ = state.steps.update(("b", 1), step => { step.reported = 5 })
  })

  expect not is_allowed(state => {
    _ = state.steps.update(("a", 1), step => { step.reported = 5 })
  })

  expect not is_allowed(state => state.steps.remove(("b", 1)))
}

test "a finished batch can't be removed" {
  expect not is_allowed(state => state.batches.remove("a"))
}
