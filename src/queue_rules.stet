// What's proved of the saved queue. `State.rules` holds every change to all of this, so it also
// covers commands that are added later. The server runs none of it.
import ./batches { Batch }
import ./state { State }
import ./steps { Instruction, Step, StepKey }
import ./units { Name }

// ## Valid states

// The history and the batches tell the same story.
pub spec fn is_valid(state: State) -> Bool { has_latest_steps(state) and has_orderly_steps(state) }

spec fn has_latest_steps(state: State) -> Bool {
  every name: Name {
    if state.batches.row(name) is some(batch) {
      is_latest_step(batch, state.steps.row((name, batch.steps)))
    }
  }
}

// **Unconfirmed pours.** A pour is a batch's first step, or follows one whose weight was reported.
spec fn has_orderly_steps(state: State) -> Bool {
  every key: StepKey {
    if state.steps.row(key) is some(step) {
      (name, number) = key
      1 <= number <= (state.batches.row(name)?.steps else 0)
        and (step.instruction is :weigh
          or number == 1
          or state.steps.row((name, number - 1))?.reported is not none)
    }
  }
}

spec fn is_latest_step(batch: Batch, latest: Step?) -> Bool {
  step = latest else return batch.steps == 0 and batch.unconfirmed is none
  match batch.status {
    :ready | :passed | :no_room | :spilled => step.reported is not none
    :pouring => step.reported is none and is_unconfirmed_pour(batch, step.station, step.instruction)
    :weighing => step.reported is none and step.instruction is :weigh
    :canceled => true
  }
}

// The instruction has the material and the amount of the pour that the batch gave this station.
pub spec fn is_unconfirmed_pour(batch: Batch, station: Name, instruction: Instruction) -> Bool {
  delivery = batch.unconfirmed else return false
  instruction is :pour(material, amount)
    and station == delivery.station
    and material == batch.bottle.ingredients[delivery.pour.ingredient].material
    and amount == delivery.pour.amount
}

pub proof fn new_state_is_valid() { claim is_valid(State {}) }
