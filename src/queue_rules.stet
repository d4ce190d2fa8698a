// What's proved of the saved queue. `State.rules` holds every change to all of this, so it also
// covers commands that are added later. The server runs none of it.
import ./batches { Batch, RecentWeights }
import ./bottles
import ./state { State }
import ./steps { Instruction, Step, StepKey }
import ./units { Name }

// ## Valid states

// The history and the batches tell the same story, and any unconfirmed pour fits and can be
// measured.
pub spec fn is_valid(state: State) -> Bool {
  has_latest_steps(state)
    and has_orderly_steps(state)
    and has_measurable_pours(state)
    and has_room_for_pours(state)
}

spec fn has_latest_steps(state: State) -> Bool {
  every name: Name {
    if state.batches.row(name) is some(batch) {
      is_latest_step(batch, state.steps.row((name, batch.steps)))
    }
  }
}

// **Unconfirmed pours.** A pour is a batch's first step, or follows one whose weight was reported.
spec fn has_orderly_steps(state: State) -> Bool {
  every key: StepKey {
    if state.steps.row(key) is some(step) {
      (name, number) = key
      1 <= number <= (state.batches.row(name)?.steps else 0)
        and (step.instruction is :weigh
          or number == 1
          or state.steps.row((name, number - 1))?.reported is not none)
    }
  }
}

// **Coarse scales.** No pour is ever in doubt on top of a weight that's too coarse for it.
spec fn has_measurable_pours(state: State) -> Bool {
  every name: Name {
    if state.batches.row(name) is some(batch) and batch.unconfirmed is not none {
      suits_awaited_step(batch, batch.recent.coarsest_precision)
    }
  }
}

// **The limit.** However it changes, it has room for an unconfirmed pour, and to finish after that.
spec fn has_room_for_pours(state: State) -> Bool {
  every name: Name {
    if state.batches.row(name) is some(batch)
        and batch.status.is_open
        and batch.unconfirmed is some(delivery) {
      bottles.fits_within(batch.bottle, delivery.pour, batch.bottle.limit)
    }
  }
}

spec fn is_latest_step(batch: Batch, latest: Step?) -> Bool {
  step = latest else return batch.steps == 0 and ingredient_at_stake(batch) is none
  is_awaited = step.reported is none and suits_awaited_step(batch, step.precision else 0)
  match batch.status {
    :ready | :passed | :no_room | :spilled => step.reported is not none
    :pouring => is_awaited and is_unconfirmed_pour(batch, step.station, step.instruction)
    :weighing => is_awaited and step.instruction is :weigh
    :canceled => true
  }
}

// The instruction has the material and the amount of the pour that the batch gave this station.
pub spec fn is_unconfirmed_pour(batch: Batch, station: Name, instruction: Instruction) -> Bool {
  delivery = batch.unconfirmed else return false
  instruction is :pour(material, amount)
    and station == delivery.station
    and material == batch.bottle.ingredients[delivery.pour.ingredient].material
    and amount == delivery.pour.amount
}

pub proof fn new_state_is_valid() { claim is_valid(State {}) }

// ## Giving out steps

// Each step that a change adds to the history is one that its station may be given.
pub spec fn new_steps_are_safe(before: State, after: State) -> Bool {
  every key: StepKey {
    if before.steps.row(key) is none and after.steps.row(key) is some(step) {
      step.reported is none and is_safe_step(before, after, key.0, step)
    }
  }
}

// **Safe pours.** A pour goes into a bottle with no unconfirmed pour, and is safe for that bottle.
// The station has that much, and its scale suits both a pour and a weighing, and is saved with the
// step. If a recent weight is too coarse for the ingredient there's no pour, and otherwise there's
// no new check.
pub spec fn is_safe_step(before: State, after: State, name: Name, step: Step) -> Bool {
  was = before.batches.row(name) else return false
  now = after.batches.row(name) else return false
  index = ingredient_at_stake(now) else return false
  ingredient = was.bottle.ingredients.get(index) else return false
  precision = before.stations.precision_of(step.station) else return false
  if step.precision != precision { return false }
  target = ingredient.ordered * was.bottle.size / was.bottle.ordered_size
  if precision * 1_000_000 > target * was.bottle.tolerance.units { return false }
  has_coarse_weight =
    was.recent.coarsest_precision * 1_000_000 > target * was.bottle.tolerance.units
  match step.instruction {
    :weigh if ingredient_at_stake(was) is none => has_coarse_weight and now.unconfirmed is none
    :weigh => now.unconfirmed == was.unconfirmed and now.check_for == was.check_for
    :pour(material, amount) => ingredient_at_stake(was) is none
      and not has_coarse_weight
      and now.unconfirmed?.pour is some(pour)
      and is_unconfirmed_pour(now, step.station, step.instruction)
      and material == ingredient.material
      and bottles.is_safe(was.bottle, pour)
      and amount % precision == 0
      and amount <= before.stations.stock_of(step.station, material)
  }
}

// ## Taking reports

// **Counted once.** A step gets its report only while it's the latest. That's the one thing that
// changes a bottle (apart from its limit) or its recent weights, or settles a pour, and a batch
// starts out empty and is never removed.
pub spec fn weights_are_counted(before: State, after: State) -> Bool {
  (every key: StepKey {
    if gets_report(before, after, key) { before.batches.row(key.0)?.steps == key.1 }
  }) and every name: Name { follows_reports(before, after, name) }
}

spec fn gets_report(before: State, after: State, key: StepKey) -> Bool {
  before.steps.row(key)?.reported is none and after.steps.row(key)?.reported is not none
}

spec fn follows_reports(before: State, after: State, name: Name) -> Bool {
  now = after.batches.row(name) else return before.batches.row(name) is none
  was = before.batches.row(name)
    else return now.bottle.contents() == 0
      and now.bottle.offset == 0
      and now.recent == RecentWeights {}
      and now.unconfirmed is none

  if gets_report(before, after, (name, was.steps)) {
    return after.steps.row((name, was.steps)) is some(step)
      and is_counted(before, after, name, was, now, step)
  }

  bottles.differs_only_in_limit(was.bottle, now.bottle)
    and now.recent == was.recent
    and (was.unconfirmed is none or now.unconfirmed == was.unconfirmed)
}

// What the step's report says went in is added to the unconfirmed pour's ingredient, and is taken
// off the stock of the station that poured it. A spill leaves the pour unconfirmed. The coarser of
// the scales that the station had for the step and has for the report is precise enough for that
// ingredient, and is kept with the recent weights. A check uses no stock, and a jam leaves none.
spec fn is_counted(
  before: State,
  after: State,
  name: Name,
  was: Batch,
  now: Batch,
  step: Step,
) -> Bool {
  reported = step.reported else return false
  at_report = before.stations.precision_of(step.station) else return false
  precision = max(step.precision else 0, at_report)
  if not suits_awaited_step(was, precision) { return false }
  delivery = was.unconfirmed
    else return batches.is_checked(was, now, reported, precision)
      and after.stations.has_same_counts(before.stations)

  if not batches.has_new_weight(was, now, precision) { return false }

  gain = if step.instruction is :weigh {
    reported - was.bottle.offset - was.bottle.contents()
  } else {
    reported
  }

  if gain < -(precision + was.recent.sum_of_precisions) {
    return now.status is :spilled
      and now.bottle == was.bottle
      and now.unconfirmed == was.unconfirmed
  }

  material = was.bottle.ingredients[delivery.pour.ingredient].material
  left = if ends_in_jam(after, name, was.steps, delivery.station, material) {
    0
  } else {
    max(before.stations.stock_of(delivery.station, material) - max(gain, 0), 0)
  }

  batches.is_settled(was, now, max(gain, 0))
    and after.stations.has_one_new_count(before.stations, delivery.station, material, left)
}

// **Jams.** This step and the two before it were this station's pours of this material, and nothing
// went in.
spec fn ends_in_jam(state: State, name: Name, number: Size, station: Name, material: Name) -> Bool {
  poured_nothing(state.steps.row((name, number)), station, material)
    and poured_nothing(state.steps.row((name, number - 1)), station, material)
    and poured_nothing(state.steps.row((name, number - 2)), station, material)
}

spec fn poured_nothing(step: Step?, station: Name, material: Name) -> Bool {
  step?.station == station
    and step?.instruction is some(:pour(poured, _))
    and poured == material
    and step?.reported == 0
}

// The ingredient of the unconfirmed pour, or the one that a check is for.
spec fn ingredient_at_stake(batch: Batch) -> Size? {
  batch.unconfirmed?.pour.ingredient else batch.check_for
}

// The scale's precision is within the tolerance of the ingredient that's at stake.
pub spec fn suits_awaited_step(batch: Batch, precision: Int) -> Bool {
  index = ingredient_at_stake(batch) else return false
  ingredient = batch.bottle.ingredients.get(index) else return false
  target = ingredient.ordered * batch.bottle.size / batch.bottle.ordered_size
  precision * 1_000_000 <= target * batch.bottle.tolerance.units
}

// **Refused reports.** A change that notes one does nothing else, and a step that has one always
// will.
pub spec fn refusals_are_only_noted(before: State, after: State) -> Bool {
  (identical(after.refused, before.refused) or differs_only_in_refusals(before, after))
    and every key: StepKey {
      if before.refused.row(key) is not none { after.refused.row(key) is not none }
    }
}

pub spec fn differs_only_in_refusals(before: State, after: State) -> Bool {
  identical(after, State { ..before, refused: after.refused })
}

// ## Swaps

// **Swaps.** They're chosen when a batch is queued, and nothing that happens later changes them.
pub spec fn swaps_are_fixed(before: State, after: State) -> Bool {
  every name: Name {
    if before.batches.row(name) is some(was) { after.batches.row(name)?.swaps == was.swaps }
  }
}

// ## Ending in mid-pour

// **Abandoned pours.** However a batch ends, a pour that no weight has settled may have been made.
// So the change that ends it takes all that was asked for off the station that was to pour it.
pub spec fn abandoned_pours_are_charged(before: State, after: State) -> Bool {
  every name: Name {
    if abandons_pour(before, after, name) { is_charged_in_full(before, after, name) }
  }
}

pub spec fn abandons_pour(before: State, after: State, name: Name) -> Bool {
  was = before.batches.row(name) else return false
  now = after.batches.row(name) else return false
  was.status.is_open and not now.status.is_open and now.unconfirmed is not none
}

spec fn is_charged_in_full(before: State, after: State, name: Name) -> Bool {
  was = before.batches.row(name) else return false
  delivery = was.unconfirmed else return false
  material = was.bottle.ingredients[delivery.pour.ingredient].material
  left = max(before.stations.stock_of(delivery.station, material) - delivery.pour.amount, 0)
  after.stations.has_one_new_count(before.stations, delivery.station, material, left)
}
