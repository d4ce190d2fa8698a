// The queue of batches: which step each station gets next, and what its report does.
import ./batches { Batch, Usage }
import ./planning { Diluting, Formula, Plan }
import ./queue_rules
import ./rejection { Rejection }
import ./state { State }
import ./stations { Station }
import ./steps { Instruction, Step, StepKey }
import ./units { Amount, Name, Weight }

const max_open_batches = 1_000

// The chemist names the batch, so a request that's sent twice can't make two of them. Dilutions are
// only swapped in if it has `diluting`.
pub data Order { batch: Name, formula: Formula, diluting: Diluting? = none }

pub fn enqueue(edit state: State, order: Order) {
  state.batches.insert(order.batch, batch_for(state, order))
}

// Returns the batch that an order would add to the queue.
pub fn batch_for(state: State, order: Order) -> Batch {
  if state.batches.has(order.batch) { fail Rejection.exists(order.batch) }
  if state.open_batches().count() >= max_open_batches { fail Rejection.full("batches") }
  Plan { bottle, swaps } = if order.diluting is some(diluting) {
    planning.plan_diluted(order.formula, diluting, state.catalog, state.stations)
  } else {
    Plan { bottle: planning.plan(order.formula, state.catalog, state.stations) }
  }

  Batch(state.batches.size(), bottle, swaps)
}

pub fn set_limit(edit state: State, name: Name, limit: Amount) {
  // An open batch's limit can always be kept or raised.
  claim if queue_rules.is_valid(old state) and (old state).batches.row(name) is some(was) {
    if was.status.is_open and limit >= was.bottle.limit { succeeds }
  }

  var batch = state.batch(name)
  batch.set_limit(limit)
  state.batches.put(name, batch)
}

pub fn cancel(edit state: State, name: Name) {
  claim if succeeds { queue_rules.abandoned_pours_are_charged(old state, state) }

  var batch = state.batch(name)
  if batch.cancel() is some(Usage { station, material, weight }) {
    state.stations.use_stock(station, material, weight)
  }

  state.batches.put(name, batch)
}

// Returns a batch that the station can do something for: one whose step it hasn't reported, another
// that it holds, or else the oldest.
pub fn next_batch(state: State, station: Station, now: Moment) -> Name? {
  stock = state.free_stock(station.name)
  for row in state.batches.all_with_key(it => it.holder, station.name) {
    if row.value().task_for(station, stock, now) is some(:weigh) { return row.key() }
  }

  for row in state.batches.all_with_key(it => it.holder, station.name) {
    if row.value().task_for(station, stock, now) is not none { return row.key() }
  }

  for row in state.open_batches() {
    if row.value().task_for(station, stock, now) is not none { return row.key() }
  }

  none
}

// Whether a batch is waiting for a step that no station could take, even once the bottle is free.
pub fn is_stalled(state: State, batch: Batch) -> Bool {
  materials = batch.bottle.ingredients.map(it => it.material)
  once_free = batch.hold?.until else Moment.epoch()
  batch.status.is_open and state.stations.all().all(station => {
    batch.task_for(station, state.stations.inventory_of(station.name, materials), once_free) is none
  })
}

pub data Assignment { batch: Name, step: Int, instruction: Instruction }

// Gives a station its next step, or returns none if there's nothing that it can do.
pub fn assign(edit state: State, station: Station, now: Moment) -> Assignment? {
  proved require state.stations.precision_of(station.name) == station.precision
  claim if succeeds { queue_rules.new_steps_are_safe(old state, state) }

  claim if succeeds and result is none { identical(state, old state) }
  claim if succeeds and result is some(Assignment { batch, step, instruction }) {
    (old state).steps.row((batch, step)) is none
      and state.steps.row((batch, step))
        == Step { station: station.name, instruction, given_at: now, precision: station.precision }
  }

  // What's set aside for the station's other bottles isn't asked for again.
  claim if succeeds and result is some(Assignment { instruction: :pour(material, amount), .. }) {
    amount + (old state).set_aside(station.name, material, settled: none)
      <= (old state).stations.stock_of(station.name, material)
  }

  name = try next_batch(state, station, now)
  var batch = state.batch(name)
  task = batch.start_step(station, state.free_stock(station.name), now)
    else panic("the batch was chosen for having a task")
  instruction: Instruction = match task {
    :pour(pour) => :pour(batch.bottle.ingredients[pour.ingredient].material, pour.amount)
    :check(_) | :weigh => :weigh
  }

  step = batch.steps
  state.steps.insert((name, step), Step {
    station: station.name,
    instruction,
    given_at: now,
    precision: station.precision,
  })

  state.batches.put(name, batch)
  Assignment { batch: name, step, instruction }
}

// A station weighs either what it poured or all that's in the bottle. It says which, so that one
// can't be taken for the other.
pub type Weighed = pour | bottle
pub data Report { weighed: Weighed, batch: Name, step: Int, weight: Weight }

pub fn Report.key(self) -> StepKey { (@batch, @step) }

// A report that's sent again does nothing, so a station can safely retry.
pub fn acknowledge(edit state: State, station: Station, report: Report, now: Moment) {
  proved require state.stations.precision_of(station.name) == station.precision
  claim if fails { identical(state, old state) }
  claim if succeeds and queue_rules.is_valid(old state) { queue_rules.is_valid(state) }
  claim if succeeds { queue_rules.weights_are_counted(old state, state) }
  claim if succeeds { queue_rules.abandoned_pours_are_charged(old state, state) }

  // The weight that's saved is the one that was sent, and sending it again changes nothing.
  claim if succeeds {
    state.steps.row((report.batch, report.step))?.reported == report.weight
  }

  claim if (old state).steps.row((report.batch, report.step))?.reported is not none {
    identical(state, old state)
  }

  claim if queue_rules.is_valid(old state) { succeeds == is_acceptable(old state, station, report) }

  var batch = state.batch(report.batch)
  step = step_reported_on(state, station, report)
  if step.reported is some(weight) {
    if weight == report.weight { return }
    fail Rejection.conflict(weight)
  }

  usage = confirm(edit batch, report, step.coarser_precision(station.precision))
  state.steps.put(report.key(), Step { ..step, reported: report.weight })
  if usage is some(used) { charge_stock(edit state, report.key(), used) }
  batch.stay_if_needed(station, state.free_stock(station.name, settled: report.batch), now)
  state.batches.put(report.batch, batch)
}

// Fails unless the station was given this step, and the report is of the step's kind.
fn step_reported_on(state: State, station: Station, report: Report) -> Step {
  step = state.steps.get(report.key()) else fail Rejection.step
  is_same_kind = (step.instruction is :weigh) == (report.weighed is :bottle)
  if step.station != station.name or not is_same_kind { fail Rejection.step }
  step
}

// Counts the weight in the batch. Returns the stock that was used, which is none for a check.
fn confirm(edit batch: Batch, report: Report, precision: Amount) -> Usage? {
  match report.weighed {
    :pour => batch.confirm_pour(report.step, report.weight, precision)
    :bottle if batch.check_for is not none => {
      batch.confirm_check(report.step, report.weight, precision)
      none
    }
    :bottle => batch.confirm_weighing(report.step, report.weight, precision)
  }
}

// Takes what this step used off its station's count, or all of that count if the station is jammed.
fn charge_stock(edit state: State, key: StepKey, used: Usage) {
  if is_jammed(state, key, used) {
    state.stations.set_stock(used.station, used.material, 0)
  } else {
    state.stations.use_stock(used.station, used.material, used.weight)
  }
}

// Whether this step is a station's third empty pour in a row of one material.
fn is_jammed(state: State, key: StepKey, used: Usage) -> Bool {
  (batch, number) = key
  is_empty_pour(state, key, used)
    and is_empty_pour(state, (batch, number - 1), used)
    and is_empty_pour(state, (batch, number - 2), used)
}

fn is_empty_pour(state: State, key: StepKey, used: Usage) -> Bool {
  step = state.steps.get(key) else return false
  step.station == used.station
    and step.instruction is :pour(material, _)
    and material == used.material
    and step.reported == 0
}

// A report is accepted from the station that was given the step, if it's of that step's kind and
// either it repeats the one that was accepted, or the batch is still waiting for it and the
// station's scale is still precise enough.
spec fn is_acceptable(state: State, station: Station, report: Report) -> Bool {
  batch = state.batches.row(report.batch) else return false
  step = state.steps.row((report.batch, report.step)) else return false
  is_awaited = report.step == batch.steps
    and batch.status is :pouring | :weighing
    and queue_rules.suits_awaited_step(batch, station.precision)
  step.station == station.name
    and (step.instruction is :weigh) == (report.weighed is :bottle)
    and (is_awaited or step.reported == report.weight)
}
