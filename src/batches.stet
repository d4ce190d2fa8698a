// One batch, from when it's queued until it ends. Other modules can't write its fields.
import server/store
import ./bottles { Bottle, Pour }
import ./rejection { Rejection }
import ./stations { Station }
import ./swaps { Swap }
import ./units { Amount, Name, Weight }

// How long a bottle waits for the station that has it to ask for its next pour.
const time_between_pours = 1m

pub table Status | is_open: Bool {
  ready          | true   // It's waiting for its next pour.
  pouring        | true   // A station has been given a pour, and hasn't confirmed it.
  weighing       | true   // A station is to weigh the bottle, to settle a pour or as a check.
  passed         | false  // Every ingredient is within tolerance.
  no_room        | false  // It can't be brought within tolerance inside the bottle's limit.
  spilled        | false  // Its weight didn't match its record, so its composition is unknown.
  canceled       | false
}

// A pour that was given to a station.
pub data Delivery { pour: Pour, station: Name }

// Until this time, no other station is given the bottle.
pub data Hold { station: Name, until: Moment }

// The precisions behind a bottle's accepted reports, from its latest check on. Weights that were
// saved before these were kept aren't in them, and so are taken as exact.
pub data RecentWeights { coarsest_precision: Weight = 0, sum_of_precisions: Size = 0 }

pub RecentWeights is store.Row {
  coarsest_precision as "coarsest_step"
  sum_of_precisions as "sum_of_steps"
}

fn RecentWeights.add(edit self, precision: Amount) {
  @coarsest_precision = max(@coarsest_precision, precision)
  @sum_of_precisions += precision
}

// How far from the record a weighing on this scale may be, with nothing but the scales to blame.
fn RecentWeights.allowed_miss(self, precision: Amount) -> Int { precision + @sum_of_precisions }

pub type Batch {
  pub readonly serial: Size,  // its place in the queue
  pub readonly bottle: Bottle,
  pub readonly swaps: List<Swap> = [],  // in order of name
  pub readonly status: Status = :ready,
  pub readonly steps: Size = 0,  // how many have been given out, and so the latest one's number
  pub readonly unconfirmed: Delivery? = none,
  pub readonly hold: Hold? = none,
  pub readonly recent: RecentWeights = RecentWeights {},
  pub readonly check_for: Size? = none,  // during a check, the ingredient whose pour called for it
}
  // **Passing.** No batch is ever marked as passed unless all of it is within tolerance.
  claim if @status is :passed { @bottle.is_finished() }
  // **Plans.** A batch is only worked on while it can be finished by adding, within the limit.
  claim if @status.is_open { @bottle.can_finish() }
  claim if @status is :no_room { not @bottle.can_finish() }
  claim if @status is :ready | :passed { @unconfirmed is none }
  claim if @status is :pouring | :weighing { @unconfirmed is not none or @check_for is not none }
  claim if @unconfirmed is some(delivery) { delivery.pour.ingredient < @bottle.ingredients.size }
  claim if @check_for is some(ingredient) {
    @status is :weighing and @unconfirmed is none and ingredient < @bottle.ingredients.size
  }
  // **Unconfirmed pours.** Only a reported weight changes the bottle, apart from its limit, or
  // settles a pour.
  claim every method except [confirm_pour, confirm_weighing, confirm_check, settle] {
    bottles.differs_only_in_limit(old @bottle, @bottle)
      and (old @unconfirmed is none or @unconfirmed == old @unconfirmed)
  }
  claim every method except [set_limit] { @bottle.limit == old @bottle.limit }
  claim every method { old @status is not :weighing or @status is not :pouring }

pub Batch is store.Row

pub fn Batch.new(serial: Size, take bottle: Bottle, take swaps: List<Swap>) -> Batch {
  require bottle.can_finish()

  Batch { serial, bottle, swaps }
}

// A pour that has been given out can't be taken back, so the limit has to leave room for all of it.
pub fn Batch.set_limit(edit self, limit: Amount) {
  claim if not old @status.is_open {
    fails Rejection.ended
  } else if bottles.fits_within(old @bottle, old @unconfirmed?.pour, limit) {
    succeeds and @bottle.limit == limit
  } else {
    fails Rejection.overflow
  }

  claim differs_only_in_limit(old self, self)

  // Nobody is left filling a bottle past its new limit.
  claim if succeeds {
    @bottle.contents() + max(@bottle.offset, 0) + (@unconfirmed?.pour.amount else 0) <= limit
  }

  if not @status.is_open { fail Rejection.ended }
  if limit < @bottle.lowest_limit(@unconfirmed?.pour) { fail Rejection.overflow }
  @bottle.set_limit(limit)
}

pub spec fn differs_only_in_limit(before: Batch, after: Batch) -> Bool {
  bottles.differs_only_in_limit(before.bottle, after.bottle)
    and after.serial == before.serial
    and after.swaps == before.swaps
    and after.status == before.status
    and after.steps == before.steps
    and after.unconfirmed == before.unconfirmed
    and after.hold == before.hold
    and after.recent == before.recent
    and after.check_for == before.check_for
}

// Returns what to take off a station's stock, if a pour was under way.
pub fn Batch.cancel(edit self) -> Usage? {
  if @status is :canceled { return none }
  if not @status.is_open { fail Rejection.ended }
  @status = :canceled
  @check_for = none
  @presumed_usage(try @unconfirmed)
}

// A pour that will never be settled may be in the bottle. So it stays on the record, and its
// station is taken to have used all that it was asked for.
fn Batch.presumed_usage(self, delivery: Delivery) -> Usage {
  Delivery { pour, station } = delivery
  Usage { station, material: @bottle.ingredients[pour.ingredient].material, weight: pour.amount }
}

// ## Giving out steps

pub type Task =
  | pour(Pour)
  | check(Size)  // Weigh the bottle before this ingredient is poured.
  | weigh        // Weigh it because its latest step wasn't reported.

// Returns what a station with this stock could do for the batch. One that asks for work while it
// holds an unreported step has lost track of it, so it's told to weigh the bottle at once.
pub fn Batch.task_for(self, station: Station, stock: Map<Name, Amount>, now: Moment) -> Task? {
  if @hold is some(hold) and hold.station != station.name and now < hold.until { return none }
  match @status {
    :ready => {
      pour = try @bottle.next_pour(station.precision, stock)
      if @needs_check(pour.ingredient) { :check(pour.ingredient) } else { :pour(pour) }
    }
    :pouring | :weighing => if @can_be_settled_with(station.precision) { :weigh } else { none }
    :passed | :no_room | :spilled | :canceled => none
  }
}

// A lost pour is measured from the recent weights, so their error would be counted as its
// ingredient.
fn Batch.needs_check(self, ingredient: Size) -> Bool {
  Amount.of(@recent.coarsest_precision) is some(precision)
    and not @bottle.can_weigh(ingredient, precision)
}

// A weighing or a check can decide how much of one ingredient went in, so it has to be as precise
// as a pour.
fn Batch.can_be_settled_with(self, precision: Amount) -> Bool {
  ingredient = @unconfirmed?.pour.ingredient else @check_for else return false
  @bottle.can_weigh(ingredient, precision)
}

// Gives a station its task, if there is one, as the batch's next step.
pub fn Batch.start_step(
  edit self,
  station: Station,
  stock: Map<Name, Amount>,
  now: Moment,
) -> Task? {
  claim if result is some(:pour(pour)) {
    old @unconfirmed is none
      and @unconfirmed == Delivery { pour, station: station.name }
      and bottles.is_safe(@bottle, pour)
      and bottles.suits(@bottle, pour, station.precision, stock)
  }

  claim if result is some(:weigh) {
    (old @unconfirmed?.pour.ingredient else old @check_for) is some(ingredient)
      and @bottle.can_weigh(ingredient, station.precision)
  }

  // A check only takes the place of the pour that this station would have got.
  claim if result is some(:check(ingredient)) {
    @check_for == ingredient
      and @bottle.next_pour(station.precision, stock)?.ingredient == ingredient
  }

  // A new step has a new number, so no report of an earlier one can settle it.
  claim if result is some(task) {
    @steps == old @steps + 1 and (@status is :weighing) == (task is not :pour(_))
  }

  task = try @task_for(station, stock, now)
  @steps += 1
  @hold = Hold { station: station.name, until: now + station.kind.patience }
  match task {
    :pour(pour) => {
      @status = :pouring
      @unconfirmed = Delivery { pour, station: station.name }
    }
    :check(ingredient) => {
      @status = :weighing
      @check_for = ingredient
    }
    :weigh => @status = :weighing
  }

  task
}

// Leaves the bottle with a station that has another pour for it, to save carrying it to and fro.
pub fn Batch.stay_if_needed(edit self, station: Station, stock: Map<Name, Amount>, now: Moment) {
  if @task_for(station, stock, now) is some(:pour(_) | :check(_)) {
    @hold = Hold { station: station.name, until: now + time_between_pours }
  }
}

// ## Taking reports

// What a station took from its stock.
pub data Usage { station: Name, material: Name, weight: Weight }

// Takes the weight that went in as the acknowledgment of a pour. It's accepted however late it is,
// unless a weighing has been ordered since.
pub fn Batch.confirm_pour(edit self, step: Int, weight: Weight, precision: Amount) -> Usage {
  claim succeeds
    == (step == old @steps
      and old @status is :pouring
      and (old self).can_be_settled_with(precision))
  claim if succeeds { @bottle.contents() == old @bottle.contents() + weight }
  claim if succeeds {
    is_settled(old self, self, weight) and is_charged(old self, result, weight)
  }

  claim if succeeds { has_new_weight(old self, self, precision) }
  claim if fails { self == old self }

  @validate_report(step, :pouring, precision)
  @recent.add(precision)
  @settle(weight)
}

// Takes the weight of all that's in the bottle, less its offset, and puts any gain down to the
// unconfirmed pour. A loss that the scales can explain means that nothing went in, and a
// larger one is a spill.
pub fn Batch.confirm_weighing(edit self, step: Int, contents: Weight, precision: Amount) -> Usage {
  proved require @check_for is none
  claim succeeds
    == (step == old @steps
      and old @status is :weighing
      and (old self).can_be_settled_with(precision))
  claim if succeeds {
    @bottle.contents() == max(contents - old @bottle.offset, old @bottle.contents())
  }

  claim if succeeds {
    (@status is :spilled)
      == (contents - old @bottle.offset + precision + old @recent.sum_of_precisions
        < old @bottle.contents())
  }

  claim if succeeds {
    gain = max(contents - old @bottle.offset - old @bottle.contents(), 0)
    if @status is :spilled {
      @bottle == old @bottle
        and @unconfirmed == old @unconfirmed
        and @unconfirmed is some(delivery)
        and is_charged(old self, result, delivery.pour.amount)
    } else {
      is_settled(old self, self, gain) and is_charged(old self, result, gain)
    }
  }

  claim if succeeds { has_new_weight(old self, self, precision) }
  claim if fails { self == old self }

  @validate_report(step, :weighing, precision)
  allowed_miss = @recent.allowed_miss(precision)
  @recent.add(precision)
  gain = contents - @bottle.expected_weight()
  if gain < -allowed_miss {
    @status = :spilled
    return @presumed_usage(@unconfirmed else panic("a pour is under way"))
  }

  @settle(max(gain, 0))
}

// Takes the weight of all that's in the bottle as what later weighings are measured from, unless it
// misses by more than the scales can explain.
pub fn Batch.confirm_check(edit self, step: Int, contents: Weight, precision: Amount) {
  proved require @check_for is not none
  claim succeeds == (step == old @steps and (old self).can_be_settled_with(precision))
  claim if succeeds { is_checked(old self, self, contents, precision) }
  claim if fails { self == old self }

  @validate_report(step, :weighing, precision)
  allowed_miss = @recent.allowed_miss(precision)
  @recent = RecentWeights { coarsest_precision: precision, sum_of_precisions: precision }
  @check_for = none
  @hold = none
  if (contents - @bottle.expected_weight()).abs() > allowed_miss {
    @status = :spilled
    return
  }

  @bottle.set_checked_weight(contents)
  @status = if @bottle.can_finish() { :ready } else { :no_room }
}

// Fails unless the batch is waiting for this report. The scale is judged again, since a station can
// change it after being given a step.
fn Batch.validate_report(self, step: Int, awaited: Status, precision: Amount) {
  if step != @steps or @status != awaited { fail Rejection.stale }
  if not @can_be_settled_with(precision) { fail Rejection.coarse }
}

// Records how much of the unconfirmed pour went in.
fn Batch.settle(edit self, weight: Weight) -> Usage {
  require @status is :pouring | :weighing

  Delivery { pour, station } = @unconfirmed.take() else panic("a pour is under way")
  @bottle.add(pour.ingredient, weight)
  @hold = none
  @status = if @bottle.is_finished() {
    :passed
  } else if @bottle.can_finish() {
    :ready
  } else {
    :no_room
  }

  Usage { station, material: @bottle.ingredients[pour.ingredient].material, weight }
}

// **Weights.** The weight went to the unconfirmed pour's own ingredient and to no other, and the
// batch passed if that finished it.
pub spec fn is_settled(before: Batch, after: Batch, weight: Int) -> Bool {
  delivery = before.unconfirmed else return false
  bottles.is_added(before.bottle, after.bottle, delivery.pour.ingredient, weight)
    and after.unconfirmed is none
    and after.steps == before.steps
    and after.status is :ready | :passed | :no_room
    and (after.status is :passed) == after.bottle.is_finished()
}

// A weight from a scale with this precision has joined the recent ones.
pub spec fn has_new_weight(before: Batch, after: Batch, precision: Int) -> Bool {
  after.recent.coarsest_precision == max(before.recent.coarsest_precision, precision)
    and after.recent.sum_of_precisions == before.recent.sum_of_precisions + precision
}

// **Checks.** A check changes nothing in the bottle but its offset, which takes up all of the
// earlier scales' error. So its own weight is the only recent one.
pub spec fn is_checked(before: Batch, after: Batch, weight: Int, precision: Int) -> Bool {
  found = weight - before.bottle.contents()
  is_spill = (found - before.bottle.offset).abs() > precision + before.recent.sum_of_precisions
  bottles.differs_only_in_offset(before.bottle, after.bottle)
    and after.bottle.offset == (if is_spill { before.bottle.offset } else { found })
    and (if is_spill { after.status is :spilled } else { after.status is :ready | :no_room })
    and after.recent.coarsest_precision == precision
    and after.recent.sum_of_precisions == precision
    and after.unconfirmed is none
    and after.steps == before.steps
}

// The weight is charged to the station that poured it, whichever station reported it.
spec fn is_charged(before: Batch, usage: Usage, weight: Int) -> Bool {
  delivery = before.unconfirmed else return false
  usage.station == delivery.station
    and usage.material == before.bottle.ingredients[delivery.pour.ingredient].material
    and usage.weight == weight
}
