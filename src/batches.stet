// One batch, from when it's queued until it ends. Other modules can't write its fields.
import bytes { Bytes }
import ./bottles { Bottle, Pour }
import ./rejection { Rejection }
import ./stations { Station }
import ./units { Amount, Name, Weight }

pub table Status | is_open: Bool {
  ready          | true   // It's waiting for its next pour.
  pouring        | true   // A station has been given a pour, and hasn't confirmed it.
  passed         | false  // Every ingredient is within tolerance.
  no_room        | false  // It can't be brought within tolerance inside the bottle's limit.
}

// A pour that was given to a station.
pub data Delivery { pour: Pour, station: Name }

pub type Batch {
  pub readonly serial: Size,  // its place in the queue
  pub readonly bottle: Bottle,
  pub readonly status: Status = :ready,
  pub readonly steps: Size = 0,  // how many have been given out, and so the latest one's number
  pub readonly unconfirmed: Delivery? = none,
}
  // **Passing.** No batch is ever marked as passed unless all of it is within tolerance.
  claim if @status is :passed { @bottle.is_finished() }
  // **Plans.** A batch is only worked on while it can be finished by adding, within the limit.
  claim if @status.is_open { @bottle.can_finish() }
  claim if @status is :ready | :passed { @unconfirmed is none }
  claim if @status is :pouring { @unconfirmed is not none }
  claim if @unconfirmed is some(delivery) { delivery.pour.ingredient < @bottle.ingredients.size }

pub Batch is Bytes

pub fn Batch.new(serial: Size, take bottle: Bottle) -> Batch {
  require bottle.can_finish()

  Batch { serial, bottle }
}

pub type Task = pour(Pour)

// Returns what a station with this stock could do for the batch.
pub fn Batch.task_for(self, station: Station, stock: Map<Name, Amount>) -> Task? {
  match @status {
    :ready => :pour(try @bottle.next_pour(station.precision, stock))
    :pouring | :passed | :no_room => none
  }
}

// Gives a station its task, if there is one, as the batch's next step.
pub fn Batch.start_step(edit self, station: Station, stock: Map<Name, Amount>) -> Task? {
  claim if result is some(:pour(pour)) {
    old @unconfirmed is none
      and @unconfirmed == Delivery { pour, station: station.name }
      and bottles.is_safe(@bottle, pour)
      and bottles.suits(@bottle, pour, station.precision, stock)
  }

  task = try @task_for(station, stock)
  @steps += 1
  match task {
    :pour(pour) => {
      @status = :pouring
      @unconfirmed = Delivery { pour, station: station.name }
    }
  }

  task
}

// What a station took from its stock.
pub data Usage { station: Name, material: Name, weight: Weight }

// Takes the weight that went in as the acknowledgment of a pour.
pub fn Batch.confirm_pour(edit self, step: Int, weight: Weight) -> Usage {
  claim succeeds == (step == old @steps and old @status is :pouring)
  claim if succeeds { @bottle.contents() == old @bottle.contents() + weight }

  if step != @steps or @status is not :pouring { fail Rejection.stale }
  @settle(weight)
}

// Records how much of the unconfirmed pour went in.
fn Batch.settle(edit self, weight: Weight) -> Usage {
  require @status is :pouring

  Delivery { pour, station } = @unconfirmed.take() else panic("a pour is under way")
  @bottle.add(pour.ingredient, weight)
  @status = if @bottle.is_finished() {
    :passed
  } else if @bottle.can_finish() {
    :ready
  } else {
    :no_room
  }

  Usage { station, material: @bottle.ingredients[pour.ingredient].material, weight }
}
