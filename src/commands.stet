// The commands that write. Each edits a draft of the State, which is discarded if it fails.
import ./batches { Status }
import ./dispatch { Assignment, Report }
import ./planning
import ./protocol { Command }
import ./queue_rules
import ./rejection { Rejection }
import ./state { State }
import ./stations { ConnectionId, Station }
import ./steps { RefusedReport, StepKey }
import ./units { Amount, Name }

// What came of a command whose draft is to be saved.
pub type Outcome =
  | done
  | accepted(status: Status, size: Amount)  // A report was accepted, and this is its batch now.
  | noted(Rejection)  // A report was refused, and its batch's record now says so.

pub fn Outcome.reply(self) -> Text {
  claim result.starts_with("ERR ") == (self is :noted(_))

  match self {
    :done => "OK"
    :accepted(status, size) => "OK {status.name} {size}"
    :noted(refusal) => refusal.reply()
  }
}

pub fn run(edit state: State, command: Command, connection: ConnectionId, now: Moment) -> Outcome {
  // **Stock.** Apart from a report or a cancel in mid-pour, only a station's own STOCK changes its
  // count.
  claim if succeeds {
    match command {
      :set_stock(material, weight) => any station: Name {
        state.stations.speaks_for(connection, station)
          and state.stations.has_one_new_count((old state).stations, station, material, weight)
      }
      :acknowledge(_) => true
      :cancel(batch) if queue_rules.abandons_pour(old state, state, batch) => true
      else => state.stations.has_same_counts((old state).stations)
    }
  }

  claim if succeeds and command is :enqueue(order) {
    state.batches.row(order.batch) is some(batch)
      and planning.is_bottle_for(batch.bottle, order.formula)
  }

  // **QUEUE never swaps.**
  claim if succeeds and command is :enqueue(order) and order.diluting is none {
    state.batches.row(order.batch) is some(batch) and batch.swaps.is_empty()
  }

  // **Limits.** LIMIT sets its batch's limit and nothing else, and no other command changes one.
  claim if succeeds and command is :set_limit(name, limit) {
    (old state).batches.row(name) is some(before)
      and state.batches.row(name) is some(after)
      and after.bottle.limit == limit
      and batches.differs_only_in_limit(before, after)
      and state.batches.differs_only_at((old state).batches, name)
      and identical(state.steps, (old state).steps)
  }

  claim if succeeds and command is not :set_limit(_, _) { keeps_limits(old state, state) }

  // A report that gets OK is in the history. One that's stale or in conflict is kept as its step's
  // refused report, and nothing else is.
  claim if succeeds {
    match command {
      :acknowledge(report) if result is :noted(_) => is_noted(old state, state, report)
      :acknowledge(report) => identical(state.refused, (old state).refused)
        and state.steps.row((report.batch, report.step))?.reported == report.weight
      else => identical(state.refused, (old state).refused)
    }
  }

  match command {
    :define(material, recipe) => state.catalog.define(material, recipe)
    :register(station) => state.stations.register(station, connection)
    :set_stock(material, weight) => {
      station = state.stations.on_connection(connection)
      state.catalog.check_defined(material)
      state.stations.set_stock(station.name, material, weight)
    }
    :enqueue(order) => dispatch.enqueue(edit state, order)
    :set_limit(batch, limit) => dispatch.set_limit(edit state, batch, limit)
    :cancel(batch) => dispatch.cancel(edit state, batch)
    :acknowledge(report) =>
      return take_report(edit state, state.stations.on_connection(connection), report, now)
  }

  :done
}

// A report that contradicts the record may still be true, so it's noted. Any other refusal is a
// failure, which leaves no trace.
fn take_report(edit state: State, station: Station, report: Report, now: Moment) -> Outcome {
  proved require state.stations.precision_of(station.name) == station.precision
  claim if succeeds { keeps_limits(old state, state) }
  claim if fails Rejection(rejection) { rejection is not :stale | :conflict(_) }

  dispatch.acknowledge(edit state, station, report, now) catch refusal {
    if refusal is not :stale | :conflict(_) { fail refusal }
    state.refused.put(report.key(), RefusedReport { weight: report.weight })
    return :noted(refusal)
  }

  batch = state.batch(report.batch)
  :accepted(batch.status, batch.bottle.size)
}

pub const no_step_reply = "IDLE"

// Gives a station its next step and returns the reply, or none if there's nothing that it can do.
pub fn next_step(edit state: State, connection: ConnectionId, now: Moment) -> Text? {
  claim if succeeds { state.stations.has_same_counts((old state).stations) }
  claim if succeeds { keeps_limits(old state, state) }
  claim if succeeds and result is none { identical(state, old state) }
  claim if succeeds and result is some(line) {
    any key: StepKey {
      (old state).steps.row(key) is none and announces(state, connection, key, line)
    }
  }

  station = state.stations.on_connection(connection)
  Assignment { batch, step, instruction } = try dispatch.assign(edit state, station, now)
  match instruction {
    :pour(material, amount) => "POUR {batch} {step} {material} {amount}"
    :weigh => "WEIGH {batch} {step}"
  }
}

// **What a station is told.** The line is this step of the history, which was given to the station
// that the connection speaks for.
spec fn announces(state: State, connection: ConnectionId, key: StepKey, line: Str) -> Bool {
  step = state.steps.row(key) else return false
  state.stations.speaks_for(connection, step.station) and match step.instruction {
    :pour(material, amount) => line == "POUR {key.0} {key.1} {material} {amount}"
    :weigh => line == "WEIGH {key.0} {key.1}"
  }
}

spec fn is_noted(before: State, after: State, report: Report) -> Bool {
  key = (report.batch, report.step)
  after.refused.row(key)?.weight == report.weight
    and after.refused.differs_only_at(before.refused, key)
    and queue_rules.differs_only_in_refusals(before, after)
}

spec fn keeps_limits(before: State, after: State) -> Bool {
  every name: Name {
    if before.batches.row(name) is some(was) {
      after.batches.row(name)?.bottle.limit == was.bottle.limit
    }
  }
}
