// The commands that write. Each edits a draft of the State, which is discarded if it's rejected.
import ./dispatch { Assignment }
import ./protocol { Command }
import ./state { State }
import ./stations { ConnectionId }

// Returns the reply.
pub fn run(edit state: State, command: Command, connection: ConnectionId, now: Moment) -> Text {
  match command {
    :define(material, recipe) => state.catalog.define(material, recipe)
    :register(station) => state.stations.register(station, connection)
    :set_stock(material, weight) => {
      station = state.stations.on_connection(connection)
      state.catalog.check_defined(material)
      state.stations.set_stock(station.name, material, weight)
    }
    :enqueue(batch, formula) => dispatch.enqueue(edit state, batch, formula)
    :cancel(batch) => dispatch.cancel(edit state, batch)
    :acknowledge(report) => {
      dispatch.acknowledge(edit state, state.stations.on_connection(connection), report, now)
      batch = state.batch(report.batch)
      return "OK {batch.status.name} {batch.bottle.size}"
    }
  }

  "OK"
}

pub const no_step_reply = "IDLE"

// Gives a station its next step and returns the reply, or none if there's nothing that it can do.
pub fn next_step(edit state: State, connection: ConnectionId, now: Moment) -> Text? {
  station = state.stations.on_connection(connection)
  Assignment { batch, step, instruction } = try dispatch.assign(edit state, station, now)
  match instruction {
    :pour(material, amount) => "POUR {batch} {step} {material} {amount}"
    :weigh => "WEIGH {batch} {step}"
  }
}
