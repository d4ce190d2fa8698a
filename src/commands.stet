// The commands that write. Each edits a draft of the State, which is discarded if it's rejected.
import ./dispatch { Assignment }
import ./protocol { Command }
import ./state { State }
import ./stations { ConnectionId }

// Returns the reply.
pub fn run(edit state: State, command: Command, connection: ConnectionId, now: Moment) -> Text {
  match command {
    :define(material, recipe) => state.catalog.define(material, recipe)
    :register(station) => state.stations.register(station, connection)
    :set_stock(material, weight) => {
      station = state.stations.on_connection(connection)
      state.catalog.check_defined(material)
      state.stations.set_stock(station.name, material, weight)
    }
    :enqueue(batch, formula) => dispatch.enqueue(edit state, batch, formula)
    :cancel(batch) => dispatch.cancel(edit state, batch)
    :next => {
      station = state.stations.on_connection(connection)
      return assignment_reply(dispatch.assign(edit state, station, now) else return "IDLE")
    }
    :acknowledge(report) => {
      dispatch.acknowledge(edit state, state.stations.on_connection(connection), report, now)
      batch = state.batch(report.batch)
      return "OK {batch.status.name} {batch.bottle.size}"
    }
  }

  "OK"
}

fn assignment_reply(assignment: Assignment) -> Text {
  Assignment { batch, step, instruction } = assignment
  match instruction {
    :pour(material, amount) => "POUR {batch} {step} {material} {amount}"
    :weigh => "WEIGH {batch} {step}"
  }
}
