// The commands that write. Each edits a draft of the State, which is discarded if it's rejected.
import ./dispatch
import ./protocol { Command }
import ./state { State }
import ./stations { ConnectionId }

// Returns the reply.
pub fn run(edit state: State, command: Command, connection: ConnectionId) -> Text {
  match command {
    :define(material, recipe) => state.catalog.define(material, recipe)
    :register(station) => state.stations.register(station, connection)
    :set_stock(material, weight) => {
      station = state.stations.on_connection(connection)
      state.catalog.check_defined(material)
      state.stations.set_stock(station.name, material, weight)
    }
    :enqueue(batch, formula) => dispatch.enqueue(edit state, batch, formula)
  }

  "OK"
}
