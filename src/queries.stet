// The commands that only read.
import ./protocol { Query }
import ./state { State }

// Returns the reply.
pub fn run(state: State, query: Query) -> Text {
  match query {
    :show(material) => listing(state.catalog.recipe(material).map(it => "{it.material} {it.parts}"))
    :inventory(station) =>
      listing(state.stations.inventory(station).map((material, amount) => "{material} {amount}"))
  }
}

fn listing(lines: [Text]) -> Text {
  var reply = "OK {lines.size}"
  for line in lines { reply.add("\n{line}") }

  reply
}
