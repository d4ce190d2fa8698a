// The commands that only read.
import ./dispatch
import ./protocol { Query }
import ./records
import ./rejection { Rejection }
import ./state { State }

const history_page_size = 1_000

// Returns the reply.
pub fn run(state: State, query: Query) -> Text {
  match query {
    :show(material) => listing(state.catalog.recipe(material).map(it => "{it.material} {it.parts}"))
    :inventory(station) =>
      listing(state.stations.inventory(station).map((material, amount) => "{material} {amount}"))
    :batches => listing(state.open_batches().map(row => "{row.key()} {row.value().status.name}"))
    :record(name) => listing(records.lines(state, name, state.batch(name)))
    :preview(order) => listing(records.lines(state, order.batch, dispatch.batch_for(state, order)))
    :history(name, after) => {
      if not state.batches.has(name) { fail Rejection.missing(name) }
      page = state.steps.all().under(name).after((name, after)).limit(history_page_size)
      listing(page.map(row => "{row.key().1} {row.value().line()}"))
    }
  }
}

fn listing(lines: [Text]) -> Text {
  var reply = "OK {lines.size}"
  for line in lines { reply.add("\n{line}") }

  reply
}
