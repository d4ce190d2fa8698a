// The record of a batch's composition.
import ./batches { Batch, Delivery }
import ./bottles { Bottle }
import ./dispatch
import ./materials { Catalog, FineWeight }
import ./state { State }
import ./units { Name, Percent }

pub fn lines(state: State, name: Name, batch: Batch) -> List<Text> {
  bottle = batch.bottle
  var record: List<Text> = [
    "batch {name} {batch.status.name}",
    "bottle ordered {bottle.ordered_size} size {bottle.size} contents {bottle.contents()}"
      + " limit {bottle.limit} tolerance {bottle.tolerance.text().without_trailing_zeros()}",
  ]
  for swap in batch.swaps { record.push("swap {swap.material} {swap.dilution}") }

  for ingredient in bottle.ingredients {
    target = bottle.target(ingredient)
    record.push(
      "ingredient {ingredient.material} target {target}"
        + " allowed {bottles.allowance(target, bottle.tolerance)}"
        + " poured {ingredient.poured} {bottle.verdict(ingredient).name}"
    )
  }

  if bottle.offset != 0 { record.push("offset {bottle.offset}") }
  if batch.unconfirmed is some(Delivery { pour, station }) {
    material = bottle.ingredients[pour.ingredient].material
    record.push("unconfirmed {material} {pour.amount} {station}")
  }

  if dispatch.is_stalled(state, batch) { record.push("stalled") }
  for row in state.refused.all().under(name) {
    record.push("refused {row.key().1} {row.value().weight}")
  }

  record + raw_lines(bottle, state.catalog)
}

// Breaks what was poured down into raw materials, with the weight and the percentage of each.
fn raw_lines(bottle: Bottle, catalog: Catalog) -> List<Text> {
  poured = bottle.ingredients.filter(it => it.poured > 0).map(it => (it.material, Int(it.poured)))
  total = FineWeight(1) * bottle.contents()
  catalog.expand(poured, (_, _) => false).entry_list().sorted_by(it => it.key[..]).map(it => {
    percent = Percent(100).mul_div_decimal(it.value, total, :half_up)
      else panic("a raw material is part of the contents")
    "raw {it.key} {it.value.text().without_trailing_zeros()} {percent.text()}%"
  })
}
