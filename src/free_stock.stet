// The stock that a station hasn't already been asked for.
part of state

// What a station can be asked for. Its unconfirmed pours are still in its count, but may be in
// their bottles, so they're set aside until a weight settles them.
//
// `settled` is a batch whose pour has just been settled, though its saved row doesn't say so yet.
pub fn State.free_stock(self, station: Name, settled: Name? = none) -> Map<Name, Amount> {
  claim succeeds == (@stations.precision_of(station) is not none)
  claim if succeeds {
    every material: Name {
      (result.get(material) else 0)
        == max(@stations.stock_of(station, material) - @set_aside(station, material, settled), 0)
    }
  }

  var stock = @stations.inventory(station)
  spec var left = @batches_in_doubt(station, settled)
  for row in @batches.all_with_key(it => it.pourer, station) {
    invariant every name: Name {
      identical(left.get(name), if name == settled { none } else { _rest.rows_left().get(name) })
    }

    invariant every material: Name {
      (stock.get(material) else 0) == max(
        @stations.stock_of(station, material)
          - @set_aside(station, material, settled)
          + total_in_doubt(left, material),
        0,
      )
    }

    if row.key() == settled { continue }
    batch = row.value()
    pour = batch.unconfirmed?.pour else panic("only an unconfirmed pour has a pourer")
    material = batch.bottle.ingredients[pour.ingredient].material
    if Amount.of((stock.get(material) else 0) - pour.amount) is some(rest) {
      stock[material] = rest
    } else {
      _ = stock.swap_remove(material)
    }

    prove identical(left.get(row.key()), some(batch))
    prove every other: Name {
      total_in_doubt(left.without(row.key()), other)
        == total_in_doubt(left, other) - if other == material { pour.amount } else { 0 }
    } by {
      one_less_in_doubt(left, row.key(), other)
    }

    spec left = left.without(row.key())
  }

  prove left.is_empty()
  stock
}

// The total of a station's unconfirmed pours of a material, in batches that are still open. That
// the index finds every one of them is only tested.
pub spec fn State.set_aside(self, station: Name, material: Name, settled: Name?) -> Int {
  claim result >= 0

  total_in_doubt(@batches_in_doubt(station, settled), material)
}

spec fn State.batches_in_doubt(self, station: Name, settled: Name?) -> SpecMap<Name, Batch> {
  rows = @batches.rows_with(it => it.pourer, station)
  if settled is some(name) { rows.without(name) } else { rows }
}

spec fn total_in_doubt(batches: SpecMap<Name, Batch>, material: Name) -> Int {
  batches.entry_list().sum(it => amount_in_doubt(it.value, material))
}

spec fn amount_in_doubt(batch: Batch, material: Name) -> Int {
  pour = batch.unconfirmed?.pour else return 0
  if batch.bottle.ingredients[pour.ingredient].material == material { pour.amount } else { 0 }
}

proof fn one_less_in_doubt(batches: SpecMap<Name, Batch>, name: Name, material: Name) {
  claim if batches.get(name) is some(batch) {
    total_in_doubt(batches.without(name), material)
      == total_in_doubt(batches, material) - amount_in_doubt(batch, material)
  }
}
