// Plans a formula with dilutions swapped in.
part of planning

// `least` is the smallest pour that the chemist would like.
pub data Diluting { solvent: Name, least: Weight }

pub data Plan { bottle: Bottle, swaps: List<Swap> = [] }

pub fn plan_diluted(
  formula: Formula,
  diluting: Diluting,
  catalog: Catalog,
  stations: Stations,
) -> Plan {
  claim if succeeds { is_bottle_for(result.bottle, formula) }
  claim if fails Rejection.unpourable(material, _) { not catalog.is_premix(material) }

  // **No new refusals.** With a raw solvent, a formula that QUEUE would accept is accepted.
  claim if catalog.recipe(diluting.solvent) returns []
      and plan(formula, catalog, stations) returns _ {
    succeeds
  }

  catalog.check_defined(diluting.solvent)
  if catalog.is_premix(diluting.solvent) { fail Rejection.bad("solvent") }

  // Swaps change the rounding, which can spoil a formula that could be poured without them.
  unswapped: Bottle? = plan(formula, catalog, stations) catch _ { none }
  swapped = plan_swaps(formula, diluting, catalog, stations) catch refusal {
    return Plan { bottle: unswapped else fail refusal }
  }

  // With nothing swapped, even a tie in the rounding goes as it would for QUEUE.
  if swapped.swaps.is_empty() and unswapped is some(bottle) { Plan { bottle } } else { swapped }
}

fn plan_swaps(formula: Formula, diluting: Diluting, catalog: Catalog, stations: Stations) -> Plan {
  claim if succeeds { is_bottle_for(result.bottle, formula) }
  claim if fails Rejection.unpourable(material, _) {
    material == diluting.solvent or not catalog.is_premix(material)
  }

  Diluting { solvent, least } = diluting
  dilutions = Dilutions(catalog, solvent)

  // Rounding can leave a material with a weight that the stations just fail to supply. The formula
  // is then worked out again, without that material unless its share changes.
  var shelf = Shelf { tolerance: formula.tolerance }
  loop {
    Expansion { exact, shares: expanded, .. } =
      expand(formula, catalog, stations, copy shelf.spoiled)
    raw = expanded.filter(it => not catalog.is_premix(it.0)).map(((material, weight)) => {
      (material, shelf.spoiled.weight_of(material, exact.get(material)) else weight)
    })

    var mix = Mix(formula.amounts, expanded.map(it => it.0), solvent, catalog)
    mix.dilute(
      unpourable_in(raw, formula, stations),
      least,
      dilutions,
      (material, share) => shelf.offers(material, share, stations),
    )

    shares = mix.round(
      formula.amounts.sum(it => it.1),
      (material, weight) => stations.can_supply(material, weight, formula.tolerance),
    )
    match unpourable_in(shares, formula, stations) {
      [] => return Plan { bottle: new_bottle(shares, formula), swaps: mix.swaps() }
      [(material, weight)] if material == solvent => fail Rejection.unpourable(material, weight)
      unpourable => shelf.do_without(unpourable.filter(it => it.0 != solvent), exact)
    }
  }
}

// What swaps may draw on.
type Shelf {
  tolerance: Tolerance,
  supplies: Map<Name, Supply> = Map(),  // those that have been looked up so far
  spoiled: Spoiled = Spoiled {},
  retries: Size = 0,
}

fn Shelf.do_without(edit self, unpourable: [(Name, Weight)], exact: Map<Name, FineWeight>) {
  @spoiled.add(unpourable, exact)
  @retries += 1
}

fn Shelf.offers(edit self, material: Name, share: FineWeight, stations: Stations) -> Bool {
  edit supply = @supplies.get_or_insert_by(material, () => stations.supply_of(material))
  is_hopeful = @retries < max_tries and @spoiled.count(material) == 0
  roundings = if is_hopeful { to_nearest } else { either_way }
  roundings.all(it => {
    Weight.of(share.to_int(it)) is some(weight) and supply.covers(weight, @tolerance)
  })
}
