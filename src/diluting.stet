// Plans a formula with dilutions swapped in.
part of planning

// `least` is the smallest pour that the chemist would like.
pub data Diluting { solvent: Name, least: Weight }

pub data Plan { bottle: Bottle, swaps: List<Swap> = [] }

pub fn plan_diluted(
  formula: Formula,
  diluting: Diluting,
  catalog: Catalog,
  stations: Stations,
) -> Plan {
  claim if succeeds { is_bottle_for(result.bottle, formula) }
  claim if fails Rejection.unpourable(material, _) { not catalog.is_premix(material) }

  // **No new refusals.** With a raw solvent, a formula that QUEUE would accept is accepted.
  claim if catalog.recipe(diluting.solvent) returns []
      and plan(formula, catalog, stations) returns _ {
    succeeds
  }

  catalog.check_defined(diluting.solvent)
  if catalog.is_premix(diluting.solvent) { fail Rejection.bad("solvent") }

  // Swaps change the rounding, which can spoil a formula that could be poured without them.
  unswapped: Bottle? = plan(formula, catalog, stations) catch _ { none }
  swapped = plan_swaps(formula, diluting, catalog, stations) catch refusal {
    return Plan { bottle: unswapped else fail refusal }
  }

  // With nothing swapped, even a tie in the rounding goes as it would for QUEUE.
  if swapped.swaps.is_empty() and unswapped is some(bottle) { Plan { bottle } } else { swapped }
}

fn plan_swaps(formula: Formula, diluting: Diluting, catalog: Catalog, stations: Stations) -> Plan {
  claim if succeeds { is_bottle_for(result.bottle, formula) }
  claim if fails Rejection.unpourable(material, _) {
    material == diluting.solvent or not catalog.is_premix(material)
  }

  Diluting { solvent, least } = diluting
  dilutions = Dilutions(catalog, solvent)
  var stock = StockCache(stations)
  retries.until_unspoiled(Spoiled(), spoiled => {
    expansion = expand(formula, catalog, stations, spoiled)
    var mix = Mix(formula.amounts, expansion.shares.map(it => it.0), solvent, catalog)
    mix.dilute(must_swap(expansion, spoiled, catalog), least, dilutions, (material, share) => {
      spoiled.allows(
        :swap,
        material,
        share,
        it => stock.can_supply(material, it, formula.tolerance),
      )
    })

    shares = mix.round(
      formula.amounts.sum(it => it.1),
      (material, weight) => stations.can_supply(material, weight, formula.tolerance),
    )
    match unpourable_in(shares, formula, stations) {
      [] => :planned(Plan { bottle: new_bottle(shares, formula), swaps: mix.swaps() })
      [(material, weight)] if material == solvent => fail Rejection.unpourable(material, weight)
      unpourable => :spoiled(unpourable.filter(it => it.0 != solvent), expansion.exact)
    }
  })
}

// Returns the raw materials that can't be poured neat, each with the weight for its refusal.
//
// The expansion was rounded without swaps, so it can show a share as pourable that an earlier try's
// rounding spoiled. That try's weight counts instead, or the same try would be made for ever.
fn must_swap(expansion: Expansion, spoiled: Spoiled, catalog: Catalog) -> List<(Name, Weight)> {
  claim every it in result { not catalog.is_premix(it.0) }

  unpourable = Map.of_pairs(expansion.unpourable)
  expansion.exact
    .filter_map((material, share) => {
      weight = try (spoiled.weight_of(material, share) else unpourable.get(material))
      (material, weight)
    })
    .filter(it => not catalog.is_premix(it.0))
}
