// Turns a chemist's formula into ingredients that the stations can pour.
part diluting

import ./bottles { Bottle, Tolerance }
import ./dilutions { Dilutions }
import ./materials { Catalog, FineWeight }
import ./rejection { Rejection }
import ./retries { Spoiled }
import ./stations { Stations, StockCache }
import ./swaps { Mix, Swap }
import ./units { Amount, Name, Weight }

pub data Formula { amounts: List<(Name, Amount)>, limit: Amount, tolerance: Tolerance }
  where amounts.size >= 1

type Milligrams = Decimal(0)

// A blend or a dilution is poured premixed if the stations can supply it, and is otherwise made
// from its components. The amounts are rounded only once, so that they add up to the formula's.
pub fn plan(formula: Formula, catalog: Catalog, stations: Stations) -> Bottle {
  claim if succeeds { is_bottle_for(result, formula) }

  // A formula is never refused for want of something that could be made from its components.
  claim if fails Rejection.unpourable(material, _) { not catalog.is_premix(material) }

  Expansion { shares, unpourable, .. } = expand(formula, catalog, stations, Spoiled())
  if unpourable.first() is some((material, weight)) { fail Rejection.unpourable(material, weight) }

  new_bottle(shares, formula)
}

// A formula's ingredients before and after rounding, and those that the stations can't supply.
data Expansion {
  exact: Map<Name, FineWeight>,
  shares: List<(Name, Weight)>,
  unpourable: List<(Name, Weight)>,
}

// Tries until every premix that's left can be poured. What these tries spoil isn't passed back.
fn expand(
  formula: Formula,
  catalog: Catalog,
  stations: Stations,
  take earlier: Spoiled,
) -> Expansion {
  claim if succeeds {
    result.shares.sum(it => it.1) == formula.amounts.sum(it => it.1)
  }

  claim if succeeds {
    every it in result.unpourable { not catalog.is_premix(it.0) }
  }

  claim if fails Rejection(rejection) { rejection is not :unpourable(_, _) }

  total = Weight.of(formula.amounts.sum(it => it.1)) else fail Rejection.overflow
  if total > formula.limit { fail Rejection.overflow }
  amounts = formula.amounts.map(((material, amount)) => (material, Int(amount)))

  retries.until_unspoiled(earlier, spoiled => {
    exact = catalog.expand(amounts, (premix, share) => {
      spoiled.allows(
        :keep_premixed,
        premix,
        share,
        it => stations.can_supply(premix, it, formula.tolerance),
      )
    })

    shares = share_out(exact, total)
    unpourable = unpourable_in(shares, formula, stations)
    premixes = unpourable.filter(it => catalog.is_premix(it.0))
    if not premixes.is_empty() { return :spoiled(premixes, exact) }
    :planned(Expansion { exact, shares, unpourable })
  })
}

fn unpourable_in(
  shares: [(Name, Weight)],
  formula: Formula,
  stations: Stations,
) -> List<(Name, Weight)> {
  shares.filter(it => not stations.can_supply(it.0, it.1, formula.tolerance))
}

fn new_bottle(shares: [(Name, Weight)], formula: Formula) -> Bottle {
  amounts = shares.map(((material, weight)) => (material, Amount(weight)))
  Bottle.plan(amounts, formula.limit, formula.tolerance) else panic("the total is within the limit")
}

// Divides an expanded formula's total among its ingredients, in whole milligrams.
fn share_out(expanded: Map<Name, FineWeight>, total: Weight) -> List<(Name, Weight)> {
  claim if succeeds { result.sum(it => it.1) == total }
  claim if fails Rejection(rejection) { rejection is not :unpourable(_, _) }

  if expanded.size > bottles.max_ingredients { fail Rejection.full("ingredients") }

  weights = Milligrams.units(total).split_by_weights(expanded.values().map(it => it.units))
    else panic("a formula weighs something")
  var shares = List<(Name, Weight)>()
  for index, material in expanded.keys() { shares.push((material, weights[index].units)) }

  shares
}

// **Formulas.** The bottle has the formula's limit and tolerance, and its ingredients add up to the
// formula's total.
pub spec fn is_bottle_for(bottle: Bottle, formula: Formula) -> Bool {
  bottle.is_new(formula.amounts.sum(it => it.1), formula.limit, formula.tolerance)
}
