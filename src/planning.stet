// Turns a chemist's formula into ingredients that the stations can pour.
part diluting

import ./bottles { Bottle, Tolerance }
import ./dilutions { Dilutions }
import ./materials { Catalog, FineWeight }
import ./rejection { Rejection }
import ./stations { Stations, Supply }
import ./swaps { Mix, Swap }
import ./units { Amount, Name, Weight }

pub data Formula { amounts: List<(Name, Amount)>, limit: Amount, tolerance: Tolerance }
  where amounts.size >= 1

type Milligrams = Decimal(0)

// A blend or a dilution is poured premixed if the stations can supply it, and is otherwise made
// from its components. The amounts are rounded only once, so that they add up to the formula's.
pub fn plan(formula: Formula, catalog: Catalog, stations: Stations) -> Bottle {
  claim if succeeds { is_bottle_for(result, formula) }

  // A formula is never refused for want of something that could be made from its components.
  claim if fails Rejection.unpourable(material, _) { not catalog.is_premix(material) }

  Expansion { shares, unpourable, .. } = expand(formula, catalog, stations, Spoiled {})
  if unpourable.first() is some((material, weight)) { fail Rejection.unpourable(material, weight) }

  new_bottle(shares, formula)
}

// A formula's ingredients before and after rounding, and those that the stations can't supply.
data Expansion {
  exact: Map<Name, FineWeight>,
  shares: List<(Name, Weight)>,
  unpourable: List<(Name, Weight)>,
}

// Each time that rounding has left a material with a weight that the stations just fail to supply.
// That only tells against the share that it had then, which grows as other premixes are expanded.
type Spoiled { tries: Map<Name, List<Try>> = Map() }

// The share is the one before any swaps, which a dilution needn't have.
data Try { share: FineWeight?, weight: Weight }

fn Spoiled.add(edit self, unpourable: [(Name, Weight)], exact: Map<Name, FineWeight>) {
  for (material, weight) in unpourable {
    @tries.get_or_insert(material, []).push(Try { share: exact.get(material), weight })
  }
}

fn Spoiled.count(self, material: Name) -> Size { @tries.get(material)?.size else 0 }

// Returns the weight that this share was left with, if it has been spoiled.
fn Spoiled.weight_of(self, material: Name, share: FineWeight?) -> Weight? {
  (try @tries.get(material)).first_where(it => it.share == share)?.weight
}

// Rounding could spoil thousands of shares in turn. So after two tries, a share has to be pourable
// whichever way it's rounded.
const max_tries = 2
const to_nearest: [Round] = [:half_up]
const either_way: [Round] = [:floor, :ceiling]

// A premix whose share has been `spoiled` is expanded whatever the stations have.
fn expand(
  formula: Formula,
  catalog: Catalog,
  stations: Stations,
  take spoiled: Spoiled,
) -> Expansion {
  claim if succeeds {
    result.shares.sum(it => it.1) == formula.amounts.sum(it => it.1)
  }

  claim if succeeds {
    every it in result.unpourable { not catalog.is_premix(it.0) }
  }

  claim if fails Rejection(rejection) { rejection is not :unpourable(_, _) }

  total = Weight.of(formula.amounts.sum(it => it.1)) else fail Rejection.overflow
  if total > formula.limit { fail Rejection.overflow }
  amounts = formula.amounts.map(((material, amount)) => (material, Int(amount)))

  // Rounding can leave a premix with a share that the stations just fail to supply. The formula is
  // then worked out again, with that premix expanded too.
  loop {
    exact = catalog.expand(amounts, (material, share) => {
      roundings = if spoiled.count(material) < max_tries { to_nearest } else { either_way }
      spoiled.weight_of(material, share) is none
        and roundings.all(it => stations.can_supply(material, share.to_int(it), formula.tolerance))
    })

    shares = share_out(exact, total)
    unpourable = unpourable_in(shares, formula, stations)
    premixes = unpourable.filter(it => catalog.is_premix(it.0))
    if premixes.is_empty() { return Expansion { exact, shares, unpourable } }
    spoiled.add(premixes, exact)
  }
}

fn unpourable_in(
  shares: [(Name, Weight)],
  formula: Formula,
  stations: Stations,
) -> List<(Name, Weight)> {
  shares.filter(it => not stations.can_supply(it.0, it.1, formula.tolerance))
}

fn new_bottle(shares: [(Name, Weight)], formula: Formula) -> Bottle {
  amounts = shares.map(((material, weight)) => (material, Amount(weight)))
  Bottle.plan(amounts, formula.limit, formula.tolerance) else panic("the total is within the limit")
}

// Divides an expanded formula's total among its ingredients, in whole milligrams.
fn share_out(expanded: Map<Name, FineWeight>, total: Weight) -> List<(Name, Weight)> {
  claim if succeeds { result.sum(it => it.1) == total }
  claim if fails Rejection(rejection) { rejection is not :unpourable(_, _) }

  if expanded.size > bottles.max_ingredients { fail Rejection.full("ingredients") }

  weights = Milligrams.units(total).split_by_weights(expanded.values().map(it => it.units))
    else panic("a formula weighs something")
  var shares = List<(Name, Weight)>()
  for index, material in expanded.keys() { shares.push((material, weights[index].units)) }

  shares
}

// **Formulas.** The bottle has the formula's limit and tolerance, and its ingredients add up to the
// formula's total.
pub spec fn is_bottle_for(bottle: Bottle, formula: Formula) -> Bool {
  bottle.is_new(formula.amounts.sum(it => it.1), formula.limit, formula.tolerance)
}
