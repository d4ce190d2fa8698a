// Turns a chemist's formula into ingredients that the stations can pour.
import ./bottles { Bottle, Tolerance }
import ./materials { Catalog }
import ./rejection { Rejection }
import ./stations { Stations }
import ./units { Amount, Name, Weight }

pub data Formula { amounts: List<(Name, Amount)>, limit: Amount, tolerance: Tolerance }
  where amounts.size >= 1

type Milligrams = Decimal(0)

// A blend or a dilution is poured premixed if the stations can supply it, and is otherwise made
// from its components. The amounts are rounded only once, so that they add up to the formula's.
pub fn plan(formula: Formula, catalog: Catalog, stations: Stations) -> Bottle {
  claim if succeeds { is_bottle_for(result, formula) }

  // A formula is never refused for want of something that could be made from its components.
  claim if fails Rejection.unpourable(material, _) { not catalog.is_premix(material) }

  total = Weight.of(formula.amounts.sum(it => it.1)) else fail Rejection.overflow
  if total > formula.limit { fail Rejection.overflow }

  expanded = catalog.expand(
    formula.amounts.map(((material, amount)) => (material, Int(amount))),
    (material, exact) => stations.can_supply(material, exact.to_int(:half_up), formula.tolerance),
  )
  if expanded.size > bottles.max_ingredients { fail Rejection.full("ingredients") }

  shares = Milligrams.units(total).split_by_weights(expanded.values().map(it => it.units))
    else panic("a formula weighs something")
  var amounts = List<(Name, Amount)>()
  for index, material in expanded.keys() {
    weight = shares[index].units
    if not stations.can_supply(material, weight, formula.tolerance) {
      fail Rejection.unpourable(material, weight)
    }

    amounts.push((material, weight))
  }

  Bottle.plan(amounts, formula.limit, formula.tolerance) else panic("the total is within the limit")
}

// **Formulas.** The bottle has the formula's limit and tolerance, and its ingredients add up to the
// formula's total.
pub spec fn is_bottle_for(bottle: Bottle, formula: Formula) -> Bool {
  bottle.is_new(formula.amounts.sum(it => it.1), formula.limit, formula.tolerance)
}
