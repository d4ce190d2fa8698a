// Plans a formula with dilutions swapped in.
part of planning

// `least` is the smallest pour that the chemist would like.
pub data Diluting { solvent: Name, least: Weight }

pub data Plan { bottle: Bottle, swaps: List<Swap> = [] }

pub fn plan_diluted(
  formula: Formula,
  diluting: Diluting,
  catalog: Catalog,
  stations: Stations,
) -> Plan {
  catalog.check_defined(diluting.solvent)
  if catalog.is_premix(diluting.solvent) { fail Rejection.bad("solvent") }

  dilutions = Dilutions(catalog, diluting.solvent)
  expanded = expand(formula, catalog, stations, lacking: Set())
  var mix = Mix(formula.amounts, expanded.map(it => it.0), diluting.solvent, catalog)
  mix.dilute_unpourable(
    unpourable_in(expanded, formula, stations),
    dilutions,
    (material, weight) => stations.can_supply(material, weight, formula.tolerance),
  )

  mix.dilute_small(
    diluting.least,
    dilutions,
    (material, weight) => stations.can_supply(material, weight, formula.tolerance),
  )

  shares = mix.round(
    formula.amounts.sum(it => it.1),
    (material, weight) => stations.can_supply(material, weight, formula.tolerance),
  )
  if unpourable_in(shares, formula, stations).first() is some((material, weight)) {
    fail Rejection.unpourable(material, weight)
  }

  Plan { bottle: new_bottle(shares, formula), swaps: mix.swaps() }
}
