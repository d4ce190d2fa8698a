// Plans a formula with dilutions swapped in.
part of planning

// `least` is the smallest pour that the chemist would like.
pub data Diluting { solvent: Name, least: Weight }

pub data Plan { bottle: Bottle, swaps: List<Swap> = [] }

pub fn plan_diluted(
  formula: Formula,
  diluting: Diluting,
  catalog: Catalog,
  stations: Stations,
) -> Plan {
  catalog.check_defined(diluting.solvent)
  if catalog.is_premix(diluting.solvent) { fail Rejection.bad("solvent") }

  // Swaps change the rounding, which can spoil a formula that could be poured without them.
  unswapped: Bottle? = plan(formula, catalog, stations) catch _ { none }
  swapped = plan_swaps(formula, diluting, catalog, stations) catch refusal {
    return Plan { bottle: unswapped else fail refusal }
  }

  // With nothing swapped, even a tie in the rounding goes as it would for QUEUE.
  if swapped.swaps.is_empty() and unswapped is some(bottle) { Plan { bottle } } else { swapped }
}

fn plan_swaps(formula: Formula, diluting: Diluting, catalog: Catalog, stations: Stations) -> Plan {
  Diluting { solvent, least } = diluting
  dilutions = Dilutions(catalog, solvent)

  // Rounding can leave a material with a weight that the stations just fail to supply. The formula
  // is then worked out again, without that material.
  var lacking = Map<Name, Weight>()
  loop {
    expanded = expand(formula, catalog, stations, Set.of(lacking.keys()))
      .map(((material, weight)) => (material, lacking.get(material) else weight))
    var mix = Mix(formula.amounts, expanded.map(it => it.0), solvent, catalog)
    mix.dilute(
      unpourable_in(expanded, formula, stations),
      least,
      dilutions,
      (name, weight) => not lacking.has(name)
        and stations.can_supply(name, weight, formula.tolerance),
    )

    shares = mix.round(
      formula.amounts.sum(it => it.1),
      (name, weight) => stations.can_supply(name, weight, formula.tolerance),
    )
    match unpourable_in(shares, formula, stations) {
      [] => return Plan { bottle: new_bottle(shares, formula), swaps: mix.swaps() }
      [(material, weight)] if material == solvent => fail Rejection.unpourable(material, weight)
      unpourable => for (material, weight) in unpourable {
        if material != solvent { lacking[material] = weight }
      }
    }
  }
}
