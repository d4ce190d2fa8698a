// Rounds a formula's shares to whole milligrams, once dilutions have been swapped in.
import ./materials { FineWeight }
import ./units { Name, Weight }

const milligram = 1_000_000  // in a FineWeight's units

// The spare milligrams go to the largest remainders. But a share that's only `is_wanted` if it's
// rounded up goes before those, and one that's only wanted if it's rounded down goes after them.
pub fn round(
  shares: [(Name, FineWeight)],
  total: Weight,
  is_wanted: fn(Name, Int) -> Bool,
) -> List<(Name, Weight)> {
  require shares.all(it => it.1 >= 0)
  require (shares.sum(it => it.1.units) - total * milligram).abs() < milligram
  claim result.sum(it => it.1) == total

  // Each ingredient is less than a milligram from its share.
  claim result.size == shares.size
  claim every rounded in result {
    any share in shares {
      share.0 == rounded.0 and (rounded.1 * milligram - share.1.units).abs() < milligram
    }
  }

  in_order = shares.sorted_by(((material, share)) => {
    below = share.units / milligram
    pull = match (is_wanted(material, below), is_wanted(material, below + 1)) {
      (false, true) => 1
      (true, false) => -1
      else => 0
    }

    (-pull, -(share.units % milligram))
  })

  var spare = total - in_order.sum(it => it.1.units / milligram)
  var weights = List<(Name, Weight)>()
  for at, (material, share) in in_order {
    invariant weights.sum(it => it.1) + in_order[at..].sum(it => it.1.units / milligram) + spare
      == total
    invariant spare >= 0
      and (spare - 1) * milligram < in_order[at..].sum(it => it.1.units % milligram)

    extra = if spare > 0 and share.units % milligram > 0 { 1 } else { 0 }
    spare -= extra
    weights.push((material, share.units / milligram + extra))
  }

  weights
}
