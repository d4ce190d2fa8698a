// Plans a formula again when rounding spoils it.
//
// A share is judged before it's rounded, so rounding can leave it with a weight that the stations
// just fail to supply. That *spoils* the share, and later tries judge its material more warily.
import ./materials { FineWeight }
import ./units { Name, Weight }

// Rounding could spoil thousands of shares in turn, so these two bound the tries. One premix can
// have that many shares, as it gains from others that are broken down. And one trace can have that
// many dilutions, with a share each, so for swaps it's the whole formula's tries that count.
const max_spoiled_shares_of_premix = 2
const max_spoiled_tries_at_swaps = 2

// What the earlier tries found.
pub type Spoiled { shares: Map<Name, List<SpoiledShare>> = Map(), tries: Size = 0 }

// `share` is the one before any swaps, so it's none for a dilution that was only swapped in.
data SpoiledShare { share: FineWeight?, rounded: Weight }

pub fn Spoiled.new() -> Spoiled { Spoiled {} }

// How a try went. `exact` has its shares before any swaps or rounding.
pub type Try<T> =
  | planned(T)
  | spoiled(unpourable: List<(Name, Weight)>, exact: Map<Name, FineWeight>)

// Returns the first try that rounding doesn't spoil.
pub inline fn until_unspoiled<T: Owned, E>(
  take spoiled: Spoiled,
  make_try: fn(Spoiled) -> Try<T> fails E,
) -> T fails E {
  loop {
    match make_try(spoiled) {
      :planned(plan) => return plan
      :spoiled(unpourable, exact) => spoiled.add_try(unpourable, exact)
    }
  }
}

fn Spoiled.add_try(edit self, unpourable: [(Name, Weight)], exact: Map<Name, FineWeight>) {
  @tries += 1
  for (material, rounded) in unpourable {
    @shares.get_or_insert(material, []).push(SpoiledShare { share: exact.get(material), rounded })
  }
}

// Returns the weight that this share was left with, if it has been spoiled. That doesn't tell
// against another share of the same material, which grows as premixes are broken down.
pub fn Spoiled.weight_of(self, material: Name, share: FineWeight?) -> Weight? {
  (try @shares.get(material)).first_where(it => it.share == share)?.rounded
}

// Why a share is being judged.
pub type Purpose = keep_premixed | swap

// Whether a try may count on pouring this share. It goes by the nearest milligram at first. Once
// it's wary, the share has to be pourable whichever way it's rounded, and so can't be spoiled.
pub fn Spoiled.allows(
  self,
  purpose: Purpose,
  material: Name,
  share: FineWeight,
  can_supply: fn(Weight) -> Bool,
) -> Bool {
  times_spoiled = @shares.get(material)?.size else 0
  is_wary = match purpose {
    :keep_premixed if @weight_of(material, share) is not none => return false
    :keep_premixed => times_spoiled >= max_spoiled_shares_of_premix

    // Shares after swaps aren't remembered, so this might be the very one that was spoiled.
    :swap => times_spoiled > 0 or @tries >= max_spoiled_tries_at_swaps
  }

  roundings: [Round] = if is_wary { [:floor, :ceiling] } else { [:half_up] }
  roundings.all(it => Weight.of(share.to_int(it)) is some(weight) and can_supply(weight))
}
