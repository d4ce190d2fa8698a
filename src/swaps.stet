// Swaps dilutions into an expanded formula, before it's rounded.
import ./dilutions { Dilution, Dilutions }
import ./materials { Catalog, FineWeight }
import ./reals { Real }
import ./rejection { Rejection }
import ./rounding
import ./units { Amount, Name, Weight }

// An ingredient of the expanded formula, and what's poured in its place.
pub data Swap { material: Name, dilution: Name }

// A formula's shares, in milligrams.
pub type Mix {
  solvent: Name,
  shares: Map<Name, Real>,     // of every ingredient but the solvent
  poured_as: Map<Name, Name>,  // for each ingredient of the expanded formula
  balance: Balance,
}

// The neat solvent is what's been put in, less what's been taken out. The two are kept apart, so
// that when they cancel, what's left isn't just their rounding errors.
data Balance { put_in: Real, taken_out: Real = Real(0) }

// Returns none if more has been taken than there was.
fn Balance.left(self) -> Real? { @put_in.minus(@taken_out) }

// In whole milligrams, rounded up.
fn Balance.shortfall(self) -> Int {
  missing = @taken_out.minus(@put_in) else panic("the solvent is short")
  whole = nearest(fine_weight(missing))
  if @taken_out.exceeds(@put_in.plus(Real(whole))) { whole + 1 } else { whole }
}

fn fine_weight(share: Real) -> FineWeight {
  share.to_fine_weight() else panic("a formula's ingredients are at most a tonne each")
}

fn nearest(weight: FineWeight) -> Int { weight.to_int(:half_up) }

// `ingredients` are what the formula's amounts were expanded into. Their shares are worked out
// again, since a weak dilution would magnify the millionths that an expansion rounds to.
pub fn Mix.new(
  amounts: [(Name, Amount)],
  ingredients: [Name],
  solvent: Name,
  catalog: Catalog,
) -> Mix {
  poured_as = Map.of(ingredients, it => (it, it))
  var shares = Map<Name, Real>()
  for (material, amount) in amounts { add_share(edit shares, material, Real(amount)) }

  for name in reverse catalog.names_in_order() {
    if poured_as.has(name) { continue }
    share = shares.swap_remove(name) else continue
    recipe = catalog.recipe(name)
    part = share.over(Real(recipe.sum(it => it.parts)))
    for it in recipe {
      add_share(edit shares, it.material, part.times(Real(it.parts)))
    }
  }

  balance = Balance { put_in: shares.swap_remove(solvent) else Real(0) }
  Mix { solvent, shares, poured_as, balance }
}

fn add_share(edit shares: Map<Name, Real>, material: Name, share: Real) {
  edit sum = shares.get_or_insert(material, Real(0))
  sum = sum.plus(share)
}

// Returns the ingredients in whole milligrams, without solvent that comes to none. Swaps move the
// spare milligrams about, so a share that was judged to be pourable is kept so where it can be.
pub fn Mix.round(
  self,
  total: Weight,
  can_supply: fn(Name, Weight) -> Bool,
) -> List<(Name, Weight)> {
  claim result.sum(it => it.1) == total

  left = fine_weight(@balance.left() else panic("no swap is kept that the solvent can't cover"))
  shares = @shares.map((material, share) => (material, fine_weight(share))) + [(@solvent, left)]
  weights = rounding.round(shares, total, (material, weight) => {
    @will_do(material, weight, can_supply)
      and (material != @solvent or @will_do(material, nearest(left), can_supply))
  })

  weights.filter(it => it.0 != @solvent or it.1 > 0)
}

fn Mix.will_do(self, material: Name, weight: Int, can_supply: fn(Name, Weight) -> Bool) -> Bool {
  if material == @solvent and weight == 0 { return true }
  Weight.of(weight) is some(whole) and can_supply(material, whole)
}

// In order of name.
pub fn Mix.swaps(self) -> List<Swap> {
  @poured_as
    .map((material, dilution) => Swap { material, dilution })
    .filter(it => it.dilution != it.material)
    .sorted_by(it => it.material[..])
}

fn Mix.share_of(self, ingredient: Name) -> Real {
  @shares.get(ingredient) else panic("an ingredient is only swapped out in its own turn")
}

// ## One swap

// What a swap would leave. The dilution's share includes any that it already had.
data Outcome { dilution: Dilution, share: Real, weight: FineWeight, balance: Balance }

// Returns none if that's more of the dilution than a FineWeight can hold.
fn Mix.outcome(self, ingredient: Name, dilution: Dilution, dilutions: Dilutions) -> Outcome? {
  replaced = @share_of(ingredient)
  added = replaced.times(dilutions.strength(ingredient)).over(dilution.strength)
  share = added.plus(@shares.get(dilution.name) else Real(0))
  weight = try share.to_fine_weight()
  balance = Balance {
    put_in: @balance.put_in.plus(replaced),
    taken_out: @balance.taken_out.plus(added),
  }

  Outcome { dilution, share, weight, balance }
}

fn Mix.replace(edit self, ingredient: Name, outcome: Outcome) {
  _ = @shares.swap_remove(ingredient)
  @shares[outcome.dilution.name] = outcome.share
  @balance = outcome.balance
  for _, edit poured in @poured_as {
    if poured == ingredient { poured = outcome.dilution.name }
  }
}

// ## Choosing swaps

// `unpourable` has the raw materials that can't be supplied, each with its weight.
pub fn Mix.dilute(
  edit self,
  unpourable: [(Name, Weight)],
  least: Weight,
  dilutions: Dilutions,
  can_supply: fn(Name, FineWeight) -> Bool,
) {
  claim if fails Rejection.unpourable(material, _) {
    any it in unpourable { it.0 == material }
  }

  @dilute_unpourable(unpourable, dilutions, can_supply)
  @dilute_small(least, dilutions, can_supply)
}

// Gives each, apart from the solvent, the strongest dilution that can be supplied.
fn Mix.dilute_unpourable(
  edit self,
  unpourable: [(Name, Weight)],
  dilutions: Dilutions,
  can_supply: fn(Name, FineWeight) -> Bool,
) {
  for (material, weight) in unpourable {
    if material == @solvent { continue }
    outcome = @strongest_swap(material, dilutions, can_supply)
      else fail Rejection.unpourable(material, weight)
    @replace(material, outcome)
  }

  if @balance.left() is none { fail Rejection.solvent(@balance.shortfall()) }
}

fn Mix.strongest_swap(
  self,
  material: Name,
  dilutions: Dilutions,
  can_supply: fn(Name, FineWeight) -> Bool,
) -> Outcome? {
  for dilution in dilutions.weaker_than(material) {
    outcome = @outcome(material, dilution, dilutions) else continue
    if can_supply(dilution.name, outcome.weight) { return outcome }
  }

  none
}

// Gives each ingredient that's under `least` one turn to be swapped, smallest first.
fn Mix.dilute_small(
  edit self,
  least: Weight,
  dilutions: Dilutions,
  can_supply: fn(Name, FineWeight) -> Bool,
) {
  turns = @shares.keys()
    .filter(it => @is_under(it, least))
    .sorted_by(it => (fine_weight(@share_of(it)), it[..]))
  for ingredient in turns {
    // An earlier swap may have added to it.
    if not @is_under(ingredient, least) { continue }
    if @swap_toward(least, ingredient, dilutions, can_supply) is some(outcome) {
      @replace(ingredient, outcome)
    }
  }
}

fn Mix.is_under(self, ingredient: Name, least: Weight) -> Bool {
  nearest(fine_weight(@share_of(ingredient))) < least
}

// Returns the swap for the strongest dilution that reaches `least`, or failing that the weakest.
fn Mix.swap_toward(
  self,
  least: Weight,
  ingredient: Name,
  dilutions: Dilutions,
  can_supply: fn(Name, FineWeight) -> Bool,
) -> Outcome? {
  options = dilutions.weaker_than(ingredient)
  for dilution in options {
    outcome = @outcome(ingredient, dilution, dilutions) else continue
    if nearest(outcome.weight) >= least and @allows(outcome, least, can_supply) { return outcome }
  }

  // Equal strengths are met in reverse, so the first by name is kept.
  var weakest: Outcome? = none
  for dilution in reverse options {
    if weakest is some(found) and dilution.strength.exceeds(found.dilution.strength) { break }
    outcome = @outcome(ingredient, dilution, dilutions) else continue
    if @allows(outcome, least, can_supply) { weakest = outcome }
  }

  weakest
}

// A small pour's swap has to leave no neat solvent, or at least `least` that can be supplied.
fn Mix.allows(
  self,
  outcome: Outcome,
  least: Weight,
  can_supply: fn(Name, FineWeight) -> Bool,
) -> Bool {
  left = fine_weight(outcome.balance.left() else return false)
  can_supply(outcome.dilution.name, outcome.weight)
    and (nearest(left) == 0 or (nearest(left) >= least and can_supply(@solvent, left)))
}
