// The proof that top-ups finish a batch, on any scale. The server runs none of this.
part of bottles

// **Topping up.** If whole steps of a scale could finish the bottle, then a station that stays
// stocked and pours just what it's asked for does finish it, with no further enlargement.
pub fn exact_pours_finish(
  take bottle: Bottle,
  precision: Amount,
  stock: Map<Name, Amount>,
) -> Bool {
  proved require can_finish_in_steps(bottle, precision)
  proved require is_stocked(bottle, precision, stock)
  claim result
  claim terminates

  size = bottle.size
  loop {
    invariant can_finish_in_steps(bottle, precision) and is_stocked(bottle, precision, stock)
    invariant bottle.size == size
    decreases bottle.limit - bottle.contents()

    pour = bottle.next_pour(precision, stock) else break
    spec before = bottle
    bottle.add(pour.ingredient, pour.amount)
    proof pour_keeps_room(before, bottle, pour, precision)
  }

  proof unfinished_bottle_can_take_a_step(bottle, precision, stock)
  bottle.is_finished() and bottle.size == size
}

spec fn can_finish_in_steps(bottle: Bottle, precision: Amount) -> Bool {
  bottle.can_finish()
    and bottle.ingredients.sum(it => ending_in_steps(bottle, it, precision)) <= bottle.limit
    and every it in bottle.ingredients {
      is_on_target(bottle, it) or is_precise_enough(precision, bottle.target(it), bottle.tolerance)
    }
}

// The least that whole steps can bring an ingredient to, and not leave it under its tolerance.
spec fn ending_in_steps(bottle: Bottle, ingredient: Ingredient, precision: Amount) -> Int {
  shortfall = lightest_ending(bottle, ingredient) - ingredient.poured
  ingredient.poured + shortfall.ceil_div(precision) * precision
}

spec fn is_stocked(bottle: Bottle, precision: Amount, stock: Map<Name, Amount>) -> Bool {
  every it in bottle.ingredients { precision <= (stock.get(it.material) else 0) }
}

// The pour is in whole steps, stays within its target, and leaves room for the others' whole steps.
spec fn leaves_room(bottle: Bottle, pour: Pour, precision: Amount) -> Bool {
  ingredient = bottle.ingredients.get(pour.ingredient) else return false
  others = bottle.ingredients.sum(it => ending_in_steps(bottle, it, precision))
    - ending_in_steps(bottle, ingredient, precision)
  pour.amount % precision == 0
    and ingredient.poured + pour.amount <= bottle.target(ingredient)
    and others + ingredient.poured + pour.amount <= bottle.limit
}

proof fn need_is_in_steps(bottle: Bottle, precision: Amount) {
  require can_finish_in_steps(bottle, precision)
  claim every it in bottle.ingredients {
    it.poured + bottle.need_in_steps(it, precision) == ending_in_steps(bottle, it, precision)
  }

  claim bottle.spare_room_in_steps(precision)
    == bottle.limit - bottle.ingredients.sum(it => ending_in_steps(bottle, it, precision))

  prove every it in bottle.ingredients {
    max(it.poured, bottle.least(it)) == lightest_ending(bottle, it)
  }

  prove every it in bottle.ingredients {
    it.poured + bottle.need_in_steps(it, precision) == ending_in_steps(bottle, it, precision)
  }
}

proof fn pour_keeps_room(before: Bottle, after: Bottle, pour: Pour, precision: Amount) {
  require can_finish_in_steps(before, precision) and leaves_room(before, pour, precision)
  require is_added(before, after, pour.ingredient, pour.amount)
  require after.size == before.size or not Bottle { ..after, size: before.size }.can_finish()
  claim after.size == before.size and can_finish_in_steps(after, precision)
  claim after.contents() == before.contents() + pour.amount

  // At its old size the bottle can still be finished, so it wasn't enlarged.
  same = Bottle { ..after, size: before.size }
  was = before.ingredients[pour.ingredient]
  now = Ingredient { ..was, poured: was.poured + pour.amount }
  prove same.ingredients == before.ingredients.with_item_at(pour.ingredient, now)
  prove every it in same.ingredients { is_not_over(same, it, same.size) }

  whole_steps_shorten_the_rest(lightest_ending(before, was) - was.poured, pour.amount, precision)
  prove ending_in_steps(before, now, precision)
    == max(ending_in_steps(before, was, precision), now.poured)

  prove same.ingredients.sum(it => ending_in_steps(same, it, precision)) <= same.limit
  prove every it in same.ingredients {
    lightest_ending(same, it) <= ending_in_steps(same, it, precision)
  }

  prove same.can_finish()
}

proof fn whole_steps_shorten_the_rest(shortfall: Int, amount: Int, precision: Amount) {
  require shortfall >= 0 and amount >= 0 and amount % precision == 0
  claim amount + max(shortfall - amount, 0).ceil_div(precision) * precision
    == max(shortfall.ceil_div(precision) * precision, amount)
}

proof fn unfinished_bottle_can_take_a_step(
  bottle: Bottle,
  precision: Amount,
  stock: Map<Name, Amount>,
) {
  require can_finish_in_steps(bottle, precision) and is_stocked(bottle, precision, stock)
  claim every it in bottle.ingredients {
    is_on_target(bottle, it) or can_take_a_step(bottle, it, precision, stock)
  }
}
