// The proof that top-ups finish a batch, on any scales. The server runs none of this.
part of bottles

// The precision of the scale that pours each material, which is 1 mg if it isn't given.
pub type Scales = Map<Name, Amount>

// A station's precision and stock.
pub data Pourer { precision: Amount, stock: Map<Name, Amount> }

// **Topping up.** If whole increments of each ingredient's scale could finish the bottle, then
// stations that stay stocked and pour just what they're asked for do finish it, with no further
// enlargement.
pub fn exact_pours_finish(take bottle: Bottle, scales: Scales, pourers: [Pourer]) -> Bool {
  proved require can_finish_in_increments(bottle, scales)
  proved require is_stocked(bottle, scales, pourers)
  claim result
  claim terminates

  size = bottle.size
  loop {
    invariant can_finish_in_increments(bottle, scales) and is_stocked(bottle, scales, pourers)
    invariant bottle.size == size
    decreases bottle.limit - bottle.contents()

    pour = first_pour(bottle, scales, pourers) else break
    spec before = bottle
    bottle.add(pour.ingredient, pour.amount)
    proof pour_keeps_room(before, bottle, pour, scales)
  }

  bottle.is_finished() and bottle.size == size
}

fn first_pour(bottle: Bottle, scales: Scales, pourers: [Pourer]) -> Pour? {
  proved require can_finish_in_increments(bottle, scales) and is_stocked(bottle, scales, pourers)
  claim if result is some(pour) { is_safe(bottle, pour) and leaves_room(bottle, pour, scales) }
  claim if result is none {
    every it in bottle.ingredients { is_on_target(bottle, it) }
  }

  for done, pourer in pourers {
    invariant every it in bottle.ingredients {
      is_on_target(bottle, it) or every asked in pourers[..done] { not can_pour(asked, it) }
    }

    if bottle.next_pour(pourer.precision, pourer.stock) is some(pour) { return pour }
    proof unfinished_bottle_can_take_an_increment(bottle, scales, pourer)
  }

  none
}

spec fn precision_for(ingredient: Ingredient, scales: Scales) -> Amount {
  scales.get(ingredient.material) else 1
}

spec fn can_finish_in_increments(bottle: Bottle, scales: Scales) -> Bool {
  fits_in_increments(bottle, scales) and has_precise_scales(bottle, scales)
}

spec fn fits_in_increments(bottle: Bottle, scales: Scales) -> Bool {
  bottle.can_finish()
    and bottle.ingredients.sum(it => ending_in_increments(bottle, it, scales)) <= bottle.capacity()
}

spec fn has_precise_scales(bottle: Bottle, scales: Scales) -> Bool {
  every it in bottle.ingredients {
    is_on_target(bottle, it)
      or is_precise_enough(precision_for(it, scales), bottle.target(it), bottle.tolerance)
  }
}

// The least that whole increments can bring an ingredient to, and not leave it under its tolerance.
spec fn ending_in_increments(bottle: Bottle, ingredient: Ingredient, scales: Scales) -> Int {
  precision = precision_for(ingredient, scales)
  shortfall = lightest_ending(bottle, ingredient) - ingredient.poured
  ingredient.poured + shortfall.ceil_div(precision) * precision
}

// Each ingredient is at one station or more, and those that have it have its scale.
spec fn is_stocked(bottle: Bottle, scales: Scales, pourers: [Pourer]) -> Bool {
  every it in bottle.ingredients {
    (any pourer in pourers { can_pour(pourer, it) }) and every pourer in pourers {
      if can_pour(pourer, it) { pourer.precision == precision_for(it, scales) }
    }
  }
}

spec fn can_pour(pourer: Pourer, ingredient: Ingredient) -> Bool {
  pourer.precision <= (pourer.stock.get(ingredient.material) else 0)
}

// The pour is in whole increments, stays within its target, and leaves room for the others' whole
// increments.
spec fn leaves_room(bottle: Bottle, pour: Pour, scales: Scales) -> Bool {
  ingredient = bottle.ingredients.get(pour.ingredient) else return false
  others = bottle.ingredients.sum(it => ending_in_increments(bottle, it, scales))
    - ending_in_increments(bottle, ingredient, scales)
  pour.amount % precision_for(ingredient, scales) == 0
    and ingredient.poured + pour.amount <= bottle.target(ingredient)
    and others + ingredient.poured + pour.amount <= bottle.capacity()
}

proof fn whole_increments_fit_within_targets(bottle: Bottle, scales: Scales) {
  require bottle.can_finish() and has_precise_scales(bottle, scales)
  claim every it in bottle.ingredients {
    ending_in_increments(bottle, it, scales) <= bottle.full_weight(it)
  }

  claim bottle.ingredients.sum(it => ending_in_increments(bottle, it, scales))
    <= bottle.capacity() - bottle.room_beyond_targets()

  prove every it in bottle.ingredients {
    max(it.poured, bottle.lightest_allowed(it)) == lightest_ending(bottle, it)
  }

  prove every it in bottle.ingredients {
    ending_in_increments(bottle, it, scales) <= bottle.full_weight(it)
  }
}

// An ingredient can always have its own whole increments, and whatever the others' targets leave.
proof fn modest_pour_leaves_room(bottle: Bottle, pour: Pour, scales: Scales) {
  require can_finish_in_increments(bottle, scales) and pour.ingredient < bottle.ingredients.size

  spec ingredient = bottle.ingredients[pour.ingredient]
  spec precision = precision_for(ingredient, scales)
  spec rest = bottle.target(ingredient) - ingredient.poured

  require bottle.verdict(ingredient) is :short
    and pour.amount % precision == 0
    and pour.amount <= rest
  require pour.amount
    <= max(bottle.need_in_increments(ingredient, precision), rest + bottle.room_beyond_targets())

  claim leaves_room(bottle, pour, scales)

  whole_increments_fit_within_targets(bottle, scales)
  prove bottle.lightest_allowed(ingredient) == lightest_ending(bottle, ingredient)
  prove ingredient.poured + bottle.need_in_increments(ingredient, precision)
    == ending_in_increments(bottle, ingredient, scales)
  prove bottle.ingredients.sum(
    it => bottle.full_weight(it) - ending_in_increments(bottle, it, scales)
  ) >= bottle.full_weight(ingredient) - ending_in_increments(bottle, ingredient, scales)
}

proof fn smaller_size_needs_fewer_increments(smaller: Bottle, larger: Bottle, scales: Scales) {
  require smaller.size <= larger.size and smaller.ingredients == larger.ingredients
  require smaller.ordered_size == larger.ordered_size and smaller.tolerance == larger.tolerance
  claim smaller.ingredients.sum(it => ending_in_increments(smaller, it, scales))
    <= larger.ingredients.sum(it => ending_in_increments(larger, it, scales))

  prove every it in smaller.ingredients {
    ending_in_increments(smaller, it, scales) <= ending_in_increments(larger, it, scales)
  }
}

proof fn pour_keeps_room(before: Bottle, after: Bottle, pour: Pour, scales: Scales) {
  require can_finish_in_increments(before, scales) and leaves_room(before, pour, scales)
  require is_added(before, after, pour.ingredient, pour.amount)
  require after.size == before.size or not Bottle { ..after, size: before.size }.can_finish()
  claim after.size == before.size and can_finish_in_increments(after, scales)
  claim after.contents() == before.contents() + pour.amount

  // At its old size the bottle can still be finished, so it wasn't enlarged.
  same = Bottle { ..after, size: before.size }
  was = before.ingredients[pour.ingredient]
  now = Ingredient { ..was, poured: was.poured + pour.amount }
  prove same.ingredients == before.ingredients.with_item_at(pour.ingredient, now)
  prove every it in same.ingredients { is_not_over(same, it, same.size) }

  shortfall = lightest_ending(before, was) - was.poured
  whole_increments_shorten_the_rest(shortfall, pour.amount, precision_for(was, scales))

  prove same.ingredients.sum(it => ending_in_increments(same, it, scales)) <= same.capacity()
  prove every it in same.ingredients {
    lightest_ending(same, it) <= ending_in_increments(same, it, scales)
  }

  prove same.can_finish()
}

proof fn whole_increments_shorten_the_rest(shortfall: Int, amount: Int, precision: Amount) {
  require shortfall >= 0 and amount >= 0 and amount % precision == 0
  claim amount + max(shortfall - amount, 0).ceil_div(precision) * precision
    == max(shortfall.ceil_div(precision) * precision, amount)
}

proof fn unfinished_bottle_can_take_an_increment(bottle: Bottle, scales: Scales, pourer: Pourer) {
  require can_finish_in_increments(bottle, scales)
  claim every it in bottle.ingredients {
    if can_pour(pourer, it) and pourer.precision == precision_for(it, scales) {
      is_on_target(bottle, it) or can_take_an_increment(bottle, it, pourer.precision, pourer.stock)
    }
  }

  prove every it in bottle.ingredients {
    lightest_ending(bottle, it) <= ending_in_increments(bottle, it, scales)
  }

  prove every it in bottle.ingredients {
    is_on_target(bottle, it)
      or it.poured + precision_for(it, scales) <= ending_in_increments(bottle, it, scales)
  }
}
