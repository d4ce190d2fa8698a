// The arithmetic of one bottle: what's in it, what to pour next, and how to recover from an
// overshoot. All of it is in whole milligrams.
part topping_up

import server/store
import ./units { Amount, hundred_percent, max_weight, Name, Percent, Weight }

pub const max_ingredients = 250

// How far an ingredient may be from its target, either way.
pub type Tolerance = Percent where 0 < it <= 50

// A station's report is recorded even if it's more than the bottle was meant to hold.
pub type Poured = Int where 0 <= it <= 2 * max_weight

pub type Offset = Int where -max_weight <= it <= max_weight

// `ordered` is the ingredient's target before any enlargement.
pub data Ingredient { material: Name, ordered: Amount, poured: Poured = 0 }

// The most that a weight may differ from this target.
pub fn allowance(target: Weight, tolerance: Tolerance) -> Weight {
  target * tolerance.units / hundred_percent
}

// A scale can weigh an ingredient only if its precision is within the ingredient's tolerance.
pub fn is_precise_enough(precision: Amount, target: Weight, tolerance: Tolerance) -> Bool {
  claim result == (precision * 1_000_000 <= target * tolerance.units)

  precision <= allowance(target, tolerance)
}

pub type Bottle {
  pub readonly ingredients: List<Ingredient>,  // in the order that they're poured
  pub readonly ordered_size: Amount,
  pub readonly size: Amount,  // what the batch is now meant to weigh
  pub readonly limit: Amount,
  pub readonly tolerance: Tolerance,
  pub readonly offset: Offset = 0,  // what its latest check found, less the contents at the time
}
  claim @ingredients.size <= max_ingredients
  claim every ingredient in @ingredients { ingredient.ordered <= @ordered_size }
  claim @ordered_size == @ingredients.sum(it => it.ordered)
  // **The limit.** A batch is never sized for more than its bottle holds.
  claim @ordered_size <= @size <= @limit
  claim @ingredients.sum(it => it.poured) + @offset >= 0

pub Bottle is store.Row

// Returns an empty bottle, or none if the amounts don't fit in it. The smallest is poured first,
// since it's the easiest to overshoot, and an early overshoot needs few top-ups.
pub fn Bottle.plan(amounts: [(Name, Amount)], limit: Amount, tolerance: Tolerance) -> Bottle? {
  require 1 <= amounts.size <= max_ingredients
  claim if result is some(bottle) {
    bottle.is_new(amounts.sum(it => it.1), limit, tolerance)
      and is_permutation(bottle.ingredients, amounts.map(it => Ingredient {
        material: it.0,
        ordered: it.1,
      }))
  }

  var ingredients = amounts.map(((material, ordered)) => Ingredient { material, ordered })
  ingredients.sort_by(it => (it.ordered, it.material[..]))
  size = ingredients.sum(it => it.ordered)
  if size > limit { return none }
  Bottle { ingredients, ordered_size: size, size, limit, tolerance }
}

// An empty bottle, whose ingredients are to add up to this total.
pub spec fn Bottle.is_new(self, total: Int, limit: Amount, tolerance: Tolerance) -> Bool {
  @contents() == 0
    and @offset == 0
    and @ordered_size == total
    and @size == total
    and @limit == limit
    and @tolerance == tolerance
}

pub fn Bottle.contents(self) -> Int { @ingredients.sum(it => it.poured) }

// ## The offset

// What a weighing should find, if nothing has gone in or come out unreported.
pub fn Bottle.expected_weight(self) -> Int { @contents() + @offset }

// The most that the recorded contents may come to. Extra weight takes up room, but missing weight
// gives none.
fn Bottle.capacity(self) -> Int {
  claim result == min(@limit, @limit - @offset)

  @limit - max(@offset, 0)
}

// Takes this as what the contents really weigh, without putting the difference down to any
// ingredient.
pub fn Bottle.set_checked_weight(edit self, weight: Weight) {
  proved require @can_finish()
  claim differs_only_in_offset(old self, self) and @expected_weight() == weight

  // If that leaves too little room, no enlargement would help.
  claim every size: Amount {
    if @can_finish_at(size) { @can_finish() }
  } by {
    smaller_size_needs_less_room(self, @size, size)
  }

  @offset = weight - @contents()
}

pub spec fn differs_only_in_offset(before: Bottle, after: Bottle) -> Bool {
  Bottle { ..after, offset: 0 } == Bottle { ..before, offset: 0 }
}

// ## Targets

pub fn Bottle.target(self, ingredient: Ingredient) -> Weight {
  require ingredient.ordered <= @ordered_size

  ingredient.ordered * @size / @ordered_size
}

// Whether a scale is precise enough for the ingredient at this position.
pub fn Bottle.can_weigh(self, index: Size, precision: Amount) -> Bool {
  require index < @ingredients.size

  is_precise_enough(precision, @target(@ingredients[index]), @tolerance)
}

fn Bottle.lightest_allowed(self, ingredient: Ingredient) -> Int {
  require ingredient.ordered <= @ordered_size

  target = @target(ingredient)
  target - allowance(target, @tolerance)
}

pub type Verdict = short | within | over

pub fn Bottle.verdict(self, ingredient: Ingredient) -> Verdict {
  require ingredient.ordered <= @ordered_size

  target = @target(ingredient)
  excess = ingredient.poured - target
  allowed = allowance(target, @tolerance)
  if excess < -allowed { :short } else if excess > allowed { :over } else { :within }
}

// The room that would be left if every short ingredient were brought just within tolerance.
fn Bottle.spare_room(self) -> Int {
  @capacity() - @ingredients.sum(it => max(it.poured, @lightest_allowed(it)))
}

// The room that would be left if every short ingredient were brought up to its target. Any scale
// that's precise enough can do with that, since its precision is within the tolerance.
fn Bottle.room_beyond_targets(self) -> Int {
  @capacity() - @ingredients.sum(it => @full_weight(it))
}

fn Bottle.full_weight(self, ingredient: Ingredient) -> Int {
  require ingredient.ordered <= @ordered_size

  if @verdict(ingredient) is :short { @target(ingredient) } else { ingredient.poured }
}

// Whether the batch can be finished at its present size, by only adding to it.
pub fn Bottle.can_finish(self) -> Bool {
  claim result
    == (@ingredients.sum(it => lightest_ending(self, it)) <= @capacity()
      and every it in @ingredients { is_not_over(self, it, @size) })

  @spare_room() >= 0 and @ingredients.all(it => @verdict(it) is not :over)
}

pub fn Bottle.is_finished(self) -> Bool {
  // **Passing.** Each ingredient is within tolerance of its share of the batch, rounded down.
  claim result
    == (@contents() <= @capacity() and every it in @ingredients { is_on_target(self, it) })

  @contents() <= @capacity() and @ingredients.all(it => @verdict(it) is :within)
}

pub spec fn is_on_target(bottle: Bottle, ingredient: Ingredient) -> Bool {
  target = ingredient.ordered * bottle.size / bottle.ordered_size
  (ingredient.poured - target).abs() * 1_000_000 <= target * bottle.tolerance.units
}

// ## Pouring

// `ingredient` is a position in the bottle's ingredients.
pub data Pour { ingredient: Size, amount: Amount }

// Returns the first pour that a station with this precision and stock can make.
pub fn Bottle.next_pour(self, precision: Amount, stock: Map<Name, Amount>) -> Pour? {
  claim if result is some(pour) { is_safe(self, pour) and suits(self, pour, precision, stock) }
  claim if @can_finish() { fits_within(self, result, @limit) }

  // **Progress.** A station that weighs single milligrams is never refused a pour that it could
  // make.
  claim if precision == 1 and @can_finish() and result is none {
    every it in @ingredients {
      is_on_target(self, it)
        or not stock.has(it.material)
        or not is_precise_enough(1, @target(it), @tolerance)
    }
  }

  // On any scale, a pour is only refused if not one increment of it could be made.
  claim if @can_finish() and result is none {
    every it in @ingredients {
      is_on_target(self, it) or not can_take_an_increment(self, it, precision, stock)
    }
  }

  // Whichever scales the other ingredients need, a pour never takes the room for their whole
  // increments.
  claim every scales: Scales {
    if result is some(pour)
        and can_finish_in_increments(self, scales)
        and precision_for(@ingredients[pour.ingredient], scales) == precision {
      leaves_room(self, pour, scales)
    }
  } by {
    if result is some(chosen) { modest_pour_leaves_room(self, chosen, scales) }
  }

  for index, ingredient in @ingredients {
    in_stock = stock.get(ingredient.material) else continue
    if in_stock < precision or @verdict(ingredient) is not :short { continue }
    target = @target(ingredient)
    if not is_precise_enough(precision, target, @tolerance) { continue }

    // In a tight bottle, aim below the target, to leave room for the other ingredients.
    aim = min(target, @lightest_allowed(ingredient) + @spare_room())
    if aim - ingredient.poured < precision { continue }

    // The others may need coarse scales, so leave room for their whole targets if that's possible.
    most = max(
      @need_in_increments(ingredient, precision),
      target - ingredient.poured + @room_beyond_targets(),
    )
    increments = min(min(aim - ingredient.poured, most), in_stock) / precision

    // The pour is within its aim, and the spare room allows for all that's already in the bottle.
    prove 0 < increments * precision <= aim - ingredient.poured
    prove @contents() + @lightest_allowed(ingredient) - ingredient.poured + @spare_room()
        <= @capacity() by {
      prove @ingredients.sum(it => max(it.poured, @lightest_allowed(it)) - it.poured)
        >= @lightest_allowed(ingredient) - ingredient.poured
    }

    return Pour { ingredient: index, amount: increments * precision }
  }

  none
}

// The least that brings a short ingredient within tolerance, in whole increments of this scale.
fn Bottle.need_in_increments(self, ingredient: Ingredient, precision: Amount) -> Int {
  require ingredient.ordered <= @ordered_size

  (@lightest_allowed(ingredient) - ingredient.poured).ceil_div(precision) * precision
}

// **Safe pours.** A pour adds material, and passes neither the limit nor the ingredient's share.
// The limit holds both with and without what the latest check found.
pub spec fn is_safe(bottle: Bottle, pour: Pour) -> Bool {
  ingredient = bottle.ingredients.get(pour.ingredient) else return false
  pour.amount > 0
    and bottle.ingredients.sum(it => it.poured) + pour.amount <= bottle.limit
    and bottle.ingredients.sum(it => it.poured) + bottle.offset + pour.amount <= bottle.limit
    and (ingredient.poured + pour.amount) * bottle.ordered_size <= ingredient.ordered * bottle.size
}

// **Suitable pours.** The station has that much, and can weigh it within the tolerance.
pub spec fn suits(bottle: Bottle, pour: Pour, precision: Amount, stock: Map<Name, Amount>) -> Bool {
  ingredient = bottle.ingredients.get(pour.ingredient) else return false
  target = ingredient.ordered * bottle.size / bottle.ordered_size
  pour.amount <= (stock.get(ingredient.material) else 0)
    and pour.amount % precision == 0
    and precision * 1_000_000 <= target * bottle.tolerance.units
}

// The station could weigh out one increment of this ingredient, and the others would still have
// room.
spec fn can_take_an_increment(
  bottle: Bottle,
  ingredient: Ingredient,
  precision: Amount,
  stock: Map<Name, Amount>,
) -> Bool {
  target = ingredient.ordered * bottle.size / bottle.ordered_size
  others =
    bottle.ingredients.sum(it => lightest_ending(bottle, it)) - lightest_ending(bottle, ingredient)
  precision <= (stock.get(ingredient.material) else 0)
    and precision * 1_000_000 <= target * bottle.tolerance.units
    and others + ingredient.poured + precision <= bottle.capacity()
}

// ## Changing the limit

// The lowest limit that covers the batch's size, and leaves room to finish it after this pour.
pub fn Bottle.lowest_limit(self, under_way: Pour?) -> Int {
  claim every limit: Int { (limit >= result) == fits_within(self, under_way, limit) }

  var needed = @limit - @spare_room()
  if under_way is some(pour) {
    // The spare room already allows for as much as brings the ingredient just within tolerance.
    ingredient = @ingredients[pour.ingredient]
    needed += max(pour.amount - max(@lightest_allowed(ingredient) - ingredient.poured, 0), 0)
  }

  max(@size, needed)
}

// A bottle of this limit could take the whole pour, and then enough of every short ingredient.
pub spec fn fits_within(bottle: Bottle, under_way: Pour?, limit: Int) -> Bool {
  room = limit - max(bottle.offset, 0)
  total = bottle.ingredients.sum(it => lightest_ending(bottle, it))
  if bottle.size > limit or total > room { return false }
  pour = under_way else return true
  ingredient = bottle.ingredients.get(pour.ingredient) else return false
  others = total - lightest_ending(bottle, ingredient)
  others + ingredient.poured + pour.amount <= room
}

pub fn Bottle.set_limit(edit self, limit: Amount) {
  proved require @size <= limit

  @limit = limit
}

pub spec fn differs_only_in_limit(before: Bottle, after: Bottle) -> Bool {
  Bottle { ..after, limit: max_weight } == Bottle { ..before, limit: max_weight }
}

// ## Overshoots

// Records what went in, and enlarges the batch if that was an overshoot and the bottle has room.
pub fn Bottle.add(edit self, index: Size, weight: Weight) {
  require index < @ingredients.size
  proved require @can_finish()

  claim is_added(old self, self, index, weight)

  // No material is wasted on enlarging a batch that could be finished as it was.
  claim @size == old @size or not Bottle { ..self, size: old @size }.can_finish()

  // **Recovery.** A batch is only left unfinishable if no size up to the limit would save it.
  claim every size: Amount {
    if @can_finish_at(size) { @can_finish() }
  }

  // It isn't made too large for its scales' whole increments, if any other size would fit them.
  claim every scales: Scales, size: Amount {
    if old @size <= size <= @limit
        and fits_in_increments(Bottle { ..self, size }, scales)
        and has_precise_scales(self, scales) {
      fits_in_increments(self, scales)
    }
  } by {
    if @size <= size {
      smaller_size_needs_fewer_increments(self, Bottle { ..self, size }, scales)
    } else {
      prove @room_beyond_targets() >= 0
      whole_increments_fit_within_targets(self, scales)
    }
  }

  @ingredients[index].poured += weight
  @size = @best_size(index)
}

// **Weights.** The weight is counted once, for its own ingredient. The formula, the limit, the
// tolerance and the offset stay as they were.
pub spec fn is_added(before: Bottle, after: Bottle, index: Int, weight: Int) -> Bool {
  after.size >= before.size
    and after.ordered_size == before.ordered_size
    and after.limit == before.limit
    and after.tolerance == before.tolerance
    and after.offset == before.offset
    and after.ingredients.size == before.ingredients.size
    and every at, was in before.ingredients {
      now = after.ingredients[at]
      now.material == was.material
        and now.ordered == was.ordered
        and now.poured == was.poured + if at == index { weight } else { 0 }
    }
}

// After an overshoot, the best size makes it the ingredient's new target. If the bottle has no room
// for the others' whole targets then, the smallest size that brings it within tolerance needs the
// least room of any.
fn Bottle.best_size(self, index: Size) -> Amount {
  require index < @ingredients.size
  proved require every at, it in @ingredients { at == index or @verdict(it) is not :over }
  claim result == @size or (@can_finish_at(result) and not @can_finish())
  claim every size: Amount {
    if @can_finish_at(size) { @can_finish_at(result) }
  }

  claim every size: Amount {
    if @can_finish_at(size) and size < result {
      Bottle { ..self, size: result }.room_beyond_targets() >= 0
    }
  }

  ingredient = @ingredients[index]
  if @verdict(ingredient) is not :over {
    prove every size: Amount {
      if @can_finish_at(size) { @can_finish_at(@size) }
    } by {
      smaller_size_needs_less_room(self, @size, size)
    }

    return @size
  }

  in_proportion = (ingredient.poured * @ordered_size).ceil_div(ingredient.ordered)
  if @can_finish_at(in_proportion)
      and Bottle { ..self, size: in_proportion }.room_beyond_targets() >= 0 {
    return in_proportion
  }

  just_enough = @smallest_size_for(ingredient)
  prove every size: Amount {
    if @can_finish_at(size) { @can_finish_at(just_enough) }
  } by {
    prove @size < just_enough <= size
    smaller_size_needs_less_room(self, just_enough, size)

    // The other ingredients weren't over, and their targets only grow.
    larger_size_adds_no_overshoot(self, just_enough)
    prove every it in @ingredients { is_not_over(self, it, just_enough) }
  }

  if @can_finish_at(just_enough) { just_enough } else { @size }
}

// Returns the smallest size at which an ingredient isn't over its tolerance.
fn Bottle.smallest_size_for(self, ingredient: Ingredient) -> Int {
  claim every size: Int { (size >= result) == is_not_over(self, ingredient, size) }

  target = (ingredient.poured * hundred_percent).ceil_div(hundred_percent + @tolerance.units)
  (target * @ordered_size).ceil_div(ingredient.ordered)
}

// Whether the batch could be finished at this size. A batch never shrinks.
fn Bottle.can_finish_at(self, size: Int) -> Bool {
  @size <= size <= @limit and Bottle { ..self, size }.can_finish()
}

// ## Proofs

spec fn is_not_over(bottle: Bottle, ingredient: Ingredient, size: Int) -> Bool {
  target = (ingredient.ordered * size).floor_div(bottle.ordered_size)
  ingredient.poured * 1_000_000 <= target * (1_000_000 + bottle.tolerance.units)
}

// The least that an ingredient can end at, with nothing taken out, and not be under its tolerance.
spec fn lightest_ending(bottle: Bottle, ingredient: Ingredient) -> Int {
  target = ingredient.ordered * bottle.size / bottle.ordered_size
  max(ingredient.poured, (target * (1_000_000 - bottle.tolerance.units)).ceil_div(1_000_000))
}

proof fn smaller_size_needs_less_room(bottle: Bottle, smaller: Int, larger: Int) {
  require bottle.size <= smaller <= larger <= bottle.limit
  claim Bottle { ..bottle, size: smaller }.spare_room()
    >= Bottle { ..bottle, size: larger }.spare_room()

  prove every it in bottle.ingredients {
    Bottle { ..bottle, size: smaller }.lightest_allowed(it)
      <= Bottle { ..bottle, size: larger }.lightest_allowed(it)
  }
}

proof fn larger_size_adds_no_overshoot(bottle: Bottle, size: Int) {
  require bottle.size <= size
  claim every it in bottle.ingredients {
    if bottle.verdict(it) is not :over { is_not_over(bottle, it, size) }
  }
}
