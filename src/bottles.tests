// Returns an empty bottle for ingredients named a, b, c and so on.
fn bottle_of(amounts: [Amount], limit: Amount, tolerance: Tolerance = 1) -> Bottle {
  named = List.filled_by(amounts.size, i => (Name("abcdef"[i..i + 1]), amounts[i]))
  Bottle.plan(named, limit, tolerance) else panic("the amounts fit")
}

// Returns the next pour's ingredient and amount, at a station that has `in_stock` of everything.
fn Bottle.asks(self, precision: Amount = 1, in_stock: Amount = max_weight) -> (Int, Int)? {
  pour = try @next_pour(precision, Map.of(@ingredients, it => (it.material, in_stock)))
  (pour.ingredient, pour.amount)
}

test "a formula has to fit its bottle, and is poured smallest first" {
  expect Bottle.plan([("a", 600), ("b", 401)], 1_000, 1) is none
  expect bottle_of([600, 200, 200], 1_000).ingredients.map(it => it.material) == ["b", "c", "a"]
}

test "the tolerance includes its edges, and a fraction of a milligram doesn't widen it" {
  for (poured, passes) in [(1_088, false), (1_089, true), (1_109, true), (1_110, false)] {
    var bottle = bottle_of([1_099], 1_109)
    bottle.add(0, poured)
    expect bottle.is_finished() == passes
  }
}

test "a short pour is topped up to its target, unless it's within tolerance" {
  var bottle = bottle_of([1_000, 3_000], 5_000)
  bottle.add(0, 989)
  expect bottle.asks() == (0, 11)
  bottle.add(0, 1)
  expect bottle.asks() == (1, 3_000)
}

test "a pour suits the station's precision and stock" {
  bottle = bottle_of([1_005, 3_005], 5_000)
  expect bottle.asks(precision: 10) == (0, 1_000)
  expect bottle.asks(precision: 11) == (1, 3_003)
  expect bottle.asks(precision: 31) is none
  expect bottle.asks(precision: 10, in_stock: 255) == (0, 250)
  expect bottle.asks(precision: 10, in_stock: 9) is none
  expect bottle.next_pour(1, Map()) is none
}

test "in a tight bottle, a later pour aims low to make up for an earlier one" {
  var bottle = bottle_of([1_000, 3_000], 4_000)
  bottle.add(0, 1_010)
  expect bottle.asks() == (1, 2_990)
  bottle.add(1, 2_991)
  expect not bottle.is_finished() and not bottle.can_finish()
}

test "in a tight bottle, a coarse scale leaves room for the whole increments that the others need" {
  var bottle = bottle_of([200, 200, 211], 611, 5)
  bottle.add(0, 204)
  expect bottle.asks(precision: 8) == (1, 192)
  bottle.add(1, 192)
  expect bottle.asks(precision: 8) == (2, 208)
}

test "an overshoot becomes the new target, and the other ingredients are topped up" {
  var bottle = bottle_of([1_000, 3_000], 4_400)
  bottle.add(0, 1_000)
  bottle.add(1, 3_300)
  expect bottle.size == 4_400 and bottle.asks() == (0, 100)
  bottle.add(0, 100)
  expect bottle.is_finished()
}

test "with less room, the batch grows just enough to bring the overshoot within tolerance" {
  var bottle = bottle_of([1_000, 3_000], 4_360)
  bottle.add(0, 1_100)
  expect bottle.size == 4_360 and bottle.asks() == (1, 3_260)

  var smaller = bottle_of([1_000, 3_000], 4_359)
  smaller.add(0, 1_100)
  expect smaller.size == 4_000 and not smaller.can_finish()
}

test "an enlargement leaves room for a coarse scale's whole increments" {
  var bottle = bottle_of([100, 1_000, 5_000, 10_000], 32_361)
  for (index, weight) in [(1, 1_999), (3, 20_189), (0, 201)] { bottle.add(index, weight) }

  bottle.pour_all(precision: 90)
  expect bottle.is_finished()
}

test "extra weight that a check found takes up room, and missing weight gives none" {
  for (weight, pour) in [(990, 2_990), (1_010, 2_990), (1_011, 2_989), (1_030, 2_970)] {
    var bottle = bottle_of([1_000, 3_000], 4_000)
    bottle.add(0, 1_010)
    bottle.set_checked_weight(weight)
    expect bottle.contents() == 1_010 and bottle.asks() == (1, pour)
    bottle.add(1, pour + 1)
    expect not bottle.is_finished() and not bottle.can_finish()
  }
}

test "extra weight limits an enlargement's contents, but not its size" {
  for (offset, size, can_finish) in [(0, 4_400, true), (62, 4_360, true), (63, 4_000, false)] {
    var bottle = bottle_of([1_000, 3_000], 4_400)
    bottle.set_checked_weight(offset)
    bottle.add(0, 1_100)
    expect bottle.size == size and bottle.can_finish() == can_finish
  }
}

test "the largest weights don't overflow" {
  for index in 0..2 {
    var bottle = bottle_of([2, max_weight - 2], max_weight, 50)
    bottle.add(1, max_weight - 2)
    bottle.add(index, max_weight)
    expect not bottle.can_finish()
  }
}

// The slow model: tries every size, and for each ingredient every weight that it could end at.
fn could_be_saved(ordered: [Amount], poured: [Int], from: Int, limit: Int, percent: Int) -> Bool {
  for size in from..=limit {
    var total = 0
    for index, amount in ordered {
      target = amount * size / ordered.sum()
      var weight = poured[index]
      while weight <= limit and (weight - target).abs() * 100 > target * percent { weight += 1 }

      total += weight
    }

    if total <= limit { return true }
  }

  false
}

type Small = Int where 1 <= it <= 50
type Position = Int where 0 <= it <= 2

test "a batch is given up exactly when a search of every size can't save it" (
  a: Small,
  b: Small,
  c: Small,
  room: Small,
  percent: Small,
  pours: [(Position, Small)],
) {
  ordered: List<Amount> = [a, b, c].sorted().map(it => Amount(it))
  limit = a + b + c + room - 1
  var bottle = bottle_of(ordered, limit, Percent.units(percent * 10_000)), poured = [0, 0, 0]
  for (index, weight) in pours {
    size_before = bottle.size
    bottle.add(index, weight)
    poured[index] += weight
    expect bottle.can_finish() == could_be_saved(ordered, poured, size_before, limit, percent)
    if not bottle.can_finish() { return }
  }
}

// The slow model: adds increments of this scale to each ingredient until it's within tolerance.
fn Bottle.could_end_in_increments(self, precision: Int, percent: Int) -> Bool {
  var total = 0
  for ingredient in @ingredients {
    target = ingredient.ordered * @size / @ordered_size
    var weight = Int(ingredient.poured)
    while (weight - target).abs() * 100 > target * percent {
      if weight > target or precision * 100 > target * percent { return false }
      weight += precision
    }

    total += weight
  }

  total <= @limit
}

// Makes each pour exactly as it's asked for, until this scale is asked for no more.
fn Bottle.pour_all(edit self, precision: Amount) {
  while @asks(precision) is some((index, amount)) { @add(index, amount) }
}

type Portion = Int where 200 <= it <= 900
type Precision = Int where 1 <= it <= 10

test "after an overshoot, any scale that could finish the bottle does, however tight it is" (
  a: Portion,
  b: Portion,
  c: Portion,
  overshot: Position,
  excess: Small,
  precision: Precision,
) {
  total = a + b + c
  for limit in total..total * 5 / 4 by 7 {
    var bottle = bottle_of([a, b, c], limit, 5)
    bottle.add(overshot, bottle.ingredients[overshot].ordered + excess)
    could_finish = bottle.could_end_in_increments(precision, 5)
    if bottle.can_finish() { bottle.pour_all(precision) }
    expect bottle.is_finished() == could_finish
  }
}
