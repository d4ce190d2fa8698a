// Dilutes formulas from drawn catalogs, and compares the outcome with a model that follows the
// rules in NOTES.md in exact fractions.
import big { Nat }
import ./lab { ingredients_in, Lab }

// ## Fractions

data Fraction { over: Nat, under: Nat }  // in lowest terms

fn lowest(over: Nat, under: Nat) -> Fraction {
  divisor = over.gcd(under)
  Fraction { over: quotient(over, divisor), under: quotient(under, divisor) }
}

fn quotient(a: Nat, b: Nat) -> Nat { a.div_rem(b)?.quotient else panic("the divisor isn't 0") }

fn exact(n: Int) -> Fraction {
  Fraction { over: Nat.from_u64(u64(n)), under: Nat.from_u64(1) }
}

fn Fraction.plus(self, b: Fraction) -> Fraction {
  lowest(@over.mul(b.under).add(b.over.mul(@under)), @under.mul(b.under))
}

fn Fraction.minus(self, b: Fraction) -> Fraction? {
  lowest(try @over.mul(b.under).checked_sub(b.over.mul(@under)), @under.mul(b.under))
}

fn Fraction.times(self, b: Fraction) -> Fraction { lowest(@over.mul(b.over), @under.mul(b.under)) }

fn Fraction.per(self, b: Fraction) -> Fraction { lowest(@over.mul(b.under), @under.mul(b.over)) }

fn Fraction.is_below(self, b: Fraction) -> Bool { @minus(b) is none }

fn Fraction.floor(self) -> Int { Int(quotient(@over, @under).to_u64() else panic("it fits")) }

fn Fraction.ceiling(self) -> Int {
  @floor() + if self == exact(@floor()) { 0 } else { 1 }
}

fn Fraction.nearest(self) -> Int { @plus(exact(1).per(exact(2))).floor() }

// ## The model

// Materials go by position. The first three are raw, and the very first is the solvent. Their names
// are in another order than their definitions.
const names = ["s", "r", "m", "f", "b", "x", "a", "t", "c", "z"]
const raw_materials = 3

type Entry { recipe: List<(Int, Int)> = [], content: List<Fraction>, stock: Int }

type Model {
  entries: List<Entry> = [],
  least: Int,
  shares: List<Fraction> = [],
  poured_as: Map<Int, Int> = Map(),
  is_tipped: Bool = false,  // whether a judgment hung on which way a share is rounded
}

fn Model.define(edit self, take recipe: List<(Int, Int)>, stock: Int) {
  whole = exact(recipe.sum(it => it.1))
  var content =
    List.filled_by(raw_materials, raw => exact(if raw == @entries.size { 1 } else { 0 }))
  for (of, parts) in recipe {
    for raw, edit share in content {
      share = share.plus(@entries[of].content[raw].times(exact(parts)).per(whole))
    }
  }

  @entries.push(Entry { recipe, content, stock })
  @shares.push(exact(0))
}

// The bench weighs single milligrams, and the tolerance is 2%.
fn Model.can_pour(self, at: Int, weight: Int) -> Bool {
  weight >= 50 and @entries[at].stock >= weight - weight / 50
}

fn Model.can_supply(edit self, at: Int, share: Fraction) -> Bool {
  if @can_pour(at, share.floor()) != @can_pour(at, share.ceiling()) { @is_tipped = true }
  @can_pour(at, share.nearest())
}

fn Model.expand(edit self, formula: [(Int, Int)]) {
  for (at, amount) in formula { @shares[at] = @shares[at].plus(exact(amount)) }

  for at in reverse 0..@entries.size {
    share = copy @shares[at]
    if share == exact(0) { continue }
    if at < raw_materials or @can_supply(at, share) {
      @poured_as[at] = at
      continue
    }

    @break_down(at)
  }
}

fn Model.break_down(edit self, at: Int) {
  share = replace(edit @shares[at], exact(0))
  recipe = copy @entries[at].recipe
  for (of, parts) in recipe {
    @shares[of] = @shares[of].plus(share.times(exact(parts)).per(exact(recipe.sum(it => it.1))))
  }
}

// The raw material that something is, or is a dilution of.
fn Model.base(self, at: Int) -> Int? {
  content = @entries[at].content
  [raw] = [1, 2].filter(it => content[it] != exact(0)) else return none
  if at == raw or content[0] != exact(0) { raw } else { none }
}

fn Model.strength(self, at: Int) -> Fraction {
  @entries[at].content[@base(at) else panic("it has a strength")]
}

// Strongest first, and then by name.
fn Model.weaker_than(self, at: Int) -> List<Int> {
  base = @base(at) else return []
  var weaker = List
    .filled_by(@entries.size, it => Int(it))
    .filter(it => @base(it) == base and @strength(it).is_below(@strength(at)))
  weaker.sort_with((a, b) => {
    @strength(b).is_below(@strength(a)) or (@strength(a) == @strength(b) and names[a] < names[b])
  })

  weaker
}

// Returns the dilution's share after a swap, and the solvent that the swap takes.
fn Model.after_swap(self, at: Int, dilution: Int) -> (Fraction, Fraction) {
  added = @shares[at].times(@strength(at)).per(@strength(dilution))
  (@shares[dilution].plus(added), added.minus(@shares[at]) else panic("it's weaker"))
}

// Returns the solvent that the swap takes.
fn Model.swap(edit self, at: Int, dilution: Int) -> Fraction {
  (share, taken) = @after_swap(at, dilution)
  @shares[at] = exact(0)
  @shares[dilution] = share
  for _, edit poured in @poured_as {
    if poured == at { poured = dilution }
  }

  taken
}

// Returns how the refusal starts, if there is one.
fn Model.swap_unpourable(edit self) -> Text? {
  var taken = exact(0)
  for raw in [1, 2] {
    if @shares[raw] == exact(0) or @can_supply(raw, @shares[raw]) { continue }
    var suppliable = List<Int>()
    for it in @weaker_than(raw) {
      if @can_supply(it, @after_swap(raw, it).0) { suppliable.push(it) }
    }

    taken = taken.plus(@swap(raw, suppliable.first() else return "ERR unpourable "))
  }

  @shares[0] =
    @shares[0].minus(taken) else return "ERR solvent {taken.minus(@shares[0])?.ceiling() else 0}\n"
  none
}

fn Model.swap_small(edit self) {
  var turns = List
    .filled_by(@entries.size, it => Int(it))
    .filter(it => @shares[it] != exact(0) and @shares[it].nearest() < @least)
  turns.sort_with((a, b) => {
    @shares[a].is_below(@shares[b]) or (@shares[a] == @shares[b] and names[a] < names[b])
  })

  for at in turns {
    if @shares[at].nearest() >= @least { continue }
    var allowed = List<Int>()
    for it in @weaker_than(at) {
      (share, taken) = @after_swap(at, it)
      left = @shares[0].minus(taken) else continue
      leaves_enough = left.nearest() == 0 or (left.nearest() >= @least and @can_supply(0, left))
      if leaves_enough and @can_supply(it, share) { allowed.push(it) }
    }

    weakest = @strength(allowed.last() else continue)
    chosen = allowed.first_where(it => @after_swap(at, it).0.nearest() >= @least)
      else allowed.first_where(it => @strength(it) == weakest)
      else panic("one is the weakest")
    taken = @swap(at, chosen)
    @shares[0] = @shares[0].minus(taken) else panic("the swap was allowed")
  }
}

// Returns how the refusal starts, if there is one.
fn Model.dilute(edit self, formula: [(Int, Int)]) -> Text? {
  @expand(formula)
  if @swap_unpourable() is some(refusal) { return refusal }
  @swap_small()
  if @shares[0].nearest() == 0 or @can_supply(0, @shares[0]) { return none }
  if @shares[0].floor() == 0 { @is_tipped = true }
  "ERR unpourable s "
}

// ## Checking a record

// By each material's position, with 0 for one that isn't an ingredient.
fn Model.targets_in(self, record: Str) -> List<Int> {
  var targets = List.filled(@entries.size, 0)
  for it in ingredients_in(record) {
    at = names.find(it.material) else panic("that's a material")
    targets[at] = it.target
    expect @can_pour(at, targets[at])
  }

  targets
}

// Whichever swaps were made, each raw material is only out by its part of a milligram of each
// ingredient. This doesn't go by the rules for choosing them.
fn Model.check_composition(self, targets: [Int], formula: [(Int, Int)]) {
  expect targets.sum() == formula.sum(it => it.1)
  for raw in 0..raw_materials {
    var ordered = exact(0), planned = exact(0), margin = exact(0)
    for (at, amount) in formula {
      ordered = ordered.plus(@entries[at].content[raw].times(exact(amount)))
    }

    for at, target in targets {
      planned = planned.plus(@entries[at].content[raw].times(exact(target)))
      if target > 0 or at == 0 { margin = margin.plus(@entries[at].content[raw]) }
    }

    expect not ordered.plus(margin).is_below(planned) and not planned.plus(margin).is_below(ordered)
  }
}

fn Model.check_choices(self, targets: [Int], record: Str) {
  for at, share in @shares { expect share.floor() <= targets[at] <= share.ceiling() }

  swaps = @poured_as.entry_list()
    .filter(it => it.key != it.value)
    .map(it => "swap {names[it.key]} {names[it.value]}")
  expect record.lines().filter(it => it.starts_with("swap ")).join("\n")
    == swaps.sorted().join("\n")
}

// ## Drawn catalogs

// Round numbers make ties and exact fits common, and the others make fractions.
const parts_choices = [1, 2, 4, 9, 19, 99, 6, 37]
const stocks = [90_000, 90_000, 90_000, 90_000, 0, 0, 98, 490]
const amounts = [5, 20, 49, 60, 100, 149, 500, 1_003]
const solvent_amounts = [0, 80, 540, 900, 2_001, 9_000, 20_000, 60_000]
const leasts = [0, 50, 100, 101, 200, 600, 1_000, 5_000]

type Choice = Int where 0 <= it <= 7
type Position = Int where 0 <= it <= 9  // One that's too large wraps round to an earlier material.

// Most premixes are an earlier material cut with the solvent.
data Premix { of: Position, blended_with: Position, parts: Choice, kind: Choice, stock: Choice }
type Lines = List<(Position, Choice)> where 1 <= it.size <= 4

fn words_for(items: [(Int, Int)]) -> Text { items.map(((at, n)) => "{names[at]} {n}").join(" ") }

// Returns a server with the model's catalog and stock.
fn Model.to_lab(self) -> Lab {
  var lab = Lab(["STATION bench hand 1"])
  for at, entry in @entries {
    verb = if at < raw_materials { "MATERIAL" } else { "BLEND" }
    expect lab.send("{verb} {names[at]} {words_for(entry.recipe)}") == "OK"
    expect lab.send("STOCK {names[at]} {entry.stock}") == "OK"
  }

  lab
}

test "a diluted formula is made of the same, and has the swaps that exact fractions give" (
  raw_stocks: [Choice; 3],
  premixes: [Premix; 7],
  lines: Lines,
  solvent: Choice,
  least: Choice,
) {
  var model = Model { least: leasts[least] }
  for stock in raw_stocks { model.define([], stocks[stock]) }

  for it in premixes {
    size = model.entries.size
    other = if it.kind == 7 { it.blended_with % size } else { 0 }
    model.define([(1 + it.of % (size - 1), 1), (other, parts_choices[it.parts])], stocks[it.stock])
  }

  formula = (
    lines.map(((at, amount)) => (Int(at), amounts[amount])) + [(0, solvent_amounts[solvent])]
  ).filter(it => it.1 > 0)
  var lab = model.to_lab()
  order = "t 90000 2 s {model.least} {words_for(formula)}"
  record = lab.send("PREVIEW {order}")
  is_accepted = record.starts_with("OK")
  expect lab.send("DILUTE {order}") == if is_accepted { "OK" } else { record }
  if lab.send("QUEUE u 90000 2 {words_for(formula)}") == "OK" {
    expect is_accepted and not lab.send("RECORD u").contains("swap")
  }

  targets = model.targets_in(record)
  if is_accepted {
    expect lab.send("RECORD t") == record
    model.check_composition(targets, formula)
  }

  refusal = model.dilute(formula)
  if model.is_tipped { return }
  if refusal is some(start) {
    expect "{record}\n".starts_with(start)
  } else {
    expect is_accepted
    model.check_choices(targets, record)
  }
}

// ## Shares that rounding can tip

// However the rounding fell, a material is poured as it is if its whole share could be either way.
// For any other premix, the server's choice is followed.
fn Model.check_nothing_is_passed_over(edit self, record: Str, formula: [(Int, Int)]) {
  targets = @targets_in(record)
  for (at, amount) in formula { @shares[at] = exact(amount) }

  for at in reverse 1..@entries.size {
    share = copy @shares[at]
    if @can_pour(at, share.floor()) and @can_pour(at, share.ceiling()) {
      expect targets[at] >= share.floor() and not record.contains("\nswap {names[at]} ")
    } else if targets[at] == 0 {
      @break_down(at)
    }
  }
}

// A premix of an earlier material, whose share is just under the 50 mg that the bench can weigh.
type Hundredths = Int where 4_950 <= it <= 4_975
data Borderline { of: Position, parts: Choice, share: Hundredths }

test "however rounding tips the others, a premix that can be poured isn't broken down" (
  premixes: [Borderline; 5],
  trace: Hundredths,
) {
  var model = Model { least: 0 }
  for _ in 0..raw_materials { model.define([], 90_000) }

  var accord = List<(Int, Int)>()
  for it in premixes {
    earlier = [1] + accord.map(part => part.0)
    accord.push((model.entries.size, it.share))
    model.define([(earlier[it.of % earlier.size], 1), (0, parts_choices[it.parts])], 90_000)
  }

  // DILUTE swaps a trace for this dilution, which then has first call on a spare milligram.
  model.define([(2, 500), (0, trace + 26 - 500)], 90_000)
  (request, last) = each(("QUEUE t 90000 2", (2, 6_080)), ("DILUTE t 90000 2 s 0", (2, 500)))
  accord.push(last)
  model.define(accord + [(0, 100_000 - accord.sum(it => it.1))], 0)

  formula = [(9, 1_000), (1, 500)]
  var lab = model.to_lab()
  expect lab.send("{request} {words_for(formula)}") == "OK"
  model.check_nothing_is_passed_over(lab.send("RECORD t"), formula)
}
