// Queues and pours formulas from drawn catalogs, and compares their records with a model that works
// in exact fractions. The model knows only what's said in the protocol.
import big { Integer }
import ./lab { ingredients_in, Lab, number }

const raw_materials = 3

// Materials are named by position. One that's too large wraps round to an earlier material.
type Position = Int where 0 <= it <= 8
type Portions = Int where 1 <= it <= 1_000_000_000
type Mix = List<(Position, Portions)> where 1 <= it.size <= 4
type Millionths = Int where 1 <= it <= 999_999
type Premix = blend(Mix) | dilution(Position, Millionths, Position)
type Premixes = List<(Premix, Bool)> where it.size <= 6  // each with whether it's in stock
type Portion = Int where 1 <= it <= 100_000
type Order = List<(Position, Portion)> where 1 <= it.size <= 4

type Entry { recipe: List<(Int, Int)> = [], is_stocked: Bool = true }

// Every weight in the model is a whole number of parts, of which `scale` make a milligram.
type Model { entries: List<Entry>, scale: Integer }

// Defines and stocks the materials on the server too.
fn Model.new(edit lab: Lab, premixes: Premixes) -> Model {
  var model = Model { entries: List.filled(raw_materials, Entry {}), scale: Integer.from_int(1) }
  for at in 0..raw_materials { expect lab.send("MATERIAL m{at}") == "OK" }

  for (premix, is_stocked) in premixes {
    at = model.entries.size
    recipe: List<(Int, Int)> = match premix {
      :blend(mix) => mix.map(((of, parts)) => (of % at, Int(parts)))
      :dilution(of, strength, solvent) => [
        (of % at, Int(strength)),
        (solvent % at, 1_000_000 - strength),
      ]
    }

    expect lab.send(match premix {
      :blend(_) => "BLEND m{at} {words_for(recipe)}"
      :dilution(of, strength, solvent) => "DILUTION m{at} m{of % at} {strength / 10_000}.{(strength % 10_000).zero_pad(4)} m{solvent % at}"
    }) == "OK"

    model.scale = model.scale.mul_int(recipe.sum(it => it.1))
    model.entries.push(Entry { recipe, is_stocked })
  }

  for at, entry in model.entries {
    if entry.is_stocked { expect lab.send("STOCK m{at} 1000000000") == "OK" }
  }

  model
}

fn words_for(items: [(Int, Int)]) -> Text { items.map(((at, n)) => "m{at} {n}").join(" ") }

// Returns the exact weight of each material that these come to, by its position.
fn Model.shares(
  self,
  weights: [(Int, Int)],
  keeps_whole: fn(Int, Integer) -> Bool,
) -> List<Integer> {
  var shares = List.filled(@entries.size, Integer.from_int(0))
  for (at, weight) in weights { shares[at] = shares[at].add(@scale.mul_int(weight)) }

  for at in reverse raw_materials..@entries.size {
    if keeps_whole(at, shares[at]) { continue }
    whole = replace(edit shares[at], Integer.from_int(0))
    recipe = @entries[at].recipe
    for (of, parts) in recipe {
      share = whole.mul_int(parts).div_rounded(Integer.from_int(recipe.sum(it => it.1)), :half_up)
      shares[of] = shares[of].add(share else panic("a recipe has parts"))
    }
  }

  shares
}

// At a tolerance of 50%, a 1 mg scale can weigh anything from 2 mg up.
fn Model.is_surely_weighable(self, share: Integer) -> Bool { share.compare(@scale.mul_int(2)) >= 0 }

// Whether a weight in millionths of a milligram is nearer than `margin` of those to an exact one.
fn Model.is_near(self, millionths: Int, share: Integer, margin: Int) -> Bool {
  @scale.mul_int(millionths).sub(share.mul_int(1_000_000)).abs().compare(@scale.mul_int(margin)) < 0
}

fn position_of(material: Str) -> Int { number(material.trim_prefix("m")) }

// Reads a number with up to six decimal places.
fn millionths(word: Str) -> Int {
  (whole, fraction) = word.cut('.')
  number("{whole}{(fraction else "").pad_end(6, '0')}")
}

// Returns one column of the record's `raw` lines, in millionths, by the material's position.
fn raw_column(record: Str, index: Int) -> Map<Int, Int> {
  var values = Map<Int, Int>()
  for line in record.lines() {
    words = line.words().list()
    if words[0] != "raw" { continue }
    at = position_of(words[1])
    expect not values.has(at)
    values[at] = millionths(words[index].trim_suffix("%"))
  }

  values
}

fn Model.check_ingredients(self, record: Str, formula: [(Int, Int)]) {
  targets = Map.of(ingredients_in(record), it => (position_of(it.material), 1_000_000 * it.target))
  expect targets.values().sum() == 1_000_000 * formula.sum(it => it.1)

  // A premix of just under 2 mg may be rounded either way, so the server's choice is followed.
  shares = @shares(
    formula,
    (at, share) => @entries[at].is_stocked and (@is_surely_weighable(share) or targets.has(at)),
  )
  for at, share in shares {
    expect targets.has(at) == not share.is_zero()
    expect @is_near(targets.get(at) else 0, share, 1_000_000)
  }
}

fn Model.check_raw_lines(self, record: Str, poured: [(Int, Int)]) {
  weights = raw_column(record, 2)
  percents = raw_column(record, 3)
  contents = poured.sum(it => it.1)
  expect weights.values().sum() == 1_000_000 * contents and record.contains(" contents {contents} ")
  for at, share in @shares(poured, (_, _) => false) {
    expect share.is_zero() or weights.has(at)
    expect @is_near(weights.get(at) else 0, share, 100)
  }

  // A percentage is rounded to four places.
  for at, weight in weights {
    expect 0 <= at < raw_materials
    expect ((percents.get(at) else 0) * contents - 100 * weight).abs() <= 50 * contents
  }
}

type Miss = Int where -100 <= it <= 100

test "a formula's ingredients and its record's raw materials agree with exact fractions" (
  premixes: Premixes,
  order: Order,
  misses: [Miss],
) {
  var lab = Lab(["STATION bench hand 1"])
  model = Model(edit lab, premixes)

  // The formula counts back from the latest material, so that it often names a deep blend.
  size = each(1, 1_999)
  last = model.entries.size - 1
  formula = order.map(((at, portion)) => (last - at % (last + 1), portion * size))
  reply = lab.send("QUEUE t 1000000000 50 {words_for(formula)}")
  if reply != "OK" {
    // A formula is only refused if it comes to a trace that's too small to weigh.
    shares = model.shares(formula, (at, _) => model.entries[at].is_stocked)

    expect reply.starts_with("ERR unpourable ")
    expect shares.any(it => not it.is_zero() and not model.is_surely_weighable(it))
    return
  }

  model.check_ingredients(lab.send("RECORD t"), formula)
  var poured = List<(Int, Int)>()
  for miss in misses + List.filled(model.entries.size, Miss(0)) {
    next = lab.send("NEXT")
    ["POUR", "t", step, material, amount] = next.words().list() else break
    asked = number(amount)
    weight = min(asked + asked * miss / 100, 1_000_000_000)
    expect lab.send("DONE t {step} {weight}").starts_with("OK")
    poured.push((position_of(material), weight))
    model.check_raw_lines(lab.send("RECORD t"), poured)
  }
}
