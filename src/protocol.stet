// Parses a line into a request. README.md lists the commands.
import ./bottles { Tolerance }
import ./dispatch { Order, Report, Weighed }
import ./materials { Component, Parts, Recipe, Strength }
import ./planning { Diluting, Formula }
import ./rejection { Rejection }
import ./stations { Kind, Station }
import ./units { Amount, Name, Percent, Weight }

const max_wait_seconds = 3_600

pub type Request = query(Query) | command(Command) | next(wait: Duration)

pub type Query =
  | show(material: Name)
  | inventory(station: Name)
  | batches
  | record(batch: Name)
  | preview(Order)
  | history(batch: Name, after: Int)

pub type Command =
  | define(material: Name, recipe: Recipe)
  | register(Station)
  | set_stock(material: Name, weight: Weight)
  | enqueue(Order)
  | set_limit(batch: Name, limit: Amount)
  | cancel(batch: Name)
  | acknowledge(Report)

pub fn parse(line: [u8]) -> Request {
  text = line.utf8() else fail Rejection.unknown
  words = text.words().list()
  match words[..] {
    ["MATERIAL", name] => :command(:define(parse_name(name), []))
    ["BLEND", name, ..] => :command(:define(parse_name(name), parse_recipe(words[2..])))
    ["DILUTION", name, material, strength, solvent] => {
      recipe =
        materials.dilution(parse_name(material), parse_strength(strength), parse_name(solvent))
      :command(:define(parse_name(name), recipe))
    }
    ["STATION", name, kind, precision] => :command(:register(Station {
      name: parse_name(name),
      kind: Kind.from_name(kind) else fail Rejection.bad("kind"),
      precision: parse_amount(precision),
    }))
    ["STOCK", material, weight] => :command(:set_stock(parse_name(material), parse_weight(weight)))
    ["QUEUE", name, limit, tolerance, ..] => :command(:enqueue(Order {
      batch: parse_name(name),
      formula: parse_formula(limit, tolerance, words[4..]),
    }))
    ["DILUTE", ..] => :command(:enqueue(parse_diluted_order(words[1..])))
    ["LIMIT", name, limit] => :command(:set_limit(parse_name(name), parse_amount(limit)))
    ["CANCEL", name] => :command(:cancel(parse_name(name)))
    ["NEXT"] => :next(0s)
    ["NEXT", seconds] => :next(parse_wait(seconds))
    ["DONE", batch, step, weight] =>
      :command(:acknowledge(parse_report(:pour, batch, step, weight)))
    ["WEIGHED", batch, step, weight] =>
      :command(:acknowledge(parse_report(:bottle, batch, step, weight)))
    ["BATCHES"] => :query(:batches)
    ["RECORD", name] => :query(:record(parse_name(name)))
    ["PREVIEW", ..] => :query(:preview(parse_diluted_order(words[1..])))
    ["HISTORY", name] => :query(:history(parse_name(name), 0))
    ["HISTORY", name, after] => :query(:history(parse_name(name), parse_number(after, "step")))
    ["INVENTORY", name] => :query(:inventory(parse_name(name)))
    ["SHOW", name] => :query(:show(parse_name(name)))
    [word, ..] if is_command(word) => fail Rejection.args
    else => fail Rejection.unknown
  }
}

fn is_command(word: Str) -> Bool {
  word is "MATERIAL" | "BLEND" | "DILUTION" | "SHOW" | "STATION" | "STOCK" | "INVENTORY" | "QUEUE"
    | "BATCHES" | "RECORD" | "NEXT" | "DONE" | "WEIGHED" | "LIMIT" | "CANCEL" | "HISTORY"
}

fn parse_formula(limit: Str, tolerance: Str, amounts: [Str]) -> Formula {
  Formula {
    limit: parse_amount(limit),
    tolerance: parse_tolerance(tolerance),
    amounts: parse_pairs(amounts, (material, amount) => (material, parse_amount(amount))),
  }
}

fn parse_diluted_order(words: [Str]) -> Order {
  [name, limit, tolerance, solvent, least, ..] = words else fail Rejection.args
  Order {
    batch: parse_name(name),
    formula: parse_formula(limit, tolerance, words[5..]),
    diluting: Diluting { solvent: parse_name(solvent), least: parse_weight(least) },
  }
}

fn parse_report(weighed: Weighed, batch: Str, step: Str, weight: Str) -> Report {
  Report {
    weighed,
    batch: parse_name(batch),
    step: parse_number(step, "step"),
    weight: parse_weight(weight),
  }
}

fn parse_recipe(words: [Str]) -> Recipe {
  parse_pairs(words, (material, parts) => Component { material, parts: parse_parts(parts) })
}

// Reads a list in which each material's name is followed by its quantity.
fn parse_pairs<T: Owned>(words: [Str], to_item: fn(Name, Str) -> T fails Rejection) -> List<T> {
  if words.is_empty() or words.size % 2 != 0 { fail Rejection.args }
  if words.size / 2 > materials.max_components { fail Rejection.full("ingredients") }
  var items = List<T>()
  for at in 0..words.size by 2 { items.push(to_item(parse_name(words[at]), words[at + 1])) }

  items
}

fn parse_name(word: Str) -> Name { Name.of(word) else fail Rejection.bad("name") }

fn parse_weight(word: Str) -> Weight {
  Weight.of(parse_number(word, "weight")) else fail Rejection.bad("weight")
}

fn parse_amount(word: Str) -> Amount {
  Amount.of(parse_weight(word)) else fail Rejection.bad("weight")
}

fn parse_parts(word: Str) -> Parts {
  Parts.of(parse_number(word, "parts")) else fail Rejection.bad("parts")
}

fn parse_strength(word: Str) -> Strength {
  Strength.of(parse_percent(word, "strength")) else fail Rejection.bad("strength")
}

fn parse_tolerance(word: Str) -> Tolerance {
  Tolerance.of(parse_percent(word, "tolerance")) else fail Rejection.bad("tolerance")
}

fn parse_wait(word: Str) -> Duration {
  seconds = parse_number(word, "wait")
  if seconds > max_wait_seconds { fail Rejection.bad("wait") }
  Duration.from_seconds(seconds)
}

fn parse_number(word: Str, kind: Str) -> Int { word.parse_digits(10) else fail Rejection.bad(kind) }

fn parse_percent(word: Str, kind: Str) -> Percent {
  Percent.read(word) else fail Rejection.bad(kind)
}
