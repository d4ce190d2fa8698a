// Parses a line into a request. README.md lists the commands.
import ./bottles { Tolerance }
import ./dispatch { Order, Report, Weighed }
import ./materials { Component, Parts, Recipe, Strength }
import ./planning { Diluting, Formula }
import ./rejection { Rejection }
import ./stations { Kind, Station }
import ./units { Amount, Name, Percent, Weight }

const max_wait_seconds = 3_600

pub type Request = query(Query) | command(Command) | next(wait: Duration)

pub type Query =
  | show(material: Name)
  | inventory(station: Name)
  | batches
  | record(batch: Name)
  | preview(Order)
  | history(batch: Name, after: Int)

pub type Command =
  | define(material: Name, recipe: Recipe)
  | register(Station)
  | set_stock(material: Name, weight: Weight)
  | enqueue(Order)
  | set_limit(batch: Name, limit: Amount)
  | cancel(batch: Name)
  | acknowledge(Report)

pub fn parse(line: [u8]) -> Request {
  text = line.utf8() else fail Rejection.unknown
  words = text.words().list()
  verb = words.first() else fail Rejection.unknown
  args = words[1..]
  match verb {
    "MATERIAL" => :command(:define(parse_only_name(args), []))
    "BLEND" => {
      [name, ..] = args else fail Rejection.args
      :command(:define(parse_name(name), parse_recipe(args[1..])))
    }
    "DILUTION" => {
      [name, material, strength, solvent] = args else fail Rejection.args
      recipe =
        materials.dilution(parse_name(material), parse_strength(strength), parse_name(solvent))
      :command(:define(parse_name(name), recipe))
    }
    "STATION" => :command(:register(parse_station(args)))
    "STOCK" => {
      [material, weight] = args else fail Rejection.args
      :command(:set_stock(parse_name(material), parse_weight(weight)))
    }
    "QUEUE" => :command(:enqueue(parse_order(args)))
    "DILUTE" => :command(:enqueue(parse_diluted_order(args)))
    "LIMIT" => {
      [name, limit] = args else fail Rejection.args
      :command(:set_limit(parse_name(name), parse_amount(limit)))
    }
    "CANCEL" => :command(:cancel(parse_only_name(args)))
    "NEXT" => match args {
      [] => :next(0s)
      [seconds] => :next(parse_wait(seconds))
      else => fail Rejection.args
    }
    "DONE" => :command(:acknowledge(parse_report(:pour, args)))
    "WEIGHED" => :command(:acknowledge(parse_report(:bottle, args)))
    "BATCHES" => if args.is_empty() { :query(:batches) } else { fail Rejection.args }
    "RECORD" => :query(:record(parse_only_name(args)))
    "PREVIEW" => :query(:preview(parse_diluted_order(args)))
    "HISTORY" => match args {
      [name] => :query(:history(parse_name(name), 0))
      [name, after] => :query(:history(parse_name(name), parse_number(after, "step")))
      else => fail Rejection.args
    }
    "INVENTORY" => :query(:inventory(parse_only_name(args)))
    "SHOW" => :query(:show(parse_only_name(args)))
    else => fail Rejection.unknown
  }
}

fn parse_only_name(args: [Str]) -> Name {
  [name] = args else fail Rejection.args
  parse_name(name)
}

fn parse_station(args: [Str]) -> Station {
  [name, kind, precision] = args else fail Rejection.args
  Station {
    name: parse_name(name),
    kind: Kind.from_name(kind) else fail Rejection.bad("kind"),
    precision: parse_amount(precision),
  }
}

fn parse_formula(limit: Str, tolerance: Str, amounts: [Str]) -> Formula {
  Formula {
    limit: parse_amount(limit),
    tolerance: parse_tolerance(tolerance),
    amounts: parse_pairs(amounts, (material, amount) => (material, parse_amount(amount))),
  }
}

fn parse_order(args: [Str]) -> Order {
  [name, limit, tolerance, ..] = args else fail Rejection.args
  Order { batch: parse_name(name), formula: parse_formula(limit, tolerance, args[3..]) }
}

fn parse_diluted_order(args: [Str]) -> Order {
  [name, limit, tolerance, solvent, least, ..] = args else fail Rejection.args
  Order {
    batch: parse_name(name),
    formula: parse_formula(limit, tolerance, args[5..]),
    diluting: Diluting { solvent: parse_name(solvent), least: parse_weight(least) },
  }
}

fn parse_report(weighed: Weighed, args: [Str]) -> Report {
  [batch, step, weight] = args else fail Rejection.args
  Report {
    weighed,
    batch: parse_name(batch),
    step: parse_number(step, "step"),
    weight: parse_weight(weight),
  }
}

fn parse_recipe(words: [Str]) -> Recipe {
  parse_pairs(words, (material, parts) => Component { material, parts: parse_parts(parts) })
}

// Reads a list in which each material's name is followed by its quantity.
fn parse_pairs<T: Owned>(words: [Str], to_item: fn(Name, Str) -> T fails Rejection) -> List<T> {
  if words.is_empty() or words.size % 2 != 0 { fail Rejection.args }
  if words.size / 2 > materials.max_components { fail Rejection.full("ingredients") }
  var items = List<T>()
  for at in 0..words.size by 2 { items.push(to_item(parse_name(words[at]), words[at + 1])) }

  items
}

fn parse_name(word: Str) -> Name { Name.of(word) else fail Rejection.bad("name") }

fn parse_weight(word: Str) -> Weight {
  Weight.of(parse_number(word, "weight")) else fail Rejection.bad("weight")
}

fn parse_amount(word: Str) -> Amount {
  Amount.of(parse_weight(word)) else fail Rejection.bad("weight")
}

fn parse_parts(word: Str) -> Parts {
  Parts.of(parse_number(word, "parts")) else fail Rejection.bad("parts")
}

fn parse_strength(word: Str) -> Strength {
  Strength.of(parse_percent(word, "strength")) else fail Rejection.bad("strength")
}

fn parse_tolerance(word: Str) -> Tolerance {
  Tolerance.of(parse_percent(word, "tolerance")) else fail Rejection.bad("tolerance")
}

fn parse_wait(word: Str) -> Duration {
  seconds = parse_number(word, "wait")
  if seconds > max_wait_seconds { fail Rejection.bad("wait") }
  Duration.from_seconds(seconds)
}

fn parse_number(word: Str, kind: Str) -> Int { word.parse_digits(10) else fail Rejection.bad(kind) }

fn parse_percent(word: Str, kind: Str) -> Percent {
  Percent.read(word) else fail Rejection.bad(kind)
}
