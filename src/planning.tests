import ./lab { Lab }

const catalog = [
  "MATERIAL rose",
  "MATERIAL musk",
  "MATERIAL dpg",
  "DILUTION musk-10 musk 10 dpg",
  "BLEND base rose 2 musk-10 1",
]

// Returns the ingredients for a formula at 1%, or its rejection.
fn planned(setup: [Str], take amounts: List<(Name, Amount)>) -> Text {
  var lab = Lab(catalog)
  for line in setup { expect lab.send(line) == "OK" }

  formula = Formula { amounts, limit: 100_000, tolerance: 1 }
  bottle = plan(formula, lab.state.catalog, lab.state.stations) catch e { return e.reply() }
  bottle.ingredients.map(it => "{it.material} {it.ordered}").join(", ")
}

const raw_stock: List<Str> = [
  "STATION h hand 1", "STOCK rose 9000", "STOCK musk 9000", "STOCK dpg 9000",
]

test "a premix is poured whole if there's enough of it, and is otherwise expanded" {
  expect planned(raw_stock + ["STOCK base 3000"], [("base", 3_000)]) == "base 3000"
  expect planned(raw_stock + ["STOCK base 2000", "STOCK musk-10 1000"], [("base", 3_000)])
    == "musk-10 1000, rose 2000"
  expect planned(raw_stock, [("base", 3_000)]) == "musk 100, dpg 900, rose 2000"
}

test "a premix is expanded if its only station is too coarse for it" {
  setup = raw_stock + ["STATION m machine 50", "STOCK base 9000"]
  expect planned(setup, [("base", 3_000)]) == "musk 100, dpg 900, rose 2000"
  expect planned(setup, [("base", 6_000)]) == "base 6000"
}

test "stations can share an ingredient that none has enough of" {
  setup = ["STATION a hand 1", "STOCK rose 600", "STATION b hand 1", "STOCK rose 400"]
  expect planned(setup, [("rose", 1_000)]) == "rose 1000"
  expect planned(setup, [("rose", 1_100)]) == "ERR unpourable rose 1100"
}

test "a material that's reached in several ways is one ingredient" {
  // Neither 60 mg of musk-10 could be weighed by itself.
  setup = raw_stock + ["STOCK musk-10 1000"]
  expect planned(setup, [("musk-10", 60), ("base", 180), ("rose", 80)]) == "musk-10 120, rose 200"
}

test "fractions of a milligram are added up before they're rounded" {
  amounts = [("musk", 100)] + List.filled(10, (Name("musk-10"), Amount(14)))
  expect planned(raw_stock, amounts) == "musk 114, dpg 126"
  expect planned(raw_stock, [("base", 4_000)]) == "musk 133, dpg 1200, rose 2667"
}

test "a premix is expanded if rounding makes it more than the stations can supply" {
  // The premix comes to 1,000.33 mg, and gets the odd milligram. 990 mg would only do for 1,000.
  setup = raw_stock + ["BLEND thirds musk-10 1 rose 1 dpg 1", "STOCK musk-10 990"]
  expect planned(setup, [("thirds", 3_000)]) == "dpg 1000, musk-10 1000, rose 1000"
  expect planned(setup, [("thirds", 3_001)]) == "musk 100, rose 1000, dpg 1901"
}

test "a formula is refused if it can't be made, and a trace is never dropped" {
  expect planned(raw_stock, [("musk", 99)]) == "ERR unpourable musk 99"
  expect planned(raw_stock, [("musk-10", 4), ("dpg", 1_000)]) == "ERR unpourable musk 0"
  expect planned(raw_stock, [("iris", 1_000)]) == "ERR missing iris"
  expect planned(raw_stock, [("rose", 50_000), ("dpg", 50_001)]) == "ERR overflow"
  expect planned(raw_stock, [("rose", 1_000_000_000), ("dpg", 1_000_000_000)]) == "ERR overflow"
}

test "blends that share components are each expanded once" {
  // There are 2^60 paths from the last blend to rose.
  var blends: List<Text> = ["BLEND b0 rose 1"]
  for level in 1..=60 { blends.push("BLEND b{level} b{level - 1} 1 b{level - 1} 2") }

  expect planned(raw_stock + blends.map(it => it[..]), [("b60", 1_000)]) == "rose 1000"
}
