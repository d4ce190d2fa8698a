import ./lab { Lab }

fn in_dpg(definitions: [Str]) -> Dilutions {
  raw: List<Str> = ["MATERIAL dpg", "MATERIAL ipm", "MATERIAL rose", "MATERIAL musk"]
  Dilutions(Lab(raw + definitions).state.catalog, "dpg")
}

fn Dilutions.options(self, ingredient: Name) -> Text {
  @weaker_than(ingredient).map(it => it.name).join(" ")
}

test "a dilution is any premix of the solvent and just one other raw material" {
  dilutions = in_dpg([
    "BLEND only-rose rose 1",
    "BLEND only-dpg dpg 1 dpg 2",
    "DILUTION backwards dpg 20 rose",
    "BLEND wrapped only-rose 1 only-dpg 1",
    "BLEND twice backwards 1 wrapped 1 dpg 8",
    "DILUTION in-ipm rose 10 ipm",
    "DILUTION in-both in-ipm 10 dpg",
    "BLEND accord backwards 999 musk 1",
    "DILUTION accord-10 accord 10 dpg",
  ])
  expect dilutions.options("rose") == "backwards wrapped twice"
  expect dilutions.options("wrapped") == "twice"
  expect dilutions.strength("twice").to_fine_weight() == 0.13
  for other in ["twice", "musk", "dpg", "only-rose", "only-dpg", "in-ipm", "in-both", "accord"] {
    expect dilutions.options(other) == ""
  }
}

test "equal strengths go by name, and neither is weaker than the other" {
  dilutions = in_dpg([
    "BLEND third rose 1 dpg 2",
    "BLEND seventh rose 1 dpg 6",
    "BLEND c third 1 dpg 6",
    "BLEND a rose 1 dpg 20",
    "BLEND d seventh 1 dpg 2",
    "BLEND b third 1 seventh 2 dpg 10",
    "BLEND e rose 47619047 dpg 952380953",
  ])
  expect dilutions.options("seventh") == "a b c d e"
  expect dilutions.options(each("a", "b", "c", "d")) == "e"
}
