import ./lab { ingredients_in, Lab }

const shelf: List<Str> = [
  "MATERIAL dpg",
  "MATERIAL hedione",
  "MATERIAL rose",
  "MATERIAL musk",
  "DILUTION rose-10 rose 10 dpg",
  "DILUTION rose-1 rose-10 10 dpg",
  "DILUTION rose-5 rose 5 dpg",
  "BLEND musk-20 musk 1 dpg 4",
  "BLEND accord hedione 999 rose 1",
  "STATION bench hand 1",
  "STOCK dpg 50000",
  "STOCK hedione 50000",
  "STOCK rose 50000",
  "STOCK rose-10 50000",
  "STOCK rose-1 50000",
  "STOCK musk-20 50000",
]

// Returns the targets and the swaps of the batch that a request queues, or its refusal. A DILUTE
// has to do what its preview showed.
fn outcome_of(request: Str, setup: [Str] = []) -> Text {
  var lab = Lab(shelf + setup)
  preview = request.strip_prefix("DILUTE").map(words => lab.send("PREVIEW{words}"))
  reply = lab.send(request)
  record = if reply == "OK" { lab.send("RECORD t") } else { reply }
  expect preview is none or preview == record
  if reply != "OK" { return reply }
  targets = ingredients_in(record).map(it => "{it.material} {it.target}")
  (targets + record.lines().filter(it => it.starts_with("swap ")).map(it => Text(it))).join(", ")
}

// The words are `least` and the formula. At 2%, the bench can weigh anything from 50 mg up.
fn diluted(words: Str, setup: [Str] = []) -> Text {
  outcome_of("DILUTE t 15000 2 dpg {words}", setup)
}

const trial = "hedione 6000 rose 5 dpg 3995"

const trial_record = """
  OK 6
  batch t ready
  bottle ordered 10000 size 10000 contents 0 limit 15000 tolerance 2
  swap rose rose-10
  ingredient rose-10 target 50 allowed 1 poured 0 short
  ingredient dpg target 3950 allowed 79 poured 0 short
  ingredient hedione target 6000 allowed 120 poured 0 short
  """

// ## What can't be poured

test "a trace is poured from its dilution, as an ordinary ingredient" {
  var lab = Lab(shelf)
  lab.expect_replies([
    ("QUEUE t 15000 2 {trial}", "ERR unpourable rose 5"),
    ("PREVIEW t 15000 2 dpg 0 {trial}", trial_record),
    ("BATCHES", "OK 0"),
    ("DILUTE t 15000 2 dpg 0 {trial}", "OK"),
    ("RECORD t", trial_record),
    ("{each("DILUTE", "PREVIEW")} t 15000 2 dpg 0 {trial}", "ERR exists t"),
    ("NEXT", "POUR t 1 rose-10 50"),
    ("DONE t 1 55", "OK ready 11000"),
    ("NEXT", "POUR t 2 dpg 4345"),
    ("DONE t 2 4345", "OK ready 11000"),
    ("NEXT", "POUR t 3 hedione 6600"),
    ("DONE t 3 6600", "OK passed 11000"),
  ])
  record = lab.send("RECORD t")
  expect record.lines().has("swap rose rose-10") and record.lines().has("raw rose 5.5 0.0500%")
  expect lab.send("INVENTORY bench").ends_with("\nrose 50000\nrose-1 50000\nrose-10 49945")
}

test "a batch keeps its swap when the dilution runs out" {
  var lab = Lab(shelf + ["DILUTE t 15000 2 dpg 0 {trial}"])
  lab.expect_replies([("STOCK rose-10 0", "OK"), ("RECORD t", trial_record)])
}

test "a raw material gets the strongest dilution that the stations can supply" {
  expect diluted("0 {trial}", ["STOCK rose-10 48"])
    == "rose-1 500, dpg 3500, hedione 6000, swap rose rose-1"
  expect diluted("0 accord 1400 dpg 8600") == "rose-1 140, hedione 1399, dpg 8461, swap rose rose-1"
  expect diluted("0 rose-5 40 dpg 9960") == "rose-1 200, dpg 9800, swap rose rose-1"
}

test "a dilution that's already an ingredient is judged by the sum" {
  formula = "0 rose 2 rose-10 100 dpg 9898"
  expect diluted(formula) == "rose-10 120, dpg 9880, swap rose rose-10"
  expect diluted(formula, ["STOCK rose-10 100"])
    == "rose-10 100, rose-1 200, dpg 9700, swap rose rose-1"
}

test "the added weight comes off the neat solvent, and any that's left has to be pourable" {
  expect diluted("0 musk 1000 dpg 4000", [each("STOCK dpg 50000", "STOCK dpg 0")])
    == "musk-20 5000, swap musk musk-20"
  expect diluted("0 musk 1000 dpg 3999") == "ERR solvent 1"
  expect diluted("0 musk 1000 dpg 4003") == "ERR unpourable dpg 3"
  expect diluted("0 musk 1000 hedione 4000") == "ERR solvent 4000"
  expect diluted("0 musk 1000 rose 5 dpg 100") == "ERR solvent 3945"
}

test "a raw material with no dilution is refused, before any want of solvent" {
  expect diluted("0 hedione 5 dpg 4000") == "ERR unpourable hedione 5"
  expect diluted("0 hedione 5 musk 1000") == "ERR unpourable hedione 5"
  expect outcome_of("DILUTE t 15000 2 hedione 0 rose 5 hedione 4000") == "ERR unpourable rose 5"
}

test "a request to dilute is told what's wrong with it" {
  for (words, reply) in [
    ("t 15000 2 rose-10 0 rose 5 hedione 4000", "ERR bad solvent"),
    ("t 15000 2 ipm 0 rose 5 hedione 4000", "ERR missing ipm"),
    ("t 15000 2 DPG 0 rose 500", "ERR bad name"),
    ("t 15000 2 dpg -1 rose 500", "ERR bad weight"),
    ("t 15000 2 dpg 1000000001 rose 500", "ERR bad weight"),
    ("t 15000 0 dpg 0 rose 500", "ERR bad tolerance"),
    ("t 15000 2 dpg 0 iris 500", "ERR missing iris"),
    ("t 499 2 dpg 0 rose 500", "ERR overflow"),
    ("t 15000 2 dpg 0{" rose 50".repeat(251)}", "ERR full ingredients"),
    ("t 15000 2 dpg 0 rose", "ERR args"),
    ("t 15000 2 dpg 0", "ERR args"),
    ("", "ERR args"),
  ] {
    expect outcome_of("DILUTE {words}") == reply
  }
}

// ## Small pours

test "a small pour gets the strongest dilution that reaches the least, or else the weakest" {
  expect diluted("50 {trial}") == "rose-10 50, dpg 3950, hedione 6000, swap rose rose-10"
  expect diluted("{each(51, 1_000)} {trial}")
    == "rose-1 500, dpg 3500, hedione 6000, swap rose rose-1"
  expect diluted("200 rose-10 60 dpg 9940") == "rose-1 600, dpg 9400, swap rose-10 rose-1"
}

test "a small pour's swap has to leave no solvent, or at least the least that can be supplied" {
  both = "swap musk musk-20, swap rose rose-10"
  formula = "200 rose 60 musk 20 dpg"
  expect diluted("{formula} 820") == "musk-20 100, dpg 200, rose-10 600, {both}"
  expect diluted("{formula} 620") == "musk-20 100, rose-10 600, {both}"
  expect diluted("{formula} 819") == "rose 60, musk-20 100, dpg 739, swap musk musk-20"
  expect diluted("{formula} 619") == "rose 60, musk-20 100, dpg 539, swap musk musk-20"

  // Only a weaker dilution leaves as little solvent as there is in stock.
  expect diluted("200 rose 60 dpg 6940", ["STOCK dpg 1000"])
    == "dpg 1000, rose-1 6000, swap rose rose-1"
}

test "the smallest pour has the first call on the solvent, and ties go by name" {
  stock = ["STOCK musk 50000"]
  expect diluted("200 rose 60 musk 100 dpg 800", stock)
    == "musk 100, dpg 260, rose-10 600, swap rose rose-10"
  expect diluted("200 rose 60 musk 100 dpg 1500", stock)
    == "musk-20 500, dpg 560, rose-10 600, swap musk musk-20, swap rose rose-10"
  expect diluted("200 rose 60 musk 60 dpg 800", stock)
    == "rose 60, musk-20 300, dpg 560, swap musk musk-20"
}

test "an ingredient that a swap has brought up to the least stays" {
  expect diluted("700 rose 60 rose-10 100 dpg 9840") == "rose-10 700, dpg 9300, swap rose rose-10"
}

test "a swap line names what's finally poured, even if that was itself replaced" {
  expect diluted("200 rose 2 rose-10 100 dpg 9898")
    == "rose-1 1200, dpg 8800, swap rose rose-1, swap rose-10 rose-1"
  expect diluted("200 rose 60 rose-10 50 dpg 9890")
    == "rose-1 500, rose-10 600, dpg 8900, swap rose rose-10, swap rose-10 rose-1"
}

test "of equal strengths, the first by name is both the strongest and the weakest" {
  twins = ["BLEND a rose-5 1 dpg 4", "BLEND z rose 1 dpg 99", "STOCK a 9000", "STOCK z 9000"]
  expect diluted("{each(51, 1_000)} rose 5 dpg 9995", twins) == "a 500, dpg 9500, swap rose a"
  expect diluted("1000 z 500 dpg 9500", twins) == "z 500, dpg 9500"
}

test "the solvent and other premixes are never swapped" {
  setup = ["STOCK accord 900", "DILUTION accord-10 accord 10 dpg", "STOCK accord-10 9000"]
  expect diluted("200 accord 60 dpg 9940", setup) == "accord 60, dpg 9940"
  expect diluted("200 hedione 9940 dpg 60") == "dpg 60, hedione 9940"
}

test "a share is compared with the least to the nearest milligram" {
  setup = ["BLEND tenth rose 1 hedione 9"]
  expect not diluted("100 tenth 995 dpg 5000", setup).contains("swap")
  expect diluted("100 tenth 994 dpg 5000", setup).ends_with("swap rose rose-10")
}

// ## Rounding

test "a swap goes by the exact share, however small the trace and weak the dilution" {
  setup = [
    "BLEND trace rose 1 hedione 299999999",
    "BLEND faint trace 1 hedione 999999",
    "DILUTION ppm rose 0.0001 dpg",
    "DILUTION ppt ppm 0.0001 dpg",
    "DILUTION ppq ppt 0.1 dpg",
    "STOCK ppq 9000",
  ]
  expect diluted("0 faint 1000 dpg 9000", setup)
    == "hedione 1000, ppq 3333, dpg 5667, swap rose ppq"
}

test "the solvent's shortfall is exact, and rounded up" {
  setup = ["BLEND thirds rose 1 musk 2", "BLEND rose-99 rose 999999999 dpg 1"]
  expect diluted("0 thirds 30 dpg 170", setup)
    == "musk-20 100, rose-10 100, swap musk musk-20, swap rose rose-10"
  expect diluted("0 thirds 100 dpg 566", setup) == "ERR solvent 1"
  expect diluted("0 thirds 100 dpg 565", setup) == "ERR solvent 2"
  expect diluted("0 rose 100", setup + ["STOCK rose 0", "STOCK rose-99 900"]) == "ERR solvent 1"
}

test "solvent that comes to 0 mg is left out, and its fraction goes to another ingredient" {
  // That's 100.35 mg of rose-x, 200.25 of musk-x and 0.4 of dpg.
  setup = [
    "BLEND rose-x rose 1000 dpg 9035",
    "BLEND musk-x musk 10000 dpg 10025",
    "STOCK rose-x 900",
    "STOCK musk-x 900",
    "STOCK rose-10 0",
  ]
  expect diluted("0 rose 10 musk 100 dpg 191", setup)
    == "rose-x 101, musk-x 200, swap musk musk-x, swap rose rose-x"
}

test "a swap doesn't take the spare milligram that another ingredient needs" {
  // The hedione is 49.6 mg, and can only be poured as 50. The others are 576.75 and 869.65.
  setup = [
    "BLEND edgy hedione 2 rose 3 dpg 15",
    "BLEND rose-x rose 7440 dpg 50235",
    "STOCK rose-x 900",
  ]
  expect outcome_of("QUEUE t 15000 2 edgy 496 dpg 1000", setup) == "hedione 50, rose 74, dpg 1372"
  expect diluted("100 edgy 496 dpg 1000", setup)
    == "hedione 50, rose-x 577, dpg 869, swap rose rose-x"
}

test "when two swaps need the same spare milligram, one gets a weaker dilution" {
  // Either would come to 49.5 mg.
  setup = ["BLEND rose-x rose 10 dpg 89", "BLEND musk-x musk 10 dpg 89", "STOCK rose-10 0"]
  stock = ["STOCK rose-x 900", "STOCK musk-x 900", "DILUTION musk-1 musk 1 dpg", "STOCK musk-1 900"]
  expect diluted("0 rose 5 musk 5 dpg 1000", setup[..] + stock)
    == "musk-x 50, dpg 460, rose-1 500, swap musk musk-x, swap rose rose-1"
}

test "a formula that QUEUE accepts goes unswapped if its swaps would make it unpourable" {
  // The hedione and the iris are 49.45 mg each. With both swaps, there's only one spare milligram.
  setup = [
    "MATERIAL iris",
    "BLEND mix hedione 4945 iris 4945 rose 6040 musk 6040 dpg 200030",
    "STOCK iris 900",
    "STOCK musk 900",
  ]
  unswapped = "hedione 50, iris 50, musk 60, rose 60, dpg 2000"
  expect outcome_of("QUEUE t 15000 2 mix 2220", setup) == unswapped
  expect diluted("100 mix 2220", setup) == unswapped
}

test "with nothing to swap, a tie in the rounding goes as it does for QUEUE" {
  setup = ["BLEND thirds {each("rose 1 dpg 1 hedione 1", "dpg 1 hedione 1 rose 1")}"]
  expect diluted("0 thirds 3001", setup) == outcome_of("QUEUE t 15000 2 thirds 3001", setup)
}

// ## Premixes that gain from others

test "a premix is judged with what it gains when rounding has another broken down" {
  var setup = List<Text>()
  for it in ["iris", "cedar"] { setup += ["MATERIAL {it}", "STOCK {it} 50000"] }

  // Each dilution comes to 99.6 mg, and is rounded down.
  setup += [
    "STOCK musk 50000",
    "BLEND mix rose-10 996 rose-1 996 iris 2007 cedar 2007 musk 2007 dpg 1987",
  ]
  (request, neat) = each(
    ("QUEUE t 2000 1 mix 1000", ""),
    ("QUEUE t 2000 1 mix 1000 rose 500", ", rose 500"),
    ("DILUTE t 2000 1 dpg 0 mix 1000", ""),
  )
  expect outcome_of(request, setup.map(it => it[..]))
    == "rose-10 109, cedar 201, iris 201, musk 201, dpg 288{neat}"
}

test "a fraction of a milligram can be gain enough" {
  // The rose-10 goes from 99.6 mg to 99.9, which is rounded up.
  setup = [
    "MATERIAL iris",
    "STOCK iris 50000",
    "STOCK musk 50000",
    "DILUTION faint rose-10 0.3 dpg",
    "STOCK faint 50000",
    "BLEND mix rose-10 996 faint 996 iris 2007 hedione 2007 musk 2007 dpg 1987",
  ]
  expect outcome_of("QUEUE t 2000 1 mix 1000", setup).starts_with("rose-10 100, ")
}

test "a material that the rounding after swaps spoils is judged again when it gains" {
  var setup = List<Text>()
  for it in ["a", "b", "c"] {
    setup += ["MATERIAL {it}", "DILUTION {it}-1 {it} 1 dpg", "STOCK {it}-1 50000"]
  }

  // Two pours come to 49.5 mg, and those three dilutions take the spare milligrams.
  (parts, kept, swap) = each(
    ("rose-10 495000 rose-1 495000 dpg 8995100", "rose-10", ""),
    ("rose 495000 rose-10 495000 dpg 8995100", "rose", ""),
    ("rose 49500 rose-1 495000 dpg 9440600", "rose-10", ", swap rose rose-10"),
  )
  setup.push("BLEND mix {parts} a 4966 b 4967 c 4967")
  expect diluted("0 mix 1000", setup.map(it => it[..]))
    == "a-1 50, b-1 50, c-1 50, {kept} 54, dpg 796, swap a a-1, swap b b-1, swap c c-1{swap}"
}
