import ./lab { Lab }

const shelf: List<Str> = [
  "MATERIAL dpg",
  "MATERIAL hedione",
  "MATERIAL rose",
  "MATERIAL musk",
  "DILUTION rose-10 rose 10 dpg",
  "DILUTION rose-1 rose-10 10 dpg",
  "DILUTION rose-5 rose 5 dpg",
  "BLEND musk-20 musk 1 dpg 4",
  "BLEND accord hedione 999 rose 1",
  "STATION bench hand 1",
  "STOCK dpg 50000",
  "STOCK hedione 50000",
  "STOCK rose 50000",
  "STOCK rose-10 50000",
  "STOCK rose-1 50000",
  "STOCK musk-20 50000",
]

// Returns the targets and the swaps of the batch that a request queues, or its refusal.
fn outcome_of(request: Str, setup: [Str] = []) -> Text {
  var lab = Lab(shelf + setup)
  reply = lab.send(request)
  if reply != "OK" { return reply }
  record = lab.send("RECORD t")
  targets = record.lines().filter_map(line => {
    ["ingredient", material, "target", target, ..] = line.words().list() else return none
    "{material} {target}"
  })

  (targets + record.lines().filter(it => it.starts_with("swap ")).map(it => Text(it))).join(", ")
}

// The words are `least` and the formula. At 2%, the bench can weigh anything from 50 mg up.
fn diluted(words: Str, setup: [Str] = []) -> Text {
  outcome_of("DILUTE t 15000 2 dpg {words}", setup)
}

const trial = "hedione 6000 rose 5 dpg 3995"

const trial_record = """
  OK 6
  batch t ready
  bottle ordered 10000 size 10000 contents 0 limit 15000 tolerance 2
  swap rose rose-10
  ingredient rose-10 target 50 allowed 1 poured 0 short
  ingredient dpg target 3950 allowed 79 poured 0 short
  ingredient hedione target 6000 allowed 120 poured 0 short
  """

// ## What can't be poured

test "a trace is poured from its dilution, as an ordinary ingredient" {
  var lab = Lab(shelf)
  lab.expect_replies([
    ("QUEUE t 15000 2 {trial}", "ERR unpourable rose 5"),
    ("DILUTE t 15000 2 dpg 0 {trial}", "OK"),
    ("RECORD t", trial_record),
    ("DILUTE t 15000 2 dpg 0 {trial}", "ERR exists t"),
    ("NEXT", "POUR t 1 rose-10 50"),
    ("DONE t 1 55", "OK ready 11000"),
    ("NEXT", "POUR t 2 dpg 4345"),
    ("DONE t 2 4345", "OK ready 11000"),
    ("NEXT", "POUR t 3 hedione 6600"),
    ("DONE t 3 6600", "OK passed 11000"),
  ])
  record = lab.send("RECORD t")
  expect record.lines().has("swap rose rose-10") and record.lines().has("raw rose 5.5 0.0500%")
  expect lab.send("INVENTORY bench").ends_with("\nrose 50000\nrose-1 50000\nrose-10 49945")
}

test "a batch keeps its swap when the dilution runs out" {
  var lab = Lab(shelf + ["DILUTE t 15000 2 dpg 0 {trial}"])
  lab.expect_replies([("STOCK rose-10 0", "OK"), ("RECORD t", trial_record)])
}

test "a raw material gets the strongest dilution that the stations can supply" {
  expect diluted("0 {trial}", ["STOCK rose-10 48"])
    == "rose-1 500, dpg 3500, hedione 6000, swap rose rose-1"
  expect diluted("0 accord 1400 dpg 8600") == "rose-1 140, hedione 1399, dpg 8461, swap rose rose-1"
  expect diluted("0 rose-5 40 dpg 9960") == "rose-1 200, dpg 9800, swap rose rose-1"
}

test "a dilution that's already an ingredient is judged by the sum" {
  formula = "0 rose 2 rose-10 100 dpg 9898"
  expect diluted(formula) == "rose-10 120, dpg 9880, swap rose rose-10"
  expect diluted(formula, ["STOCK rose-10 100"])
    == "rose-10 100, rose-1 200, dpg 9700, swap rose rose-1"
}

test "the added weight comes off the neat solvent, and any that's left has to be pourable" {
  expect diluted("0 musk 1000 dpg 4000", [each("STOCK dpg 50000", "STOCK dpg 0")])
    == "musk-20 5000, swap musk musk-20"
  expect diluted("0 musk 1000 dpg 3999") == "ERR solvent 1"
  expect diluted("0 musk 1000 dpg 4003") == "ERR unpourable dpg 3"
  expect diluted("0 musk 1000 hedione 4000") == "ERR solvent 4000"
  expect diluted("0 musk 1000 rose 5 dpg 100") == "ERR solvent 3945"
}

test "a raw material with no dilution is refused, before any want of solvent" {
  expect diluted("0 hedione 5 dpg 4000") == "ERR unpourable hedione 5"
  expect diluted("0 hedione 5 musk 1000") == "ERR unpourable hedione 5"
  expect outcome_of("DILUTE t 15000 2 hedione 0 rose 5 hedione 4000") == "ERR unpourable rose 5"
}

test "a request to dilute is told what's wrong with it" {
  for (words, reply) in [
    ("t 15000 2 rose-10 0 rose 5 hedione 4000", "ERR bad solvent"),
    ("t 15000 2 ipm 0 rose 5 hedione 4000", "ERR missing ipm"),
    ("t 15000 2 DPG 0 rose 500", "ERR bad name"),
    ("t 15000 2 dpg -1 rose 500", "ERR bad weight"),
    ("t 15000 2 dpg 1000000001 rose 500", "ERR bad weight"),
    ("t 15000 0 dpg 0 rose 500", "ERR bad tolerance"),
    ("t 15000 2 dpg 0 iris 500", "ERR missing iris"),
    ("t 499 2 dpg 0 rose 500", "ERR overflow"),
    ("t 15000 2 dpg 0{" rose 50".repeat(251)}", "ERR full ingredients"),
    ("t 15000 2 dpg 0 rose", "ERR args"),
    ("t 15000 2 dpg 0", "ERR args"),
    ("", "ERR args"),
  ] {
    expect outcome_of("DILUTE {words}") == reply
  }
}
