// Which station gets which step, and what happens when a pour goes unconfirmed.
import ./lab { bench_lab, lab_in_mid_pour, musk_10, trial }

// ## Overshoots

test "an overshoot enlarges the batch, and the record has what really went in" {
  var lab = bench_lab(musk_10 + ["QUEUE t 5000 1 rose 3000 musk-10 1000"])
  lab.expect_replies([
    ("NEXT", "POUR t 1 musk-10 1000"),
    ("DONE t 1 1004", "OK ready 4000"),
    ("NEXT", "POUR t 2 rose 3000"),
    ("DONE t 2 3300", "OK ready 4400"),
    ("NEXT", "POUR t 3 musk-10 96"),
    ("DONE t 3 95", "OK passed 4400"),
    ("NEXT", "IDLE"),
    ("BATCHES", "OK 0"),
    ("INVENTORY bench", "OK 3\ndpg 50000\nmusk-10 48901\nrose 46700"),
  ])
  expect lab.send("RECORD t") == """
    OK 7
    batch t passed
    bottle ordered 4000 size 4400 contents 4399 limit 5000 tolerance 1
    ingredient musk-10 target 1100 allowed 11 poured 1099 within
    ingredient rose target 3300 allowed 33 poured 3300 within
    raw dpg 989.1 22.4847%
    raw musk 109.9 2.4983%
    raw rose 3300 75.0170%
    """
}

test "an overshoot that the bottle has no room for ends the batch" {
  var lab = bench_lab([trial])
  weight = each(1_263, 1_000_000_000)
  lab.expect_replies([
    ("NEXT", "POUR t 1 dpg 1000"),
    ("DONE t 1 {weight}", "OK no_room 4000"),
    ("NEXT", "IDLE"),
  ])
  expect lab.send("RECORD t").contains("dpg target 1000 allowed 10 poured {weight} over")
}

// ## Who gets the bottle

test "each station gets the oldest batch that its stock and precision suit, one pour to a bottle" {
  var lab = bench_lab([trial, "QUEUE small 900 1 rose 900", "QUEUE large 2000 1 rose 2000"])
  expect lab.send("NEXT") == "POUR t 1 dpg 1000"
  lab.expect_replies(
    [
      ("STATION doser machine 10", "OK"),
      ("STOCK dpg 5000", "OK"),
      ("STOCK rose 1505", "OK"),
      ("NEXT", "POUR large 1 rose 1500"),
      ("DONE large 1 1510", "OK ready 2000"),
      ("INVENTORY doser", "OK 1\ndpg 5000"),
      ("NEXT", "IDLE"),
    ],
    on: 1,
  )
}

test "a bottle stays for a minute with a station that has more to pour into it" {
  var lab = bench_lab([trial])
  lab.expect_replies([("NEXT", "POUR t 1 dpg 1000"), ("DONE t 1 1000", "OK ready 4000")])
  lab.expect_replies(
    [("STATION m machine 1", "OK"), ("STOCK rose 4000", "OK"), ("NEXT", "IDLE")],
    on: 1,
  )
  lab.now += 1m
  lab.expect_replies([("NEXT", "POUR t 2 rose 3000"), ("DONE t 2 3300", "OK ready 4400")], on: 1)

  // The machine has no dpg, so it lets go at once.
  expect lab.send("NEXT") == "POUR t 3 dpg 100"
}

test "a station finishes the bottle that it has before it takes an older one" {
  var lab = bench_lab([trial, "QUEUE u 5000 1 rose 3000 dpg 1000"])
  lab.expect_replies(
    [("STATION m machine 1", "OK"), ("STOCK dpg 1000", "OK"), ("NEXT", "POUR t 1 dpg 1000")],
    on: 1,
  )
  lab.expect_replies([("NEXT", "POUR u 1 dpg 1000"), ("DONE u 1 1000", "OK ready 4000")])
  expect lab.send("DONE t 1 1000", on: 1) == "OK ready 4000"
  expect lab.send("NEXT") == "POUR u 2 rose 3000"
}

test "a top-up that only fits in fine steps waits for a fine station" {
  var lab = bench_lab(["STATION bench hand 10", "QUEUE t 4000 1 rose 3000 dpg 1000"])
  lab.expect_replies([
    ("NEXT", "POUR t 1 dpg 1000"),
    ("DONE t 1 985", "OK ready 4000"),
    ("STOCK dpg 0", "OK"),
    ("NEXT", "POUR t 2 rose 3000"),
    ("DONE t 2 3008", "OK ready 4000"),
    ("STOCK dpg 500", "OK"),
    ("NEXT", "IDLE"),
  ])
  expect lab.is_stalled("t")
  lab.expect_replies([("STATION bench hand 1", "OK"), ("NEXT", "POUR t 3 dpg 7")])
}

test "in a tight bottle, a fine station leaves room for a coarse one's top-up" {
  var lab = bench_lab(musk_10 + ["STOCK dpg 0", "STATION doser machine 10", "STOCK dpg 9000"])
  lab.expect_replies(
    [("STATION bench hand 1", "OK"), ("QUEUE t 7575 1 dpg 1000 musk-10 3100 rose 3400", "OK")],
    on: 1,
  )
  lab.expect_replies([("NEXT", "POUR t 1 dpg 1000"), ("DONE t 1 990", "OK ready 7500")])
  lab.expect_replies([("NEXT", "POUR t 2 musk-10 3100"), ("DONE t 2 3158", "OK ready 7566")], on: 1)
  rose = lab.send("NEXT", on: 1)
  expect lab.send("DONE t 3 {rose.trim_prefix("POUR t 3 rose ")}", on: 1) == "OK ready 7566"
  lab.expect_replies([("NEXT", "POUR t 4 dpg 10"), ("DONE t 4 10", "OK passed 7566")])
}

// ## Unconfirmed pours

test "a station that lost track of a pour weighs the bottle, which decides what follows" {
  for (contents, outcome, next) in [
    (997, "OK spilled 4000", "IDLE"),
    (998, "OK ready 4000", "POUR t 4 rose 3000"),
    (999, "OK ready 4000", "POUR t 4 rose 3000"),
    (1_000, "OK ready 4000", "POUR t 4 rose 3000"),
    (2_200, "OK ready 4000", "POUR t 4 rose 1800"),
    (4_000, "OK passed 4000", "IDLE"),
    (4_300, "OK ready 4400", "POUR t 4 dpg 100"),
    (5_001, "OK no_room 4000", "IDLE"),
  ] {
    var lab = lab_in_mid_pour()
    lab.expect_replies([("NEXT", "WEIGH t 3"), ("WEIGHED t 3 {contents}", outcome), ("NEXT", next)])
  }
}

test "a lost pour's weighing may be light by its own precision and each recent weight's" {
  var lab = bench_lab(["MATERIAL hedione", "STOCK hedione 50000"])
  (weight, outcome, next) =
    each((297, "OK ready 600", "POUR t 5 dpg 300"), (296, "OK spilled 600", "IDLE"))
  lab.expect_replies([
    ("QUEUE t 15000 2 rose 100 hedione 200 dpg 300", "OK"),
    ("NEXT", "POUR t 1 rose 100"),
    ("DONE t 1 100", "OK ready 600"),
    ("NEXT", "POUR t 2 hedione 200"),
    ("DONE t 2 200", "OK ready 600"),
    ("NEXT", "POUR t 3 dpg 300"),
    ("NEXT", "WEIGH t 4"),
    ("WEIGHED t 4 {weight}", outcome),
    ("NEXT", next),
  ])
}

test "a station that lost track of a pour weighs that bottle before it goes back to another" {
  var lab = bench_lab([trial, "QUEUE u 2000 1 dpg 1000"])
  lab.expect_replies([
    ("NEXT", "POUR t 1 dpg 1000"),
    ("DONE t 1 1000", "OK ready 4000"),
    ("STOCK rose 0", "OK"),
    ("NEXT", "POUR u 1 dpg 1000"),
    ("STOCK rose 5000", "OK"),
    ("NEXT", "WEIGH u 2"),
    ("WEIGHED u 2 1000", "OK passed 1000"),
    ("NEXT", "POUR t 2 rose 3000"),
  ])
}

test "when a station's time is up, another that's precise enough weighs the bottle" {
  var lab = lab_in_mid_pour()
  expect lab.send("STATION coarse machine 31", on: 1) == "OK"
  expect lab.send("STATION fine machine 30", on: 2) == "OK"
  lab.now += 15m - 1ms
  expect lab.send("NEXT", on: 2) == "IDLE"

  lab.now += 1ms
  expect lab.send("NEXT", on: 1) == "IDLE"
  expect lab.send("NEXT", on: 2) == "WEIGH t 3"

  // A machine has less time than a person.
  lab.now += 2m - 1ms
  expect lab.send("NEXT") == "IDLE"
  lab.now += 1ms
  expect lab.send("NEXT") == "WEIGH t 4"
}
