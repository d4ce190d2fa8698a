import ./lab { bench_lab, Lab, lab_in_mid_pour, musk_10, tight_trial, trial }

// ## Queueing

test "a queued batch has a record of its targets" {
  var lab =
    bench_lab(musk_10 + ["QUEUE z 5000 0.5 rose 3000 musk-10 1000", "QUEUE a 200 1 rose 200"])
  expect lab.send("BATCHES") == "OK 2\nz ready\na ready"
  expect lab.send("RECORD z") == """
    OK 4
    batch z ready
    bottle ordered 4000 size 4000 contents 0 limit 5000 tolerance 0.5
    ingredient musk-10 target 1000 allowed 5 poured 0 short
    ingredient rose target 3000 allowed 15 poured 0 short
    """
}

test "a batch that can't be queued is told why" {
  var lab = bench_lab(musk_10 + ["QUEUE a 200 1 rose 200"])
  for (line, reply) in [
    ("QUEUE a 200 1 rose 200", "ERR exists a"),
    ("QUEUE b 200 1", "ERR args"),
    ("QUEUE b 200 0 rose 200", "ERR bad tolerance"),
    ("QUEUE b 200 50.01 rose 200", "ERR bad tolerance"),
    ("QUEUE b 200 1 rose 0", "ERR bad weight"),
    ("QUEUE b 200 1 rose 1.5", "ERR bad weight"),
    ("QUEUE b 199 1 rose 200", "ERR overflow"),
    ("QUEUE b 200 1 musk 200", "ERR unpourable musk 200"),
    ("RECORD b", "ERR missing b"),
  ] {
    expect lab.send(line) == reply
  }
}

test "a request to dilute is refused for its name, its solvent, its total and then its materials" {
  var lab = bench_lab([tight_trial])
  verb = each("DILUTE", "PREVIEW")
  lab.expect_replies([
    ("{verb} t 100 1 ipm 0 iris 500", "ERR exists t"),
    ("{verb} u 100 1 ipm 0 iris 500", "ERR missing ipm"),
    ("{verb} u 100 1 dpg 0 iris 500", "ERR overflow"),
    ("{verb} u 500 1 dpg 0 iris 500", "ERR missing iris"),
  ])
}

test "planning rounds a station's stock down to a multiple of its precision" {
  var lab = bench_lab(["STATION bench hand 10"])
  lab.expect_replies([
    ("STOCK rose 999", "OK"),
    ("QUEUE t 2000 1 rose 1000", "OK"),
    ("QUEUE u 2000 1 rose 1001", "ERR unpourable rose 1001"),
    ("DILUTION rose-20 rose 20 dpg", "OK"),
    ("STOCK rose-20 999", "OK"),
  ])
  expect lab.send("PREVIEW u 9000 1 dpg 0 rose 200 dpg 5000").lines().has("swap rose rose-20")

  larger = "PREVIEW u 9000 1 dpg 0 rose 201 dpg 5000"
  lab.expect_replies([(larger, "ERR unpourable rose 201"), ("STOCK rose-20 1000", "OK")])
  record = lab.send(larger)
  expect record.contains(" rose-20 target 1005 ") and record.contains(" dpg target 4196 ")
}

// ## Moving to a finer scale

// Connection 0 is a 1 mg bench with the rose, and connection 1 is a 50 mg machine with the dpg.
fn two_scale_lab(limit: Int = 15_000) -> Lab {
  var lab = bench_lab(["STOCK dpg 0", "STOCK rose 1000"])
  lab.expect_ok(["STATION big machine 50", "STOCK dpg 100000"], on: 1)
  expect lab.send("QUEUE t {limit} 1 dpg 10000 rose 100") == "OK"
  lab
}

// The machine has reported 10,000 mg of dpg, and the bench has been told to check the bottle.
fn lab_in_mid_check(limit: Int = 15_000) -> Lab {
  var lab = two_scale_lab(limit)
  lab.expect_replies([("NEXT", "POUR t 1 dpg 10000"), ("DONE t 1 10000", "OK ready 10100")], on: 1)
  expect lab.send("NEXT") == "WEIGH t 2"
  lab
}

test "what a coarse scale missed isn't counted as part of a lost pour" {
  var lab = lab_in_mid_check()
  lab.expect_replies([
    ("WEIGHED t 2 10020", "OK ready 10100"),
    ("NEXT", "POUR t 3 rose 100"),
    ("NEXT", "WEIGH t 4"),
    ("WEIGHED t 4 10020", "OK ready 10100"),
    ("NEXT", "POUR t 5 rose 100"),
    ("DONE t 5 100", "OK passed 10100"),
    ("INVENTORY bench", "OK 1\nrose 900"),
  ])
  expect lab.send("RECORD t") == """
    OK 7
    batch t passed
    bottle ordered 10100 size 10100 contents 10100 limit 15000 tolerance 1
    ingredient rose target 100 allowed 1 poured 100 within
    ingredient dpg target 10000 allowed 100 poured 10000 within
    offset 20
    raw dpg 10000 99.0099%
    raw rose 100 0.9901%
    """
}

test "a coarse scale that read high doesn't make a lost pour look short or spilled" {
  var lab = lab_in_mid_check()
  lab.expect_replies([
    ("WEIGHED t 2 9980", "OK ready 10100"),
    ("NEXT", "POUR t 3 rose 100"),
    ("NEXT", "WEIGH t 4"),
    each(("WEIGHED t 4 10080", "OK passed 10100"), ("WEIGHED t 4 9980", "OK ready 10100")),
  ])
  expect lab.send("RECORD t").lines().has("offset -20")
}

test "a lost pour's weighing that's a little light leaves the offset as it was" {
  var lab = lab_in_mid_check()
  lab.expect_replies([
    ("WEIGHED t 2 10020", "OK ready 10100"),
    ("NEXT", "POUR t 3 rose 100"),
    ("NEXT", "WEIGH t 4"),
    ("WEIGHED t 4 10018", "OK ready 10100"),
    ("INVENTORY bench", "OK 1\nrose 1000"),
    ("NEXT", "POUR t 5 rose 100"),
  ])
  expect lab.send("RECORD t").lines().has("offset 20")
}

test "a check may miss by its own precision and each recent weight's, and a larger miss is a spill" {
  for (weight, status, offset) in [
    (9_948, "spilled", 0),
    (9_949, "ready", -51),
    (10_051, "ready", 51),
    (10_052, "spilled", 0),
    (1_000_000_000, "spilled", 0),
  ] {
    var lab = lab_in_mid_check()
    for _ in 0..2 {
      expect lab.send("WEIGHED t 2 {weight}") == "OK {status} 10100"
    }

    expect lab.send("INVENTORY bench") == "OK 1\nrose 1000"
    offset_line = if offset == 0 { "" } else { "offset {offset}\n" }
    expect lab.send("RECORD t").contains("poured 10000 within\n{offset_line}raw ")
  }
}

test "a second check is measured from the first, and forgets the scales before it" {
  var lab = two_scale_lab()
  lab.expect_replies([("NEXT", "POUR t 1 dpg 10000"), ("DONE t 1 5000", "OK ready 10100")], on: 1)
  lab.now += 1m
  lab.expect_replies([("NEXT", "WEIGH t 2"), ("WEIGHED t 2 5020", "OK ready 10100")])
  lab.now += 1m
  lab.expect_replies([("NEXT", "POUR t 3 dpg 5000"), ("DONE t 3 5000", "OK ready 10100")], on: 1)
  (weight, status, offset) = each(
    (9_967, "spilled", 20),
    (9_968, "ready", -32),
    (10_072, "ready", 72),
    (10_073, "spilled", 20),
  )
  lab.expect_replies([("NEXT", "WEIGH t 4"), ("WEIGHED t 4 {weight}", "OK {status} 10100")])
  expect lab.send("RECORD t").lines().has("offset {offset}")
}

test "a check is repeated, refused and listed like any weighing" {
  var lab = lab_in_mid_check()
  expect lab.send("NEXT") == "WEIGH t 3"
  record = lab.send("RECORD t")
  expect record.lines().has("batch t weighing") and not record.contains("unconfirmed")
  lab.expect_replies([
    ("BATCHES", "OK 1\nt weighing"),
    ("WEIGHED t 2 10000", "ERR stale"),
    ("DONE t 3 10000", "ERR step"),
    ("STATION bench hand 2", "OK"),
    ("WEIGHED t 3 10000", "ERR coarse"),
    ("STATION bench hand 1", "OK"),
    ("WEIGHED t 3 10000", "OK ready 10100"),
    ("WEIGHED t 3 10001", "ERR conflict 10000"),
    ("HISTORY t 2", "OK 1\n3 1970-01-01T00:00:00.000Z bench weigh reported 10000"),
  ])
  expect not lab.send("RECORD t").contains("offset")
  expect lab.send("NEXT") == "POUR t 4 rose 100"
}

test "when its time is up, a check goes to any station that's precise enough for its ingredient" {
  var lab = lab_in_mid_check()
  lab.now += 15m - 1ms
  lab.expect_replies([("STATION bare machine 1", "OK"), ("NEXT", "IDLE")], on: 2)
  lab.now += 1ms
  expect lab.send("NEXT", on: 1) == "IDLE"
  lab.expect_replies([("NEXT", "WEIGH t 3"), ("WEIGHED t 3 10020", "OK ready 10100")], on: 2)
  expect lab.send("NEXT") == "POUR t 4 rose 100"
}

test "a weight keeps the coarser of its scales, from when it was asked for and when it was accepted" {
  var lab = two_scale_lab()
  (when_given, when_accepted, later, next) = each(
    (50, 50, 1, "WEIGH t 2"),
    (50, 1, 50, "WEIGH t 2"),
    (1, 50, 1, "WEIGH t 2"),
    (1, 1, 50, "POUR t 2 rose 100"),
  )
  lab.expect_replies(
    [
      ("STATION big machine {when_given}", "OK"),
      ("NEXT", "POUR t 1 dpg 10000"),
      ("STATION big machine {when_accepted}", "OK"),
      ("DONE t 1 10000", "OK ready 10100"),
      ("STATION big machine {later}", "OK"),
      ("DONE t 1 10000", "OK ready 10100"),
    ],
    on: 1,
  )
  expect lab.send("NEXT") == next
}

test "extra weight that a check finds takes up room" {
  for (weight, outcome, next) in [
    (10_021, "OK ready 10100", "POUR t 3 rose 99"),
    (10_022, "OK no_room 10100", "IDLE"),
  ] {
    var lab = lab_in_mid_check(limit: 10_120)
    lab.expect_replies([("WEIGHED t 2 {weight}", outcome), ("NEXT", next)])
  }
}

test "a cancel in mid-check takes nothing off the stock" {
  var lab = lab_in_mid_check()
  lab.expect_replies([
    ("CANCEL t", "OK"),
    ("WEIGHED t 2 10000", "ERR stale"),
    ("INVENTORY bench", "OK 1\nrose 1000"),
  ])
}

test "a cancel or a spill in the pour after a check takes that pour off the stock" {
  var canceled = lab_in_mid_check()
  canceled.expect_replies([
    ("WEIGHED t 2 10000", "OK ready 10100"),
    ("NEXT", "POUR t 3 rose 100"),
    ("CANCEL t", "OK"),
    ("INVENTORY bench", "OK 1\nrose 900"),
    ("CANCEL t", "OK"),
    ("DONE t 3 100", "ERR stale"),
    ("INVENTORY bench", "OK 1\nrose 900"),
  ])

  var spilled = lab_in_mid_check()
  spilled.expect_replies([
    ("WEIGHED t 2 10020", "OK ready 10100"),
    ("NEXT", "POUR t 3 rose 100"),
    ("NEXT", "WEIGH t 4"),
    ("WEIGHED t 4 10017", "OK spilled 10100"),
    ("INVENTORY bench", "OK 1\nrose 900"),
  ])
}

test "a bottle that moves to a coarser scale isn't checked" {
  var lab = two_scale_lab()
  lab.expect_replies([("NEXT", "POUR t 1 rose 100"), ("DONE t 1 100", "OK ready 10100")])
  lab.expect_replies([("NEXT", "POUR t 2 dpg 10000"), ("DONE t 2 10000", "OK passed 10100")], on: 1)
}

test "a bottle stays with a station whose next pour needs a check, but a lost step comes first" {
  var lab = two_scale_lab()
  lab.expect_replies([("NEXT", "POUR t 1 dpg 10000"), ("DONE t 1 5000", "OK ready 10100")], on: 1)
  lab.now += 1m

  // The machine is precise enough for the dpg, so the bench can top that up with no check.
  lab.expect_replies([
    ("STOCK rose 0", "OK"),
    ("STOCK dpg 1000", "OK"),
    ("NEXT", "POUR t 2 dpg 1000"),
    ("STOCK rose 1000", "OK"),
    ("DONE t 2 1000", "OK ready 10100"),
  ])
  expect lab.send("NEXT", on: 1) == "IDLE"
  for line in ["STOCK rose 0", "MATERIAL iris", "STOCK iris 500", "QUEUE u 900 1 iris 500"] {
    expect lab.send(line) == "OK"
  }

  lab.expect_replies([
    ("NEXT", "POUR u 1 iris 500"),
    ("STOCK rose 1000", "OK"),
    ("NEXT", "WEIGH u 2"),
    ("WEIGHED u 2 500", "OK passed 500"),
    ("NEXT", "WEIGH t 3"),
    each(("WEIGHED t 3 6052", "OK ready 10100"), ("WEIGHED t 3 6053", "OK spilled 10100")),
  ])
}

// ## Changing scales in mid-step

// A 50 mg scale will do for its dpg, but is too coarse for its rose.
const uneven_trial = "QUEUE t 15000 1 dpg 10000 rose 100"

test "a pour that was given on a coarse scale calls for a check, though it's reported on a fine one" {
  var lab = bench_lab([uneven_trial, "STATION bench hand 50"])
  expect lab.send("NEXT") == "POUR t 1 dpg 10000"
  lab.expect_replies([
    ("STATION bench hand 1", "OK"),
    ("DONE t 1 10000", "OK ready 10100"),
    ("NEXT", "WEIGH t 2"),
    ("WEIGHED t 2 10020", "OK ready 10100"),
    ("NEXT", "POUR t 3 rose 100"),
    ("NEXT", "WEIGH t 4"),
    ("WEIGHED t 4 10020", "OK ready 10100"),
    ("NEXT", "POUR t 5 rose 100"),
  ])
}

test "a weighing that was given on a coarse scale widens what the next check may miss" {
  var lab = bench_lab([uneven_trial, "STATION bench hand 50"])
  expect lab.send("NEXT") == "POUR t 1 dpg 10000"
  lab.expect_replies([
    ("NEXT", "WEIGH t 2"),
    ("STATION bench hand 1", "OK"),
    ("WEIGHED t 2 10000", "OK ready 10100"),
    ("NEXT", "WEIGH t 3"),
    each(("WEIGHED t 3 10051", "OK ready 10100"), ("WEIGHED t 3 10052", "OK spilled 10100")),
  ])
}

test "a scale that a station has only in mid-step doesn't count, unless it reports on that one" {
  var lab = bench_lab([uneven_trial])
  (at_report, next) = each((1, "POUR t 2 rose 100"), (50, "WEIGH t 2"))
  lab.expect_replies([
    ("STOCK rose 0", "OK"),
    ("NEXT", "POUR t 1 dpg 10000"),
    ("STATION bench hand 50", "OK"),
    ("STATION bench hand {at_report}", "OK"),
    ("DONE t 1 10000", "OK ready 10100"),
    ("STATION bench hand 1", "OK"),
    ("STOCK rose 50000", "OK"),
    ("NEXT", next),
  ])
}

test "a step that was saved without its scale goes by the one that it's reported on" {
  var lab = bench_lab([uneven_trial, "STATION bench hand 50"])
  expect lab.send("NEXT") == "POUR t 1 dpg 10000"
  _ = lab.state.steps.update(("t", 1), step => { step.precision = none })
  (precision, next) = each((1, "POUR t 2 rose 100"), (50, "WEIGH t 2"))
  lab.expect_replies([
    ("STATION bench hand {precision}", "OK"),
    ("DONE t 1 10000", "OK ready 10100"),
    ("STATION bench hand 1", "OK"),
    ("NEXT", next),
  ])
}

// ## Changing the limit

test "anyone can change a limit, which shows in the record but not in the history" {
  var lab = bench_lab([tight_trial])
  lab.expect_replies([("LIMIT t 6000", "OK"), ("LIMIT t 6000", "OK"), ("HISTORY t", "OK 0")], on: 1)
  record = lab.send("RECORD t")
  expect record.lines().has("bottle ordered 4000 size 4000 contents 0 limit 6000 tolerance 1")
}

test "a higher limit gives an overshoot room, and can come down again as far as the new size" {
  var lab = bench_lab([tight_trial])
  lab.expect_replies([
    ("LIMIT t 6000", "OK"),
    ("NEXT", "POUR t 1 rose 1000"),
    ("DONE t 1 1100", "OK ready 4400"),
    ("LIMIT t 4399", "ERR overflow"),
    ("LIMIT t 4400", "OK"),
    ("NEXT", "POUR t 2 dpg 3300"),
    ("DONE t 2 3300", "OK passed 4400"),
    ("LIMIT t 4400", "ERR ended"),
  ])
}

test "a higher limit doesn't bring back a batch that ran out of room" {
  var lab = bench_lab([tight_trial])
  lab.expect_replies([
    ("NEXT", "POUR t 1 rose 1000"),
    ("DONE t 1 1100", "OK no_room 4000"),
    ("LIMIT t 6000", "ERR ended"),
  ])
  expect lab.send("RECORD t").contains(" limit 4200 ")
}

test "the report of a step that was under way is judged by the new limit" {
  var pouring = bench_lab([tight_trial])
  pouring.expect_replies([
    ("NEXT", "POUR t 1 rose 1000"),
    ("LIMIT t 6000", "OK"),
    ("BATCHES", "OK 1\nt pouring"),
    ("DONE t 1 1100", "OK ready 4400"),
  ])

  var weighing = bench_lab([tight_trial])
  weighing.expect_replies([
    ("NEXT", "POUR t 1 rose 1000"),
    ("NEXT", "WEIGH t 2"),
    ("LIMIT t 6000", "OK"),
    ("WEIGHED t 2 1100", "OK ready 4400"),
  ])
}

test "a step that's under way keeps its time when the limit changes" {
  var lab = lab_in_mid_pour()
  lab.now += 15m - 1ms
  lab.expect_replies([("STATION m hand 1", "OK"), ("LIMIT t 6000", "OK"), ("NEXT", "IDLE")], on: 1)
  lab.now += 1ms
  expect lab.send("NEXT", on: 1) == "WEIGH t 3"
}

test "a lower limit leaves an overshoot less room" {
  var lowered = bench_lab([tight_trial])
  lowered.expect_replies([
    ("LIMIT t 3999", "ERR overflow"),
    ("LIMIT t 4000", "OK"),
    ("NEXT", "POUR t 1 rose 1000"),
    ("DONE t 1 1040", "OK no_room 4000"),
  ])

  var unchanged = bench_lab([tight_trial])
  unchanged.expect_replies([("NEXT", "POUR t 1 rose 1000"), ("DONE t 1 1040", "OK ready 4160")])
}

test "a higher limit doesn't enlarge a batch, but lets a pour reach its target" {
  var lab = bench_lab([tight_trial])
  lab.expect_replies([("NEXT", "POUR t 1 rose 1000"), ("DONE t 1 1060", "OK ready 4200")])
  var unchanged = copy lab
  expect unchanged.send("NEXT") == "POUR t 2 dpg 3140"

  expect lab.send("LIMIT t 6000") == "OK"
  expect lab.send("RECORD t").contains(" size 4200 ")
  expect lab.send("NEXT") == "POUR t 2 dpg 3150"
}

test "a limit that can't be set is told why" {
  var lab = bench_lab([tight_trial])
  lab.expect_replies([
    ("LIMIT t", "ERR args"),
    ("LIMIT t 5000 1", "ERR args"),
    ("LIMIT T 5000", "ERR bad name"),
    ("LIMIT T 0", "ERR bad name"),
    ("LIMIT t 0", "ERR bad weight"),
    ("LIMIT t 4500.5", "ERR bad weight"),
    ("LIMIT u 1000000001", "ERR bad weight"),
    ("LIMIT u 5000", "ERR missing u"),
    ("LIMIT t 1000000000", "OK"),
    ("CANCEL t", "OK"),
    ("LIMIT t 5000", "ERR ended"),
    ("LIMIT t 1", "ERR ended"),
  ])
}

test "a limit has to hold an unconfirmed pour, until it's settled" {
  var lab = bench_lab([tight_trial])
  lab.expect_replies([
    ("NEXT", "POUR t 1 rose 1000"),
    ("DONE t 1 1010", "OK ready 4000"),
    ("NEXT", "POUR t 2 dpg 3000"),
    ("LIMIT t 4009", "ERR overflow"),
    ("LIMIT t 4010", "OK"),
    ("NEXT", "WEIGH t 3"),
    ("LIMIT t 4009", "ERR overflow"),
    ("WEIGHED t 3 1010", "OK ready 4000"),
    ("LIMIT t 4000", "OK"),
    ("NEXT", "POUR t 4 dpg 2990"),
    ("DONE t 4 2990", "OK passed 4000"),
  ])
}

test "a limit has to hold what's in the bottle, and the least that would finish it" {
  var lab = bench_lab([trial, "STOCK dpg 0"])
  lab.expect_replies([
    ("NEXT", "POUR t 1 rose 3000"),
    ("DONE t 1 3030", "OK ready 4000"),
    ("LIMIT t 4019", "ERR overflow"),
    ("LIMIT t 4020", "OK"),
    ("STOCK dpg 1000", "OK"),
    ("NEXT", "POUR t 2 dpg 990"),
    ("DONE t 2 990", "OK passed 4000"),
  ])
}

test "a limit has to leave room to finish after the pour that's under way" {
  var lab = bench_lab(
    musk_10 + ["STOCK dpg 100", "QUEUE t 5000 1 dpg 100 musk-10 1000 rose 3000", "STOCK dpg 0"]
  )
  lab.expect_replies([
    ("NEXT", "POUR t 1 musk-10 1000"),
    ("DONE t 1 1010", "OK ready 4100"),
    ("NEXT", "POUR t 2 rose 3000"),
    ("LIMIT t 4108", "ERR overflow"),
    ("LIMIT t 4109", "OK"),
    ("DONE t 2 3000", "OK ready 4100"),
    ("STOCK dpg 100", "OK"),
    ("NEXT", "POUR t 3 dpg 99"),
  ])
}

test "a limit has to hold extra weight that a check found, and missing weight gives it no room" {
  for (weight, lowest, amount) in [(10_020, 10_119, 99), (9_980, 10_100, 100)] {
    var lab = lab_in_mid_check()
    lab.expect_replies([
      ("WEIGHED t 2 {weight}", "OK ready 10100"),
      ("LIMIT t {lowest - 1}", "ERR overflow"),
      ("LIMIT t {lowest}", "OK"),
      ("NEXT", "POUR t 3 rose {amount}"),
    ])
  }
}

test "a check that was under way is judged by the new limit" {
  for (weight, status, reply) in [
    (10_001, "ready", "OK"),
    (10_002, "no_room", "ERR ended"),
    (10_052, "spilled", "ERR ended"),
  ] {
    var lab = lab_in_mid_check()
    lab.expect_replies([
      ("LIMIT t 10100", "OK"),
      ("WEIGHED t 2 {weight}", "OK {status} 10100"),
      ("LIMIT t 10100", reply),
    ])
  }
}

// ## Canceling, and the history

test "a canceled batch gets no more steps, and its record keeps the unconfirmed pour" {
  var lab = lab_in_mid_pour()
  lab.expect_replies([
    ("CANCEL t", "OK"),
    ("CANCEL t", "OK"),
    ("CANCEL u", "ERR missing u"),
    ("DONE t 2 3000", "ERR stale"),
    ("NEXT", "IDLE"),
  ])
  record = lab.send("RECORD t").lines().map(it => Text(it))
  expect record.has("batch t canceled") and record.has("unconfirmed rose 3000 bench")
}

test "a batch that has passed can't be canceled" {
  var lab = lab_in_mid_pour()
  lab.expect_replies([("DONE t 2 3000", "OK passed 4000"), ("CANCEL t", "ERR ended")])
}

test "the history lists each step and its report" {
  var lab = lab_in_mid_pour()
  lab.now += 5m
  lab.expect_replies([
    ("NEXT", "WEIGH t 3"),
    ("WEIGHED t 3 4001", "OK passed 4000"),
    ("QUEUE t2 200 1 rose 200", "OK"),
    ("NEXT", "POUR t2 1 rose 200"),
    ("HISTORY t 3", "OK 0"),
    ("HISTORY u", "ERR missing u"),
  ])
  expect lab.send("HISTORY t") == """
    OK 3
    1 1970-01-01T00:00:00.000Z bench pour dpg 1000 reported 1000
    2 1970-01-01T00:00:00.000Z bench pour rose 3000 unreported
    3 1970-01-01T00:05:00.000Z bench weigh reported 4001
    """
}

test "a long history comes in pages" {
  var lab = bench_lab([trial])
  for _ in 0..1_001 { _ = lab.send("NEXT") }

  expect lab.send("HISTORY t").starts_with("OK 1000\n1 ")
  expect lab.send("HISTORY t 1000").starts_with("OK 1\n1001 ")
  expect lab.send("HISTORY t {Int.max_value()}") == "OK 0"
}

// ## Odd input

test "every command has an answer for extreme numbers" {
  var start = lab_in_mid_pour()
  start.expect_ok(musk_10 + [each("STOCK dpg 0", "STOCK dpg 49000")])
  extremes: List<Str> = ["0", "1", "50", "1e-4", "1e999", "1000000000", "9223372036854775807"]
  for first in extremes {
    for second in extremes {
      for line in [
        "BLEND x rose {first} musk-10 {second}",
        "DILUTION x rose {first} dpg",
        "STATION bench hand {first}",
        "QUEUE x {first} {second} rose {first}",
        "QUEUE x 1000000000 {first} musk-10 {second} rose {second}",
        "DILUTE x 1000000000 {first} dpg {second} musk {first} dpg {second}",
        "PREVIEW x {first} 50 dpg {first} musk-10 {second}",
        "LIMIT t {second}",
        "DONE t {first} {second}",
        "DONE t 2 {second}",
      ] {
        var lab = copy start
        for request in [line, "RECORD t", "NEXT", "WEIGHED t 3 {first}", "RECORD t", "NEXT"] {
          expect lab.send(request).cut(' ').0 is "OK" | "ERR" | "POUR" | "WEIGH" | "IDLE"
        }
      }
    }
  }
}
