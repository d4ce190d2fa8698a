// A bottle is checked before a pour if a recent weight is too coarse for that ingredient.
import ./lab { bench_lab, lab_in_mid_check, two_scale_lab }

// ## When there is a check

test "a bottle that moves to a coarser scale isn't checked" {
  var lab = two_scale_lab()
  lab.expect_replies([("NEXT", "POUR t 1 rose 100"), ("DONE t 1 100", "OK ready 10100")])
  lab.expect_replies([("NEXT", "POUR t 2 dpg 10000"), ("DONE t 2 10000", "OK passed 10100")], on: 1)
}

test "a bottle stays with a station whose next pour needs a check, but a lost step comes first" {
  var lab = two_scale_lab()
  lab.expect_replies([("NEXT", "POUR t 1 dpg 10000"), ("DONE t 1 5000", "OK ready 10100")], on: 1)
  lab.now += 1m

  // The machine is precise enough for the dpg, so the bench can top that up with no check.
  lab.expect_replies([
    ("STOCK rose 0", "OK"),
    ("STOCK dpg 1000", "OK"),
    ("NEXT", "POUR t 2 dpg 1000"),
    ("STOCK rose 1000", "OK"),
    ("DONE t 2 1000", "OK ready 10100"),
  ])
  expect lab.send("NEXT", on: 1) == "IDLE"
  for line in ["STOCK rose 0", "MATERIAL iris", "STOCK iris 500", "QUEUE u 900 1 iris 500"] {
    expect lab.send(line) == "OK"
  }

  lab.expect_replies([
    ("NEXT", "POUR u 1 iris 500"),
    ("STOCK rose 1000", "OK"),
    ("NEXT", "WEIGH u 2"),
    ("WEIGHED u 2 500", "OK passed 500"),
    ("NEXT", "WEIGH t 3"),
    each(("WEIGHED t 3 6052", "OK ready 10100"), ("WEIGHED t 3 6053", "OK spilled 10100")),
  ])
}

test "a check is repeated, refused and listed like any weighing" {
  var lab = lab_in_mid_check()
  expect lab.send("NEXT") == "WEIGH t 3"
  record = lab.send("RECORD t")
  expect record.lines().has("batch t weighing") and not record.contains("unconfirmed")
  lab.expect_replies([
    ("BATCHES", "OK 1\nt weighing"),
    ("WEIGHED t 2 10000", "ERR stale"),
    ("DONE t 3 10000", "ERR step"),
    ("STATION bench hand 2", "OK"),
    ("WEIGHED t 3 10000", "ERR coarse"),
    ("STATION bench hand 1", "OK"),
    ("WEIGHED t 3 10000", "OK ready 10100"),
    ("WEIGHED t 3 10001", "ERR conflict 10000"),
    ("HISTORY t 2", "OK 1\n3 1970-01-01T00:00:00.000Z bench weigh reported 10000"),
  ])
  expect not lab.send("RECORD t").contains("offset")
  expect lab.send("NEXT") == "POUR t 4 rose 100"
}

test "when its time is up, a check goes to any station that's precise enough for its ingredient" {
  var lab = lab_in_mid_check()
  lab.now += 15m - 1ms
  lab.expect_replies([("STATION bare machine 1", "OK"), ("NEXT", "IDLE")], on: 2)
  lab.now += 1ms
  expect lab.send("NEXT", on: 1) == "IDLE"
  lab.expect_replies([("NEXT", "WEIGH t 3"), ("WEIGHED t 3 10020", "OK ready 10100")], on: 2)
  expect lab.send("NEXT") == "POUR t 4 rose 100"
}

// ## What a check finds

test "what a coarse scale missed isn't counted as part of a lost pour" {
  var lab = lab_in_mid_check()
  lab.expect_replies([
    ("WEIGHED t 2 10020", "OK ready 10100"),
    ("NEXT", "POUR t 3 rose 100"),
    ("NEXT", "WEIGH t 4"),
    ("WEIGHED t 4 10020", "OK ready 10100"),
    ("NEXT", "POUR t 5 rose 100"),
    ("DONE t 5 100", "OK passed 10100"),
    ("INVENTORY bench", "OK 1\nrose 900"),
  ])
  expect lab.send("RECORD t") == """
    OK 7
    batch t passed
    bottle ordered 10100 size 10100 contents 10100 limit 15000 tolerance 1
    ingredient rose target 100 allowed 1 poured 100 within
    ingredient dpg target 10000 allowed 100 poured 10000 within
    offset 20
    raw dpg 10000 99.0099%
    raw rose 100 0.9901%
    """
}

test "a coarse scale that read high doesn't make a lost pour look short or spilled" {
  var lab = lab_in_mid_check()
  lab.expect_replies([
    ("WEIGHED t 2 9980", "OK ready 10100"),
    ("NEXT", "POUR t 3 rose 100"),
    ("NEXT", "WEIGH t 4"),
    each(("WEIGHED t 4 10080", "OK passed 10100"), ("WEIGHED t 4 9980", "OK ready 10100")),
  ])
  expect lab.send("RECORD t").lines().has("offset -20")
}

test "a lost pour's weighing that's a little light leaves the offset as it was" {
  var lab = lab_in_mid_check()
  lab.expect_replies([
    ("WEIGHED t 2 10020", "OK ready 10100"),
    ("NEXT", "POUR t 3 rose 100"),
    ("NEXT", "WEIGH t 4"),
    ("WEIGHED t 4 10018", "OK ready 10100"),
    ("INVENTORY bench", "OK 1\nrose 1000"),
    ("NEXT", "POUR t 5 rose 100"),
  ])
  expect lab.send("RECORD t").lines().has("offset 20")
}

test "a check may miss by its own precision and each recent weight's, and a larger miss is a spill" {
  for (weight, status, offset) in [
    (9_948, "spilled", 0),
    (9_949, "ready", -51),
    (10_051, "ready", 51),
    (10_052, "spilled", 0),
    (1_000_000_000, "spilled", 0),
  ] {
    var lab = lab_in_mid_check()
    for _ in 0..2 {
      expect lab.send("WEIGHED t 2 {weight}") == "OK {status} 10100"
    }

    expect lab.send("INVENTORY bench") == "OK 1\nrose 1000"
    offset_line = if offset == 0 { "" } else { "offset {offset}\n" }
    expect lab.send("RECORD t").contains("poured 10000 within\n{offset_line}raw ")
  }
}

test "a second check is measured from the first, and forgets the scales before it" {
  var lab = two_scale_lab()
  lab.expect_replies([("NEXT", "POUR t 1 dpg 10000"), ("DONE t 1 5000", "OK ready 10100")], on: 1)
  lab.now += 1m
  lab.expect_replies([("NEXT", "WEIGH t 2"), ("WEIGHED t 2 5020", "OK ready 10100")])
  lab.now += 1m
  lab.expect_replies([("NEXT", "POUR t 3 dpg 5000"), ("DONE t 3 5000", "OK ready 10100")], on: 1)
  (weight, status, offset) = each(
    (9_967, "spilled", 20),
    (9_968, "ready", -32),
    (10_072, "ready", 72),
    (10_073, "spilled", 20),
  )
  lab.expect_replies([("NEXT", "WEIGH t 4"), ("WEIGHED t 4 {weight}", "OK {status} 10100")])
  expect lab.send("RECORD t").lines().has("offset {offset}")
}

test "extra weight that a check finds takes up room" {
  for (weight, outcome, next) in [
    (10_021, "OK ready 10100", "POUR t 3 rose 99"),
    (10_022, "OK no_room 10100", "IDLE"),
  ] {
    var lab = lab_in_mid_check(limit: 10_120)
    lab.expect_replies([("WEIGHED t 2 {weight}", outcome), ("NEXT", next)])
  }
}

// ## Ending in or after a check

test "a cancel in mid-check takes nothing off the stock" {
  var lab = lab_in_mid_check()
  lab.expect_replies([
    ("CANCEL t", "OK"),
    ("WEIGHED t 2 10000", "ERR stale"),
    ("INVENTORY bench", "OK 1\nrose 1000"),
  ])
}

test "a cancel or a spill in the pour after a check takes that pour off the stock" {
  var canceled = lab_in_mid_check()
  canceled.expect_replies([
    ("WEIGHED t 2 10000", "OK ready 10100"),
    ("NEXT", "POUR t 3 rose 100"),
    ("CANCEL t", "OK"),
    ("INVENTORY bench", "OK 1\nrose 900"),
    ("CANCEL t", "OK"),
    ("DONE t 3 100", "ERR stale"),
    ("INVENTORY bench", "OK 1\nrose 900"),
  ])

  var spilled = lab_in_mid_check()
  spilled.expect_replies([
    ("WEIGHED t 2 10020", "OK ready 10100"),
    ("NEXT", "POUR t 3 rose 100"),
    ("NEXT", "WEIGH t 4"),
    ("WEIGHED t 4 10017", "OK spilled 10100"),
    ("INVENTORY bench", "OK 1\nrose 900"),
  ])
}

// ## A report's two scales

// A 50 mg scale will do for its dpg, but is too coarse for its rose.
const uneven_trial = "QUEUE t 15000 1 dpg 10000 rose 100"

test "a weight keeps the coarser of its scales, from when it was asked for and when it was accepted" {
  var lab = two_scale_lab()
  (when_given, when_accepted, later, next) = each(
    (50, 50, 1, "WEIGH t 2"),
    (50, 1, 50, "WEIGH t 2"),
    (1, 50, 1, "WEIGH t 2"),
    (1, 1, 50, "POUR t 2 rose 100"),
  )
  lab.expect_replies(
    [
      ("STATION big machine {when_given}", "OK"),
      ("NEXT", "POUR t 1 dpg 10000"),
      ("STATION big machine {when_accepted}", "OK"),
      ("DONE t 1 10000", "OK ready 10100"),
      ("STATION big machine {later}", "OK"),
      ("DONE t 1 10000", "OK ready 10100"),
    ],
    on: 1,
  )
  expect lab.send("NEXT") == next
}

test "a pour that was given on a coarse scale calls for a check, though it's reported on a fine one" {
  var lab = bench_lab([uneven_trial, "STATION bench hand 50"])
  expect lab.send("NEXT") == "POUR t 1 dpg 10000"
  lab.expect_replies([
    ("STATION bench hand 1", "OK"),
    ("DONE t 1 10000", "OK ready 10100"),
    ("NEXT", "WEIGH t 2"),
    ("WEIGHED t 2 10020", "OK ready 10100"),
    ("NEXT", "POUR t 3 rose 100"),
    ("NEXT", "WEIGH t 4"),
    ("WEIGHED t 4 10020", "OK ready 10100"),
    ("NEXT", "POUR t 5 rose 100"),
  ])
}

test "a weighing that was given on a coarse scale widens what the next check may miss" {
  var lab = bench_lab([uneven_trial, "STATION bench hand 50"])
  expect lab.send("NEXT") == "POUR t 1 dpg 10000"
  lab.expect_replies([
    ("NEXT", "WEIGH t 2"),
    ("STATION bench hand 1", "OK"),
    ("WEIGHED t 2 10000", "OK ready 10100"),
    ("NEXT", "WEIGH t 3"),
    each(("WEIGHED t 3 10051", "OK ready 10100"), ("WEIGHED t 3 10052", "OK spilled 10100")),
  ])
}

test "a scale that a station has only in mid-step doesn't count, unless it reports on that one" {
  var lab = bench_lab([uneven_trial])
  (at_report, next) = each((1, "POUR t 2 rose 100"), (50, "WEIGH t 2"))
  lab.expect_replies([
    ("STOCK rose 0", "OK"),
    ("NEXT", "POUR t 1 dpg 10000"),
    ("STATION bench hand 50", "OK"),
    ("STATION bench hand {at_report}", "OK"),
    ("DONE t 1 10000", "OK ready 10100"),
    ("STATION bench hand 1", "OK"),
    ("STOCK rose 50000", "OK"),
    ("NEXT", next),
  ])
}

test "a step that was saved without its scale goes by the one that it's reported on" {
  var lab = bench_lab([uneven_trial, "STATION bench hand 50"])
  expect lab.send("NEXT") == "POUR t 1 dpg 10000"
  _ = lab.state.steps.update(("t", 1), step => { step.precision = none })
  (precision, next) = each((1, "POUR t 2 rose 100"), (50, "WEIGH t 2"))
  lab.expect_replies([
    ("STATION bench hand {precision}", "OK"),
    ("DONE t 1 10000", "OK ready 10100"),
    ("STATION bench hand 1", "OK"),
    ("NEXT", next),
  ])
}
