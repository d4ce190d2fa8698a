// Changing a batch's limit.
import ./lab { bench_lab, lab_in_mid_check, lab_in_mid_pour, musk_10, tight_trial, trial }

// ## Raising and lowering it

test "anyone can change a limit, which shows in the record but not in the history" {
  var lab = bench_lab([tight_trial])
  lab.expect_replies([("LIMIT t 6000", "OK"), ("LIMIT t 6000", "OK"), ("HISTORY t", "OK 0")], on: 1)
  record = lab.send("RECORD t")
  expect record.lines().has("bottle ordered 4000 size 4000 contents 0 limit 6000 tolerance 1")
}

test "a limit that can't be set is told why" {
  var lab = bench_lab([tight_trial])
  lab.expect_replies([
    ("LIMIT t", "ERR args"),
    ("LIMIT t 5000 1", "ERR args"),
    ("LIMIT T 5000", "ERR bad name"),
    ("LIMIT T 0", "ERR bad name"),
    ("LIMIT t 0", "ERR bad weight"),
    ("LIMIT t 4500.5", "ERR bad weight"),
    ("LIMIT u 1000000001", "ERR bad weight"),
    ("LIMIT u 5000", "ERR missing u"),
    ("LIMIT t 1000000000", "OK"),
    ("CANCEL t", "OK"),
    ("LIMIT t 5000", "ERR ended"),
    ("LIMIT t 1", "ERR ended"),
  ])
}

test "a higher limit gives an overshoot room, and can come down again as far as the new size" {
  var lab = bench_lab([tight_trial])
  lab.expect_replies([
    ("LIMIT t 6000", "OK"),
    ("NEXT", "POUR t 1 rose 1000"),
    ("DONE t 1 1100", "OK ready 4400"),
    ("LIMIT t 4399", "ERR overflow"),
    ("LIMIT t 4400", "OK"),
    ("NEXT", "POUR t 2 dpg 3300"),
    ("DONE t 2 3300", "OK passed 4400"),
    ("LIMIT t 4400", "ERR ended"),
  ])
}

test "a higher limit doesn't bring back a batch that ran out of room" {
  var lab = bench_lab([tight_trial])
  lab.expect_replies([
    ("NEXT", "POUR t 1 rose 1000"),
    ("DONE t 1 1100", "OK no_room 4000"),
    ("LIMIT t 6000", "ERR ended"),
  ])
  expect lab.send("RECORD t").contains(" limit 4200 ")
}

test "a higher limit doesn't enlarge a batch, but lets a pour reach its target" {
  var lab = bench_lab([tight_trial])
  lab.expect_replies([("NEXT", "POUR t 1 rose 1000"), ("DONE t 1 1060", "OK ready 4200")])
  var unchanged = copy lab
  expect unchanged.send("NEXT") == "POUR t 2 dpg 3140"

  expect lab.send("LIMIT t 6000") == "OK"
  expect lab.send("RECORD t").contains(" size 4200 ")
  expect lab.send("NEXT") == "POUR t 2 dpg 3150"
}

test "a lower limit leaves an overshoot less room" {
  var lowered = bench_lab([tight_trial])
  lowered.expect_replies([
    ("LIMIT t 3999", "ERR overflow"),
    ("LIMIT t 4000", "OK"),
    ("NEXT", "POUR t 1 rose 1000"),
    ("DONE t 1 1040", "OK no_room 4000"),
  ])

  var unchanged = bench_lab([tight_trial])
  unchanged.expect_replies([("NEXT", "POUR t 1 rose 1000"), ("DONE t 1 1040", "OK ready 4160")])
}

// ## During a step

test "the report of a step that was under way is judged by the new limit" {
  var pouring = bench_lab([tight_trial])
  pouring.expect_replies([
    ("NEXT", "POUR t 1 rose 1000"),
    ("LIMIT t 6000", "OK"),
    ("BATCHES", "OK 1\nt pouring"),
    ("DONE t 1 1100", "OK ready 4400"),
  ])

  var weighing = bench_lab([tight_trial])
  weighing.expect_replies([
    ("NEXT", "POUR t 1 rose 1000"),
    ("NEXT", "WEIGH t 2"),
    ("LIMIT t 6000", "OK"),
    ("WEIGHED t 2 1100", "OK ready 4400"),
  ])
}

test "a check that was under way is judged by the new limit" {
  for (weight, status, reply) in [
    (10_001, "ready", "OK"),
    (10_002, "no_room", "ERR ended"),
    (10_052, "spilled", "ERR ended"),
  ] {
    var lab = lab_in_mid_check()
    lab.expect_replies([
      ("LIMIT t 10100", "OK"),
      ("WEIGHED t 2 {weight}", "OK {status} 10100"),
      ("LIMIT t 10100", reply),
    ])
  }
}

test "a step that's under way keeps its time when the limit changes" {
  var lab = lab_in_mid_pour()
  lab.now += 15m - 1ms
  lab.expect_replies([("STATION m hand 1", "OK"), ("LIMIT t 6000", "OK"), ("NEXT", "IDLE")], on: 1)
  lab.now += 1ms
  expect lab.send("NEXT", on: 1) == "WEIGH t 3"
}

// ## What it has to hold

test "a limit has to hold an unconfirmed pour, until it's settled" {
  var lab = bench_lab([tight_trial])
  lab.expect_replies([
    ("NEXT", "POUR t 1 rose 1000"),
    ("DONE t 1 1010", "OK ready 4000"),
    ("NEXT", "POUR t 2 dpg 3000"),
    ("LIMIT t 4009", "ERR overflow"),
    ("LIMIT t 4010", "OK"),
    ("NEXT", "WEIGH t 3"),
    ("LIMIT t 4009", "ERR overflow"),
    ("WEIGHED t 3 1010", "OK ready 4000"),
    ("LIMIT t 4000", "OK"),
    ("NEXT", "POUR t 4 dpg 2990"),
    ("DONE t 4 2990", "OK passed 4000"),
  ])
}

test "a limit has to hold what's in the bottle, and the least that would finish it" {
  var lab = bench_lab([trial, "STOCK dpg 0"])
  lab.expect_replies([
    ("NEXT", "POUR t 1 rose 3000"),
    ("DONE t 1 3030", "OK ready 4000"),
    ("LIMIT t 4019", "ERR overflow"),
    ("LIMIT t 4020", "OK"),
    ("STOCK dpg 1000", "OK"),
    ("NEXT", "POUR t 2 dpg 990"),
    ("DONE t 2 990", "OK passed 4000"),
  ])
}

test "a limit has to leave room to finish after the pour that's under way" {
  var lab = bench_lab(
    musk_10 + ["STOCK dpg 100", "QUEUE t 5000 1 dpg 100 musk-10 1000 rose 3000", "STOCK dpg 0"]
  )
  lab.expect_replies([
    ("NEXT", "POUR t 1 musk-10 1000"),
    ("DONE t 1 1010", "OK ready 4100"),
    ("NEXT", "POUR t 2 rose 3000"),
    ("LIMIT t 4108", "ERR overflow"),
    ("LIMIT t 4109", "OK"),
    ("DONE t 2 3000", "OK ready 4100"),
    ("STOCK dpg 100", "OK"),
    ("NEXT", "POUR t 3 dpg 99"),
  ])
}

test "a limit has to hold extra weight that a check found, and missing weight gives it no room" {
  for (weight, lowest, amount) in [(10_020, 10_119, 99), (9_980, 10_100, 100)] {
    var lab = lab_in_mid_check()
    lab.expect_replies([
      ("WEIGHED t 2 {weight}", "OK ready 10100"),
      ("LIMIT t {lowest - 1}", "ERR overflow"),
      ("LIMIT t {lowest}", "OK"),
      ("NEXT", "POUR t 3 rose {amount}"),
    ])
  }
}
