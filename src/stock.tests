// How a station's count goes down, and what it can still be asked for.
import ./lab { bench_lab, lab_in_mid_pour, tight_trial, trial }

// ## Running out

test "a batch stalls when its stock runs out, and goes on after a refill" {
  var lab = bench_lab([trial, "STOCK rose 0"])
  expect not lab.is_stalled("t")
  lab.expect_replies([
    ("NEXT", "POUR t 1 dpg 1000"),
    ("DONE t 1 1000", "OK ready 4000"),
    ("NEXT", "IDLE"),
  ])
  expect lab.is_stalled("t")
  lab.expect_replies([("STOCK rose 3000", "OK"), ("NEXT", "POUR t 2 rose 3000")])
  expect not lab.is_stalled("t")
}

// ## Unconfirmed pours

test "an unconfirmed pour is set aside from its station's stock until it's settled" {
  for (settle, next) in [
    ("WEIGHED t 3 1000", "POUR t 4 rose 3000"),
    ("WEIGHED t 3 4000", "IDLE"),
    ("CANCEL t", "IDLE"),
  ] {
    var lab = lab_in_mid_pour()
    lab.expect_replies([("STOCK rose 3500", "OK"), ("QUEUE u 2000 1 rose 2000", "OK")])
    lab.now += 15m
    lab.expect_replies([("STATION other hand 1", "OK"), ("NEXT", "WEIGH t 3")], on: 1)
    lab.expect_replies([
      ("NEXT", "POUR u 1 rose 500"),
      ("DONE u 1 500", "OK ready 2000"),
      ("NEXT", "IDLE"),
      ("INVENTORY bench", "OK 2\ndpg 49000\nrose 3000"),
    ])
    expect lab.send(settle, on: 1).starts_with("OK")
    expect lab.send("NEXT") == next
  }
}

test "stock that's only set aside doesn't stall a batch" {
  var lab = bench_lab(["STOCK rose 1000", "QUEUE t 2000 1 rose 1000", "QUEUE u 2000 1 rose 1000"])
  expect lab.send("NEXT") == "POUR t 1 rose 1000"
  expect not lab.is_stalled("u")
  lab.expect_replies([("DONE t 1 1000", "OK passed 1000"), ("BATCHES", "OK 1\nu ready")])
  expect lab.is_stalled("u")
}

test "a pour that has just been reported isn't set aside, so the rest of the stock keeps the bottle" {
  var lab = bench_lab(["STOCK rose 1000", "QUEUE t 2000 1 rose 1000"])
  lab.expect_replies([("NEXT", "POUR t 1 rose 1000"), ("DONE t 1 400", "OK ready 1000")])
  lab.expect_replies(
    [("STATION m machine 1", "OK"), ("STOCK rose 4000", "OK"), ("NEXT", "IDLE")],
    on: 1,
  )
  expect lab.send("NEXT") == "POUR t 2 rose 600"
}

test "what a weighing finds comes out of the stock of the station that poured it" {
  var lab = lab_in_mid_pour()
  lab.now += 15m
  lab.expect_replies(
    [
      ("STATION other hand 1", "OK"),
      ("NEXT", "WEIGH t 3"),
      ("WEIGHED t 3 1500", "OK ready 4000"),
      ("INVENTORY bench", "OK 2\ndpg 49000\nrose 49500"),
    ],
    on: 1,
  )
}

// ## Abandoned pours

test "a station isn't asked again for what it poured into a canceled batch" {
  var lab = bench_lab(["STOCK rose 1000", "QUEUE t 2000 1 rose 1000", "QUEUE u 2000 1 rose 1000"])
  lab.expect_replies([
    ("NEXT", "POUR t 1 rose 1000"),
    ("CANCEL t", "OK"),
    ("NEXT", "IDLE"),
    ("INVENTORY bench", "OK 1\ndpg 50000"),
    ("STOCK rose 1000", "OK"),
    ("NEXT", "POUR u 1 rose 1000"),
  ])
}

test "a pour that's never settled comes off its own station's stock, once" {
  var lab = lab_in_mid_pour()
  lab.now += 15m
  lab.expect_replies(
    [("STATION other hand 1", "OK"), ("STOCK rose 7000", "OK"), ("NEXT", "WEIGH t 3")],
    on: 1,
  )
  ending = each(("CANCEL t", "OK"), ("WEIGHED t 3 0", "OK spilled 4000"))
  lab.expect_replies([ending, ending], on: 1)
  lab.expect_replies([
    ("DONE t 2 3000", "ERR stale"),
    ("BATCHES", "OK 0"),
    ("INVENTORY bench", "OK 2\ndpg 49000\nrose 47000"),
    ("INVENTORY other", "OK 1\nrose 7000"),
  ])
}

test "a pour that's never settled takes a count to no less than 0" {
  var lab = lab_in_mid_pour()
  lab.expect_replies([
    ("STOCK rose 2999", "OK"),
    ("CANCEL t", "OK"),
    ("INVENTORY bench", "OK 1\ndpg 49000"),
  ])
}

// ## Jams

test "a machine that pours nothing three times running leaves the bottle to another station" {
  var lab = bench_lab([tight_trial])
  lab.add_stocked_station("doser machine 1", on: 1)
  lab.expect_replies([("NEXT", "POUR t 1 rose 1000"), ("DONE t 1 1000", "OK ready 4000")], on: 1)
  for step in 2..=4 {
    expect lab.send("INVENTORY doser") == "OK 2\ndpg 50000\nrose 49000"
    expect lab.send("NEXT", on: 1) == "POUR t {step} dpg 3000"
    expect lab.send("DONE t {step} 0", on: 1) == "OK ready 4000"
  }

  lab.expect_replies([("INVENTORY doser", "OK 1\nrose 49000"), ("NEXT", "IDLE")], on: 1)
  lab.expect_replies([
    ("NEXT", "POUR t 5 dpg 3000"),
    ("NEXT", "WEIGH t 6"),
    ("WEIGHED t 6 0", "OK spilled 4000"),
  ])
}

test "only empty pours in a row are a jam, which stalls the batch until there's a recount" {
  var lab = bench_lab([tight_trial])
  for at, weight in [0, 0, 400, 0, 0] {
    expect lab.send("NEXT").starts_with("POUR t {at + 1} rose ")
    expect lab.send("DONE t {at + 1} {weight}") == "OK ready 4000"
  }

  lab.expect_replies([
    ("INVENTORY bench", "OK 2\ndpg 50000\nrose 49600"),
    ("NEXT", "POUR t 6 rose 600"),
    ("DONE t 6 0", "OK ready 4000"),
    ("INVENTORY bench", "OK 1\ndpg 50000"),
    ("NEXT", "POUR t 7 dpg 3000"),
    ("DONE t 7 3000", "OK ready 4000"),
  ])
  expect lab.is_stalled("t")
  lab.expect_replies([
    ("STOCK rose 5000", "OK"),
    ("DONE t 6 0", "OK ready 4000"),
    ("INVENTORY bench", "OK 2\ndpg 47000\nrose 5000"),
    ("NEXT", "POUR t 8 rose 600"),
    ("DONE t 8 600", "OK passed 4000"),
  ])
}

test "a station that's still jammed after a recount is taken off the material at once" {
  var lab = bench_lab([tight_trial])
  for step in 1..=4 {
    lab.expect_replies([
      ("STOCK rose 5000", "OK"),
      ("NEXT", "POUR t {step} rose 1000"),
      ("DONE t {step} 0", "OK ready 4000"),
    ])
    expect lab.send("INVENTORY bench").contains("rose") == (step < 3)
  }
}
