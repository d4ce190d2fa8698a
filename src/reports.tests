// Which reports are accepted, and what the record shows of the others.
import ./lab { bench_lab, lab_in_mid_pour, tight_trial, trial }

// ## Accepting a report

test "a report counts once, and only from the station that was given the step" {
  var lab = bench_lab([trial])
  expect lab.send("NEXT") == "POUR t 1 dpg 1000"
  lab.expect_replies(
    [
      ("DONE t 1 9", "ERR unregistered"),
      ("STATION other hand 1", "OK"),
      ("DONE t 1 9", "ERR step"),
    ],
    on: 1,
  )
  lab.expect_replies([
    ("DONE t 2 400", "ERR step"),
    ("DONE u 1 400", "ERR missing u"),
    ("DONE t 1 400", "OK ready 4000"),
    ("NEXT", "POUR t 2 dpg 600"),
    ("DONE t 1 400", "OK pouring 4000"),
    ("DONE t 1 401", "ERR conflict 400"),
    ("INVENTORY bench", "OK 2\ndpg 49600\nrose 50000"),
  ])
}

test "a late report is accepted if no weighing has been ordered" {
  var lab = lab_in_mid_pour()
  lab.now += 24h
  lab.expect_replies([("STATION bench hand 1", "OK"), ("DONE t 2 3000", "OK passed 4000")], on: 1)
}

test "once a weighing is ordered, only its own report settles the pour" {
  var lab = lab_in_mid_pour()
  lab.expect_replies([
    ("WEIGHED t 2 4000", "ERR step"),
    ("NEXT", "WEIGH t 3"),
    ("DONE t 2 3000", "ERR stale"),
    ("DONE t 3 3000", "ERR step"),
    ("NEXT", "WEIGH t 4"),
    ("WEIGHED t 3 1000", "ERR stale"),
  ])
  expect lab.send("RECORD t").contains("\nunconfirmed rose 3000 bench\n")
  for _ in 0..2 { expect lab.send("WEIGHED t 4 4000") == "OK passed 4000" }
}

test "a station that has changed to a scale that's too coarse can't settle a pour" {
  // On a 1 g scale, the empty bottle would look as if it still had its dpg.
  var emptied = lab_in_mid_pour()
  emptied.expect_replies([
    ("NEXT", "WEIGH t 3"),
    ("STATION bench hand 1000", "OK"),
    ("WEIGHED t 3 0", "ERR coarse"),
    ("STATION bench hand 1", "OK"),
    ("WEIGHED t 3 0", "OK spilled 4000"),
  ])

  var poured = lab_in_mid_pour()
  poured.expect_replies([
    ("STATION bench hand 31", "OK"),
    ("DONE t 2 3007", "ERR coarse"),
    ("DONE t 1 1000", "OK pouring 4000"),
    ("STATION bench hand 30", "OK"),
    ("DONE t 2 3000", "OK passed 4000"),
  ])
}

// ## Refused reports in the record

test "a report that comes too late is shown in the record, and the batch can still pass" {
  var lab = bench_lab([tight_trial])
  lab.add_stocked_station("doser machine 1", on: 1)
  expect lab.send("NEXT", on: 1) == "POUR t 1 rose 1000"
  lab.now += 2m
  lab.expect_replies([("NEXT", "WEIGH t 2"), ("WEIGHED t 2 0", "OK ready 4000")])
  expect lab.send("DONE t 1 1000", on: 1) == "ERR stale"
  expect lab.send("RECORD t").ends_with("\nrefused 1 1000")

  lab.expect_replies([
    ("NEXT", "POUR t 3 rose 1000"),
    ("DONE t 3 1000", "OK ready 4000"),
    ("NEXT", "POUR t 4 dpg 3000"),
    ("DONE t 4 3000", "OK passed 4000"),
    ("INVENTORY doser", "OK 2\ndpg 50000\nrose 50000"),
  ])
  expect lab.send("RECORD t").contains("\nrefused 1 1000\nraw dpg 3000 75.0000%\n")
  expect lab.send("HISTORY t").contains(" doser pour rose 1000 unreported\n")
}

test "a weight that was typed too low is put right by weighing the bottle in place of its top-up" {
  var lab = bench_lab([tight_trial])
  lab.expect_replies([
    ("NEXT", "POUR t 1 rose 1000"),
    ("DONE t 1 100", "OK ready 4000"),
    ("DONE t 1 1000", "ERR conflict 100"),
    ("NEXT", "POUR t 2 rose 900"),
    ("NEXT", "WEIGH t 3"),
    ("WEIGHED t 3 1000", "OK ready 4000"),
    ("NEXT", "POUR t 4 dpg 3000"),
    ("DONE t 4 3000", "OK passed 4000"),
    ("INVENTORY bench", "OK 2\ndpg 47000\nrose 49000"),
  ])
  record = lab.send("RECORD t")
  expect record.lines().has("refused 1 1000") and record.lines().has("raw rose 1000 25.0000%")
}

test "a record shows each step's latest conflicting weight, even once the batch has ended" {
  var lab = bench_lab([tight_trial])
  lab.add_stocked_station("doser machine 1", on: 1)
  lab.expect_replies([
    ("NEXT", "POUR t 1 rose 1000"),
    ("DONE t 1 1000", "OK ready 4000"),
    ("NEXT", "POUR t 2 dpg 3000"),
    ("DONE t 2 3000", "OK passed 4000"),
    ("DONE t 2 3300", "ERR conflict 3000"),
    ("DONE t 2 3030", "ERR conflict 3000"),
    ("DONE t 1 100", "ERR conflict 1000"),
    ("DONE t 2 3000", "OK passed 4000"),
    ("DONE t 3 5", "ERR step"),
    ("WEIGHED t 1 5", "ERR step"),
    ("INVENTORY bench", "OK 2\ndpg 47000\nrose 49000"),
  ])
  expect lab.send("DONE t 1 5", on: 1) == "ERR step"
  expect lab.send("RECORD t") == """
    OK 8
    batch t passed
    bottle ordered 4000 size 4000 contents 4000 limit 4200 tolerance 1
    ingredient rose target 1000 allowed 10 poured 1000 within
    ingredient dpg target 3000 allowed 30 poured 3000 within
    refused 1 100
    refused 2 3030
    raw dpg 3000 75.0000%
    raw rose 1000 25.0000%
    """
}

test "refused reports follow a record's other notes, in order of step, and only in their own batch" {
  var lab = bench_lab([tight_trial])
  for _ in 1..=11 { _ = lab.send("NEXT") }

  lab.expect_replies([
    ("QUEUE t2 200 1 rose 200", "OK"),
    ("STATION bench hand 50", "OK"),
    ("WEIGHED t 11 7", "ERR coarse"),
    ("WEIGHED t 10 0", "ERR stale"),
    ("WEIGHED t 2 5", "ERR stale"),
  ])
  expect lab.send("WEIGHED t 3 5", on: 1) == "ERR unregistered"
  expect lab.send("RECORD t")
    .ends_with("\nunconfirmed rose 1000 bench\nstalled\nrefused 2 5\nrefused 10 0")
  expect not lab.send("RECORD t2").contains("refused")
}
