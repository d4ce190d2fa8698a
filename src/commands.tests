import ./lab { bench_lab, lab_in_mid_pour, musk_10, tight_trial, trial }

// ## Queueing

test "a queued batch has a record of its targets" {
  var lab =
    bench_lab(musk_10 + ["QUEUE z 5000 0.5 rose 3000 musk-10 1000", "QUEUE a 200 1 rose 200"])
  expect lab.send("BATCHES") == "OK 2\nz ready\na ready"
  expect lab.send("RECORD z") == """
    OK 4
    batch z ready
    bottle ordered 4000 size 4000 contents 0 limit 5000 tolerance 0.5
    ingredient musk-10 target 1000 allowed 5 poured 0 short
    ingredient rose target 3000 allowed 15 poured 0 short
    """
}

test "a batch that can't be queued is told why" {
  var lab = bench_lab(musk_10 + ["QUEUE a 200 1 rose 200"])
  for (line, reply) in [
    ("QUEUE a 200 1 rose 200", "ERR exists a"),
    ("QUEUE b 200 1", "ERR args"),
    ("QUEUE b 200 0 rose 200", "ERR bad tolerance"),
    ("QUEUE b 200 50.01 rose 200", "ERR bad tolerance"),
    ("QUEUE b 200 1 rose 0", "ERR bad weight"),
    ("QUEUE b 200 1 rose 1.5", "ERR bad weight"),
    ("QUEUE b 199 1 rose 200", "ERR overflow"),
    ("QUEUE b 200 1 musk 200", "ERR unpourable musk 200"),
    ("RECORD b", "ERR missing b"),
  ] {
    expect lab.send(line) == reply
  }
}

test "a request to dilute is refused for its name, its solvent, its total and then its materials" {
  var lab = bench_lab([tight_trial])
  verb = each("DILUTE", "PREVIEW")
  lab.expect_replies([
    ("{verb} t 100 1 ipm 0 iris 500", "ERR exists t"),
    ("{verb} u 100 1 ipm 0 iris 500", "ERR missing ipm"),
    ("{verb} u 100 1 dpg 0 iris 500", "ERR overflow"),
    ("{verb} u 500 1 dpg 0 iris 500", "ERR missing iris"),
  ])
}

test "planning rounds a station's stock down to a multiple of its precision" {
  var lab = bench_lab(["STATION bench hand 10"])
  lab.expect_replies([
    ("STOCK rose 999", "OK"),
    ("QUEUE t 2000 1 rose 1000", "OK"),
    ("QUEUE u 2000 1 rose 1001", "ERR unpourable rose 1001"),
    ("DILUTION rose-20 rose 20 dpg", "OK"),
    ("STOCK rose-20 999", "OK"),
  ])
  expect lab.send("PREVIEW u 9000 1 dpg 0 rose 200 dpg 5000").lines().has("swap rose rose-20")

  larger = "PREVIEW u 9000 1 dpg 0 rose 201 dpg 5000"
  lab.expect_replies([(larger, "ERR unpourable rose 201"), ("STOCK rose-20 1000", "OK")])
  record = lab.send(larger)
  expect record.contains(" rose-20 target 1005 ") and record.contains(" dpg target 4196 ")
}

// ## Canceling, and the history

test "a canceled batch gets no more steps, and its record keeps the unconfirmed pour" {
  var lab = lab_in_mid_pour()
  lab.expect_replies([
    ("CANCEL t", "OK"),
    ("CANCEL t", "OK"),
    ("CANCEL u", "ERR missing u"),
    ("DONE t 2 3000", "ERR stale"),
    ("NEXT", "IDLE"),
  ])
  record = lab.send("RECORD t").lines().map(it => Text(it))
  expect record.has("batch t canceled") and record.has("unconfirmed rose 3000 bench")
}

test "a batch that has passed can't be canceled" {
  var lab = lab_in_mid_pour()
  lab.expect_replies([("DONE t 2 3000", "OK passed 4000"), ("CANCEL t", "ERR ended")])
}

test "the history lists each step and its report" {
  var lab = lab_in_mid_pour()
  lab.now += 5m
  lab.expect_replies([
    ("NEXT", "WEIGH t 3"),
    ("WEIGHED t 3 4001", "OK passed 4000"),
    ("QUEUE t2 200 1 rose 200", "OK"),
    ("NEXT", "POUR t2 1 rose 200"),
    ("HISTORY t 3", "OK 0"),
    ("HISTORY u", "ERR missing u"),
  ])
  expect lab.send("HISTORY t") == """
    OK 3
    1 1970-01-01T00:00:00.000Z bench pour dpg 1000 reported 1000
    2 1970-01-01T00:00:00.000Z bench pour rose 3000 unreported
    3 1970-01-01T00:05:00.000Z bench weigh reported 4001
    """
}

test "a long history comes in pages" {
  var lab = bench_lab([trial])
  for _ in 0..1_001 { _ = lab.send("NEXT") }

  expect lab.send("HISTORY t").starts_with("OK 1000\n1 ")
  expect lab.send("HISTORY t 1000").starts_with("OK 1\n1001 ")
  expect lab.send("HISTORY t {Int.max_value()}") == "OK 0"
}

// ## Odd input

test "every command has an answer for extreme numbers" {
  var start = lab_in_mid_pour()
  start.expect_ok(musk_10 + [each("STOCK dpg 0", "STOCK dpg 49000")])
  extremes: List<Str> = ["0", "1", "50", "1e-4", "1e999", "1000000000", "9223372036854775807"]
  for first in extremes {
    for second in extremes {
      for line in [
        "BLEND x rose {first} musk-10 {second}",
        "DILUTION x rose {first} dpg",
        "STATION bench hand {first}",
        "QUEUE x {first} {second} rose {first}",
        "QUEUE x 1000000000 {first} musk-10 {second} rose {second}",
        "DILUTE x 1000000000 {first} dpg {second} musk {first} dpg {second}",
        "PREVIEW x {first} 50 dpg {first} musk-10 {second}",
        "LIMIT t {second}",
        "DONE t {first} {second}",
        "DONE t 2 {second}",
      ] {
        var lab = copy start
        for request in [line, "RECORD t", "NEXT", "WEIGHED t 3 {first}", "RECORD t", "NEXT"] {
          expect lab.send(request).cut(' ').0 is "OK" | "ERR" | "POUR" | "WEIGH" | "IDLE"
        }
      }
    }
  }
}
