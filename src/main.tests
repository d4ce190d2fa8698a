// These tests run the real main on a simulated network, disk and clock.
import tasks
import server/scenarios {
  checkpoint, close, power_loss, send_sigterm, set_disk_fault, start, wait, write_bytes,
}

with scenarios

fn with_server(scenario: fn()) {
  scenarios.run(main, settings: ["--listen", "127.0.0.1:8090"], scenario)
}

// Sends a request on the named connection, which stays open. Returns the reply, which is empty if
// there wasn't one.
fn send(connection: Str, request: Str) -> Text {
  write_bytes(connection, "{request}\n", 10s).bytes().utf8_lossy().trim_end()
}

fn expect_ok(connection: Str, requests: [Str]) {
  for request in requests { expect send(connection, request) == "OK" }
}

test "a material survives a power failure" {
  with_server(() => {
    expect send("chemist", "SHOW iris") == "ERR missing iris"
    expect send("chemist", "MATERIAL iris") == "OK"

    power_loss()
    start([])
    expect send("later", "SHOW iris") == "OK 0"
  })
}

test "a mistake in a command keeps the connection, but a line that isn't one closes it" {
  with_server(() => {
    expect send("client", "MATERIAL") == "ERR args"
    expect send("client", "MATERIAL Iris") == "ERR bad name"
    expect send("client", "LIMIT t") == "ERR args"
    expect send("client", "LIMIT t 0") == "ERR bad weight"
    expect send("client", "LIMIT t 5000") == "ERR missing t"

    reply = write_bytes("client", "HELLO\nMATERIAL iris\n", 1s)
    expect reply.bytes() == "ERR unknown\n" and reply.is_closed()
    expect send("other", "SHOW iris") == "ERR missing iris"
    expect send("other", "MATERIAL {"a".repeat(40_000)}") == "ERR long"
  })
}

test "every command is known by its first word, in capitals, whatever follows it" {
  with_server(() => {
    bare_words = "MATERIAL BLEND DILUTION SHOW QUEUE DILUTE PREVIEW LIMIT CANCEL RECORD HISTORY"
      + " INVENTORY STATION STOCK DONE WEIGHED"
    for line in bare_words.words().list() + ["BATCHES t", "NEXT 1 2"] {
      expect send("client", line) == "ERR args"
    }

    reply = write_bytes("client", each("\n", "batches\n"), 1s)
    expect reply.bytes() == "ERR unknown\n" and reply.is_closed()
  })
}

// ## Waiting for work

fn receive(connection: Str) -> Text {
  write_bytes(connection, "", 1s).bytes().utf8_lossy().trim_end()
}

// Registers a machine on a connection of the same name, with 10 g of rose.
fn add_machine(name: Str) {
  expect_ok(name, ["MATERIAL rose", "STATION {name} machine 1", "STOCK rose 10000"])
}

const trial = "QUEUE t 2000 1 rose 1000"

// Leaves m1 with the trial's pour to report.
fn begin_first_pour() {
  add_machine("m1")
  expect send("chemist", trial) == "OK"
  expect send("m1", "NEXT") == "POUR t 1 rose 1000"
}

// Leaves batch t with a 50 mg machine's dpg in it, and its rose for m1 to pour.
fn pour_on_coarse_scale() {
  add_machine("m1")
  expect_ok("big", [
    "MATERIAL dpg",
    "STATION big machine 50",
    "STOCK dpg 100000",
    "QUEUE t 15000 1 dpg 10000 rose 100",
  ])
  expect send("big", "NEXT") == "POUR t 1 dpg 10000"
  expect send("big", "DONE t 1 10000") == "OK ready 10100"
}

// Gives m1 what it needs to pour a trace of rose from its dilution.
fn stock_a_dilution() {
  add_machine("m1")
  expect_ok("m1", [
    "MATERIAL dpg",
    "DILUTION rose-10 rose 10 dpg",
    "STOCK dpg 10000",
    "STOCK rose-10 10000",
  ])
}

const trace_order = "t 15000 2 dpg 0 rose 5 dpg 3995"

test "a preview gives a waiting station nothing to do" {
  with_server(() => {
    stock_a_dilution()
    expect send("m1", "NEXT 60") == ""
    expect send("chemist", "PREVIEW {trace_order}").contains("\nswap rose rose-10\n")
    expect receive("m1") == ""
    expect send("chemist", "DILUTE {trace_order}") == "OK"
    expect receive("m1") == "POUR t 1 rose-10 50"
  })
}

test "a waiting station gets a batch when it's queued, or IDLE when its time is up" {
  with_server(() => {
    add_machine("m1")
    expect send("m1", "NEXT 3601") == "ERR bad wait"
    expect send("m1", "NEXT 11") == ""
    wait(500ms)
    expect receive("m1") == "IDLE"

    expect send("m1", "NEXT 60") == ""
    expect send("chemist", trial) == "OK"
    expect receive("m1") == "POUR t 1 rose 1000"
  })
}

test "when a machine dies in mid-pour, a waiting one is told to weigh the bottle" {
  with_server(() => {
    add_machine("m2")
    begin_first_pour()
    close("m1")

    expect send("m2", "NEXT 600") == ""
    wait(100s)
    expect receive("m2") == ""
    wait(10s)
    expect receive("m2") == "WEIGH t 2"
    expect send("m2", "WEIGHED t 2 400") == "OK ready 1000"
    expect send("m2", "NEXT") == "POUR t 3 rose 600"
  })
}

test "a waiting station gets another batch once its unconfirmed pour is found not to have gone in" {
  with_server(() => {
    for name in ["m1", "m2"] { add_machine(name) }
    expect_ok("chemist", [trial, "QUEUE u 2000 1 rose 1000"])
    expect send("m1", "STOCK rose 1000") == "OK"
    expect send("m1", "NEXT") == "POUR t 1 rose 1000"
    wait(2m)
    expect send("m2", "NEXT") == "WEIGH t 2"

    expect send("m1", "NEXT 600") == ""
    expect send("m2", "WEIGHED t 2 0") == "OK ready 1000"
    expect receive("m1") == "POUR u 1 rose 1000"
  })
}

test "a waiting station gets a pour as soon as another is found to be jammed" {
  with_server(() => {
    for name in ["m1", "m2"] { add_machine(name) }
    expect send("chemist", trial) == "OK"
    for step in 1..=3 {
      expect send("m1", "NEXT") == "POUR t {step} rose 1000"
      if step == 1 { expect send("m2", "NEXT 600") == "" }
      expect send("m1", "DONE t {step} 0") == "OK ready 1000"
    }

    expect receive("m2") == "POUR t 4 rose 1000"
  })
}

// Leaves batch t with its rose 10 mg heavy, and its 3,000 mg of dpg for m1 to pour.
fn pour_a_little_heavy() {
  add_machine("m1")
  expect_ok("m1", ["MATERIAL dpg", "STOCK dpg 10000", "QUEUE t 4200 1 rose 1000 dpg 3000"])
  expect send("m1", "NEXT") == "POUR t 1 rose 1000"
  expect send("m1", "DONE t 1 1010") == "OK ready 4000"
}

test "a waiting station gets a top-up once a higher limit has room for one increment of its scale" {
  with_server(() => {
    pour_a_little_heavy()
    expect send("m1", "NEXT") == "POUR t 2 dpg 3000"
    expect send("m1", "DONE t 2 2965") == "OK ready 4000"
    expect send("m1", "STATION m1 machine 30") == "OK"
    expect send("chemist", "LIMIT t 4000") == "OK"
    expect send("chemist", "RECORD t").contains("\nstalled\n")

    expect send("m1", "NEXT 600") == ""
    wait(2m)
    expect send("chemist", "LIMIT t 4005") == "OK"
    expect receive("m1") == "POUR t 3 dpg 30"
  })
}

test "a wait that was hung up on, or whose station has reconnected, takes no pour" {
  with_server(() => {
    for name in ["m1", "m2"] {
      add_machine(name)
      expect send(name, "NEXT 600") == ""
    }

    close("m1")
    expect send("m2-again", "STATION m2 machine 1") == "OK"
    expect send("chemist", trial) == "OK"
    expect receive("m2") == "ERR unregistered"
    wait(1s)
    expect send("m2-again", "NEXT") == "POUR t 1 rose 1000"
  })
}

test "a station that asked several times and hung up takes no pour" {
  with_server(() => {
    for name in ["m1", "m2"] { add_machine(name) }
    expect write_bytes("m1", "NEXT 600\n".repeat(each(2, 10)), 1s).bytes() == ""
    close("m1")
    wait(2s)
    expect send("m2", trial) == "OK"
    wait(1s)
    expect send("m2", "NEXT") == "POUR t 1 rose 1000"
    expect send("m2", "CANCEL t") == "OK"
    expect send("m2", "INVENTORY m1") == "OK 1\nrose 10000"
  })
}

const parting_requests = ["NEXT 3600", "NEXT 5", "NEXT", "DONE t 1 5", "STATION m1 machine 1"]
type PartingRequest = Int where 0 <= it <= 4

test "whatever a station sent before it hung up, it isn't left waiting" (sent: [PartingRequest]) {
  with_server(() => {
    add_machine("m1")
    _ = write_bytes("m1", sent.map(it => "{parting_requests[it]}\n").join(""), 1s)
    close("m1")
    wait(1s)
    expect send("chemist", trial) == "OK"
    wait(10s)
    expect send("chemist", "HISTORY t") == "OK 0"
  })
}

test "a shutdown ends a wait at once" {
  with_server(() => {
    add_machine("m1")
    expect send("m1", "NEXT 600") == ""
    since = checkpoint()
    send_sigterm()
    expect since.exit_codes() == [0] and checkpoint().at - since.at < 3_000
    expect receive("m1") == "IDLE"
  })
}

// ## Races

test "when stations ask at once, only one gets the pour" {
  with_server(() => {
    names = ["m1", "m2", "m3"]
    for name in names { add_machine(name) }
    expect send("chemist", trial) == "OK"
    replies = simulate(only: [], () => tasks.map(names, name => send(name, "NEXT")))
    expect replies.sorted() == ["IDLE", "IDLE", "POUR t 1 rose 1000"]
  })
}

test "when a late report races a reweighing, just one of them wins" {
  with_server(() => {
    add_machine("m2")
    begin_first_pour()
    wait(2m)
    replies = simulate(
      only: [],
      () => tasks.all(() => send("m1", "DONE t 1 1000"), () => send("m2", "NEXT")),
    )
    expect replies == ("OK passed 1000", "IDLE") or replies == ("ERR stale", "WEIGH t 2")
    expect send("chemist", "RECORD t").contains("refused 1 1000") == (replies.0 == "ERR stale")
  })
}

test "when a report races a cancel, the pour comes off the stock once" {
  with_server(() => {
    begin_first_pour()
    (report, cancel) = simulate(
      only: [],
      () => tasks.all(() => send("m1", "DONE t 1 400"), () => send("chemist", "CANCEL t")),
    )
    outcome = (report, cancel, send("chemist", "INVENTORY m1"))
    expect outcome == ("OK ready 1000", "OK", "OK 1\nrose 9600")
      or outcome == ("ERR stale", "OK", "OK 1\nrose 9000")
  })
}

test "when a lower limit races a pour, the pour is cut or the limit is refused" {
  with_server(() => {
    pour_a_little_heavy()
    replies = simulate(
      only: [],
      () => tasks.all(() => send("chemist", "LIMIT t 4000"), () => send("m1", "NEXT")),
    )
    expect replies == ("OK", "POUR t 2 dpg 2990")
      or replies == ("ERR overflow", "POUR t 2 dpg 3000")
  })
}

test "when stations ask at once, only one gets a check" {
  with_server(() => {
    pour_on_coarse_scale()
    add_machine("m2")
    replies = simulate(only: [], () => tasks.map(["m1", "m2"], name => send(name, "NEXT")))
    expect replies.sorted() == ["IDLE", "WEIGH t 2"]
  })
}

test "when chemists dilute the same batch at once, only one queues it" {
  with_server(() => {
    stock_a_dilution()
    replies =
      simulate(only: [], () => tasks.map(["ann", "bo"], it => send(it, "DILUTE {trace_order}")))
    expect replies.sorted() == ["ERR exists t", "OK"]
  })
}

// ## Failures

test "a pour that can't be saved is never sent" {
  with_server(() => {
    add_machine("m1")
    expect send("chemist", trial) == "OK"
    set_disk_fault(:full)
    expect send("m1", "NEXT") == "ERR down"
    expect send("chemist", "BATCHES") == "OK 1\nt ready"
  })
}

// These run many times, each with a different fault inside `simulate`: a crash, a power loss, a
// full disk or a failed sync, at each write and sync in turn.
test "whatever fails, a pour that a station heard of isn't repeated without a weighing" {
  with_server(() => {
    add_machine("m1")
    expect send("chemist", trial) == "OK"
    first = simulate(() => send("m1", "NEXT"))

    expect send("again", "STATION m1 machine 1") == "OK"
    second = send("again", "NEXT")
    expect second == "WEIGH t 2"
      or (second == "POUR t 1 rose 1000" and not first.starts_with("POUR"))
  })
}

test "whatever fails, an accepted weight is kept, and one that's sent again counts once" {
  with_server(() => {
    begin_first_pour()
    reply = simulate(() => send("m1", "DONE t 1 400"))

    expect send("again", "STATION m1 machine 1") == "OK"
    if reply.starts_with("OK") {
      expect send("again", "RECORD t").contains("poured 400 short")
    }

    expect send("again", "DONE t 1 400") == "OK ready 1000"
    expect send("again", "INVENTORY m1") == "OK 1\nrose 9600"
    expect send("again", "NEXT") == "POUR t 2 rose 600"
  })
}

test "whatever fails, a weighing counts once, in the bottle and in the pourer's stock" {
  with_server(() => {
    add_machine("m2")
    begin_first_pour()
    wait(2m)
    expect send("m2", "NEXT") == "WEIGH t 2"
    reply = simulate(() => send("m2", "WEIGHED t 2 400"))

    power_loss()
    start([])
    expect send("again", "STATION m2 machine 1") == "OK"
    is_counted = send("again", "RECORD t").contains("poured 400 short")
    expect is_counted or not reply.starts_with("OK")
    expect send("again", "INVENTORY m1") == "OK 1\nrose {if is_counted { 9_600 } else { 10_000 }}"

    expect send("again", "WEIGHED t 2 400") == "OK ready 1000"
    expect send("again", "INVENTORY m1") == "OK 1\nrose 9600"
    expect send("again", "INVENTORY m2") == "OK 1\nrose 10000"
    expect send("again", "NEXT") == "POUR t 3 rose 600"
  })
}

test "whatever fails, a cancel that's sent again takes its pour off the stock once" {
  with_server(() => {
    begin_first_pour()
    _ = simulate(() => send("chemist", "CANCEL t"))

    expect send("again", "CANCEL t") == "OK"
    expect send("again", "INVENTORY m1") == "OK 1\nrose 9000"
  })
}

test "whatever fails, a report that was told that it's stale or in conflict is in the record" {
  with_server(() => {
    begin_first_pour()
    (earlier, refusal) = each(("NEXT", "ERR stale"), ("DONE t 1 1000", "ERR conflict 1000"))
    expect not send("m1", earlier).starts_with("ERR")
    reply = simulate(() => send("m1", "DONE t 1 400"))
    expect reply == refusal or reply is "ERR down" | ""

    power_loss()
    start([])
    expect send("later", "RECORD t").lines().has("refused 1 400") or reply != refusal
  })
}

test "whatever fails, a limit that got OK is kept" {
  with_server(() => {
    add_machine("m1")
    expect send("chemist", trial) == "OK"
    before = send("chemist", "RECORD t")
    reply = simulate(() => send("chemist", "LIMIT t 6000"))

    power_loss()
    start([])
    after = send("later", "RECORD t")
    expect after.contains(" limit 6000 ") or reply != "OK"
    expect after.replace(" limit 6000 ", " limit 2000 ") == before
    expect send("later", "HISTORY t") == "OK 0"
  })
}

test "a check and its offset survive a restart between any two requests" {
  with_server(() => {
    pour_on_coarse_scale()
    for turn, (request, reply) in [
      ("NEXT", "WEIGH t 2"),
      ("WEIGHED t 2 10020", "OK ready 10100"),
      ("NEXT", "POUR t 3 rose 100"),
      ("NEXT", "WEIGH t 4"),
      ("WEIGHED t 4 10020", "OK ready 10100"),
      ("NEXT", "POUR t 5 rose 100"),
      ("DONE t 5 100", "OK passed 10100"),
      ("INVENTORY m1", "OK 1\nrose 9900"),
    ] {
      power_loss()
      start([])
      expect send("turn{turn}", "STATION m1 machine 1") == "OK"
      expect send("turn{turn}", request) == reply
    }

    expect send("chemist", "RECORD t").contains("poured 10000 within\noffset 20\n")
  })
}

test "the scale that a step was given on survives a restart" {
  with_server(() => {
    add_machine("m1")
    expect_ok("m1", [
      "MATERIAL dpg",
      "STOCK dpg 50000",
      "QUEUE t 15000 1 dpg 10000 rose 100",
      "STATION m1 machine 50",
    ])
    expect send("m1", "NEXT") == "POUR t 1 dpg 10000"

    power_loss()
    start([])
    expect send("again", "STATION m1 machine 1") == "OK"
    expect send("again", "DONE t 1 10000") == "OK ready 10100"
    expect send("again", "NEXT") == "WEIGH t 2"
  })
}

test "whatever fails, a check that's sent again sets the offset once" {
  with_server(() => {
    pour_on_coarse_scale()
    expect send("m1", "NEXT") == "WEIGH t 2"
    reply = simulate(() => send("m1", "WEIGHED t 2 10020"))

    expect send("again", "STATION m1 machine 1") == "OK"
    expect send("again", "RECORD t").contains("\noffset 20\n") or not reply.starts_with("OK")
    expect send("again", "WEIGHED t 2 10020") == "OK ready 10100"
    expect send("again", "RECORD t").contains("\noffset 20\n")
    expect send("again", "NEXT") == "POUR t 3 rose 100"
  })
}

test "whatever fails, a diluted batch is saved with the swaps that its preview showed" {
  with_server(() => {
    stock_a_dilution()
    preview = send("chemist", "PREVIEW {trace_order}")
    first = simulate(() => send("chemist", "DILUTE {trace_order}"))
    second = send("again", "DILUTE {trace_order}")
    expect second == "ERR exists t" or (second == "OK" and first != "OK")

    power_loss()
    start([])
    expect send("later", "RECORD t") == preview and preview.contains("\nswap rose rose-10\n")
    expect send("later", "PREVIEW {trace_order}") == "ERR exists t"
  })
}
