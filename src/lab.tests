// Runs requests as talk.stet does, but with no network or disk.
import ./commands
import ./protocol
import ./queries
import ./state { State }
import ./stations { ConnectionId }

pub type Lab { pub state: State = State {}, pub now: Moment = Moment.epoch() }

// Returns a lab that has accepted each of these requests.
pub fn Lab.new(lines: [Str]) -> Lab {
  var lab = Lab {}
  lab.expect_ok(lines)
  lab
}

// Returns the reply to a request on a numbered connection. A failed request's draft is discarded.
pub fn Lab.send(edit self, line: Str, on: Int = 0) -> Text {
  var draft = copy @state
  reply = respond(edit draft, line, ConnectionId(on), @now) catch e { return e.reply() }
  @state = draft
  reply
}

// Sends each request, and expects the reply that's paired with it.
pub fn Lab.expect_replies(edit self, exchanges: [(Str, Str)], on: Int = 0) {
  for (line, reply) in exchanges { expect @send(line, on) == reply }
}

pub fn Lab.expect_ok(edit self, lines: [Str], on: Int = 0) {
  for line in lines { expect @send(line, on) == "OK" }
}

fn respond(edit state: State, line: Str, connection: ConnectionId, now: Moment) -> Text {
  match protocol.parse(line) {
    :query(query) => queries.run(state, query)
    :command(command) => commands.run(edit state, command, connection, now).reply()
    :next(_) => commands.next_step(edit state, connection, now) else commands.no_step_reply
  }
}

// ## The usual lab

pub const trial = "QUEUE t 5000 1 rose 3000 dpg 1000"
pub const tight_trial = "QUEUE t 4200 1 rose 1000 dpg 3000"

// These give a station a third material, which is a premix.
pub const musk_10: List<Str> = [
  "MATERIAL musk",
  "DILUTION musk-10 musk 10 dpg",
  "STOCK musk-10 50000",
]

// Connection 0 is a 1 mg bench with 50 g each of rose and dpg, and has then sent these requests.
pub fn bench_lab(lines: [Str]) -> Lab {
  var lab = Lab(["MATERIAL rose", "MATERIAL dpg"])
  lab.add_stocked_station("bench hand 1", on: 0)
  lab.expect_ok(lines)
  lab
}

pub fn Lab.add_stocked_station(edit self, station: Str, on: Int) {
  @expect_ok(["STATION {station}", "STOCK rose 50000", "STOCK dpg 50000"], on)
}

// The trial's bottle has its 1,000 mg of dpg, and the bench has been asked for 3,000 mg of rose.
pub fn lab_in_mid_pour() -> Lab {
  var lab = bench_lab([trial])
  lab.expect_replies([
    ("NEXT", "POUR t 1 dpg 1000"),
    ("DONE t 1 1000", "OK ready 4000"),
    ("NEXT", "POUR t 2 rose 3000"),
  ])
  lab
}

// Connection 0 is a 1 mg bench with the rose, and connection 1 is a 50 mg machine with the dpg.
pub fn two_scale_lab(limit: Int = 15_000) -> Lab {
  var lab = bench_lab(["STOCK dpg 0", "STOCK rose 1000"])
  lab.expect_ok(["STATION big machine 50", "STOCK dpg 100000"], on: 1)
  expect lab.send("QUEUE t {limit} 1 dpg 10000 rose 100") == "OK"
  lab
}

// The machine has reported 10,000 mg of dpg, and the bench has been told to check the bottle.
pub fn lab_in_mid_check(limit: Int = 15_000) -> Lab {
  var lab = two_scale_lab(limit)
  lab.expect_replies([("NEXT", "POUR t 1 dpg 10000"), ("DONE t 1 10000", "OK ready 10100")], on: 1)
  expect lab.send("NEXT") == "WEIGH t 2"
  lab
}

// ## Reading replies

pub fn Lab.is_stalled(edit self, batch: Str) -> Bool {
  @send("RECORD {batch}").lines().has("stalled")
}

pub fn number(word: Str) -> Int { word.to_int() else panic("that's a number") }

pub data IngredientLine { material: Text, target: Int, allowed: Int, poured: Int }

// Reads a record's `ingredient` lines, and expects no material to have two.
pub fn ingredients_in(record: Str) -> List<IngredientLine> {
  ingredients = record.lines().filter(it => it.starts_with("ingredient ")).map(line => {
    [_, material, "target", target, "allowed", allowed, "poured", poured, _] =
      line.words().list() else panic("that's an ingredient's line: {line}")
    IngredientLine {
      material,
      target: number(target),
      allowed: number(allowed),
      poured: number(poured),
    }
  })

  expect Set.of(ingredients.map(it => it.material)).size == ingredients.size
  ingredients
}
