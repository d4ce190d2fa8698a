// Runs requests as talk.stet does, but with no network or disk.
import ./commands
import ./protocol
import ./queries
import ./state { State }
import ./stations { ConnectionId }

pub type Lab { pub state: State = State {}, pub now: Moment = Moment.epoch() }

// Returns a lab that has accepted each of these requests.
pub fn Lab.new(lines: [Str]) -> Lab {
  var lab = Lab {}
  for line in lines { expect lab.send(line).starts_with("OK") }

  lab
}

// Returns the reply to a request on a numbered connection. A failed request's draft is discarded.
pub fn Lab.send(edit self, line: Str, on: Int = 0) -> Text {
  var draft = copy @state
  reply = respond(edit draft, line, ConnectionId(on), @now) catch e { return e.reply() }
  @state = draft
  reply
}

// Sends each request, and expects the reply that's paired with it.
pub fn Lab.expect_replies(edit self, exchanges: [(Str, Str)], on: Int = 0) {
  for (line, reply) in exchanges { expect @send(line, on) == reply }
}

fn respond(edit state: State, line: Str, connection: ConnectionId, now: Moment) -> Text {
  match protocol.parse(line) {
    :query(query) => queries.run(state, query)
    :command(command) => commands.run(edit state, command, connection, now).reply()
    :next(_) => commands.next_step(edit state, connection, now) else commands.no_step_reply
  }
}

// ## Reading replies

pub fn number(word: Str) -> Int { word.to_int() else panic("that's a number") }

pub data IngredientLine { material: Text, target: Int, allowed: Int, poured: Int }

// Reads a record's `ingredient` lines, and expects no material to have two.
pub fn ingredients_in(record: Str) -> List<IngredientLine> {
  ingredients = record.lines().filter(it => it.starts_with("ingredient ")).map(line => {
    [_, material, "target", target, "allowed", allowed, "poured", poured, _] =
      line.words().list() else panic("that's an ingredient's line: {line}")
    IngredientLine {
      material,
      target: number(target),
      allowed: number(allowed),
      poured: number(poured),
    }
  })

  expect Set.of(ingredients.map(it => it.material)).size == ingredients.size
  ingredients
}
