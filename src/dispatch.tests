// Runs unreliable stations against a model of two real bottles. The model knows only what's said in
// the protocol and what really went in, and checks the rules in NOTES.md from that.
import ./lab { Lab }

const precisions = [1, 5, 20]
const opening_stock = 9_000

type RealBottle {
  formula: Map<Text, Int>,
  limit: Int,
  contents: Map<Text, Int> = Map(),
  is_in_doubt: Bool = false,  // The server hasn't accepted a weight since the last pour.
}

type RealLab {
  server: Lab,
  bottles: Map<Text, RealBottle>,
  stock: Map<(Int, Text), Int> = Map(),
  unsent: List<(Int, Text)> = [],  // reports that stations have yet to send
}

fn RealLab.new(spare_room: Int) -> RealLab {
  var lab = RealLab { server: Lab(["MATERIAL a", "MATERIAL b", "MATERIAL c"]), bottles: Map() }
  for station, precision in precisions {
    expect lab.server.send("STATION s{station} machine {precision}", station) == "OK"
    for material in ["a", "b", "c"] { lab.refill(station, material) }
  }

  lab.queue("x", [("a", 150), ("b", 777), ("c", 2_003)], 2_930 + spare_room)
  lab.queue("y", [("a", 1_500), ("c", 1_001)], 2_501 + spare_room)
  lab
}

fn RealLab.refill(edit self, station: Int, material: Str) {
  expect @server.send("STOCK {material} {opening_stock}", station) == "OK"
  @stock[(station, material)] = opening_stock
}

fn RealLab.queue(edit self, name: Str, take formula: List<(Text, Int)>, limit: Int) {
  amounts = formula.map(((material, amount)) => "{material} {amount}").join(" ")
  expect @server.send("QUEUE {name} {limit} 2 {amounts}") == "OK"
  @bottles[name] = RealBottle { formula: Map.of_pairs(formula), limit }
}

fn number(word: Str) -> Int { word.to_int() else panic("that's a number") }

// A station asks for a step and carries it out, missing a pour's amount by this percentage.
fn RealLab.work(edit self, station: Int, miss: Int) {
  reply = @server.send("NEXT", station)
  match reply.words().list() {
    ["POUR", name, step, material, asked] => {
      edit bottle = @bottles.get(name) else panic("that batch was queued")
      edit in_stock = @stock.get((station, material)) else panic("that's in stock")
      amount = number(asked)
      expect not bottle.is_in_doubt
      expect 0 < amount <= bottle.limit - bottle.contents.values().sum()
      expect amount <= in_stock and amount % precisions[station] == 0

      poured = min(amount + amount * miss / 100, in_stock)
      in_stock -= poured
      bottle.contents.get_or_insert(material, 0) += poured
      bottle.is_in_doubt = true
      @unsent.push((station, "DONE {name} {step} {poured}"))
    }
    ["WEIGH", name, step] => {
      bottle = @bottles.get(name) else panic("that batch was queued")
      @unsent.push((station, "WEIGHED {name} {step} {bottle.contents.values().sum()}"))
    }
    else => expect reply == "IDLE"
  }
}

fn RealLab.send_reports(edit self, times: Int) {
  for (station, report) in replace(edit @unsent, []).reversed() {
    for _ in 0..times {
      reply = @server.send(report, station)
      if reply == "ERR stale" { continue }
      expect reply.starts_with("OK")
      edit bottle = @bottles.get(report.words().list()[1]) else panic("that batch was queued")
      bottle.is_in_doubt = false
    }
  }
}

fn RealLab.check_record(edit self, name: Str) {
  record = @server.send("RECORD {name}")
  bottle = @bottles.get(name) else panic("that batch was queued")
  for material, weight in bottle.contents {
    if weight > 0 { expect record.contains("\nraw {material} {weight} ") }
  }

  if record.contains("batch {name} no_room") { return }
  expect record.contains("batch {name} passed")
  expect bottle.contents.values().sum() <= bottle.limit
  size = number(record.lines()[2].words().list()[4])
  for material, ordered in bottle.formula {
    target = ordered * size / bottle.formula.values().sum()
    expect ((bottle.contents.get(material) else 0) - target).abs() * 100 <= target * 2
  }
}

type StationNumber = Int where 0 <= it <= 2
type Miss = Int where -100 <= it <= 30

type Event =
  | pour_and_report(StationNumber, Miss)
  | pour_in_silence(StationNumber, Miss)
  | send_reports_twice
  | lose_reports
  | minutes_pass

test "whatever stations do, the rules hold, and each batch ends with a true record" (
  events: [Event],
) {
  var lab = RealLab(spare_room: each(0, 400, 3_000))
  for event in events {
    match event {
      :pour_and_report(station, miss) => {
        lab.work(station, miss)
        lab.send_reports(1)
      }
      :pour_in_silence(station, miss) => lab.work(station, miss)
      :send_reports_twice => lab.send_reports(2)
      :lose_reports => lab.unsent.clear()
      :minutes_pass => lab.server.now += 2m
    }
  }

  // One accurate station can finish what's left, with a weighing and three pours for each bottle.
  for _ in 0..8 {
    lab.server.now += 2m  // Another station may be holding a bottle.
    lab.work(0, 0)
    lab.send_reports(1)
  }

  for name in ["x", "y"] { lab.check_record(name) }
}
