// Runs unreliable stations against a model of three real bottles. The model knows only what's said
// in the protocol and what really went in, and checks the rules in NOTES.md from that.
import ./lab { Lab, number }

const precisions = [1, 5, 20]
const percent = 2  // every batch's tolerance
const plenty = 20_000

// No station has the blend, so it's expanded. The dilution is poured premixed.
const catalog = [
  "MATERIAL a",
  "MATERIAL b",
  "MATERIAL c",
  "DILUTION b-10 b 10 c",
  "BLEND base a 1 b-10 2",
]

const stocked = ["a", "b", "b-10", "c"]

// A pour that has been made, but whose weight the server hasn't accepted.
type Doubt { station: Int, material: Text, asked: Int, poured: Int }

type RealBottle {
  formula: Map<Text, Int>,
  limit: Int,
  size: Int,                         // as the server last gave it
  status: Text = "ready",            // as of the last accepted weight or cancel
  contents: Map<Text, Int> = Map(),  // apart from a pour that's in doubt
  doubt: Doubt? = none,
  awaited: Int? = none,  // the station that has its latest step to report
  recent_precisions: List<Int> = [],  // of the scales behind its recent weights
  empty_pours: List<(Int, Text)> = [],  // its latest steps, as far back as each had a DONE of 0
  drift: Int = 0,  // what it really weighs beyond its contents and a pour that's in doubt
  offset: Int = 0,  // how much of that its latest check found
  refused: Map<Int, Int> = Map(),  // each step's latest weight that was stale or in conflict
}

fn RealBottle.weight(self) -> Int { @contents.values().sum() + (@doubt?.poured else 0) + @drift }

fn RealBottle.has_room_for(self, contents: Int) -> Bool { contents + max(@offset, 0) <= @limit }

fn RealBottle.poured(self, material: Str) -> Int { @contents.get(material) else 0 }

fn RealBottle.target(self, material: Str, size: Int) -> Int {
  (@formula.get(material) else 0) * size / @formula.values().sum()
}

fn is_within(weight: Int, target: Int) -> Bool { (weight - target).abs() * 100 <= target * percent }

fn RealBottle.suits(self, material: Str, precision: Int) -> Bool {
  precision * 100 <= @target(material, @size) * percent
}

fn RealBottle.needs_check(self, material: Str) -> Bool {
  not is_within(@poured(material), @target(material, @size))
    and @recent_precisions.any(it => not @suits(material, it))
}

// Whether adding to the bottle could make a batch of this size.
fn RealBottle.can_end_at(self, size: Int) -> Bool {
  var total = 0
  for material, _ in @formula {
    target = @target(material, size)
    weight = max(@poured(material), (target * (100 - percent)).ceil_div(100))
    if not is_within(weight, target) { return false }
    total += weight
  }

  @has_room_for(total)
}

fn RealBottle.can_be_saved(self) -> Bool {
  for size in @size..=@limit {
    if @can_end_at(size) { return true }
  }

  false
}

// Tries each limit in turn, on a bottle that has all of a pour that's in doubt.
fn RealBottle.lowest_limit(self) -> Int {
  var trial = RealBottle { ..self, limit: @size }
  if @doubt is some(doubt) {
    trial.contents.get_or_insert(doubt.material, 0) += doubt.asked
  }

  while trial.limit <= @limit and not trial.can_end_at(@size) { trial.limit += 1 }

  expect trial.limit <= @limit
  trial.limit
}

// Whether this scale could finish the bottle by itself, in whole increments.
fn RealBottle.can_end_in_increments(self, precision: Int) -> Bool {
  var total = 0
  for material, _ in @formula {
    target = @target(material, @size)
    var weight = @poured(material)
    while not is_within(weight, target) {
      if weight > target or precision * 100 > target * percent { return false }
      weight += precision
    }

    total += weight
  }

  @has_room_for(total)
}

// Checks the reply to a weight that the server has just counted.
fn RealBottle.check_outcome(edit self, reply: Str) {
  ["OK", status, size] = reply.words().list() else panic("the weight is accepted: {reply}")
  expect (status == "no_room") == not @can_be_saved()
  expect @size <= number(size) <= @limit
  @size = number(size)
  @status = status
  if status == "no_room" { return }

  is_done = @formula.all((material, _) => is_within(@poured(material), @target(material, @size)))
  expect @can_end_at(@size) and status == if is_done { "passed" } else { "ready" }
}

type RealLab {
  server: Lab,
  bottles: Map<Text, RealBottle> = Map(),
  stock: Map<(Int, Text), Int> = Map(),      // what's really there
  count: Map<(Int, Text), Int> = Map(),      // what was declared, less what each pour was charged
  uncharged: Map<(Int, Text), Int> = Map(),  // what pours have taken beyond that
  unsent: List<(Int, Text)> = [],            // reports that stations have yet to send
  accepted: List<(Int, Text)> = [],
  reports_on_finest: Bool = false,  // A report still goes by its station's own scale.
}

fn RealLab.new(spare_room: Int) -> RealLab {
  var lab = RealLab { server: Lab(catalog) }
  for station, precision in precisions {
    lab.change_scale(station, precision)
    lab.declare_stock(station, plenty)
  }

  lab.queue("x", "a 150 b 777 c 2003", [("a", 150), ("b", 777), ("c", 2_003)], spare_room)
  lab.queue("y", "a 1500 c 1001", [("a", 1_500), ("c", 1_001)], spare_room)
  lab.queue(
    "z",
    "base 1800 a 411 c 1303",
    [("a", 1_011), ("b-10", 1_200), ("c", 1_303)],
    spare_room,
  )
  lab
}

fn RealLab.declare_stock(edit self, station: Int, weight: Int, materials: [Str] = stocked) {
  for material in materials {
    expect @server.send("STOCK {material} {weight}", station) == "OK"
    @stock[(station, material)] = weight
    @count[(station, material)] = weight
    @uncharged[(station, material)] = 0
  }
}

fn RealLab.queue(edit self, name: Str, order: Str, take expanded: List<(Text, Int)>, spare: Int) {
  size = expanded.sum(it => it.1)
  expect @server.send("QUEUE {name} {size + spare} {percent} {order}") == "OK"
  @bottles[name] = RealBottle { formula: Map.of_pairs(expanded), limit: size + spare, size }
}

// How far a station's pours went past what's set aside or charged, which the server can't know.
fn RealLab.unreported_excess(self, station: Int, material: Str) -> Int {
  in_doubt = @bottles.values()
    .filter_map(it => it.doubt)
    .filter(it => it.station == station and it.material == material)
    .sum(it => max(it.poured - it.asked, 0))
  in_doubt + (@uncharged.get((station, material)) else 0)
}

// A station asks for a step and carries it out, missing a pour's amount by this percentage.
fn RealLab.work(edit self, station: Int, miss: Int) {
  reply = @server.send("NEXT", station)
  for name, bottle in @bottles {
    if bottle.awaited == station { expect reply.starts_with("WEIGH {name} ") }
  }

  match reply.words().list() {
    ["POUR", name, step, material, asked] => {
      unknown_loss = @unreported_excess(station, material)
      edit bottle = @bottles.get(name) else panic("that batch was queued")
      edit in_stock = @stock.get((station, material)) else panic("that's in stock")
      amount = number(asked)
      target = bottle.target(material, bottle.size)
      expect bottle.doubt is none and bottle.status == "ready"
      expect amount > 0 and bottle.has_room_for(bottle.contents.values().sum() + amount)
      expect bottle.poured(material) + amount <= target
      expect amount <= (@count.get((station, material)) else 0)
      expect amount <= in_stock + unknown_loss and amount % precisions[station] == 0
      expect bottle.suits(material, precisions[station]) and not bottle.needs_check(material)

      poured = min(amount + amount * miss / 100, in_stock)
      in_stock -= poured
      bottle.doubt = Doubt { station, material, asked: amount, poured }
      bottle.awaited = station
      @unsent.push((station, "DONE {name} {step} {poured}"))
    }
    ["WEIGH", name, step] => {
      edit bottle = @bottles.get(name) else panic("that batch was queued")
      bottle.awaited = station
      bottle.empty_pours.clear()
      at_stake = bottle.formula.keys().filter(material => {
        if bottle.doubt is some(doubt) {
          material == doubt.material
        } else {
          bottle.needs_check(material)
        }
      })

      expect bottle.status == "ready" and at_stake.any(it => bottle.suits(it, precisions[station]))
      @unsent.push((station, "WEIGHED {name} {step} {bottle.weight()}"))
    }
    else => expect reply == "IDLE"
  }
}

fn RealLab.change_scale(edit self, station: Int, precision: Int) {
  expect @server.send("STATION s{station} machine {precision}", station) == "OK"
}

// All that the server shows of a batch, apart from its refused reports.
fn RealLab.accepted_lines(edit self, name: Str) -> List<Text> {
  listings = @server.send("RECORD {name}") + "\n" + @server.send("HISTORY {name}")
  listings.lines().filter(it => it.cut(' ').0 is not "OK" | "refused").map(it => Text(it))
}

// Returns the reply.
fn RealLab.send_report(edit self, station: Int, report: Str) -> Text {
  [_, name, step, weight] = report.words().list() else panic("that's a report")
  reply = @server.send(report, station)
  if reply == "ERR stale" or reply.starts_with("ERR conflict ") {
    edit bottle = @bottles.get(name) else panic("that batch was queued")
    bottle.refused[number(step)] = number(weight)
  }

  reply
}

fn RealLab.send_reports(edit self) {
  for (station, report) in replace(edit @unsent, []).reversed() {
    if @reports_on_finest { @change_scale(station, precisions[0]) }
    reply = @send_report(station, report)
    if @reports_on_finest { @change_scale(station, precisions[station]) }
    if reply == "ERR stale" { continue }
    @count_report(station, report, reply)
    @accepted.push((station, report))
  }
}

fn RealLab.count_report(edit self, station: Int, report: Str, reply: Str) {
  [verb, name, _, weight] = report.words().list() else panic("that's a report")
  edit bottle = @bottles.get(name) else panic("that batch was queued")
  expect bottle.awaited.take() == station
  precision = precisions[station]
  expected = if verb == "DONE" { 0 } else { bottle.contents.values().sum() + bottle.offset }
  gain = number(weight) - expected
  miss = if bottle.doubt is none { gain.abs() } else { -gain }
  is_spill = miss > precision + bottle.recent_precisions.sum()
  if is_spill {
    expect reply == "OK spilled {bottle.size}"
    @abandon(name, "spilled")
  } else if bottle.doubt.take() is some(doubt) {
    counted = max(gain, 0)
    bottle.recent_precisions.push(precision)
    bottle.contents.get_or_insert(doubt.material, 0) += counted
    bottle.drift += doubt.poured - counted
    bottle.check_outcome(reply)
    source = (station, doubt.material)
    if verb == "DONE" and counted == 0 {
      bottle.empty_pours.push(source)
    } else {
      bottle.empty_pours.clear()
    }

    if bottle.empty_pours.last_items(3).count(it => it == source) == 3 { @count[source] = 0 }
    @charge(doubt, counted)
  } else {
    bottle.recent_precisions = [precision]
    bottle.offset += gain
    bottle.check_outcome(reply)
  }
}

fn RealLab.charge(edit self, doubt: Doubt, weight: Int) {
  key = (doubt.station, doubt.material)
  edit count = @count.get(key) else panic("that was declared")
  count = max(count - weight, 0)
  @uncharged.get_or_insert(key, 0) += max(doubt.poured - weight, 0)
}

// Ends a batch, with no weight for a pour that's in doubt.
fn RealLab.abandon(edit self, name: Str, status: Str) {
  edit bottle = @bottles.get(name) else panic("that batch was queued")
  bottle.status = status
  bottle.awaited = none
  if bottle.doubt.take() is some(doubt) { @charge(doubt, doubt.asked) }
}

fn RealLab.cancel(edit self, name: Str) {
  can_cancel = @bottles.get(name)?.status is some("ready" | "canceled")
  expect @server.send("CANCEL {name}") == if can_cancel { "OK" } else { "ERR ended" }
  if can_cancel { @abandon(name, "canceled") }
  @check_counts()
}

// Takes a limit as low as it will go, and then raises it by `spare_room`.
fn RealLab.change_limit(edit self, name: Str, spare_room: Int) {
  edit bottle = @bottles.get(name) else panic("that batch was queued")
  is_open = bottle.status == "ready"
  expect @server.send("LIMIT {name} {bottle.limit}") == if is_open { "OK" } else { "ERR ended" }
  if not is_open { return }

  record = @server.send("RECORD {name}")
  lowest = bottle.lowest_limit()
  expect @server.send("LIMIT {name} {lowest - 1}") == "ERR overflow"
  expect @server.send("RECORD {name}") == record
  for limit in [lowest, lowest + spare_room] {
    expect @server.send("LIMIT {name} {limit}") == "OK"
    expect @server.send("RECORD {name}").contains(" limit {limit} ")
    bottle.limit = limit
  }

  @check_counts()
}

fn RealLab.repeat_reports(edit self) {
  for (station, report) in copy @accepted { expect @server.send(report, station).starts_with("OK") }
}

// Compares the server's count of each station's stock and of each bottle's contents with the
// model's.
fn RealLab.check_counts(edit self) {
  for station in 0..precisions.size {
    lines = stocked
      .map(it => "{it} {@count.get((station, it)) else 0}")
      .filter(it => not it.ends_with(" 0"))
    expect @server.send("INVENTORY s{station}") == (["OK {lines.size}"] + lines).join("\n")
  }

  for name, bottle in copy @bottles {
    record = @server.send("RECORD {name}")
    offsets = record.lines().filter_map(line => number(try line.strip_prefix("offset ")))
    expect offsets == [bottle.offset].filter(it => it != 0)
    refused =
      bottle.refused.entry_list().sorted_by(it => it.key).map(it => "refused {it.key} {it.value}")
    before_raw = record.lines().filter(it => not it.starts_with("raw "))
    expect before_raw.last_items(refused.size).join("\n") == refused.join("\n")
    expect record.count("refused") == refused.size
    for material, _ in bottle.formula {
      target = bottle.target(material, bottle.size)
      expect record.contains(
        "\ningredient {material} target {target} allowed {target * percent / 100}"
          + " poured {bottle.poured(material)} "
      )
    }
  }
}

fn RealLab.check_final_record(edit self, name: Str) {
  record = @server.send("RECORD {name}")
  bottle = @bottles.get(name) else panic("that batch was queued")
  expect bottle.status is "passed" | "no_room" and record.contains("batch {name} {bottle.status}\n")

  diluted = bottle.poured("b-10")
  for (material, tenths) in [
    ("a", 10 * bottle.poured("a")),
    ("b", 10 * bottle.poured("b") + diluted),
    ("c", 10 * bottle.poured("c") + 9 * diluted),
  ] {
    weight = "{tenths / 10}.{tenths % 10}"
    expect record.contains("\nraw {material} {weight.trim_suffix(".0")} ") == (tenths > 0)
  }
}

type StationNumber = Int where 0 <= it <= 2
type Miss = Int where -100 <= it <= 30

type Supply = Int where 0 <= it <= 2_000
type MaterialNumber = Int where 0 <= it <= 3

type Event =
  | pour_and_report(StationNumber, Miss)
  | pour_in_silence(StationNumber, Miss)
  | send_reports_twice
  | lose_reports
  | minutes_pass
  | restock(StationNumber, Supply)
  | run_out_of_all_but(StationNumber, MaterialNumber)

fn RealLab.undergo(edit self, event: Event) {
  match event {
    :pour_and_report(station, miss) => {
      @work(station, miss)
      @send_reports()
    }
    :pour_in_silence(station, miss) => @work(station, miss)
    :send_reports_twice => {
      @send_reports()
      @repeat_reports()
    }
    :lose_reports => @unsent.clear()
    :minutes_pass => @server.now += 2m
    :restock(station, weight) => @declare_stock(station, weight)
    :run_out_of_all_but(station, kept) =>
      @declare_stock(station, 0, stocked.filter(it => it != stocked[kept]))
  }

  @check_counts()
}

// An accurate station does all that it can, which is a weighing, a check and three pours for each
// bottle. It has to finish every bottle that its scale could.
fn RealLab.finish_with(edit self, station: Int) {
  @declare_stock(station, plenty)
  var to_finish = Set<Text>()
  for _ in 0..5 * @bottles.size {
    for name, bottle in @bottles {
      if bottle.doubt is none and bottle.can_end_in_increments(precisions[station]) {
        to_finish.add(name)
      }
    }

    @server.now += 2m  // Another station may be holding a bottle.
    @work(station, 0)
    @send_reports()
  }

  expect to_finish.all(name => @bottles.get(name)?.status == "passed")
  @check_counts()
}

test "whatever stations do, the rules hold, and each batch ends with a true record" (
  events: [Event],
) {
  var lab = RealLab(spare_room: each(0, 60, 400, 3_000))
  opening_stock = each(200, plenty)
  for station in 0..precisions.size { lab.declare_stock(station, opening_stock) }

  for event in events { lab.undergo(event) }

  // The coarsest goes first, and only the 1 mg scale is sure to finish what's left.
  for station in reverse 0..precisions.size { lab.finish_with(station) }
  for name in ["x", "y", "z"] { lab.check_final_record(name) }
}

test "whenever a batch is canceled, each of its pours comes off the stock once" (events: [Event]) {
  var lab = RealLab(spare_room: 400)
  name = each("x", "y", "z")
  for _ in 0..2 {
    for event in events { lab.undergo(event) }

    lab.cancel(name)
  }
}

type SpareRoom = Int where 0 <= it <= 600

test "whenever limits change, the rules hold, and each batch ends with a true record" (
  turns: [(Event, SpareRoom?)],
) {
  var lab = RealLab(spare_room: 400)

  // A bottle only has to hold more than its size once an ingredient is heavy.
  for _ in 0..each(0, 2) { lab.undergo(:pour_and_report(0, percent)) }

  for (event, spare_room) in turns {
    lab.undergo(event)
    spare = spare_room else continue
    for name in ["x", "y", "z"] { lab.change_limit(name, spare) }
  }

  for station in reverse 0..precisions.size { lab.finish_with(station) }
  for name in ["x", "y", "z"] { lab.check_final_record(name) }
}

type Drift = Int where -25 <= it <= 25

// Scarce stock keeps the pours small, so the bottle goes to and fro between the scales.
test "however a bottle's weight drifts, its checks and weighings are judged by the rules" (
  turns: [(StationNumber, Bool, Drift)],
) {
  var lab = RealLab(spare_room: each(0, 3_000))
  lab.reports_on_finest = each(false, true)
  silent_miss = each(0, -100)
  for name in ["y", "z"] { lab.cancel(name) }

  for (station, reports, drift) in turns {
    lab.declare_stock(station, 40 * precisions[station])
    lab.undergo(
      if reports { :pour_and_report(station, 0) } else { :pour_in_silence(station, silent_miss) }
    )
    lab.undergo(:minutes_pass)
    edit bottle = lab.bottles.get("x") else panic("that batch was queued")
    bottle.drift += max(drift * precisions[station] / 20, -bottle.weight())
  }
}

// With so few kinds of event, a station often has to leave one bottle for another.
type Shift = pour_and_report | pour_in_silence | run_low | refill

test "however its stock changes, a station that hasn't reported is told to weigh that bottle" (
  shifts: [Shift],
) {
  var lab = RealLab(spare_room: 3_000)
  kept = each(0..stocked.size)
  for shift in shifts {
    lab.undergo(match shift {
      :pour_and_report => :pour_and_report(0, 0)
      :pour_in_silence => :pour_in_silence(0, 0)
      :run_low => :run_out_of_all_but(0, kept)
      :refill => :restock(0, 2_000)
    })
  }
}

type Repeats = Int where 0 <= it <= 4

test "whatever comes between its empty pours, a station is only taken off a material by three in a row" (
  turns: [(StationNumber, Repeats, Event)],
) {
  var lab = RealLab(spare_room: 3_000)
  for (station, repeats, event) in turns {
    for _ in 0..repeats { lab.undergo(:pour_and_report(station, -100)) }

    lab.undergo(event)
  }
}

type StepNumber = Int where 1 <= it <= 4

test "a report that's stale or in conflict is shown, and no refused one changes anything else" (
  turns: [(Event, StepNumber, Supply)],
) {
  var lab = RealLab(spare_room: 400)
  for (event, step, weight) in turns {
    lab.undergo(event)
    for name in ["x", "y"] {
      // The model only takes true weights for a step that's under way.
      is_latest = lab.server.send("HISTORY {name} {step}") == "OK 0"
      if is_latest and lab.bottles.get(name)?.awaited is not none { continue }

      before = lab.accepted_lines(name)
      for station in 0..precisions.size {
        for verb in ["DONE", "WEIGHED"] {
          _ = lab.send_report(station, "{verb} {name} {step} {weight + station}")
        }
      }

      expect lab.accepted_lines(name) == before
    }

    lab.check_counts()
  }
}
