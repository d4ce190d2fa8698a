// The dosing machines and hand-weighing stations, and what each has in stock.
import server/store
import ./bottles { Tolerance }
import ./rejection { Rejection }
import ./units { Amount, Name, Weight }

const max_stations = 1_000

// `patience` is how long a station has for a step, before another may take the bottle and weigh it.
pub table Kind | patience: Duration {
  machine      | 2m
  hand         | 15m
}

// `precision` is the step of the station's scale.
pub data Station { name: Name, kind: Kind, precision: Amount }

// A random number that stands for one TCP connection.
pub type ConnectionId = distinct Int

// Only the connection that registered a station last may speak for it. Otherwise a dead connection
// that was still waiting for work could take a pour that nobody would ever see.
data Registration { kind: Kind, precision: Amount, connection: ConnectionId? }
data RegistrationIndexes { connection: store.Index<Int> }

RegistrationIndexes is store.Indexes<Name, Registration> {
  fn add_keys(edit self, _name: Name, registration: Registration) {
    if registration.connection is some(id) { @connection.add_unique(Int(id)) }
  }
}

type StockKey = (Name, Name)  // the station, and then the material
data Holding { amount: Amount }
data StockIndexes { material: store.Index<Name> }

StockIndexes is store.Indexes<StockKey, Holding> {
  fn add_keys(edit self, key: StockKey, _holding: Holding) { @material.add(key.1) }
}

pub type Stations {
  registrations: store.Table<Name, Registration, store.InMemory, RegistrationIndexes> =
    store.Table(),
  stock: store.Table<StockKey, Holding, store.InMemory, StockIndexes> = store.Table(),
}

pub Stations is store.Tables

pub fn Stations.new() -> Stations { Stations {} }

// A station that registers again keeps its stock.
pub fn Stations.register(edit self, station: Station, connection: ConnectionId) {
  if not @registrations.has(station.name) and @registrations.size() >= max_stations {
    fail Rejection.full("stations")
  }

  if @registrations.find(it => it.connection, Int(connection)) is some((previous, _)) {
    _ = @registrations.update(previous, registration => { registration.connection = none })
  }

  Station { name, kind, precision } = station
  @registrations.put(name, Registration { kind, precision, connection })
}

// In order of name.
pub fn Stations.all(self) -> List<Station> {
  @registrations.all().map(row => station_of(row.key(), row.value()))
}

fn station_of(name: Name, registration: Registration) -> Station {
  Station { name, kind: registration.kind, precision: registration.precision }
}

pub spec fn Stations.precision_of(self, station: Name) -> Amount? {
  @registrations.row(station)?.precision
}

pub spec fn Stations.speaks_for(self, connection: ConnectionId, station: Name) -> Bool {
  @registrations.row(station)?.connection == connection
}

// Returns the station that a connection speaks for.
pub fn Stations.on_connection(self, connection: ConnectionId) -> Station {
  claim if succeeds { @precision_of(result.name) == result.precision }
  claim if succeeds { @speaks_for(connection, result.name) }

  (name, registration) =
    @registrations.find(it => it.connection, Int(connection)) else fail Rejection.unregistered
  station_of(name, registration)
}

// ## Stock

// The count of one material at one station.
pub spec fn Stations.stock_of(self, station: Name, material: Name) -> Int {
  @stock.row((station, material))?.amount else 0
}

pub spec fn Stations.has_same_counts(self, before: Stations) -> Bool {
  identical(@stock, before.stock)
}

// **Counting stock.** One count has become this, and no other has changed.
pub spec fn Stations.has_one_new_count(
  self,
  before: Stations,
  station: Name,
  material: Name,
  count: Int,
) -> Bool {
  @stock_of(station, material) == count
    and @stock.differs_only_at(before.stock, (station, material))
}

pub fn Stations.set_stock(edit self, station: Name, material: Name, weight: Weight) {
  claim @has_one_new_count(old self, station, material, weight)

  if Amount.of(weight) is some(amount) {
    @stock.put((station, material), Holding { amount })
  } else {
    @stock.remove((station, material))
  }
}

// A station can turn out to have had more than it declared, and then has none left.
pub fn Stations.use_stock(edit self, station: Name, material: Name, weight: Weight) {
  claim @has_one_new_count(
    old self,
    station,
    material,
    max((old self).stock_of(station, material) - weight, 0),
  )

  holding = @stock.get((station, material)) else return
  @set_stock(station, material, max(holding.amount - weight, 0))
}

// Returns how much a station has of each material that it stocks, in order of name.
pub fn Stations.inventory(self, station: Name) -> Map<Name, Amount> {
  claim succeeds == (@precision_of(station) is not none)
  claim if succeeds {
    every material: Name {
      (result.get(material) else 0) == @stock_of(station, material)
    }
  }

  if not @registrations.has(station) { fail Rejection.missing(station) }
  var inventory = Map<Name, Amount>()
  for row in @stock.all().under(station) {
    invariant every material: Name {
      (inventory.get(material) else 0)
        == if _rest.rows_left().has((station, material)) { 0 } else { @stock_of(station, material) }
    }

    inventory[row.key().1] = row.value().amount
  }

  inventory
}

// The same, for just these materials.
pub fn Stations.inventory_of(self, station: Name, materials: [Name]) -> Map<Name, Amount> {
  Map.of_pairs(materials.filter_map(it => (it, (try @stock.get((station, it))).amount)))
}

// Whether the stations that are precise enough have enough between them to reach the tolerance.
pub fn Stations.can_supply(self, material: Name, target: Weight, tolerance: Tolerance) -> Bool {
  var needed = target - bottles.allowance(target, tolerance)
  for row in @stock.all_with_key(it => it.material, material) {
    source = @source(row.key().0, row.value())
    if not bottles.is_precise_enough(source.precision, target, tolerance) { continue }
    needed -= source.in_whole_steps
    if needed <= 0 { return true }
  }

  false
}

// One station's stock of a material.
data Source { precision: Amount, in_whole_steps: Weight }

fn Stations.source(self, station: Name, holding: Holding) -> Source {
  precision = @registrations.get(station)?.precision else panic("only a station has stock")
  Source { precision, in_whole_steps: holding.amount / precision * precision }
}

// All the stock of one material, for judging many weights without looking it up each time.
pub type Supply { sources: List<Source> }

pub fn Stations.supply_of(self, material: Name) -> Supply {
  rows = @stock.all_with_key(it => it.material, material)
  Supply { sources: rows.map(row => @source(row.key().0, row.value())) }
}

// Gives the same answer as `Stations.can_supply`.
pub fn Supply.covers(self, target: Weight, tolerance: Tolerance) -> Bool {
  allowed = bottles.allowance(target, tolerance)
  usable = @sources.sum(it => if it.precision <= allowed { Int(it.in_whole_steps) } else { 0 })
  usable > 0 and usable >= target - allowed
}
