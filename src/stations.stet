// The dosing machines and hand-weighing stations, and what each has in stock.
import server/store
import ./bottles { Tolerance }
import ./rejection { Rejection }
import ./units { Amount, Name, Weight }

const max_stations = 1_000

// `patience` is how long a station has for a step, before another may take the bottle and weigh it.
pub table Kind | patience: Duration {
  machine      | 2m
  hand         | 15m
}

// A station's scale weighs in whole increments, and `precision` is the weight of one.
pub data Station { name: Name, kind: Kind, precision: Amount }

// A random number that stands for one TCP connection.
pub type ConnectionId = distinct Int

// Only the connection that registered a station last may speak for it. Otherwise a dead connection
// that was still waiting for work could take a pour that nobody would ever see.
data Registration { kind: Kind, precision: Amount, connection: ConnectionId? }
data RegistrationIndexes { connection: store.Index<Int> }

RegistrationIndexes is store.Indexes<Name, Registration> {
  fn add_keys(edit self, _name: Name, registration: Registration) {
    if registration.connection is some(id) { @connection.add_unique(Int(id)) }
  }
}

type StockKey = (Name, Name)  // the station, and then the material
data Holding { amount: Amount }
data StockIndexes { material: store.Index<Name> }

StockIndexes is store.Indexes<StockKey, Holding> {
  fn add_keys(edit self, key: StockKey, _holding: Holding) { @material.add(key.1) }
}

pub type Stations {
  registrations: store.Table<Name, Registration, store.InMemory, RegistrationIndexes> =
    store.Table(),
  stock: store.Table<StockKey, Holding, store.InMemory, StockIndexes> = store.Table(),
}

pub Stations is store.Tables

pub fn Stations.new() -> Stations { Stations {} }

// A station that registers again keeps its stock.
pub fn Stations.register(edit self, station: Station, connection: ConnectionId) {
  if not @registrations.has(station.name) and @registrations.size() >= max_stations {
    fail Rejection.full("stations")
  }

  if @registrations.find(it => it.connection, Int(connection)) is some((previous, _)) {
    _ = @registrations.update(previous, registration => { registration.connection = none })
  }

  Station { name, kind, precision } = station
  @registrations.put(name, Registration { kind, precision, connection })
}

// In order of name.
pub fn Stations.all(self) -> List<Station> {
  @registrations.all().map(row => station_of(row.key(), row.value()))
}

fn station_of(name: Name, registration: Registration) -> Station {
  Station { name, kind: registration.kind, precision: registration.precision }
}

pub spec fn Stations.precision_of(self, station: Name) -> Amount? {
  @registrations.row(station)?.precision
}

pub spec fn Stations.speaks_for(self, connection: ConnectionId, station: Name) -> Bool {
  @registrations.row(station)?.connection == connection
}

// Returns the station that a connection speaks for.
pub fn Stations.on_connection(self, connection: ConnectionId) -> Station {
  claim if succeeds { @precision_of(result.name) == result.precision }
  claim if succeeds { @speaks_for(connection, result.name) }

  (name, registration) =
    @registrations.find(it => it.connection, Int(connection)) else fail Rejection.unregistered
  station_of(name, registration)
}

// ## Stock

// The count of one material at one station.
pub spec fn Stations.stock_of(self, station: Name, material: Name) -> Int {
  @stock.row((station, material))?.amount else 0
}

pub spec fn Stations.has_same_counts(self, before: Stations) -> Bool {
  identical(@stock, before.stock)
}

// **Counting stock.** One count has become this, and no other has changed.
pub spec fn Stations.has_one_new_count(
  self,
  before: Stations,
  station: Name,
  material: Name,
  count: Int,
) -> Bool {
  @stock_of(station, material) == count
    and @stock.differs_only_at(before.stock, (station, material))
}

pub fn Stations.set_stock(edit self, station: Name, material: Name, weight: Weight) {
  claim @has_one_new_count(old self, station, material, weight)

  if Amount.of(weight) is some(amount) {
    @stock.put((station, material), Holding { amount })
  } else {
    @stock.remove((station, material))
  }
}

// A station can turn out to have had more than it declared, and then has none left.
pub fn Stations.use_stock(edit self, station: Name, material: Name, weight: Weight) {
  claim @has_one_new_count(
    old self,
    station,
    material,
    max((old self).stock_of(station, material) - weight, 0),
  )

  holding = @stock.get((station, material)) else return
  @set_stock(station, material, max(holding.amount - weight, 0))
}

// Returns how much a station has of each material that it stocks, in order of name.
pub fn Stations.inventory(self, station: Name) -> Map<Name, Amount> {
  claim succeeds == (@precision_of(station) is not none)
  claim if succeeds {
    every material: Name {
      (result.get(material) else 0) == @stock_of(station, material)
    }
  }

  if not @registrations.has(station) { fail Rejection.missing(station) }
  var inventory = Map<Name, Amount>()
  for row in @stock.all().under(station) {
    invariant every material: Name {
      (inventory.get(material) else 0)
        == if _rest.rows_left().has((station, material)) { 0 } else { @stock_of(station, material) }
    }

    inventory[row.key().1] = row.value().amount
  }

  inventory
}

// The same, for just these materials.
pub fn Stations.inventory_of(self, station: Name, materials: [Name]) -> Map<Name, Amount> {
  Map.of_pairs(materials.filter_map(it => (it, (try @stock.get((station, it))).amount)))
}

// ## Supply

// One station's stock of a material, rounded down to a multiple of its precision.
data Source { precision: Amount, pourable: Weight }

fn Stations.source(self, station: Name, holding: Holding) -> Source {
  precision = @registrations.get(station)?.precision else panic("only a station has stock")
  Source { precision, pourable: holding.amount / precision * precision }
}

// A weight that's wanted, and how much has been found toward it.
type Need { target: Weight, tolerance: Tolerance, found: Int = 0 }

// The one rule of supply: a need is met once the stations that are precise enough have enough
// between them to reach the tolerance.
fn Need.is_met_after(edit self, source: Source) -> Bool {
  if not bottles.is_precise_enough(source.precision, @target, @tolerance) { return false }
  @found += source.pourable
  @found >= @target - bottles.allowance(@target, @tolerance)
}

// A thousand stations can stock a material, so this looks up no more of them than it has to.
pub fn Stations.can_supply(self, material: Name, target: Weight, tolerance: Tolerance) -> Bool {
  var need = Need { target, tolerance }
  @stock
    .all_with_key(it => it.material, material)
    .any(row => need.is_met_after(@source(row.key().0, row.value())))
}

// Looks each material up just once, for the search for swaps, which can judge millions of weights.
pub type StockCache { stations: read Stations, sources: Map<Name, List<Source>> = Map() }

pub fn StockCache.new(stations: Stations) -> StockCache { StockCache { stations } }

pub fn StockCache.can_supply(
  edit self,
  material: Name,
  target: Weight,
  tolerance: Tolerance,
) -> Bool {
  var need = Need { target, tolerance }
  stations = @stations
  @sources
    .get_or_insert_by(material, () => stations.sources_of(material))
    .any(source => need.is_met_after(source))
}

fn Stations.sources_of(self, material: Name) -> List<Source> {
  @stock.all_with_key(it => it.material, material).map(row => @source(row.key().0, row.value()))
}
