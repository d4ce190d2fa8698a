// The catalog of materials that formulas can name: raw ones, premixed blends and dilutions.
import server/store
import ./rejection { Rejection }
import ./units { hundred_percent, Name, Percent }

const max_materials = 10_000
pub const max_components = 250

// A component's share of a blend, by weight, relative to the other components.
pub type Parts = Int where 1 <= it <= 1_000_000_000
pub data Component { material: Name, parts: Parts }

// What a material is mixed from. It's empty for a raw one.
pub type Recipe = List<Component> where it.size <= max_components

// The percentage of a dilution's weight that isn't solvent.
pub type Strength = Percent where 0 < it < 100

pub fn dilution(material: Name, strength: Strength, solvent: Name) -> Recipe {
  divisor = strength.units.gcd(hundred_percent)
  [
    Component { material, parts: strength.units / divisor },
    Component { material: solvent, parts: (hundred_percent - strength.units) / divisor },
  ]
}

// `serial` is the position in the order of definition. A recipe never changes, and only names
// materials with lower serials, so no blend can contain itself.
data Material { serial: Size, recipe: Recipe }

pub type Catalog { materials: store.Table<Name, Material> = store.Table() }
pub Catalog is store.Tables

pub fn Catalog.new() -> Catalog { Catalog {} }

// Giving the same definition again does nothing, so a client can safely retry.
pub fn Catalog.define(edit self, name: Name, recipe: Recipe) {
  if @materials.get(name) is some(existing) {
    if existing.recipe == recipe { return }
    fail Rejection.exists(name)
  }

  for component in recipe { @check_defined(component.material) }

  if @materials.size() >= max_materials { fail Rejection.full("materials") }
  @materials.insert(name, Material { serial: @materials.size(), recipe })
}

pub fn Catalog.check_defined(self, name: Name) {
  if not @materials.has(name) { fail Rejection.missing(name) }
}

pub fn Catalog.is_premix(self, name: Name) -> Bool {
  @materials.get(name) is some(material) and not material.recipe.is_empty()
}

pub fn Catalog.recipe(self, name: Name) -> Recipe { @material(name).recipe }

// In the order of definition, so each comes after its components.
pub fn Catalog.names_in_order(self) -> List<Name> {
  @materials.all().map(row => (row.value().serial, row.key())).sorted_by(it => it.0).map(it => it.1)
}

fn Catalog.material(self, name: Name) -> Material {
  @materials.get(name) else fail Rejection.missing(name)
}

// ## Expansion

// Milligrams, to a millionth.
pub type FineWeight = Decimal(6)

// Breaks weights in milligrams down into raw materials, and premixes that `keeps_whole` accepts.
// The total stays exactly the same. Later definitions go first, so that each premix is decided on
// once, with its full weight.
pub fn Catalog.expand(
  self,
  weights: [(Name, Int)],
  keeps_whole: fn(Name, FineWeight) -> Bool,
) -> Map<Name, FineWeight> {
  claim if succeeds { total_units(result) == 1_000_000 * weights.sum(it => it.1) }

  var pending = Pending {}, expanded = Map<Name, FineWeight>()
  for done, (name, weight) in weights {
    invariant total_units(pending.weights) == 1_000_000 * weights[..done].sum(it => it.1)

    pending.add(self, name, FineWeight(1) * weight)
  }

  while pending.take_latest() is some((name, weight)) {
    invariant total_units(pending.weights) + total_units(expanded)
      == 1_000_000 * weights.sum(it => it.1)

    recipe = @recipe(name)
    if recipe.is_empty() or keeps_whole(name, weight) {
      expanded.get_or_insert(name, 0) += weight
      continue
    }

    shares =
      weight.split_by_weights(recipe.map(it => Int(it.parts))) else panic("parts are positive")
    spec total_before = total_units(pending.weights)
    for index, component in recipe {
      invariant total_units(pending.weights) == total_before + shares[..index].sum(it => it.units)

      pending.add(self, component.material, shares[index])
    }
  }

  expanded
}

spec fn total_units(weights: Map<Name, FineWeight>) -> Int { weights.values().sum(it => it.units) }

// The materials that an expansion has reached, but not yet decided on.
type Pending { weights: Map<Name, FineWeight> = Map(), by_serial: Heap<(Size, Name)> = Heap() }
  claim @weights.size == @by_serial.size

fn Pending.add(edit self, catalog: Catalog, name: Name, weight: FineWeight) {
  claim if succeeds {
    total_units(@weights) == total_units(old @weights) + weight.units
  }

  if not @weights.has(name) {
    @by_serial.push((catalog.material(name).serial, name), is_later)
  }

  @weights.get_or_insert(name, 0) += weight
}

fn Pending.take_latest(edit self) -> (Name, FineWeight)? {
  claim total_units(@weights) == total_units(old @weights) - (result?.1.units else 0)
  claim if result is none { @weights.is_empty() }

  (_, name) = try @by_serial.pop(is_later)
  weight = @weights.swap_remove(name) else panic("every name in the heap has a weight")
  (name, weight)
}

fn is_later(a: (Size, Name), b: (Size, Name)) -> Bool { a.0 > b.0 }
