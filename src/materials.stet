// The catalog of materials that formulas can name: raw ones, premixed blends and dilutions.
import server/store
import ./rejection { Rejection }
import ./units { hundred_percent, Name, Percent }

const max_materials = 10_000
pub const max_components = 250

// A component's share of a blend, by weight, relative to the other components.
pub type Parts = Int where 1 <= it <= 1_000_000_000
pub data Component { material: Name, parts: Parts }

// What a material is mixed from. It's empty for a raw one.
pub type Recipe = List<Component> where it.size <= max_components

// The percentage of a dilution's weight that isn't solvent.
pub type Strength = Percent where 0 < it < 100

pub fn dilution(material: Name, strength: Strength, solvent: Name) -> Recipe {
  divisor = strength.units.gcd(hundred_percent)
  [
    Component { material, parts: strength.units / divisor },
    Component { material: solvent, parts: (hundred_percent - strength.units) / divisor },
  ]
}

// `serial` is the position in the order of definition. A recipe never changes, and only names
// materials with lower serials, so no blend can contain itself.
data Material { serial: Size, recipe: Recipe }

pub type Catalog { materials: store.Table<Name, Material> = store.Table() }
pub Catalog is store.Tables

pub fn Catalog.new() -> Catalog { Catalog {} }

// Giving the same definition again does nothing, so a client can safely retry.
pub fn Catalog.define(edit self, name: Name, recipe: Recipe) {
  if @materials.get(name) is some(existing) {
    if existing.recipe == recipe { return }
    fail Rejection.exists(name)
  }

  for component in recipe { @check_defined(component.material) }

  if @materials.size() >= max_materials { fail Rejection.full("materials") }
  @materials.insert(name, Material { serial: @materials.size(), recipe })
}

pub fn Catalog.check_defined(self, name: Name) {
  if not @materials.has(name) { fail Rejection.missing(name) }
}

pub fn Catalog.recipe(self, name: Name) -> Recipe { @material(name).recipe }

fn Catalog.material(self, name: Name) -> Material {
  @materials.get(name) else fail Rejection.missing(name)
}
