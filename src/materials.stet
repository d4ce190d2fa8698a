// The catalog of materials that formulas can name.
import server/store
import ./rejection { Rejection }
import ./units { Name }

const max_materials = 10_000

// `serial` is the material's position in the order of definition.
data Material { serial: Size }

pub type Catalog { materials: store.Table<Name, Material> = store.Table() }
pub Catalog is store.Tables

pub fn Catalog.new() -> Catalog { Catalog {} }

// Defining a material again does nothing, so a client can safely retry.
pub fn Catalog.define(edit self, name: Name) {
  if @materials.has(name) { return }
  if @materials.size() >= max_materials { fail Rejection.full("materials") }
  @materials.insert(name, Material { serial: @materials.size() })
}

pub fn Catalog.check_defined(self, name: Name) {
  if not @materials.has(name) { fail Rejection.missing(name) }
}
