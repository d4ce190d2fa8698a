// Finds the premixes that are dilutions in one solvent, however they were defined.
import ./materials { Catalog, Recipe }
import ./reals { Real }
import ./units { Name }

// `strength` is the share of its weight that's `material`, which is a raw one.
pub data Dilution { name: Name, material: Name, strength: Real }

pub type Dilutions {
  by_name: Map<Name, Dilution> = Map(),
  by_material: Map<Name, List<Dilution>> = Map(),  // strongest first, and then by name
}

pub fn Dilutions.new(catalog: Catalog, solvent: Name) -> Dilutions {
  var dilutions = Dilutions {}, makeups = Map<Name, Makeup>()
  for name in catalog.names_in_order() {
    makeup = makeup_of(name, catalog.recipe(name), solvent, makeups) else continue
    if makeup.has_solvent and makeup.material is some(material) {
      dilution = Dilution { name, material, strength: makeup.strength }
      dilutions.by_name[name] = dilution
      dilutions.by_material.get_or_insert(material, []).push(dilution)
    }

    makeups[name] = makeup
  }

  for _, edit of_one_material in dilutions.by_material {
    of_one_material.sort_by(it => it.name[..])
    of_one_material.sort_with((a, b) => a.strength.exceeds(b.strength))
  }

  dilutions
}

// The strength of a dilution, or of a neat material.
pub fn Dilutions.strength(self, ingredient: Name) -> Real {
  @by_name.get(ingredient)?.strength else Real(1)
}

// Returns what could be swapped in for an ingredient, strongest first and then by name. There's
// nothing for the solvent, or for a premix that isn't a dilution.
pub fn Dilutions.weaker_than(self, ingredient: Name) -> [Dilution] {
  material = @by_name.get(ingredient)?.material else ingredient
  options = @by_material.get(material) else return []
  strength = @strength(ingredient)
  options[options.partition_point(it => not strength.exceeds(it.strength))..]
}

// What something breaks down into, if that's no more than the solvent and one other raw material.
data Makeup { material: Name? = none, strength: Real = Real(0), has_solvent: Bool = false }

// `earlier` has each earlier material that has a makeup.
fn makeup_of(name: Name, recipe: Recipe, solvent: Name, earlier: Map<Name, Makeup>) -> Makeup? {
  if name == solvent { return Makeup { has_solvent: true } }
  if recipe.is_empty() { return Makeup { material: name, strength: Real(1) } }

  var makeup = Makeup {}
  for component in recipe {
    inner = try earlier.get(component.material)
    if makeup.material is none { makeup.material = inner.material }
    if inner.material is not none and inner.material != makeup.material { return none }
    makeup.strength = makeup.strength.plus(inner.strength.times(Real(component.parts)))
    if inner.has_solvent { makeup.has_solvent = true }
  }

  makeup.strength = makeup.strength.over(Real(recipe.sum(it => it.parts)))
  makeup
}
