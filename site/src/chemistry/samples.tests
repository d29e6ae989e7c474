// Molecules for generated tests.
import random
import ./element { Charge, DrawnElement }
import ./molecule { Atom, Bond, Molecule }
import ./rings { Rings }

const common_elements: List<DrawnElement> = [:carbon, :carbon, :carbon, :nitrogen, :oxygen]

// A molecule with branches, rings, double bonds and now and then a loose piece. No atom in it has
// too many bonds.
pub fn random_molecule(seed: Int, size: Int) -> Molecule {
  var rng = random.new(seed), molecule = Molecule()
  for _ in 0..size {
    atom = molecule.add_atom(Atom { element: common_elements[rng.below(common_elements.size)] })
    if atom > 0 and rng.chance(0.95) { strengthen(edit molecule, atom, rng.below(atom)) }
  }

  for _ in 0..size / 2 { strengthen(edit molecule, rng.below(size), rng.below(size)) }
  molecule
}

fn strengthen(edit molecule: Molecule, a: Size, b: Size) {
  if a == b or molecule.hydrogens(a) == 0 or molecule.hydrogens(b) == 0 { return }
  molecule.set_bond(a, b, min(molecule.order_between(a, b) + 1, 3))
}

const odd_elements: List<DrawnElement> = [
  :carbon, :carbon, :nitrogen, :oxygen, :sulfur, :sulfur, :phosphorus, :chlorine, :sodium,
]

// A molecule with charges, metals and higher valences. Now and then an atom has too many bonds.
pub fn odd_molecule(seed: Int, size: Int) -> Molecule {
  var rng = random.new(seed + 1), molecule = random_molecule(seed, size)
  for at, plain in copy molecule.atoms {
    element = odd_elements[rng.below(odd_elements.size)]
    charge: Charge = if rng.chance(0.3) { rng.below(3) - 1 } else { 0 }
    molecule.set_atom(at, Atom { element, charge })
    if molecule.is_overbonded(at) and rng.chance(0.95) { molecule.set_atom(at, plain) }
  }

  molecule
}

// The same skeleton with other bond orders and charges. Most of the changes keep every hydrogen.
pub fn disturbed(take molecule: Molecule, seed: Int) -> Molecule {
  var rng = random.new(seed + 2)
  for _ in 0..10 * molecule.bonds.size {
    var changed = copy molecule
    for _ in 0..=rng.below(2) {
      Bond { from, to, .. } = molecule.bonds[rng.below(molecule.bonds.size)]
      changed.set_bond(from, to, 1 + rng.below(3))
      for at in [from, to] {
        changed.set_atom(at, Atom { ..molecule.atoms[at], charge: rng.below(3) - 1 })
      }
    }

    keeps_hydrogens = molecule.indexes().all(at => changed.hydrogens(at) == molecule.hydrogens(at))
    if not changed.has_fault() and (keeps_hydrogens or rng.chance(0.02)) { molecule = changed }
  }

  molecule
}

// The same molecule, as if its atoms had been drawn in another order.
pub fn renumbered(molecule: Molecule, seed: Int) -> Molecule {
  var rng = random.new(seed), order = molecule.indexes(), shuffled = Molecule()
  rng.shuffle(edit order)
  for atom in order { _ = shuffled.add_atom(molecule.atoms[atom]) }
  for bond in molecule.bonds {
    from = order.find(bond.from) else panic("every atom is in the order")
    to = order.find(bond.to) else panic("every atom is in the order")
    shuffled.set_bond(from, to, bond.order)
  }

  shuffled
}

// The slow model: every drawing that has the same atoms, with as many bonds at each, and that
// differs only in its rings.
pub fn alternations(molecule: Molecule) -> List<Molecule> {
  rings = Rings.of(molecule)
  bonds = molecule.bonds.filter(bond => rings.smallest_through(bond.from, bond.to) is not none)
  var drawings = [molecule].list()
  for at, bond in bonds {
    finished = [bond.from, bond.to].filter(atom => not bonds[at + 1..].any(it => it.touches(atom)))
    drawings = drawings
      .flat_map(drawing => [1, 2, 3].map(order => with_order(drawing, bond, order)))
      .filter(drawing => finished.all(it => drawing.bond_count(it) == molecule.bond_count(it)))
  }

  drawings
}

pub fn with_order(take molecule: Molecule, bond: Bond, order: Int) -> Molecule {
  molecule.set_bond(bond.from, bond.to, order)
  molecule
}

// The same molecule as another chemist might sketch it, with its rings alternated afresh, and its
// atoms and bonds in another order.
pub fn sketched_afresh(molecule: Molecule, seed: Int) -> Molecule {
  var rng = random.new(seed + 3)
  var sketch = rng.choice(alternations(molecule)) else panic("the drawing itself is one")
  var bonds = copy sketch.bonds
  rng.shuffle(edit bonds)
  for bond in bonds {
    sketch.remove_bond(bond.from, bond.to)
    sketch.set_bond(bond.from, bond.to, bond.order)
  }

  renumbered(sketch, seed)
}
