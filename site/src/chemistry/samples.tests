// Molecules for generated tests.
import random
import ./element { Charge, DrawnElement }
import ./molecule { Atom, Bond, Molecule, Order }
import ./rings { Rings }

const common_elements: List<DrawnElement> = [:carbon, :carbon, :carbon, :nitrogen, :oxygen]

// A molecule with branches, rings, double bonds and now and then a loose piece. No atom in it has
// too many bonds.
pub fn random_molecule(seed: Int, size: Int) -> Molecule {
  var rng = random.new(seed), molecule = Molecule()
  for _ in 0..size {
    atom = molecule.add_atom(Atom { element: common_elements[rng.below(common_elements.size)] })
    if atom > 0 and rng.chance(0.95) { strengthen(edit molecule, atom, rng.below(atom)) }
  }

  for _ in 0..size / 2 { strengthen(edit molecule, rng.below(size), rng.below(size)) }
  molecule
}

fn strengthen(edit molecule: Molecule, a: Size, b: Size) {
  if a == b or molecule.hydrogens(a) == 0 or molecule.hydrogens(b) == 0 { return }
  molecule.set_bond(a, b, min(molecule.order_between(a, b) + 1, 3))
}

const odd_elements: List<DrawnElement> = [
  :carbon, :carbon, :nitrogen, :oxygen, :sulfur, :sulfur, :phosphorus, :chlorine, :sodium,
]

// A molecule with charges, metals and higher valences. Now and then an atom has too many bonds.
pub fn odd_molecule(seed: Int, size: Int) -> Molecule {
  var rng = random.new(seed + 1), molecule = random_molecule(seed, size)
  for at, plain in copy molecule.atoms {
    element = odd_elements[rng.below(odd_elements.size)]
    charge: Charge = if rng.chance(0.3) { rng.below(3) - 1 } else { 0 }
    molecule.set_atom(at, Atom { element, charge })
    if molecule.is_overbonded(at) and rng.chance(0.95) { molecule.set_atom(at, plain) }
  }

  molecule
}

// The same skeleton with other bond orders and charges. Most of the changes keep every hydrogen.
pub fn disturbed(take molecule: Molecule, seed: Int) -> Molecule {
  var rng = random.new(seed + 2)
  for _ in 0..10 * molecule.bonds.size {
    var changed = copy molecule
    for _ in 0..=rng.below(2) {
      Bond { from, to, .. } = molecule.bonds[rng.below(molecule.bonds.size)]
      changed.set_bond(from, to, 1 + rng.below(3))
      for at in [from, to] {
        changed.set_atom(at, Atom { ..molecule.atoms[at], charge: rng.below(3) - 1 })
      }
    }

    keeps_hydrogens = molecule.indexes().all(at => changed.hydrogens(at) == molecule.hydrogens(at))
    if not changed.has_fault() and (keeps_hydrogens or rng.chance(0.02)) { molecule = changed }
  }

  molecule
}

// The same molecule, as if its atoms had been drawn in another order.
pub fn renumbered(molecule: Molecule, seed: Int) -> Molecule {
  var rng = random.new(seed), order = molecule.indexes(), shuffled = Molecule()
  rng.shuffle(edit order)
  for atom in order { _ = shuffled.add_atom(molecule.atoms[atom]) }
  for bond in molecule.bonds {
    from = order.find(bond.from) else panic("every atom is in the order")
    to = order.find(bond.to) else panic("every atom is in the order")
    shuffled.set_bond(from, to, bond.order)
  }

  shuffled
}

// The slow model: every drawing that has the same atoms, with as many bonds at each, and that
// differs only in its rings.
pub fn alternations(molecule: Molecule) -> List<Molecule> {
  rings = Rings.of(molecule)
  bonds = molecule.bonds.filter(bond => rings.smallest_through(bond.from, bond.to) is not none)
  var drawings = [molecule].list()
  for at, bond in bonds {
    finished = [bond.from, bond.to].filter(atom => not bonds[at + 1..].any(it => it.touches(atom)))
    drawings = drawings
      .flat_map(drawing => [1, 2, 3].map(order => with_order(drawing, bond, order)))
      .filter(drawing => finished.all(it => drawing.bond_count(it) == molecule.bond_count(it)))
  }

  drawings
}

pub fn with_order(take molecule: Molecule, bond: Bond, order: Int) -> Molecule {
  molecule.set_bond(bond.from, bond.to, order)
  molecule
}

// The same molecule as another chemist might sketch it, with its rings alternated afresh, and its
// atoms and bonds in another order.
pub fn sketched_afresh(molecule: Molecule, seed: Int) -> Molecule {
  var rng = random.new(seed + 3)
  var sketch = rng.choice(alternations(molecule)) else panic("the drawing itself is one")
  var bonds = copy sketch.bonds
  rng.shuffle(edit bonds)
  for bond in bonds {
    sketch.remove_bond(bond.from, bond.to)
    sketch.set_bond(bond.from, bond.to, bond.order)
  }

  renumbered(sketch, seed)
}

// The same compound, after each of its charges has taken some steps along the bonds. Unless
// `may_part` is given, no new charges are made on the way.
pub fn wandered(take molecule: Molecule, seed: Int, may_part: Bool = false) -> Molecule {
  var rng = random.new(seed + 4)
  for _ in 0..rng.below(300) {
    starts = molecule.indexes().filter(at => may_part or molecule.atoms[at].charge != 0)
    from = rng.choice(starts) else break
    var to = rng.choice(molecule.links(from)) else continue
    var changed = copy molecule
    step = if rng.chance(0.5) { 1 } else { -1 }
    changed.set_bond(from, to, Order.of(molecule.order_between(from, to) + step) else continue)
    if rng.choice(molecule.links(to)) is some(next) and next != from {
      changed.set_bond(to, next, Order.of(molecule.order_between(to, next) - step) else continue)
      to = next
    }

    moved = if may_part { 2 * rng.below(2) - 1 } else { Int(molecule.atoms[from].charge) }
    left_behind = Charge.of(molecule.atoms[from].charge - moved) else continue
    arrived = Charge.of(molecule.atoms[to].charge + moved) else continue
    changed.set_atom(from, Atom { ..molecule.atoms[from], charge: left_behind })
    changed.set_atom(to, Atom { ..molecule.atoms[to], charge: arrived })
    keeps_hydrogens = [from, to].all(at => changed.hydrogens(at) == molecule.hydrogens(at))
    if keeps_hydrogens and not changed.has_fault() { molecule = changed }
  }

  molecule
}

// Dyes whose one charge can be drawn in many places.
pub const charged_dyes: List<Text> = [
  "CN(C)c1ccc(cc1)[C+](c1ccccc1)c1ccccc1",
  "CN(C)c1ccc2nc3ccccc3[s+]c2c1",
  "CCNc1ccc2nc3ccccc3[o+]c2c1",
  "CN(C)c1ccc(cc1)C=Cc1cc[n+](C)cc1",
  "c1ccccc1NC=CC=[NH+]C",
  "[O-]c1ccc(cc1)N=C1C=CC(=O)C=C1",
  "[O-]c1ccc2ccccc2c1C=O",
]

// The molecule with a group in place of one of an atom's hydrogens. Its atoms keep their numbers.
pub fn with_group(take molecule: Molecule, at: Size, group: Molecule) -> Molecule {
  first = molecule.atoms.size
  for atom in group.atoms { _ = molecule.add_atom(atom) }
  for bond in group.bonds {
    molecule.set_bond(first + bond.from, first + bond.to, bond.order)
  }

  molecule.set_bond(at, first, 1)
  molecule
}
