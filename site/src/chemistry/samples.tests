// Molecules for generated tests.
import random
import ./element { DrawnElement }
import ./molecule { Atom, Molecule }

const common_elements: List<DrawnElement> = [:carbon, :carbon, :carbon, :nitrogen, :oxygen]

// A molecule with branches, rings, double bonds and now and then a loose piece. No atom in it has
// too many bonds.
pub fn random_molecule(seed: Int, size: Int) -> Molecule {
  var rng = random.new(seed), molecule = Molecule()
  for _ in 0..size {
    atom = molecule.add_atom(Atom { element: common_elements[rng.below(common_elements.size)] })
    if atom > 0 and rng.chance(0.95) { strengthen(edit molecule, atom, rng.below(atom)) }
  }

  for _ in 0..size / 2 { strengthen(edit molecule, rng.below(size), rng.below(size)) }
  molecule
}

fn strengthen(edit molecule: Molecule, a: Size, b: Size) {
  if a == b or molecule.hydrogens(a) == 0 or molecule.hydrogens(b) == 0 { return }
  molecule.set_bond(a, b, min(molecule.order_between(a, b) + 1, 3))
}

// The same molecule, as if its atoms had been drawn in another order.
pub fn renumbered(molecule: Molecule, seed: Int) -> Molecule {
  var rng = random.new(seed), order = molecule.indexes(), shuffled = Molecule()
  rng.shuffle(edit order)
  for atom in order { _ = shuffled.add_atom(molecule.atoms[atom]) }
  for bond in molecule.bonds {
    from = order.find(bond.from) else panic("every atom is in the order")
    to = order.find(bond.to) else panic("every atom is in the order")
    shuffled.set_bond(from, to, bond.order)
  }

  shuffled
}
