// The proofs about alternation take on trust which bonds lie in a ring.
import ./molecule { Bond }
import ./samples { random_molecule }
import ./smiles

fn ring_bonds(molecule: Molecule) -> List<Bond> {
  rings = Rings.of(molecule)
  molecule.skeleton_bonds().filter(bond => rings.smallest_through(bond.from, bond.to) is not none)
}

// The slow model: a bond lies in a ring if its atoms still hang together once it's erased.
fn can_be_spared(take molecule: Molecule, bond: Bond) -> Bool {
  molecule.remove_bond(bond.from, bond.to)
  var reached = [bond.from].list()
  for _ in molecule.indexes() {
    reached = molecule.indexes().filter(a => reached.any(b => a == b or molecule.is_linked(a, b)))
  }

  reached.has(bond.to)
}

test "a bond lies in a ring just if it can be spared" (seed: u16, size: u8) {
  molecule = random_molecule(seed, 1 + Int(size) % 12)
  expect ring_bonds(molecule) == molecule.bonds.filter(bond => can_be_spared(molecule, bond))
}

test "a ring may be of any size, but isn't closed by a metal" {
  expect ring_bonds(smiles.read("C1" + "C".repeat(79) + "1")).size == 80
  expect ring_bonds(smiles.read("C1CC1C1CC1")).size == 6
  expect ring_bonds(smiles.read("O1CCO[Na-]1")) == []
}
