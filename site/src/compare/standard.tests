import random
import ../chemistry/molecule { Atom, Molecule }
import ../chemistry/samples { odd_molecule, random_molecule, renumbered, sketched_afresh }
import ../chemistry/smiles
import ./matching { Matching, Pair }
import ./skeleton

fn standard_of(molecule: Molecule) -> Standard { Standard.of(skeleton.of(molecule)) }

// The two have the same nodes, and the atoms that they stand for match, with the same charges.
fn expect_one_standard(left: Molecule, right: Molecule) {
  (ours, theirs) = (standard_of(left), standard_of(right))
  expect ours.nodes == theirs.nodes
  pairs = left.indexes().map(at => Pair { left: ours.atoms[at], right: theirs.atoms[at] })
  expect Matching.of(left, right, pairs).keeps_all()
  expect pairs.all(pair => left.ionic_charge(pair.left) == right.ionic_charge(pair.right))
}

test "any molecule has one standard form, however it's sketched" (seed: u32, size: u8) {
  set_time_limit(120s)
  count = 1 + Int(size) % 24
  for molecule in [random_molecule(seed, count), odd_molecule(seed, count)] {
    expect_one_standard(molecule, sketched_afresh(molecule, seed))
  }
}

test "a molecule has one standard form even if it's very symmetrical, or its atoms only seem alike" {
  set_time_limit(120s)
  molecule = smiles.read(
    each(
      "C1CC1.C1CCC1.C1CC1.C1CCCCC1.C1CCC2CCCCC2C1.C1CCCC1C1CCCC1",
      "C12C3C4C1C5C2C3C45",
      "[O-]S(=O)(=O)c1cc(cc(c1)S(=O)(=O)[O-])S(=O)(=O)O[Na].[Na+].[Na+]",
      "CN(C)c1ccc(cc1)C(c1ccc(cc1)N(C)C)=C1C=CC(C=C1)=[N+](C)C.[Cl-]",
      "F" + "C(F)(F)".repeat(26) + "F",
      "C" + ".C".repeat(79),
    )
  )

  for seed in 0..5 {
    expect_one_standard(molecule, sketched_afresh(molecule, seed))
  }
}

// Every atom is a carbon with four neighbors, so only trying each in turn tells them apart.
fn cage(seed: Int, size: Size) -> Molecule {
  var rng = random.new(seed), molecule = Molecule()
  for _ in 0..size { _ = molecule.add_atom(Atom { element: :carbon }) }
  for atom in 0..size {
    for step in [1, 2] { molecule.set_bond(atom, (atom + step) % size, 1) }
  }

  for _ in 0..rng.below(20) {
    (a, b) = (copy molecule.bonds[rng.below(2 * size)], copy molecule.bonds[rng.below(2 * size)])
    swapped = [(a.from, b.to), (b.from, a.to)]
    if swapped.any(((x, y)) => x == y or molecule.is_linked(x, y)) { continue }
    for bond in [a, b] { molecule.remove_bond(bond.from, bond.to) }
    for (x, y) in swapped { molecule.set_bond(x, y, 1) }
  }

  molecule
}

test "any cage has one standard form, in whatever order it's drawn" (seed: u32) {
  molecule = cage(seed, 7 + Int(seed) % 6)
  expect_one_standard(molecule, renumbered(molecule, seed))
}

fn form(text: Str) -> Form { standard_of(smiles.read(text)).form }

test "the form tells isomers apart, but not the places of a charge" {
  expect form("C1CCC2CCCCC2C1") != form("C1CCCC1C1CCCC1") and form("CC=CC") != form("CCC=C")
  expect form("[NH2+]=CC=CNC") == form("NC=CC=[NH+]C")
  expect form("CC(O)N(=O)=O") == form("[O-][N+](=O)C(C)O")
}

test "the largest piece comes first, from its middle outward" {
  expect standard_of(smiles.read("[Cl-].OCCC[NH3+]")).atoms == [3, 4, 2, 5, 1, 0]
}
