// The proofs show that a duplicate is found if the search ends. These show that it ends soon.
import ../chemistry/samples { random_molecule, renumbered }
import ../chemistry/smiles

const ammonium_ions = "CCCC[N+](CCCC)(CCCC)CCCC.".repeat(4)
const cyclohexanes = "C1CCCCC1.".repeat(12)
const decalin = "C1CCC2CCCCC2C1"
const bicyclopentyl = "C1CCCC1C1CCCC1"

const fullerene = "c12c3c4c5c1c1c6c7c2c2c8c3c3c9c4c4c%10c5c5c1c1c6c6c%11c7c2c2c7c8c3c3c8c9c4c4c9"
  + "c%10c5c5c1c1c6c6c%11c2c2c7c3c3c8c4c4c9c5c1c1c6c2c3c41"

test "a very symmetrical drawing is known again in any order" {
  molecule = smiles.read(each(ammonium_ions + decalin, cyclohexanes + "C1CC1.C1CC1", fullerene))
  for seed in 0..3 {
    expect find(renumbered(molecule, seed), renumbered(molecule, seed + 3), []) is not none
  }
}

test "a look-alike is turned down without trying every symmetry of the rest" {
  (rest, ours, theirs) = each(
    (ammonium_ions, decalin, bicyclopentyl),
    (cyclohexanes, "C1CCCCC1", "C1CC1.C1CC1"),
    (ammonium_ions, "[CH3+]", "[CH3-]"),
    (ammonium_ions, "C(C)(C)(C)(C)C", "C(C)(C)(C)(C)C"),
  )

  expect find(smiles.read(rest + ours), smiles.read(rest + theirs), []) is none
}

test "pins are kept, and pins that no duplicate has are turned down at once" {
  salt = smiles.read(ammonium_ions + decalin)
  pins = [Pair { left: 68, right: 73 }, Pair { left: 0, right: 67 }]
  pairs = find(salt, salt, pins)?.pairs() else []
  expect pins.all(pin => pairs.has(pin))
  expect find(salt, salt, [Pair { left: 68, right: 70 }]) is none
  expect find(salt, salt, [Pair { left: 68, right: 68 }, Pair { left: 69, right: 74 }]) is none
}

test "any molecule is found to be its own duplicate" (seed: u16, size: u8) {
  molecule = random_molecule(seed, 1 + Int(size) % 30)
  expect find(molecule, renumbered(molecule, seed), []) is not none
}
