// The proofs show that a duplicate's hashes agree. These show that the hashes tell things apart.
import ../chemistry/smiles

fn look_alike(left: Str, right: Str) -> Bool {
  Outlooks.of(smiles.read(left), smiles.read(right)) is not none
}

test "molecules of one formula look different, even if each atom has like neighbors in both" {
  expect look_alike("Oc1ccccc1Cl", "c1cc(Cl)c(O)cc1")
  expect not look_alike("Oc1ccccc1Cl", "Oc1cc(Cl)ccc1")
  expect not look_alike("CC=CC", "CCC=C")
  expect not look_alike("C1CCCCC1", "C1CC1.C1CC1")
  expect not look_alike("C1CCC2CCCCC2C1", "C1CCCC1C1CCCC1")
}

test "atoms see themselves alike only if the molecule's symmetry swaps them" {
  rings = smiles.read("Oc1ccccc1.C1CC1.C1CCC1")
  own = self_images((Outlooks.of(rings, rings) else panic("it looks like itself")).left)
  expect own.map(hash => own.find(hash) else 0) == [0, 1, 2, 3, 4, 3, 2, 7, 7, 7, 10, 10, 10, 10]
}
