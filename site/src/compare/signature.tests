// The proofs show that the answer is right. These show that it seldom takes a search.
import ../chemistry/dyes { alizarin, quinizarin, sudan, sudan_hydrazone }
import ../chemistry/samples { odd_molecule, random_molecule, sketched_afresh }
import ../chemistry/smiles

fn signature(text: Str) -> Signature { Signature.of(smiles.read(text)) }

test "a molecule has one roll, however it's sketched" (seed: u32, size: u8) {
  set_time_limit(120s)
  count = 1 + Int(size) % 24
  for molecule in [random_molecule(seed, count), odd_molecule(seed, count)] {
    (ours, theirs) = (Signature.of(molecule), Signature.of(sketched_afresh(molecule, seed)))
    expect ours.roll == theirs.roll and ours.is_duplicate_of(theirs) != molecule.has_fault()
  }
}

test "isomers and tautomers have other fingerprints" {
  (ours, theirs) = each((alizarin, quinizarin), (sudan, sudan_hydrazone))

  expect signature(ours).fingerprint != signature(theirs).fingerprint
}

test "look-alikes that neither can settle are left to the search" {
  (decalin, bicyclopentyl) = (signature("C1CCC2CCCCC2C1"), signature("C1CCCC1C1CCCC1"))
  expect decalin.fingerprint == bicyclopentyl.fingerprint
  expect not decalin.is_duplicate_of(bicyclopentyl)

  (ours, theirs) = (signature("C1CC1.C1CCC1"), signature("C1CCC1.C1CC1"))
  expect ours.roll != theirs.roll and ours.is_duplicate_of(theirs)
}
