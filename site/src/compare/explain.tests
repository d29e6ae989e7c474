import ../chemistry/samples { sketched_afresh }
import ../chemistry/smiles
import ./account { Kind }
import ./matching { Pair }
import ./trials { explained }

// Pairs the first atoms of two molecules in the order that they're written.
fn kinds(left_text: Str, right_text: Str, shared: Int) -> List<Kind> {
  (left, right) = (smiles.read(left_text), smiles.read(right_text))
  account = explained(left, right, List.filled_by(shared, at => Pair { left: at, right: at }))
  expect account.matching.pairs().size == shared
  account.differences.map(difference => difference.description.kind)
}

test "groups are added, removed and replaced" {
  expect kinds("C1CC1", "C1CC1O", 3) == [:added]
  expect kinds("C1CC1O", "C1CC1", 3) == [:removed]
  expect kinds("C1CC1O", "C1CC1Cl", 3) == [:replaced]
  expect kinds("C1CC1N", "C1CC1[N+](=O)[O-]", 4) == [:replaced]
  expect kinds("C[O-].[Na+]", "C[O-].[K+]", 2) == [:replaced]
}

test "a group has moved only if it's the same group, held on by the same atom" {
  expect kinds("C12CN1.C2O", "C1C2N1.C2O", 3) == [:moved]
  expect kinds("C12CN1.C2O", "C1C2N1.O2C", 3) == [:added, :removed]
  expect kinds("C12CN1.C2O", "C1C2N1.C2=O", 3) == [:added, :removed]
  expect kinds("C12CN1.C2O", "C1C2N1.C2[O-]", 3) == [:added, :removed]
}

test "a large and symmetrical group has moved, in whatever order it's drawn" {
  set_time_limit(120s)
  ring = "c1cc(C(CC)(CC)CC)c(c(C(CC)(CC)CC)c1)CCCC"
  group = "C({ring}C)({ring}C){ring}=C"
  left = smiles.read("ClPS" + group)
  for seed in 0..10 {
    right = sketched_afresh(smiles.read("ClP(S)" + group), seed)
    pairs =
      [0, 1, 2].filter_map(at => Pair { left: at, right: try right.atoms.find(left.atoms[at]) })

    account = explained(left, right, pairs)
    expect account.differences.map(difference => difference.description.kind) == [:moved]
  }
}

test "a ring that hangs by another of its atoms is reattached" {
  expect kinds("OCc1ccccn1", "OCc1ccncc1", 2) == [:reattached]
  expect kinds("OCc1ccccn1", "OCC1CCNCC1", 2) == [:replaced]
}

test "bonds and charges that shift are only drawing, unless hydrogens or the total charge change" {
  expect kinds("C1=CC=CC=C1", "C=1C=CC=CC=1", 6) == [:alternated]
  expect kinds("NC=[NH2+]", "[NH2+]=CN", 3) == [:charge_redrawn]
  expect kinds("CO[Na]", "C[O-].[Na+]", 3) == [:charge_redrawn]
  expect kinds("CC=O", "C=CO", 3) == [:hydrogens]
  expect kinds("CO", "C[O-]", 2) == [:hydrogens]
  expect kinds("[CH3+]", "[CH3-]", 1) == [:charge]
  expect kinds("C1=CCC1", "C12C3CC1.Br2.Br3", 4) == [:added, :added, :bonds]
}

test "a charge is still only the drawing if it passes a replaced atom, or sits beside a group" {
  expect kinds("NC=1.[NH2+]=C2.C=12", "[NH2+]=C1.NC=2.N1=2", 4) == [:replaced, :charge_redrawn]
  expect kinds("NC=[NH2+]", "[NH2+]=CNC", 3) == [:replaced, :charge_redrawn]
  expect kinds("O=S(C)C", "[O-][S+](C)Cl", 3) == [:replaced, :charge_redrawn]
  expect kinds("[Na]N(C=O)C", "[Na+].N(=C[O-])Cl", 4) == [:replaced, :charge_redrawn]
}

test "a ring's alternation is listed apart from a hydrogen or a charge that differs in that ring" {
  expect kinds("N1=CC=CC=C1", "[NH+]=1C=CC=CC=1", 6) == [:hydrogens, :alternated]
  expect kinds("[C+]1=CC=CC=C1", "[C-]=1C=CC=CC=1", 6) == [:charge, :alternated]
}

test "the charge of an atom that carries a group is part of that group's line" {
  expect kinds("N1=CC=CC=C1", "[N+]=12C=CC=CC=1.C2", 6) == [:added, :alternated]
}

test "a shift has to go all the way round a ring, and stay in rings" {
  // A CH₂ between the two five-membered rings leaves each of them with an odd atom over.
  expect kinds("C2C=C1C=CC=C1C1=CC=CC1=2", "C=C", 2) == [:removed, :alternated]
  expect kinds("C2C=C1C=CC=C1CC1=CC=CC1=2", "C=C", 2) == [:removed, :bonds]
  expect kinds("P1(C=C1)#P1C=C1", "P1(=CC=1)P1=CC=1", 6) == [:bonds_redrawn]
  expect kinds("P1(C=C1)#P1C=C1", "P1(=CC=1)P1=CC=1.O", 6) == [:added, :bonds]
  expect kinds("C1#CC=CC=C1", "C1=C=CC=CC=1", 6) == [:alternated]
}
