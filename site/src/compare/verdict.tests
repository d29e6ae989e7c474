import random
import ../chemistry/dyes { branched, methylene_blue }
import ../chemistry/molecule { Atom }
import ../chemistry/samples {
  disturbed, odd_molecule, random_molecule, renumbered, sketched_afresh,
}
import ../chemistry/smiles
import ../words/sentences
import ./matching { Pair }
import ./trials { compared, compared_smiles }

// Methyl orange, up to the oxygen that holds its acid's hydrogen or its metal.
const orange_stem = "CN(C)c1ccc(cc1)N=Nc1ccc(cc1)S(=O)(=O)"
const malachite_green = "CN(C)c1ccc(cc1)C(c1ccccc1)=C1C=CC(C=C1)=[N+](C)C"

const salt_pairs: List<(Text, Text)> = [
  (orange_stem + "O", orange_stem + "[O-].[Na+]"),
  (orange_stem + "O", orange_stem + "O[K]"),
  (methylene_blue, methylene_blue + ".O.O.O"),
  (malachite_green + ".[Cl-]", "{malachite_green}.{malachite_green}.[O-]C(=O)C(=O)[O-]"),
  ("Oc1ccc2ccccc2c1N=Nc1ccc(cc1)S(=O)(=O)[O-].[Na+]", "O=C1C=Cc2ccccc2C1=NNc1ccc(cc1)S(=O)(=O)O"),
  (orange_stem + "[O-].CCC[NH3+]", orange_stem + "[O-].CC(C)[NH3+]"),
]

fn verdict_on(left: Str, right: Str) -> Verdict { compared_smiles(left, right).verdict }

test "a dye's salts and hydrates are known from either side, however they're sketched" {
  set_time_limit(120s)
  (ours, theirs) = each(salt_pairs)
  for seed in 0..3 {
    left = sketched_afresh(smiles.read(ours), seed)
    right = sketched_afresh(smiles.read(theirs), seed + 3)
    for comparison in [compared(left, right), compared(right, left)] {
      expect comparison.verdict == :salts
      expect comparison.accounts.all(account => sentences.cautions(comparison, account) == [])
    }
  }
}

test "a dye's salts and hydrates are known with any pin on one of their atoms" {
  set_time_limit(240s)
  (ours, theirs) = each(salt_pairs)
  (left, right) = (smiles.read(ours), smiles.read(theirs))
  for atom in right.indexes() {
    expect compared(left, right, pins: [Pair { left: 1, right: atom }]).verdict == :salts
  }
}

test "a pinned match that parts the two dyes doesn't show a salt by itself" {
  (left, right) = (smiles.read("Cc1ccc2[nH]cnc2c1"), smiles.read("Cc1ccc2nc[nH]c2c1.Cl"))
  pinned = compared(left, right, pins: [Pair { left: 1, right: 2 }])
  expect pinned.verdict == :salts and of_match_alone(pinned.accounts[0]) == :related
}

test "a hydrate's one line is its water" {
  hydrate = compared_smiles(methylene_blue, methylene_blue + ".O.O.O")
  expect sentences.differences(hydrate.accounts[0]) == ["The register adds 3 × H₂O."]
}

test "a reduced dye, a moved hydrogen and a salt that's drawn with a bond keep their verdicts" {
  expect verdict_on(methylene_blue, "CN(C)c1ccc2Nc3ccc(cc3Sc2c1)N(C)C") == :related
  fuchsine = "Nc1ccc(cc1)C(c1ccc(N)cc1)=C1C=CC"
  expect verdict_on(fuchsine + "(=[NH2+])C=C1.[Cl-]", fuchsine + "(=N)C=C1.Cl") == :tautomers
  expect verdict_on(orange_stem + "[O-].[Na+]", orange_stem + "O[Na]") == :same
}

test "a reduced dye isn't a salt, even if its donor lets it be drawn as one" {
  (neutral, ions) = ("O=C1C=CC(=O)c2ccccc12.[Na].[Na]", "[O-]c1ccc([O-])c2ccccc12.[Na+].[Na+]")
  expect verdict_on(neutral, ions) == :same
  expect verdict_on(neutral, "O=C1C=CC(=O)c2ccccc12") == :salts
  expect verdict_on(ions, "O=C1C=CC(=O)c2ccccc12") == :related
}

test "any of the largest pieces may serve, but no smaller one, and a fault comes first" {
  expect verdict_on(each("CCO.CCN", "CCN.CCO"), each("CCS.CC[O-]", "CC[O-].CCS")) == :salts
  expect verdict_on("CCO.CCCN", "CCO") == :distant
  expect verdict_on("CCCCCCO", "CCCCCCO.CN(C)(C)C") == :faulty
}

test "a tautomer and a salt are known even if the search for a match runs out of steps" {
  set_time_limit(240s)
  (ending, expected) = each(("CC=CC", Verdict.tautomers), ("CC=CC.Cl", Verdict.salts))
  left = smiles.read(branched("CCC=C"))
  expect compared(left, renumbered(smiles.read(branched(ending)), 6)).verdict == expected
}

// The slow model: whether the atoms that are left can be paired, element for element and link for
// link, by trying every way.
fn can_be_paired(
  left: Molecule,
  right: Molecule,
  ours: [Size],
  theirs: [Size],
  made: [Pair],
) -> Bool {
  atom = ours.first() else return theirs.is_empty()
  theirs.any(partner => {
    left.atoms[atom].element == right.atoms[partner].element
      and made.all(it => left.is_linked(atom, it.left) == right.is_linked(partner, it.right))
      and can_be_paired(
        left,
        right,
        ours[1..],
        theirs.filter(other => other != partner),
        made + [Pair { left: atom, right: partner }],
      )
  })
}

fn modeled_cores(molecule: Molecule) -> List<(List<Size>, Int)> {
  pieces = molecule.pieces_among(molecule.indexes())
  pieces.filter(piece => piece.size == pieces.map(it => it.size).max()).map(piece => {
    hydrogens = piece.sum(atom => Int(molecule.hydrogens(atom)))
    (piece, hydrogens - piece.sum(atom => molecule.ionic_charge(atom)))
  })
}

fn modeled(left: Molecule, right: Molecule) -> Verdict? {
  is_one_formula = have_one_formula(left, right)
  if is_one_formula and can_be_paired(left, right, left.indexes(), right.indexes(), []) {
    return :tautomers
  }

  for (ours, our_balance) in modeled_cores(left) {
    for (theirs, their_balance) in modeled_cores(right) {
      if our_balance == their_balance and can_be_paired(left, right, ours, theirs, []) {
        return :salts
      }
    }
  }

  if is_one_formula { :isomers } else { none }
}

// The molecule with a charge changed, which may gain or lose a proton, and perhaps with a stranger.
fn varied(take molecule: Molecule, seed: Int) -> Molecule {
  var rng = random.new(seed)
  at = rng.below(molecule.atoms.size)
  molecule.set_atom(at, Atom { ..molecule.atoms[at], charge: rng.below(3) - 1 })
  if rng.chance(0.5) { _ = molecule.add_atom(Atom { element: :oxygen }) }
  renumbered(molecule, seed)
}

test "tautomers, salts and isomers are just those that trying every pairing finds" (seed: u32) {
  set_time_limit(120s)
  for turn in 0..20 {
    (at, size) = (Int(seed) + turn, 2 + turn % 6)
    left = if turn % 2 == 0 { random_molecule(at, size) } else { odd_molecule(at, size) }
    for right in [varied(disturbed(left, at), at), random_molecule(at + 30, size)] {
      found = compared(left, right).verdict
      if found is :faulty | :same { continue }
      expect modeled(left, right) == if found is :related | :distant { none } else { found }
    }
  }
}
