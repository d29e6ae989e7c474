import random
import ../chemistry/dyes {
  alizarin, branched, crystal_violet, eosin, indigo, methylene_blue, quinizarin, sudan_reordered,
  trypan_blue, violanthrone,
}
import ../chemistry/element { DrawnElement }
import ../chemistry/molecule { Atom }
import ../chemistry/samples {
  charged_dyes, disturbed, odd_molecule, random_molecule, renumbered, sketched_afresh, wandered,
  with_group,
}
import ../chemistry/smiles
import ./account { Kind }
import ./matching { Matching }
import ./trials { compared, compared_smiles, explained, real_lines }
import ./skeleton

const congo_red = "Nc1c(N=Nc2ccc(cc2)-c2ccc(cc2)N=Nc2cc(c3ccccc3c2N)S(=O)(=O)[O-])"
  + "cc(c2ccccc12)S(=O)(=O)[O-].[Na+].[Na+]"

const fluorescein = "OC(=O)c1ccccc1C1=C2C=CC(=O)C=C2Oc2cc(O)ccc12"
const curcumin = "COc1cc(C=CC(=O)CC(=O)C=Cc2ccc(O)c(OC)c2)ccc1O"
const ethyl_violet = "CCN(CC)c1ccc(cc1)C(c1ccc(cc1)N(CC)CC)=C1C=CC(C=C1)=[N+](CC)CC.[Cl-]"
const bromothymol_blue = "CC(C)c1cc(c(C)c(Br)c1O)C1(OS(=O)(=O)c2ccccc12)c1cc(C(C)C)c(O)c(Br)c1C"
const rhodamine_6g = "CCNc1cc2OC3=CC(=[NH+]CC)C(C)=CC3=C(c3ccccc3C(=O)OCC)c2cc1C.[Cl-]"

// The verdict, the number of atoms matched, and the differences that aren't only in the drawing.
fn outcome(left: Str, right: Str) -> (Verdict, Int, List<Kind>) {
  comparison = compared_smiles(left, right)
  account = comparison.accounts[0]
  kinds = real_lines(account).map(line => line.description.kind)
  (comparison.verdict, account.matching.pairs().size, kinds)
}

test "ways of drawing one compound" {
  expect outcome("OC1=CC=CC=C1Cl", "OC1C=CC=CC=1Cl") == (:same, 8, [])
  expect outcome("c1ccccc1N(=O)=O", "[O-][N+](=O)c1ccccc1") == (:same, 9, [])
  expect outcome("CS(=O)(=O)O[Na]", "[Na+].CS([O-])(=O)=O") == (:same, 6, [])
  quinoid = "[Cl-].C[N+](C)=C1C=CC(C=C1)=C(c1ccc(cc1)N(C)C)c1ccc(cc1)N(C)C"
  expect outcome(crystal_violet, quinoid) == (:same, 29, [])
}

test "one compound has no real line, even if no alternation leads from one drawing to the other" {
  expect outcome("C1=CC2=NSN=C2C=C1", "C1=CC=C2N=S=NC2=C1") == (:same, 9, [])
  expect outcome("S1C=CC=C1", "S1=CC=CC=1") == (:same, 5, [])
  expect outcome("P1(C=C1)#P1C=C1", "P1(=CC=1)P1=CC=1") == (:same, 6, [])
}

test "a dye's perchlorate is a duplicate of itself, and no slip of the pen" {
  salt = crystal_violet.replace("[Cl-]", "[O-]Cl(=O)(=O)=O")
  expect outcome(salt, salt) == (:same, 33, [])
}

test "an N-oxide, an azoxy dye, an azide and a diazo compound may be drawn without charges" {
  resazurin = "O=C1C=CC2=[N+]([O-])c3ccc(O)cc3OC2=C1"
  expect outcome("O=C1C=CC2=N(=O)c3ccc(O)cc3OC2=C1", resazurin) == (:same, 17, [])
  expect outcome("c1ccccc1N=N(=O)c1ccccc1", "Cc1ccc(cc1)N=[N+]([O-])c1ccccc1")
    == (:related, 15, [:added])
  expect outcome("c1ccccc1N=N#N", "c1ccccc1N=[N+]=[N-]") == (:same, 9, [])
  expect outcome("O=C1C(=N#N)C=Cc2ccccc12", "[O-]c1c([N+]#N)ccc2ccccc12") == (:same, 13, [])
}

test "any other uncharged nitrogen with more than three bonds still has too many" {
  text = each("c1ccccc1N#N", "CN(C)(C)C", "CN(C)(C)(C)C", "C=N(C)=C", "CN(C)(=O)=O")
  expect outcome(text, text).0 == :faulty
}

test "near misses aren't called the same" {
  expect outcome("CC=CC", "CCC=C") == (:tautomers, 4, [:hydrogens])
  expect outcome("C1CCCCC1", "c1ccccc1") == (:related, 6, [:hydrogens])
  expect outcome("[CH3+]", "[CH3-]") == (:related, 1, [:charge])
  expect outcome("C1CCCCC1", "C1CC1.C1CC1").0 == :isomers
  expect outcome("C1CCC2CCCCC2C1", "C1CCCC1C1CCCC1").0 == :isomers
}

test "an extra double bond that leaves the hydrogens as they were is still a fault" {
  expect outcome("C1=CC=C2C=CC=CC2=C1", "C1=CC=C2C=CC=CC=2=C1").0 == :faulty
}

test "relatives differ by the groups that a chemist would name" {
  expect outcome(alizarin, quinizarin) == (:isomers, 17, [:moved])
  tyrian_purple = "O=C1C(=C2Nc3cc(Br)ccc3C2=O)Nc2cc(Br)ccc21"
  expect outcome(indigo, tyrian_purple) == (:related, 20, [:added, :added])
  expect outcome(indigo, indigo.replace("N", "S")) == (:related, 18, [:replaced, :replaced])
  expect outcome("c1ccccc1N=Nc1ccccc1", "c1ccccc1C=Cc1ccccc1") == (:related, 12, [:replaced])
  expect outcome("CCCCNc1ccccc1O", "c1ccccc1Nc1ccccc1O") == (:related, 8, [:replaced])
  expect outcome("c1ccccc1N=Nc1cccc2ccccc12", "c1ccccc1N=Nc1ccc2ccccc2c1")
    == (:isomers, 10, [:moved])
}

test "two drawings of an oxazine get one verdict and the same groups against a thiazine" {
  thiazine = "CCN(CC)c1ccc2nc3cc(N(CCCC)CCCC)cc(C)c3[s+]c2c1"
  expect outcome("CCN(CC)c1ccc2nc3ccc(N(CCCC)CCCC)cc3[o+]c2c1", thiazine)
    == (:related, 18, [:moved, :replaced, :added])
  expect outcome("CCN(CC)c1ccc2N=C3C=CC(=[N+](CCCC)CCCC)C=C3Oc2c1", thiazine)
    == (:related, 18, [:moved, :replaced, :added, :charge])
}

test "a salt that's drawn with a bond on one side has the same real differences as with ions" {
  para = "Oc1ccc2ccccc2c1N=Nc1ccc(cc1)S(=O)(=O)"
  meta = "Oc1ccc2ccccc2c1N=Nc1cccc(c1)S(=O)(=O)"
  expect outcome(para + "O[Na]", meta + "[O-].[Na+]") == (:isomers, 20, [:moved])
  expect outcome(para + "O[Na]", para + "[O-].[K+]") == (:salts, 23, [:replaced])
}

test "unlike dyes still show a large shared piece, and say if the search was cut short" {
  comparison = compared_smiles(eosin, violanthrone)
  expect not comparison.is_exhaustive
  expect comparison.accounts[0].matching.pairs().size >= 18
}

fn expect_same_when_swapped(left: Molecule, right: Molecule, pins: List<Pair> = []) {
  one = compared(left, right, pins: pins)
  other = compared(right, left, pins: pins.map(pin => pin.swapped()))
  expect one.verdict == other.verdict and one.is_forced == other.is_forced
  for account in one.accounts {
    expect other.accounts.any(it => it.matching.swapped().pairs() == account.matching.pairs())
  }
}

test "the verdict doesn't depend on which side a search that's cut short starts from" {
  expect_same_when_swapped(smiles.read(fluorescein), renumbered(smiles.read(violanthrone), 0))
}

test "swapping the sides leaves the verdict and the matches" (seeds: (u16, u16), pick: (u8, u8)?) {
  left = random_molecule(seeds.0, 5 + Int(seeds.0) % 4)
  right = random_molecule(seeds.1, 5 + Int(seeds.1) % 4)
  if left == right { return }
  pins = if pick is some((a, b)) { [Pair { left: a % 5, right: b % 5 }].list() } else { [] }
  expect_same_when_swapped(left, right, pins: pins)
}

test "two triphenylmethane dyes have much in common, however one of them is written" {
  from_sulfur = "O=S1(=O)OC(c2cc(C(C)C)c(O)c(Br)c2C)(c2cc(C(C)C)c(O)c(Br)c2C)c2ccccc12"
  (verdict, matched, _) = outcome(ethyl_violet, each(bromothymol_blue, from_sulfur))
  expect verdict == :related and matched == 19
}

test "two dyes get one verdict in 40 sketches, even if the search stops early" {
  set_time_limit(240s)
  (left, right, verdict) = each(
    (ethyl_violet, bromothymol_blue, Verdict.related),
    (rhodamine_6g, bromothymol_blue, Verdict.related),
    (fluorescein, curcumin, Verdict.distant),
  )

  for seed in 0..40 {
    ours = sketched_afresh(smiles.read(left), seed)
    expect compared(ours, sketched_afresh(smiles.read(right), seed + 40)).verdict == verdict
  }
}

test "half of the larger molecule is what makes two compounds related" {
  expect outcome("CC", "CCOO").0 == :related and outcome("CC", "CCOOO").0 == :distant
  expect outcome("O", "N") == (:distant, 0, [:replaced])
}

test "a pin chooses among symmetrical matches, and a wrong one can't hide a duplicate" {
  dye = smiles.read(indigo)
  expect compared(dye, dye).accounts.size == 2
  crossed = compared(dye, dye, pins: [Pair { left: 0, right: 12 }])
  expect crossed.accounts.size == 1 and not crossed.is_forced
  expect crossed.accounts[0].matching.places[4].right == 13

  wrong = compared(dye, dye, pins: [Pair { left: 1, right: 7 }])
  expect wrong.is_forced and wrong.verdict == :same
}

test "a pin that leads to a moved group doesn't turn tautomers into isomers" {
  (left, right) = (smiles.read("Cc1ccc2[nH]cnc2c1"), smiles.read("Cc1ccc2nc[nH]c2c1"))
  expect compared(left, right).verdict == :tautomers
  pinned = compared(left, right, pins: [Pair { left: 1, right: 2 }])
  expect pinned.verdict == :tautomers
  expect pinned.accounts[0].differences.any(difference => difference.description.kind == :moved)
}

test "a pin that leads to a simpler match may raise little in common to much" {
  (left, right) = (smiles.read("CC(C)CCO"), smiles.read("CCCCCCCCCC"))
  expect compared(left, right).verdict == :distant
  expect compared(left, right, pins: [Pair { left: 0, right: 1 }]).verdict == :related
}

test "no pin changes a verdict, except from little to much in common" (seed: u32) {
  set_time_limit(120s)
  left = random_molecule(seed, 5 + Int(seed) % 4)
  for right in [random_molecule(seed + 1, left.atoms.size), disturbed(left, seed)] {
    free = compared(left, right)
    expect free.accounts.all(account => verdict.of_match_alone(account) == free.verdict)
    for pin in left.indexes()
        .flat_map(at => right.indexes().map(it => Pair { left: at, right: it })) {
      pinned = compared(left, right, pins: [pin])
      if pinned.verdict == free.verdict { continue }
      expect (free.verdict, pinned.verdict) == (:distant, :related)
      expect verdict.of_match_alone(pinned.accounts[0]) == :related and not pinned.is_forced
    }
  }
}

test "pinning two counterions doesn't undo the match of their dyes" {
  (thiazine, oxazine) = (smiles.read(methylene_blue), smiles.read(methylene_blue.replace("s", "o")))
  comparison = compared(thiazine, oxazine, pins: [Pair { left: 20, right: 20 }])
  expect comparison.accounts[0].matching.pairs().size == 20 and not comparison.is_forced
}

test "a pin that clashes with one of the best matches doesn't leave just itself matched" {
  comparison =
    compared(smiles.read(indigo), smiles.read(sudan_reordered), pins: [Pair { left: 0, right: 10 }])
  expect comparison.verdict == :related and comparison.accounts[0].matching.pairs().size == 11
}

const large_dyes: List<Text> = [congo_red, trypan_blue, crystal_violet, eosin, violanthrone]

fn expect_one_verdict(left: Molecule, right: Molecule, seed: Int) {
  one = compared(left, right)
  other = compared(sketched_afresh(left, seed), sketched_afresh(right, seed + 1))
  expect one.verdict == other.verdict and one.is_exhaustive == other.is_exhaustive
}

// Many pairs of these share about half of their atoms, and use up the search's steps.
const unlike_dyes: List<Text> = [
  ethyl_violet,
  bromothymol_blue,
  rhodamine_6g,
  eosin,
  violanthrone,
  fluorescein,
  congo_red,
  "CN(C)c1ccc(cc1)C(=C1C=CC(C=C1)=[N+](C)C)c1ccc(Nc2ccccc2)c2ccccc12.[Cl-]",
  "O=C1c2ccccc2C(=O)c2c1ccc1Nc3c(Nc21)ccc1C(=O)c2ccccc2C(=O)c31",
]

test "any two large dyes get one verdict and one warning, however they're sketched" (seed: u32) {
  set_time_limit(240s)
  var rng = random.new(seed)
  dyes = [0, 1].map(_ => smiles.read(unlike_dyes[rng.below(unlike_dyes.size)]))
  expect_one_verdict(dyes[0], dyes[1], seed)
}

test "two small molecules get one verdict and one warning, however they're sketched" (seed: u32) {
  set_time_limit(120s)
  for turn in 0..10 {
    (at, size) = (Int(seed) + turn, 4 + turn)
    expect_one_verdict(random_molecule(at, size), random_molecule(at + 20, size), at)
    expect_one_verdict(odd_molecule(at, size), odd_molecule(at + 20, size), at)
  }
}

fn moves_in(account: Account) -> Int {
  account.differences.count(it => it.description.kind == :moved)
}

// Returns how many groups have moved, which has to be the same in every match of either drawing.
fn expect_one_answer(left: Molecule, right: Molecule, seed: Int) -> Int {
  ours = sketched_afresh(wandered(left, seed, may_part: seed % 2 == 0), seed)
  theirs = sketched_afresh(wandered(right, seed + 1, may_part: seed % 3 == 0), seed + 1)
  (one, other) = (compared(left, right), compared(ours, theirs))
  expect one.verdict == other.verdict
  moves = moves_in(one.accounts[0])
  expect (one.accounts + other.accounts).all(account => moves_in(account) == moves)
  moves
}

const movable: List<Text> = [
  "N", "N(C)C", "N(CCCC)CCCC", "O", "OC", "Cl", "N(=O)=O", "[NH+](=O)[O-]",
]

test "a moved group and its verdict stay, however either dye is drawn" (seed: u32) {
  set_time_limit(240s)
  var rng = random.new(seed)
  dye = smiles.read(charged_dyes[rng.below(charged_dyes.size)])
  var spots = dye.indexes().filter(at => dye.hydrogens(at) == 1)
  rng.shuffle(edit spots)
  groups = [0, 1].map(_ => smiles.read(movable[rng.below(movable.size)]))
  (left, right) = (with_group(dye, spots[0], groups[0]), with_group(dye, spots[1], groups[0]))
  moves = expect_one_answer(left, right, seed)

  // A group that's large, or like a chain's end, may be in the largest piece, and so not have
  // moved.
  nodes = skeleton.of(dye)
  if groups[0].atoms.size <= 3 and spots[..2].all(at => nodes[at].ring_link_count() > 0) {
    expect moves == Int(duplicates.find(left, right, []) is none)
  }

  _ = expect_one_answer(left, with_group(right, spots[2], groups[1]), seed)
}

test "small molecules keep their verdict and moved groups, wherever charges are drawn" (seed: u32) {
  set_time_limit(240s)
  for turn in 0..10 {
    (at, size) = (Int(seed) + turn, 4 + turn)
    _ = expect_one_answer(random_molecule(at, size), random_molecule(at + 20, size), at)
    (left, right) = (odd_molecule(at, size), odd_molecule(at + 20, size))
    if not left.has_fault() and not right.has_fault() { _ = expect_one_answer(left, right, at) }
  }
}

test "a large dye is known again when it's drawn in another order" {
  for text in large_dyes {
    for seed in 0..5 {
      comparison = compared(smiles.read(text), renumbered(smiles.read(text), seed))
      expect comparison.verdict == :same and comparison.is_exhaustive
    }
  }
}

test "of the matches that symmetry makes alike, the one that's drawn most alike is shown" {
  (dye, relative) = each(
    (crystal_violet, crystal_violet.replace("CN(C)c1", "CCN(C)c1")),
    (trypan_blue, trypan_blue.replace("Cc1cc(ccc1N", "CCc1cc(ccc1N")),
    ("Oc1ccccc1N=Nc1ccccc1", "Oc1ccccc1C=Cc1ccccc1"),
  )

  for seed in 0..5 {
    comparison = compared(renumbered(smiles.read(dye), seed), smiles.read(relative))
    expect comparison.accounts[0].differences.size == 1
  }
}

test "a duplicate is known again even if the search for a shared piece runs out of steps" {
  set_time_limit(120s)
  dye = smiles.read(branched("CCC=C"))
  comparison = compared(dye, renumbered(dye, 6))
  expect comparison.verdict == :same and comparison.is_exhaustive
}

test "one atom that's changed in a ring of a large dye is found, in whatever order it's drawn" {
  (dye, relative) = each(
    (trypan_blue, trypan_blue.replace("Cc1cc(ccc1N", "Cc1cc(ncc1N")),
    (congo_red, congo_red.replace("c3ccccc3", "c3ccncc3")),
    (violanthrone, violanthrone.replace("O=C1c2ccccc2", "O=C1c2cnccc2")),
  )

  for seed in 0..5 {
    comparison = compared(renumbered(smiles.read(dye), seed), smiles.read(relative))
    account = comparison.accounts[0]
    expect comparison.is_exhaustive
    expect account.matching.pairs().size == account.matching.left.atoms.size - 1
  }
}

test "any molecule is known again when it's drawn in another order" (seed: u16, size: u8) {
  molecule = random_molecule(seed, 1 + Int(size) % 30)
  comparison = compared(molecule, renumbered(molecule, seed))
  expect comparison.verdict == :same and comparison.accounts[0].differences == []
}

test "every pin is kept, and every difference has a name" (seeds: (u16, u16), picks: [(u8, u8)]) {
  (left, right) = (random_molecule(seeds.0, 9), random_molecule(seeds.1, 11))
  wishes = picks.map(((a, b)) => Pair { left: Int(a) % 9, right: Int(b) % 11 })
  pins = Matching.of(left, right, wishes).pairs()
  for account in compared(left, right, pins: pins).accounts {
    expect pins.all(pin => account.matching.pairs().has(pin))
    expect account.differences.all(difference => difference.description.kind != :other)
  }
}

fn charge_change(account: Account, kind: Kind) -> Int {
  Matching { left, right, .. } = account.matching
  account.differences
    .filter(difference => difference.description.kind == kind)
    .flat_map(difference => difference.description.places.filter_map(place => place.pair()))
    .sum(pair => right.ionic_charge(pair.right) - left.ionic_charge(pair.left))
}

// No claim covers charges in the lines, or says that the check on an alternation never refuses one.
test "with any elements and charges, a real line is shown just for a real difference" (seed: u32) {
  set_time_limit(120s)
  for turn in 0..20 {
    left = odd_molecule(seed + turn, 2 + turn % 7)
    comparison = compared(left, renumbered(disturbed(left, seed + turn), seed))
    for account in comparison.accounts {
      kinds = account.differences.map(difference => difference.description.kind)
      is_real = kinds.any(kind => not kind.is_only_drawing)
      expect comparison.verdict == :faulty or is_real == (comparison.verdict != :same)
      expect charge_change(account, :charge_redrawn) == 0 and not kinds.has(:other)
      expect account.differences.all(
        it => it.description.kind != :bonds_redrawn or it.description.bonds != []
      )
    }
  }
}

// A metal in place of some of the hydrogens on nitrogen and oxygen. The seed chooses which.
fn salt_of(take acid: Molecule, seed: Int, as_ions: Bool) -> Molecule {
  var rng = random.new(seed)
  for at, atom in copy acid.atoms {
    if atom.element == :carbon or acid.hydrogens(at) == 0 or rng.chance(0.3) { continue }
    element: DrawnElement = if rng.chance(0.7) { :sodium } else { :potassium }
    metal = acid.add_atom(Atom { element, charge: if as_ions { 1 } else { 0 } })
    if as_ions {
      acid.set_atom(at, Atom { ..atom, charge: -1 })
    } else {
      acid.set_bond(at, metal, 1)
    }
  }

  acid
}

test "the real lines are the same whether a salt is drawn with bonds or as ions" (
  seeds: (u16, u16),
) {
  (ours, theirs) = (random_molecule(seeds.0, 7), random_molecule(seeds.1, 7))
  (left, right) = (salt_of(ours, seeds.0, true), salt_of(theirs, seeds.1, true))
  (left_bonded, right_bonded) = (salt_of(ours, seeds.0, false), salt_of(theirs, seeds.1, false))
  for account in compared(left, right).accounts {
    pairs = account.matching.pairs()
    lines = real_lines(explained(left, right, pairs))
    expect real_lines(explained(left_bonded, right, pairs)) == lines
    expect real_lines(explained(left, right_bonded, pairs)) == lines
    expect real_lines(explained(left_bonded, right_bonded, pairs)) == lines
  }
}

test "pinning atoms that are matched already never forces a poorer match" (seed: u32) {
  set_time_limit(120s)
  var rng = random.new(seed)
  left = salt_of(random_molecule(seed, 12), seed, true)
  var right = copy left
  for _ in 0..2 { right.set_atom(rng.below(12), Atom { element: :phosphorus }) }
  right = renumbered(right, seed)
  shown = rng.choice(compared(left, right).accounts) else panic("there's a match")
  for pin in shown.matching.pairs() {
    pins = shown.matching.pairs().filter(pair => pair == pin or rng.chance(0.1))
    expect not compared(left, right, pins: pins).is_forced
  }
}

test "pinning any two like counterions never forces a poorer match" {
  dye = "[Na+].[Na+].[O-]S(=O)(=O)c1ccc2NC(C(=O)c2c1)=C1Nc2ccc(cc2C1=O)S(=O)(=O)[O-]"
  pin = Pair { left: each(0, 1), right: each(0, 1) }
  relative = smiles.read(dye.replace("2NC", "2SC").replace("1Nc", "1Sc"))
  expect not compared(smiles.read(dye), relative, pins: [pin]).is_forced
}
