// Checks what's said of bond orders against trying every alternation of both drawings.
import random
import ../chemistry/element { Charge, DrawnElement }
import ../chemistry/molecule { Atom, Bond, Molecule }
import ../chemistry/samples {
  alternations, charged_dyes, renumbered, sketched_afresh, wandered, with_group, with_order,
}
import ../chemistry/smiles
import ./account { Account }
import ./matching { Matching, Pair, Place }
import ./trials { compared, explained, real_lines }

test "the model finds the known numbers of ways to draw some rings" {
  rings = ["C1=CCCC=C1", "c1ccccc1", "c1ccc2ccccc2c1", "c1ccc2c(c1)ccc1ccccc12", "c1cc2cccccc2c1"]
  expect rings.map(text => alternations(smiles.read(text)).size) == [1, 2, 3, 5, 2]
}

// A matched bond is known by its two atoms on the left.
type LeftEnds = (Size, Size)

fn order_on_right(matching: Matching, right: Molecule, bond: Bond) -> Int? {
  right.order_between(try matching.places[bond.from].right, try matching.places[bond.to].right)
}

fn unlike_bonds(matching: Matching, left: Molecule, right: Molecule) -> List<LeftEnds> {
  left.bonds
    .filter(bond => order_on_right(matching, right, bond) is some(order) and order != bond.order)
    .map(bond => (bond.from, bond.to))
    .sorted()
}

// The bonds that an alternation of the left drawing shifts, if that makes each of them agree, and
// no other bond that's drawn differently touches them.
fn separate_rings(matching: Matching, alternated: Molecule, drawn: [LeftEnds]) -> List<LeftEnds> {
  shifted = alternated.bonds.filter(bond => not matching.left.bonds.has(bond))
  rings = shifted.map(bond => (bond.from, bond.to))
  agree = shifted.all(bond => order_on_right(matching, matching.right, bond) == bond.order)
  are_separate = drawn.all(bond => rings.has(bond) or not rings.any(it => share_an_atom(it, bond)))
  if agree and are_separate { rings } else { [] }
}

fn share_an_atom(a: LeftEnds, b: LeftEnds) -> Bool {
  [a.0, a.1].any(atom => atom == b.0 or atom == b.1)
}

fn bonds_listed(account: Account, is_wanted: fn(Kind) -> Bool) -> List<LeftEnds> {
  account.differences
    .filter(difference => is_wanted(difference.description.kind))
    .flat_map(difference => difference.description.bonds)
    .filter_map(((a, b)) => (try a.left, try b.left))
    .sorted()
}

fn expect_alternation_told_from_change(accounts: [Account]) {
  Matching { left, right, .. } = accounts[0].matching
  (lefts, rights) = (alternations(left), alternations(right))
  for account in accounts {
    drawn = unlike_bonds(account.matching, left, right)
    expect bonds_listed(account, _ => true) == drawn

    // What may be left after alternating, without making a difference where none was drawn.
    remainders = lefts
      .flat_map(ours => rights.map(theirs => unlike_bonds(account.matching, ours, theirs)))
      .filter(remainder => remainder.all(bond => drawn.has(bond)))
    real = bonds_listed(account, kind => kind != :alternated)

    // All that's put down to alternation can be removed by it, at once.
    expect remainders.has(real)

    // A ring that's merely alternated is never called real, and that aside, the fewest bonds are.
    rings = lefts.flat_map(ours => separate_rings(account.matching, ours, drawn))
    expect not real.any(bond => rings.has(bond))
    expect remainders.all(it => it.size >= real.size or it.any(bond => rings.has(bond)))
    expect account.differences.all(
      it => it.description.kind != :bonds or it.description.bonds != []
    )
  }
}

const parents: List<Text> = [
  "Oc1ccccc1C=Cc1ccccc1",
  "Oc1ccc2ccccc2c1N=N",
  "O=C1c2ccccc2C(=O)c2ccccc12",
  "c1ccc2cc3ccccc3cc2c1",
  "c1ccc2c(c1)ccc1ccccc12",
  "c1cc2ccc3cccc4ccc(c1)c2c34",
  "c1cc2cccccc2c1",
  "c1ccc2c(c1)c1ccccc12",
  "C1=Cc2cccc3cccc1c23",
  "CN(C)c1ccc2nc3ccccc3[s+]c2c1",
  "Nc1ccc2ncccc2c1",
  "C1#CC=C2C=CC=CC2=C1",
]

type Edit = replace_atom | fuse_ring | add_bromine | add_hydrogen | add_charge | slip | open_ring

// Makes an edit at a bond, if it can be made there. The atoms keep their numbers.
fn make(edit molecule: Molecule, change: Edit, bond: Bond) {
  Bond { from, to, order } = bond
  match change {
    :replace_atom if molecule.bond_count(from) == 3 =>
      molecule.set_atom(from, Atom { element: :nitrogen })
    :fuse_ring if molecule.hydrogens(from) > 0 and molecule.hydrogens(to) > 0 => {
      var last = from
      for next_order in [1, 2, 1, 2] { last = attach(edit molecule, last, :carbon, next_order) }
      molecule.set_bond(last, to, 1)
    }
    :add_bromine if order > 1 => {
      molecule.set_bond(from, to, order - 1)
      for atom in [from, to] { _ = attach(edit molecule, atom, :bromine, 1) }
    }
    :add_hydrogen if order > 1 => molecule.set_bond(from, to, order - 1)
    :add_charge => molecule.set_atom(from, Atom { element: :nitrogen, charge: 1 })
    :slip if order == 1 => molecule.set_bond(from, to, 2)
    :open_ring => molecule.remove_bond(from, to)
    else => {}
  }
}

fn attach(edit molecule: Molecule, at: Size, element: DrawnElement, order: Int) -> Size {
  atom = molecule.add_atom(Atom { element })
  molecule.set_bond(at, atom, order)
  atom
}

// A parent with up to three edits, and with its rings alternated at random.
fn relative(parent: Str, edit rng: random.Rng) -> Molecule {
  var molecule = smiles.read(parent)
  for _ in 0..rng.below(4) {
    bond = copy molecule.bonds[rng.below(molecule.bonds.size)]
    make(edit molecule, Edit.all[rng.below(Edit.all.size)], bond)
  }

  rng.choice(alternations(molecule)) else panic("the drawing itself is one")
}

test "alternation is told from change in each match of two relatives, pinned or not" (seed: u32) {
  set_time_limit(120s)
  var rng = random.new(seed)
  parent = parents[rng.below(parents.size)]
  left = relative(parent, edit rng)
  right = renumbered(relative(parent, edit rng), seed)
  pins = List.filled_by(rng.below(3), _ => {
    Pair { left: rng.below(left.atoms.size), right: rng.below(right.atoms.size) }
  })

  expect_alternation_told_from_change(compared(left, right, pins: pins).accounts)
}

fn matched(left: Molecule, right: Molecule, atoms: [(Size, Size)]) -> Account {
  explained(left, right, atoms.map(((ours, theirs)) => Pair { left: ours, right: theirs }))
}

test "alternation is told from change whichever atoms are left without a partner" (seed: u32) {
  set_time_limit(120s)
  var rng = random.new(seed)
  parent = parents[rng.below(parents.size)]
  (left, right) = (relative(parent, edit rng), relative(parent, edit rng))
  expect_alternation_told_from_change([1.0, 0.9, 0.9, 0.8, 0.8, 0.6].map(share => {
    matched(left, right, left.indexes().filter(_ => rng.chance(share)).map(at => (at, at)))
  }))
}

test "a ring that's merely alternated isn't named, even if naming it would shorten the line" {
  benzopyrene = smiles.read("C=1C=C2C=CC3=CC=CC4=C5C6=C(C=1)C2=C34.C5=CC=C6")
  pyrene = smiles.read("C1=CC2=CC=C3C=CC=C4C=CC(=C1)C2=C34")
  account = matched(benzopyrene, pyrene, [
    (2, 6), (3, 7), (4, 8), (5, 9), (6, 10), (7, 11), (9, 14), (10, 2),
    (11, 3), (12, 4), (14, 5), (15, 15), (16, 1), (17, 0), (18, 13),
  ])

  expect bonds_listed(account, kind => kind == :bonds) == [(2, 3), (3, 4), (4, 5), (5, 6), (6, 7)]
  expect_alternation_told_from_change([account])
}

test "two slips of the pen in alternated rings are real, and no other bond is" {
  left = smiles.read("CN(C)C1C=CC2=NC3=CC#CC=C3[S+]=C2C=1")
  right = smiles.read("CN(C)C1=CC=C2N=C3C=CC=CC3=[S+]C=2=C1")
  account = matched(left, right, left.indexes().filter(at => at != 3).map(at => (at, at)))
  expect bonds_listed(account, kind => kind != :alternated) == [(6, 15), (10, 11)]
  expect_alternation_told_from_change([account])
}

// The slow model for a charge that moves: every way to draw the bonds of `recharged`, in rings or
// not, that leaves each atom with the hydrogens that it has in `drawn`.
fn forms(drawn: Molecule, recharged: Molecule) -> List<Molecule> {
  var drawings = [recharged].list()
  for at, bond in drawn.bonds {
    later = drawn.bonds[at + 1..]
    finished = [bond.from, bond.to].filter(atom => not later.any(it => it.touches(atom)))
    drawings = drawings
      .flat_map(drawing => [1, 2, 3].map(order => with_order(drawing, bond, order)))
      .filter(drawing => finished.all(atom => {
        drawing.hydrogens(atom) == drawn.hydrogens(atom) and not drawing.is_overbonded(atom)
      }))
  }

  drawings
}

// Whether one of the molecules can be drawn with the other's charges on some kinds of line, so that
// no bond differs but those on the other real lines.
fn can_be_drawn_away(account: Account, kinds: [Kind]) -> Bool {
  Matching { left, right, .. } = account.matching
  var our_charges = copy left, their_charges = copy right
  for difference in account.differences.filter(it => kinds.has(it.description.kind)) {
    for pair in difference.description.places.filter_map(place => place.pair()) {
      our_charges.set_atom(pair.left, right.atoms[pair.right])
      their_charges.set_atom(pair.right, left.atoms[pair.left])
    }
  }

  real = bonds_listed(account, kind => not kind.is_only_drawing and not kinds.has(kind))
  [
    (made_up(our_charges, account, true), forms(right, right)),
    (forms(left, left), made_up(their_charges, account, false)),
  ].any(((lefts, rights)) => lefts.any(ours => {
    rights.any(theirs => unlike_bonds(account.matching, ours, theirs).all(bond => real.has(bond)))
  }))
}

// Every form of one side that's back at its total charge, by way of the atoms that README.md
// allows.
fn made_up(recharged: Molecule, account: Account, on_left: Bool, from: Size = 0) -> List<Molecule> {
  Matching { left, right, places } = account.matching
  (drawn, other) = if on_left { (left, right) } else { (right, left) }
  if recharged.charge() == drawn.charge() { return forms(drawn, recharged) }
  step = if recharged.charge() < drawn.charge() { 1 } else { -1 }
  var found = List<Molecule>()
  for at in from..places.size {
    Place { left: ours, right: theirs } = places[at]
    (atom, partner) = if on_left {
      (ours else continue, theirs)
    } else {
      (theirs else continue, ours)
    }

    wanted = Atom {
      ..drawn.atoms[atom],
      charge: Charge.of(recharged.atoms[atom].charge + step) else continue,
    }

    group = account.differences
        .map(difference => difference.description)
        .first_where(
          it => it.places.has(places[at]) and it.places.any(place => place.pair() is none)
        )
      else continue
    group_atoms = group.places
      .filter(place => place.pair() is none)
      .filter_map(place => if on_left { place.left } else { place.right })
    is_with_group = group.kind != :replaced
      and (partner is none or group_atoms.any(it => drawn.is_linked(atom, it)))
      and group.places.any(place => place.pair() is not none)
    if (is_with_group and (wanted.charge == 0 or wanted.element != :carbon))
        or partner.map(it => other.atoms[it]) == wanted {
      var changed = copy recharged
      changed.set_atom(atom, wanted)
      found.append(made_up(changed, account, on_left, from: at + 1).filter(form => {
        // No nitrogen gains or loses a fifth bond just to make way for the charge.
        not form.is_old_nitrogen(atom) and drawn.neighbors(atom).all(it => {
          form.atoms[it] != drawn.atoms[it] or form.bond_count(it) == drawn.bond_count(it)
        })
      }))
    }
  }

  found
}

// Whether the "Charge" line names an atom of a moved group, whose charge then has to differ.
fn lists_a_moved_charge(account: Account) -> Bool {
  Matching { left, right, .. } = account.matching
  descriptions = account.differences.map(difference => difference.description)
  named = descriptions.filter(it => it.kind == :charge).flat_map(it => it.places)
  unmatched = named.filter(place => place.pair() is none)
  for place in unmatched {
    group = descriptions.first_where(it => it.kind == :moved and it.places.has(place))
      else panic("only a moved group's atoms are named")
    atoms = group.places.filter(it => it.pair() is none)
    expect atoms.filter_map(it => it.left).sum(atom => left.ionic_charge(atom))
      != atoms.filter_map(it => it.right).sum(atom => right.ionic_charge(atom))
  }

  not unmatched.is_empty()
}

// Two drawings of one compound each, with the charge in different places.
const wanderers: List<(Text, Text)> = [
  ("[NH2+]=CC=CNC", "NC=CC=[NH+]C"),
  ("C[N+](C)=CC=CC=CNO", "CN(C)C=CC=CC=[NH+]O"),
  ("[O-]C1=CC=C(C=C1)C=O", "O=C1C=CC(C=C1)=C[O-]"),
  ("NC1=CC=C(C=C1)[N+](=O)[O-]", "[NH2+]=C1C=CC(C=C1)=[N+]([O-])[O-]"),
  ("C[N+]1=CC=C(C=C1)C=CN", "CN1C=CC(C=C1)=CC=[NH2+]"),
  ("NC1=CC2=[O+]C=CC=C2C=C1", "[NH2+]=C1C=C2OC=CC=C2C=C1"),
  ("O=C1C(=N#N)C=CC=C1", "[O-]C1=C([N+]#N)C=CC=C1"),
  ("NC1=CC=C(C=C1)N(=O)=O", "[NH2+]=C1C=CC(C=C1)=[N+]([O-])[O-]"),
  ("[O-]C=CC=N(=O)C=CC=O", "O=CC=CN(=O)=CC=C[O-]"),
]

test "a moved charge is called only the drawing just when it can be drawn away" (seed: u32) {
  set_time_limit(120s)
  var rng = random.new(seed)
  (ours, theirs) = wanderers[rng.below(wanderers.size)]
  (left, right) = (relative(ours, edit rng), relative(theirs, edit rng))
  if left.has_fault() or right.has_fault() { return }
  comparison = compared(left, renumbered(right, seed))
  as_numbered = [1.0, 0.9, 0.8].map(share => {
    matched(left, right, left.indexes().filter(_ => rng.chance(share)).map(at => (at, at)))
  })

  for account in comparison.accounts + as_numbered {
    kinds = account.differences.map(difference => difference.description.kind)
    if kinds.has(:charge_redrawn) { expect can_be_drawn_away(account, [:charge_redrawn]) }
    if kinds.has(:charge) and not lists_a_moved_charge(account) {
      expect not can_be_drawn_away(account, [:charge_redrawn, :charge])
    }
  }
}

fn drawn_afresh(molecule: Molecule, seed: Int) -> Molecule {
  sketched_afresh(wandered(molecule, seed), seed)
}

fn expect_one_real_line(left: Molecule, right: Molecule, kind: Kind) {
  for account in compared(left, right).accounts {
    expect real_lines(account).map(line => line.description.kind) == [kind]
  }
}

const side_groups: List<Text> = ["N", "N(C)C", "O", "OC", "Cl", "C=O", "C=Cc1ccc(N)cc1"]

test "a dye with one more group has one real line, wherever the charges are drawn" (seed: u32) {
  set_time_limit(240s)
  var rng = random.new(seed)
  dye = smiles.read(charged_dyes[rng.below(charged_dyes.size)])
  spot = rng.choice(dye.indexes().filter(at => dye.hydrogens(at) == 1)) else panic("it has a CH")
  larger = with_group(dye, spot, smiles.read(side_groups[rng.below(side_groups.size)]))
  expect_one_real_line(drawn_afresh(dye, seed), drawn_afresh(larger, seed + 1), :added)
  expect_one_real_line(drawn_afresh(larger, seed + 2), drawn_afresh(dye, seed + 3), :removed)
}

test "a base against its N-methyl ion has one real line, however that's drawn" (seed: u32) {
  set_time_limit(240s)
  bases = ["n1ccccc1O", "n1ccc(N)cc1", "n1cccc2ccccc12", "n1ccc(cc1)C=Cc1ccc(cc1)N(C)C"]
  base = bases[Int(seed) % bases.size]
  ion = smiles.read("C[n+]{base[1..]}")
  expect_one_real_line(sketched_afresh(smiles.read(base), seed), drawn_afresh(ion, seed), :added)
}

test "a dye with a longer chain has one real line, whichever end has the charge" (seed: u32) {
  set_time_limit(240s)
  dyes = ["C=C", "C=CC=C"].map(chain => "c1ccccc1N{chain}C=[NH+]c1ccccc1Cl")
  flipped = ["C=C", "C=CC=C"].map(chain => "c1ccccc1[NH+]=C{chain}Nc1ccccc1Cl")
  for (ours, theirs) in [(dyes[0], flipped[1]), (flipped[0], dyes[1])] {
    left = sketched_afresh(smiles.read(ours), seed)
    expect_one_real_line(left, sketched_afresh(smiles.read(theirs), seed), :replaced)
  }
}

// Each is drawn with charges, and has a group that older books draw with a five-bonded nitrogen.
const charged_groups: List<Text> = [
  "[O-][N+]1=CC=C(C)C=C1",
  "[O-][N+]1=C2C=CC=CC2=[N+]([O-])C=C1",
  "O=C1C=CC2=[N+]([O-])C3=CC=CC=C3OC2=C1",
  "C=CN=[N+]([O-])C1=CC=CC=C1",
  "C[N+](C)([O-])C=C[N+](C)(C)[O-]",
  "[O-][N+](=O)C1=CC=C(C=C1)N=[N+]=[N-]",
  "O=C1C(=[N+]=[N-])C=CC=C1",
  "[NH2+]=CC(=CN)C=[N+](C)[O-]",
]

// The bonds that an older book would draw with one more stroke, in place of two charges.
fn charged_bonds(molecule: Molecule) -> List<Bond> {
  molecule.bonds.filter(bond => [bond.from, bond.to].any(center => {
    end = bond.other_end(center)
    is_oxide = molecule.atoms[end] == Atom { element: :oxygen, charge: -1 } and bond.order == 1
    is_diazo = molecule.atoms[end] == Atom { element: :nitrogen, charge: -1 }
      and bond.order == 2
      and molecule.neighbors(center).size == 2
    molecule.atoms[center] == Atom { element: :nitrogen, charge: 1 }
      and molecule.bond_count(center) == 4
      and molecule.neighbors(end).size == 1
      and (is_oxide or is_diazo)
  }))
}

fn without_charges(take molecule: Molecule, bond: Bond) -> Molecule {
  for at in [bond.from, bond.to] {
    molecule.set_atom(at, Atom { ..molecule.atoms[at], charge: 0 })
  }

  with_order(molecule, bond, bond.order + 1)
}

test "a group that two relatives share makes no real line, with its charges or without" (
  seed: u32,
) {
  set_time_limit(120s)
  var rng = random.new(seed)
  for parent in charged_groups {
    (left, right) = (relative(parent, edit rng), relative(parent, edit rng))
    if left.has_fault() or right.has_fault() { continue }
    shared = charged_bonds(left).filter(bond => charged_bonds(right).has(bond))
    atoms = left.indexes()
      .filter(at => shared.any(bond => bond.touches(at)) or rng.chance(0.85))
      .map(at => (at, at))
    as_charged = matched(left, right, atoms)
    var ours = copy left, theirs = copy right
    for bond in shared {
      if [bond.from, bond.to].any(at => not as_charged.matching.places.has(Place {
        left: at,
        right: at,
      })) {
        continue
      }

      if rng.chance(0.5) { ours = without_charges(ours, bond) }
      if rng.chance(0.5) { theirs = without_charges(theirs, bond) }
    }

    expect not ours.has_fault() and not theirs.has_fault()
    expect real_lines(matched(ours, theirs, atoms)) == real_lines(as_charged)
  }
}
