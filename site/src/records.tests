import random
import ./bench { bench_of, comparison_on, named_entry }
import ./chemistry/molecule { Molecule }
import ./chemistry/samples {
  disturbed, odd_molecule, renumbered, sketched_afresh, wandered, with_order,
}
import ./compare/duplicates
import ./drawing/drawing { Drawing }
import ./drawing/point { Point }

pub fn record_of(
  bench: Bench,
  decision: Decision = :relatives,
  note: Str = "",
  only_groups: Bool = false,
) -> Record {
  Record(bench, comparison_on(bench), decision, note, Clock.now(), only_groups: only_groups)
}

test "a record has the differences of the match that was on show" {
  bench = bench_of("O1CCC1", "O1CCC1Cl")
  told = [0, 1].map(choice => record_of(Bench { ..bench, choice }).differences[0])
  expect told.sorted() == ["The register adds Cl at C2.", "The register adds Cl at C4."]
}

test "with only groups, a record has the lines that are listed, and then how many aren't" {
  bench = bench_of("OC1=CC=CC=C1CC(C)=O", "ClC1C=CC=CC=1CC(O)=C")
  lines = record_of(bench).differences
  expect lines.size == 3 and lines[0] == "The register has Cl in place of OH at C2."
  expect record_of(bench, only_groups: true).differences == [lines[0], "2 lines left out."]
}

test "the same molecules under another name are another pair" {
  bench = Bench { left: named_entry("No. 114", "CO"), right: named_entry("R-7", "CO") }
  expect record_of(bench).is_about(bench.key(), Identities())
  expect not record_of(bench)
    .is_about(Bench { ..bench, left: named_entry("No. 115", "CO") }.key(), Identities())
}

// The slow model: whether the atoms that are left can be paired, charge for charge and bond for
// bond.
fn are_drawn_alike(ours: Molecule, theirs: Molecule, partners: [Size] = []) -> Bool {
  atom = partners.size
  if atom == ours.atoms.size { return atom == theirs.atoms.size }
  theirs.indexes().any(partner => {
    not partners.has(partner)
      and ours.atoms[atom] == theirs.atoms[partner]
      and List.filled_by(atom, Size).all(done => {
        ours.order_between(atom, done) == theirs.order_between(partner, partners[done])
      })
      and are_drawn_alike(ours, theirs, partners: partners + [partner])
  })
}

// The molecule with a few of its bonds doubled or tripled, which often makes too many.
fn slipped(take molecule: Molecule, edit rng: random.Rng) -> Molecule {
  for _ in 0..2 {
    bond = rng.choice(molecule.bonds) else break
    molecule = with_order(molecule, bond, 2 + rng.below(2))
  }

  molecule
}

fn unplaced(molecule: Molecule) -> Entry {
  Entry { name: "A", drawing: Drawing.of(molecule, _ => Point {}) }
}

test "a record is about a pair just when each side is the same compound, or the same slip" (
  seed: u32,
) {
  set_time_limit(120s)
  var rng = random.new(seed)
  sound = odd_molecule(seed, 2 + Int(seed) % 8)
  drawings = [sound, slipped(sound, edit rng), slipped(sound, edit rng)].flat_map(it => [
    renumbered(it, seed),
    sketched_afresh(it, seed + 1),
    wandered(it, seed, may_part: true),
    disturbed(it, seed),
  ])

  other = named_entry("B", "CO")
  recorded = record_of(Bench { left: other, right: other })
  for before in drawings {
    for after in drawings {
      is_same = if before.has_fault() {
        are_drawn_alike(before, after)
      } else {
        duplicates.find(before, after, []) is not none
      }

      on_left = Record { ..recorded, bench: Bench { left: unplaced(before), right: other } }
      expect on_left.is_about(Bench { left: unplaced(after), right: other }.key(), Identities())
        == is_same
      on_right = Record { ..recorded, bench: Bench { left: other, right: unplaced(before) } }
      expect on_right.is_about(Bench { left: other, right: unplaced(after) }.key(), Identities())
        == is_same
    }
  }
}

expect title(named_entry("", "CO")) == "CH₄O"
  and title(named_entry("Wood spirit", "CO")) == "Wood spirit"
