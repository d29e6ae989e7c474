// What's said of two drawings, in a word. The page shows `to_show`. The table of whole lists needs
// only the first part of that, `of_outlines`, and `of_match_alone` is for cautions and for choosing
// among matches.
import json { Json }
import ../chemistry/element { Element }
import ../chemistry/molecule { Molecule }
import ./account { Account }
import ./duplicates { are_duplicates }
import ./matching { Matching }
import ./outline { Outline, has_core, hydrogens_less_charge, largest_of, outline_of }

pub table Verdict | title: Str {
  faulty          | "A drawing has too many bonds"
  same            | "Same compound"
  tautomers       | "Same skeleton, hydrogen moved"
  salts           | "Same skeleton, another salt or hydrate"
  isomers         | "Isomers"
  related         | "Different, with much in common"
  distant         | "Different, with little in common"
}

pub Verdict is Json

// The two molecules settle these by themselves, whatever match a search finds.
pub spec fn Verdict.is_close(self) -> Bool { self is :same | :tautomers | :salts | :isomers }

// Which of those a pair has, if any. The sheets and the table of whole lists both keep to this.
pub spec fn close_verdict(left: Molecule, right: Molecule) -> Verdict? {
  of_outlines(try outline_of(left), try outline_of(right), are_duplicates(left, right, []))
}

pub proof fn closeness_is_mutual(left: Molecule, right: Molecule) {
  claim close_verdict(left, right) == close_verdict(right, left)

  duplicates.is_mutual(left, right, [])
  duplicates.is_mutual(right, left, [])
}

// The close verdict that two molecules have, if any. It takes no match.
pub fn of_outlines(left: Outline, right: Outline, is_duplicate: Bool) -> Verdict? {
  claim if result is some(it) { it.is_close() }
  claim (result == :same) == is_duplicate

  if is_duplicate { return :same }
  is_one_formula = left.has_formula_of(right)
  if is_one_formula and left.pieces == right.pieces { return :tautomers }
  if left.cores.any(core => right.cores.has(core)) { return :salts }
  if is_one_formula { :isomers } else { none }
}

// The verdict that the page shows, given a pair's best match without pins, and a simpler one if the
// pins have led to that. The pins can only raise "little in common" to "much".
pub fn to_show(best: Account, simpler: read Account?) -> Verdict {
  spec left = best.matching.left
  spec right = best.matching.right
  claim (result == :faulty) == (left.has_fault() or right.has_fault())
  claim if result is :same | :tautomers | :isomers { have_one_formula(left, right) }
  claim if have_one_formula(left, right) { result is not :related | :distant }

  // The harm would be to file a reduced or oxidized dye as a mere salt of the other.
  claim if result == :salts {
    any balance: Int { has_core(left, balance) and has_core(right, balance) }
  }

  ours = Outline.of(best.matching.left) else return :faulty
  theirs = Outline.of(best.matching.right) else return :faulty
  prove ours.has_formula_of(theirs) == have_one_formula(left, right)
  unpinned = of_outlines(ours, theirs, best.matching.is_one_compound()) else by_share(best)
  is_raised = unpinned == :distant and simpler is some(it) and of_match_alone(it) == :related
  if is_raised { :related } else { unpinned }
}

// The verdict that one match would give by itself, which may not be the pair's.
pub fn of_match_alone(account: Account) -> Verdict {
  spec left = account.matching.left
  spec right = account.matching.right
  claim (result == :faulty) == (left.has_fault() or right.has_fault())
  claim (result == :same) == account.matching.is_one_compound()
  claim (result == :same)
    == (result != :faulty
      and left.charge() == right.charge()
      and every place in account.matching.places {
        place.pair() is some(pair) and left.hydrogens(pair.left) == right.hydrogens(pair.right)
      })

  // The harm would be to merge the entries of two compounds whose formulas differ.
  claim if result == :same { have_one_formula(left, right) }

  matching = account.matching
  if matching.left.has_fault() or matching.right.has_fault() { return :faulty }
  if matching.is_one_compound() { return :same }
  is_one_formula = have_one_formula(matching.left, matching.right)
  if is_one_formula and matching.is_complete() { return :tautomers }
  if pairs_two_cores(matching) { return :salts }
  if is_one_formula { :isomers } else { by_share(account) }
}

// Whether a largest piece is matched whole to a largest piece that differs only by protons.
fn pairs_two_cores(matching: Matching) -> Bool {
  Matching { left, right, places } = matching
  their_cores = largest_of(right.pieces_among(right.indexes()))
  largest_of(left.pieces_among(left.indexes())).any(ours => {
    partners = ours.filter_map(atom => places[atom].right)
    partners.size == ours.size
      and their_cores.any(theirs => theirs.size == partners.size)
      and hydrogens_less_charge(left, ours) == hydrogens_less_charge(right, partners)
  })
}

fn by_share(account: Account) -> Verdict {
  larger = max(account.matching.left.atoms.size, account.matching.right.atoms.size)
  if 2 * atoms_in_common(account) >= larger { :related } else { :distant }
}

pub fn have_one_formula(left: Molecule, right: Molecule) -> Bool {
  claim result
    == (left.charge() == right.charge()
      and every element: Element { left.count(element) == right.count(element) })

  Element.all.all(element => left.count(element) == right.count(element))
    and left.charge() == right.charge()
}

// A group that has only moved is still something that the two have in common.
fn atoms_in_common(account: Account) -> Int {
  moved = account.differences
    .filter(difference => difference.description.kind is :moved | :reattached)
    .sum(difference => difference.counted.count(place => place.right is none))
  account.matching.pairs().size + moved
}
