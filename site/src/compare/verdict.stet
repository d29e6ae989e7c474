// What a match says about two drawings, in a word.
import json { Json }
import ../chemistry/element { Element }
import ../chemistry/molecule { Molecule }
import ./account { Account }
import ./matching { Matching, change }

pub table Verdict | title: Str {
  faulty          | "A drawing has too many bonds"
  same            | "Same compound"
  tautomers       | "Same skeleton, hydrogen moved"
  isomers         | "Isomers"
  related         | "Different, with much in common"
  distant         | "Different, with little in common"
}

pub Verdict is Json

pub fn of(account: Account) -> Verdict {
  claim (result == :faulty)
    == (has_fault(account.matching.left) or has_fault(account.matching.right))
  claim (result == :same) == (result != :faulty and is_one_compound(account.matching))

  // The harm would be to merge the entries of two compounds whose formulas differ.
  claim if result == :same {
    have_one_formula(account.matching.left, account.matching.right)
  }

  matching = account.matching
  if has_fault(matching.left) or has_fault(matching.right) { return :faulty }
  if is_one_compound(matching) { return :same }
  if have_one_formula(matching.left, matching.right) {
    return if matching.is_complete() { :tautomers } else { :isomers }
  }

  larger = max(matching.left.atoms.size, matching.right.atoms.size)
  if 2 * atoms_in_common(account) >= larger { :related } else { :distant }
}

fn has_fault(molecule: Molecule) -> Bool { not molecule.overbonded_atoms().is_empty() }

// Bond orders aren't looked at. If each atom keeps its neighbors and its hydrogens, and the charge
// adds up to the same, then the drawings are two resonance forms of one compound.
fn is_one_compound(matching: Matching) -> Bool {
  matching.is_complete()
    and matching.left.charge() == matching.right.charge()
    and matching.places.all(place => change(matching.left, matching.right, place, :hydrogen) == 0)
}

pub fn have_one_formula(left: Molecule, right: Molecule) -> Bool {
  Element.all.all(element => left.count(element) == right.count(element))
    and left.charge() == right.charge()
}

// A group that has only moved is still something that the two have in common.
fn atoms_in_common(account: Account) -> Int {
  moved = account.differences
    .filter(difference => difference.finding.kind is :moved | :reattached)
    .sum(difference => difference.counted.count(place => place.right is none))
  account.matching.pairs().size + moved
}
