// What a match says about two drawings, in a word.
import json { Json }
import ../chemistry/element { Element }
import ../chemistry/molecule { Molecule }
import ./account { Account }

pub table Verdict | title: Str {
  faulty          | "A drawing has too many bonds"
  same            | "Same compound"
  tautomers       | "Same skeleton, hydrogen moved"
  isomers         | "Isomers"
  related         | "Different, with much in common"
  distant         | "Different, with little in common"
}

pub Verdict is Json

pub fn of(account: Account) -> Verdict {
  spec left = account.matching.left
  spec right = account.matching.right
  claim (result == :faulty) == (left.has_fault() or right.has_fault())
  claim (result == :same) == account.matching.is_one_compound()
  claim (result == :same)
    == (result != :faulty
      and left.charge() == right.charge()
      and every place in account.matching.places {
        place.pair() is some(pair) and left.hydrogens(pair.left) == right.hydrogens(pair.right)
      })

  // The harm would be to merge the entries of two compounds whose formulas differ.
  claim if result == :same { have_one_formula(left, right) }

  matching = account.matching
  if matching.left.has_fault() or matching.right.has_fault() { return :faulty }
  if matching.is_one_compound() { return :same }
  if have_one_formula(matching.left, matching.right) {
    return if matching.is_complete() { :tautomers } else { :isomers }
  }

  larger = max(matching.left.atoms.size, matching.right.atoms.size)
  if 2 * atoms_in_common(account) >= larger { :related } else { :distant }
}

pub fn have_one_formula(left: Molecule, right: Molecule) -> Bool {
  claim result
    == (left.charge() == right.charge()
      and every element: Element { left.count(element) == right.count(element) })

  Element.all.all(element => left.count(element) == right.count(element))
    and left.charge() == right.charge()
}

// A group that has only moved is still something that the two have in common.
fn atoms_in_common(account: Account) -> Int {
  moved = account.differences
    .filter(difference => difference.finding.kind is :moved | :reattached)
    .sum(difference => difference.counted.count(place => place.right is none))
  account.matching.pairs().size + moved
}
