// Compares molecules for the tests.
import ../chemistry/molecule { Molecule }
import ../chemistry/smiles
import ./account { Account, Difference }
import ./comparison { Comparison, compare }
import ./explain { explain }
import ./matching { Matching, Pair }
import ./skeleton

pub fn compared(left: Molecule, right: Molecule, pins: List<Pair> = []) -> Comparison {
  compare(left, right, pins) else panic("both have atoms")
}

pub fn compared_smiles(left: Str, right: Str) -> Comparison {
  compared(smiles.read(left), smiles.read(right))
}

// The account of a match that's given, and not searched for.
pub fn explained(left: Molecule, right: Molecule, pairs: [Pair]) -> Account {
  explain(Matching.of(left, right, pairs), skeleton.of(left), skeleton.of(right))
}

// The differences that aren't only the drawing.
pub fn real_lines(account: Account) -> List<Difference> {
  account.differences.filter(difference => not difference.description.kind.is_only_drawing)
}
