import ../chemistry/samples { disturbed, odd_molecule }
import ./account { Kind }
import ./trials { compared, compared_smiles }

// The kinds that are listed with the switch on, and how many lines aren't.
fn groups_of(catalog: Str, register: Str) -> (List<Kind>, Size) {
  account = compared_smiles(catalog, register).accounts[0]
  excerpt = Excerpt.of(account, true)
  (excerpt.listed.map(at => account.differences[at].description.kind), excerpt.left_out)
}

test "a hydrogen that has moved is left out, but one that's gained or lost stays" {
  expect groups_of("CC(C)=O", "CC(O)=C") == ([], 1)
  expect groups_of("O=C1C=CC(=O)C=C1", "Oc1ccc(O)cc1") == ([:hydrogens], 0)
  expect groups_of("ClCC(=O)O", "BrCC(=O)[O-]") == ([:replaced, :hydrogens], 0)
}

type Atoms = Int where 1 <= it <= 8
type Extra = Int where 0 <= it <= 2

test "of the lines that aren't about groups, only one that changes the hydrogens is listed" (
  seed: u16,
  size: Atoms,
  more: Extra,
) {
  left = odd_molecule(seed, size)
  for account in compared(left, disturbed(odd_molecule(seed, size + more), seed)).accounts {
    listed = Excerpt.of(account, true).listed
    for at, difference in account.differences {
      expect listed.has(at) == match difference.description.kind.title {
        "Moved" | "Reattached" | "Added" | "Removed" | "Replaced" | "Other" => true
        "Hydrogen" => account.change(difference, :hydrogen) != 0
        else => false
      }
    }
  }
}
