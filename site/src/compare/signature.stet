// Tells whether two molecules are duplicates from what was worked out of each alone, which is
// quick enough to ask of a million pairs.
import ../chemistry/element { Element }
import ../chemistry/molecule { Molecule }
import ./duplicates { are_duplicates }
import ./likeness
import ./matching { could_be_one_compound }
import ./outlooks { is_fingerprint, is_renumbered, is_reordering }
import ./standard

part proofs/signature

// An atom, with the numbers in the roll of those that it's linked to.
data RollAtom { element: Element, hydrogens: u8, links: List<Size> }

// The roll has the atoms in an order that duplicates nearly always agree on.
pub type Signature {
  pub readonly molecule: Molecule,
  charge: Int,
  has_fault: Bool,
  fingerprint: Int,
  order: List<Size>,
  roll: List<RollAtom>,
}
  claim @charge == @molecule.charge() and @has_fault == @molecule.has_fault()
  claim is_fingerprint(@fingerprint, @molecule)
  claim is_roll(@roll, @molecule, @order)

spec fn is_roll(roll: [RollAtom], molecule: Molecule, order: [Size]) -> Bool {
  is_reordering(order, molecule.atoms.size)
    and roll.size == order.size
    and every at, atom in order {
      roll[at].element == molecule.atoms[atom].element
        and roll[at].hydrogens == molecule.hydrogens(atom)
        and every number, other in order {
          roll[at].links.has(Size(number)) == molecule.is_linked(atom, other)
        }
    }
}

pub fn Signature.of(molecule: Molecule) -> Signature {
  claim result.molecule == molecule

  order = standard.quick_order(likeness.of_compound(molecule))
  Signature {
    molecule,
    charge: molecule.charge(),
    has_fault: molecule.has_fault(),
    fingerprint: outlooks.fingerprint(molecule),
    order,
    roll: roll_of(molecule, order),
  }
}

fn roll_of(molecule: Molecule, order: [Size]) -> List<RollAtom> {
  require order.size == molecule.atoms.size
  require every at, atom in order { atom < order.size and order.find(atom) == at }
  claim is_roll(result, molecule, order)

  numbers = molecule.indexes()
  order.map(atom => {
    linked = molecule.links(atom)
    RollAtom {
      element: molecule.atoms[atom].element,
      hydrogens: molecule.hydrogens(atom),
      links: numbers.filter(number => linked.has(order[number])),
    }
  })
}

// Like rolls prove that they are, and unlike fingerprints that they aren't. Few pairs are left for
// the search.
pub fn Signature.is_duplicate_of(self, other: Signature) -> Bool {
  claim result == are_duplicates(@molecule, other.molecule, [])

  if @has_fault or other.has_fault or @charge != other.charge { return false }
  proof duplicates_share_a_fingerprint(self, other)
  if @fingerprint != other.fingerprint { return false }
  if @roll == other.roll {
    proof like_rolls_are_duplicates(self, other)
    return true
  }

  found = duplicates.find(@molecule, other.molecule, []) else return false
  proof duplicates.are_shown_by(found)
  true
}
