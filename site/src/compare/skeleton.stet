// A molecule as the search reads it, with all that it asks about an atom worked out beforehand.
import ../chemistry/element { Element }
import ../chemistry/molecule { Molecule }
import ../chemistry/rings { Rings }

pub data Link { atom: Size, order: Int, is_in_ring: Bool }

pub data Node { element: Element, charge: Int, hydrogens: u8, links: List<Link> }

pub fn of(molecule: Molecule) -> List<Node> {
  rings = Rings.of(molecule)
  molecule.indexes().map(atom => Node {
    element: molecule.atoms[atom].element,
    charge: molecule.atoms[atom].charge,
    hydrogens: molecule.hydrogens(atom),
    links: molecule.links(atom).map(other => Link {
      atom: other,
      order: molecule.order_between(atom, other),
      is_in_ring: rings.smallest_through(atom, other) is not none,
    }),
  })
}

pub fn Node.link_to(self, atom: Size) -> read Link? {
  @links.first_where(link => link.atom == atom)
}

pub fn Node.ring_link_count(self) -> Int { @links.count(link => link.is_in_ring) }
