// A molecule as the search reads it, with all that it asks about an atom worked out beforehand.
import ../chemistry/element { Element }
import ../chemistry/molecule { Molecule }
import ../chemistry/rings { Rings, lies_in_ring }

pub data Link { atom: Size, order: Int, is_in_ring: Bool }

// `charge` is the same whether a salt is drawn with a bond or as ions.
pub data Node { element: Element, charge: Int, hydrogens: u8, links: List<Link> }

// Whether the nodes have just a molecule's links.
pub spec fn describes(nodes: [Node], molecule: Molecule) -> Bool {
  opaque
  nodes.size == molecule.atoms.size and every atom, node in nodes {
    every link in node.links {
      molecule.is_linked(atom, link.atom)
        and link.order == molecule.link_order(atom, link.atom)
        and link.is_in_ring == lies_in_ring(molecule, atom, link.atom)
    }
      and every other: Size {
        if molecule.is_linked(atom, other) {
          any link in node.links { link.atom == other }
        }
      }
  }
}

pub fn of(molecule: Molecule) -> List<Node> {
  claim describes(result, molecule)

  rings = Rings.of(molecule)
  molecule.indexes().map(atom => Node {
    element: molecule.atoms[atom].element,
    charge: molecule.ionic_charge(atom),
    hydrogens: molecule.hydrogens(atom),
    links: molecule.links(atom).map(other => Link {
      atom: other,
      order: molecule.link_order(atom, other),
      is_in_ring: rings.smallest_through(min(atom, other), max(atom, other)) is not none,
    }),
  })
}

pub fn Node.link_to(self, atom: Size) -> read Link? {
  @links.first_where(link => link.atom == atom)
}

pub fn Node.ring_link_count(self) -> Int { @links.count(link => link.is_in_ring) }

// Some atoms as a skeleton of their own. A stub stands for an atom that they were cut from, and is
// a hydrogen so that it can only match another stub.
pub fn cut_out(nodes: [Node], atoms: [Size], keeps_stubs: Bool = false) -> List<Node> {
  var kept = atoms.list()
  if keeps_stubs {
    for link in atoms.flat_map(atom => nodes[atom].links) { kept.push_unique(link.atom) }
  }

  kept.map(atom => {
    links = nodes[atom].links
      .filter(link => atoms.has(atom) or atoms.has(link.atom))
      .filter_map(link => Link { ..link, atom: try kept.find(link.atom) })
    if atoms.has(atom) { return Node { ..nodes[atom], links } }
    Node { element: :hydrogen, charge: 0, hydrogens: 0, links }
  })
}
