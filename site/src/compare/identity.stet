// Spells out which compound a drawing is, so that drawings can be filed and found again without
// comparing them two by two.
import ../chemistry/molecule { Molecule }
import ./outline
import ./skeleton { Link, Node }
import ./standard

// Two drawings have one identity just when they're the same compound. A drawing with too many bonds
// is no compound, and shares its identity only with the same atoms, bonds and charges, reordered.
pub fn of(molecule: Molecule) -> Text {
  if molecule.has_fault() { return "faulty {spelled_out(as_drawn(molecule))}" }
  var nodes = outline.bare_nodes(molecule)
  for atom, edit node in nodes { node.hydrogens = molecule.hydrogens(atom) }
  "{molecule.charge()} {spelled_out(nodes)}"
}

// A standard form knows nothing of bond orders, so a double or triple bond becomes a node between
// its atoms. That's a hydrogen, which no drawn atom is, with the order in place of its own
// hydrogens.
fn as_drawn(molecule: Molecule) -> List<Node> {
  var nodes = molecule.atoms.map(atom => {
    Node { element: atom.element, charge: atom.charge, hydrogens: 0, links: [] }
  })

  for bond in molecule.bonds {
    var path: List<Size> = [bond.from, bond.to]
    if bond.order > 1 {
      path.insert(1, nodes.size)
      nodes.push(Node { element: :hydrogen, charge: 0, hydrogens: u8(bond.order), links: [] })
    }

    for at in 1..path.size {
      nodes[path[at - 1]].links.push(link_to(path[at]))
      nodes[path[at]].links.push(link_to(path[at - 1]))
    }
  }

  nodes
}

fn link_to(atom: Size) -> Link { Link { atom, order: 1, is_in_ring: false } }

fn spelled_out(nodes: [Node]) -> Text {
  standard.pieces_of(nodes)
    .map(piece => standard.text_of(standard.form_of_piece(nodes, piece)))
    .sorted()
    .join(".")
}

// The identities that have been worked out so far. A thousand records' would take too long to work
// out again after every change.
pub type Identities { known: Map<Molecule, Text> = Map() }

pub fn Identities.new(molecules: [Molecule] = []) -> Identities {
  Identities { known: Map.of(molecules, molecule => (copy molecule, of(molecule))) }
}

pub fn Identities.knows(self, molecule: Molecule) -> Bool { @known.has(molecule) }

pub fn Identities.absorb(edit self, other: Identities) {
  for molecule, identity in other.known { @known[molecule] = identity }
}

pub fn Identities.of(self, molecule: Molecule) -> Text { @known.get(molecule) else of(molecule) }
