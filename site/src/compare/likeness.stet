// How much of a drawing counts, when two are asked whether they're alike. Each function here keeps
// that much as nodes, and standard.stet puts any nodes in an order that doesn't depend on the
// sketch. Four things are made in that way, each from one molecule alone:
//
//   What           Starts from        Is for
//   Outline        of_elements        telling tautomers, salts and isomers, piece by piece
//   Signature      of_compound        telling duplicates, with a proof, for a million pairs
//   identity       of_compound        filing records and notes under a text, which is saved
//   Standard form  without_resonance  starting a search, and telling whether two groups are alike
//
// A signature and an identity both tell which compound a drawing is. Two signatures may need a
// search to settle it. Two identities never do, but that they're right is only tested.
import ../chemistry/molecule { Molecule }
import ./skeleton { Link, Node }

// Just the elements, and how they're joined.
pub fn of_elements(molecule: Molecule) -> List<Node> {
  molecule.indexes().map(atom => Node {
    element: molecule.atoms[atom].element,
    charge: 0,
    hydrogens: 0,
    links: molecule.links(atom).map(plain_link),
  })
}

// The same with each atom's hydrogens. With the total charge, that's all that makes a compound.
pub fn of_compound(molecule: Molecule) -> List<Node> {
  var nodes = of_elements(molecule)
  for atom, edit node in nodes { node.hydrogens = molecule.hydrogens(atom) }
  nodes
}

// A skeleton with no charges and only single links. It keeps as much as `of_compound`, and also
// which links lie in a ring, which a search needs.
pub fn without_resonance(nodes: [Node]) -> List<Node> {
  nodes.map(node => Node {
    ..node,
    charge: 0,
    links: node.links.map(it => Link { ..it, order: 1 }),
  })
}

// Every atom, charge and bond, for the identity of a drawing that has too many bonds to be a
// compound. A form knows nothing of bond orders, so a double or triple bond becomes a node between
// its atoms. That's a hydrogen, which no drawn atom is, with the order in place of its own
// hydrogens.
pub fn as_drawn(molecule: Molecule) -> List<Node> {
  var nodes = molecule.atoms.map(atom => {
    Node { element: atom.element, charge: atom.charge, hydrogens: 0, links: [] }
  })

  for bond in molecule.bonds {
    var path: List<Size> = [bond.from, bond.to]
    if bond.order > 1 {
      path.insert(1, nodes.size)
      nodes.push(Node { element: :hydrogen, charge: 0, hydrogens: u8(bond.order), links: [] })
    }

    for at in 1..path.size {
      nodes[path[at - 1]].links.push(plain_link(path[at]))
      nodes[path[at]].links.push(plain_link(path[at - 1]))
    }
  }

  nodes
}

fn plain_link(atom: Size) -> Link { Link { atom, order: 1, is_in_ring: false } }
