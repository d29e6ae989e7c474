// What it means to alternate two drawings, which the claims about bond orders are stated in.
import ../chemistry/molecule { Bond, Molecule }
import ../chemistry/rings { lies_in_ring }
import ./matching { Ends, Matching }
import ./skeleton { Node, describes }

// Whether the other molecule is the drawn one with its double bonds shifted round its rings. Every
// atom keeps its element, its charge, its number of bonds and its hydrogens.
pub spec fn is_alternation(drawn: Molecule, other: Molecule) -> Bool {
  opaque
  other.atoms == drawn.atoms
    and other.bonds.size == drawn.bonds.size
    and every at, bond in drawn.bonds {
      shifted = other.bonds[at]
      (shifted.from, shifted.to) == (bond.from, bond.to)
        and (shifted.order == bond.order
          or (drawn.is_linked(bond.from, bond.to) and lies_in_ring(drawn, bond.from, bond.to)))
    }
    and every atom in drawn.indexes() {
      other.bond_count(atom) == drawn.bond_count(atom)
        and other.hydrogens(atom) == drawn.hydrogens(atom)
    }
}

// Checks what a search proposes.
pub fn is_allowed(drawn: Molecule, nodes: [Node], other: Molecule) -> Bool {
  proved require describes(nodes, drawn)
  claim if result { is_alternation(drawn, other) }

  if other.atoms != drawn.atoms or other.bonds.size != drawn.bonds.size { return false }
  for at, bond in drawn.bonds {
    shifted = other.bonds[at]
    if (shifted.from, shifted.to) != (bond.from, bond.to) { return false }
    if shifted != bond and nodes[bond.from].link_to(bond.to)?.is_in_ring != true { return false }
  }

  drawn.indexes().all(atom => other.bond_count(atom) == drawn.bond_count(atom))
}

// Two molecules whose atoms are numbered as a matching's are.
pub data Redrawing { left: Molecule, right: Molecule }

pub spec fn Redrawing.alternates(self, matching: Matching) -> Bool {
  is_alternation(matching.left, @left) and is_alternation(matching.right, @right)
}

// Whether both molecules have a bond between two places, but not of the same order.
pub fn Redrawing.differs_at(self, ends: Ends) -> Bool {
  ours = @left.link_order(ends.0.left, ends.1.left)
  theirs = @right.link_order(ends.0.right, ends.1.right)
  ours > 0 and theirs > 0 and ours != theirs
}

pub proof fn links_stay(drawn: Molecule, other: Molecule) {
  require is_alternation(drawn, other)
  claim every a: Size {
    every b: Size { other.is_linked(a, b) == drawn.is_linked(a, b) }
  }
}

// How much an alternation raises the order of the link between two atoms.
pub spec fn order_change(drawn: Molecule, other: Molecule, a: Size?, b: Size?) -> Int {
  opaque

  claim -3 <= result <= 3

  other.link_order(a, b) - drawn.link_order(a, b)
}

pub proof fn only_rings_change(drawn: Molecule, other: Molecule, a: Size?, b: Size?) {
  require is_alternation(drawn, other)
  claim order_change(drawn, other, a, b) == order_change(drawn, other, b, a)
  claim order_change(drawn, other, a, b) == 0
    or (a is some(x)
      and b is some(y)
      and drawn.is_linked(x, y)
      and other.is_linked(x, y)
      and lies_in_ring(drawn, x, y))
}

// What an alternation adds to one of an atom's bonds, it takes from the others.
pub proof fn changes_cancel(drawn: Molecule, other: Molecule, atom: Size) {
  require is_alternation(drawn, other) and atom < drawn.atoms.size
  claim drawn.bonds.sum(bond => change_at(drawn, other, bond, atom)) == 0

  prove every at, bond in drawn.bonds {
    order_change(drawn, other, bond.from, bond.to) == other.bonds[at].order - bond.order
  }

  prove every n in 0..=drawn.bonds.size {
    drawn.bonds[..n].sum(bond => change_at(drawn, other, bond, atom))
      == other.bonds[..n].sum(bond => if bond.touches(atom) { Int(bond.order) } else { 0 })
        - drawn.bonds[..n].sum(bond => if bond.touches(atom) { Int(bond.order) } else { 0 })
  }

  prove drawn.indexes()[atom] == atom
}

pub spec fn change_at(drawn: Molecule, other: Molecule, bond: Bond, atom: Size) -> Int {
  if bond.touches(atom) { order_change(drawn, other, bond.from, bond.to) } else { 0 }
}
