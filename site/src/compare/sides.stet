// Two molecules as they're searched, and which of them the search starts from. One that runs out of
// steps gets further from one side than from the other. So a pair is always searched from the same
// side, whichever sheet each of its molecules is on.
import ../chemistry/molecule { Molecule }
import ./matching { Pair }
import ./skeleton { Node, describes }
import ./standard { Form, Standard }

part proofs/sides

pub type Sides {
  pub readonly left: Molecule,
  pub readonly right: Molecule,
  pub readonly left_nodes: List<Node>,
  pub readonly right_nodes: List<Node>,
  pub readonly left_standard: Standard,
  pub readonly right_standard: Standard,
}
  claim describes(@left_nodes, @left) and describes(@right_nodes, @right)

pub fn Sides.new(left: Molecule, right: Molecule) -> Sides {
  (left_nodes, right_nodes) = (skeleton.of(left), skeleton.of(right))
  (left_standard, right_standard) = (Standard.of(left_nodes), Standard.of(right_nodes))
  Sides { left, right, left_nodes, right_nodes, left_standard, right_standard }
}

pub fn Sides.swapped(self) -> Sides {
  Sides {
    left: @right,
    right: @left,
    left_nodes: @right_nodes,
    right_nodes: @left_nodes,
    left_standard: @right_standard,
    right_standard: @left_standard,
  }
}

pub fn Sides.starts_from_left(self, pins: [Pair]) -> Bool {
  Rank.of(@left, @left_standard, pins)
    <= Rank.of(@right, @right_standard, pins.map(pin => pin.swapped()))
}

// The smaller molecule comes first, and then the one with the lesser form. How they were sketched
// and pinned only breaks a tie between two of one form, and leaves none.
data Rank {
  size: Int,
  form: Form,
  atoms: List<(Int, Int)>,
  bonds: List<(Int, Int, Int)>,
  pins: List<(Int, Int)>,
}

Rank is Ordered

fn Rank.of(molecule: Molecule, standard: Standard, pins: [Pair]) -> Rank {
  Rank {
    size: molecule.atoms.size,
    form: standard.form,
    atoms: molecule.atoms.map(atom => (Int(atom.element), Int(atom.charge))),
    bonds: molecule.bonds.map(bond => (Int(bond.from), Int(bond.to), Int(bond.order))),
    pins: pins.map(pin => (Int(pin.left), Int(pin.right))),
  }
}
