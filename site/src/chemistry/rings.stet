// Finds the rings that bonds lie in.
import graph
import ./molecule { Molecule }

pub type Rings { bonds: graph.Graph }

// Whether another way links a bond's two atoms. What rests on this takes the search for it on
// trust.
pub spec fn lies_in_ring(molecule: Molecule, a: Size, b: Size) -> Bool {
  opaque
  smallest_ring(molecule, min(a, b), max(a, b)) is not none
}

// To a proof this is none if the search doesn't return, so no claim has to suppose that it does.
fn smallest_ring(molecule: Molecule, from: Size, to: Size) -> List<Size>? {
  Rings.of(molecule).smallest_through(from, to)
}

pub fn Rings.of(molecule: Molecule) -> Rings {
  Rings {
    bonds: graph.Graph.of_lists(molecule.indexes().map(atom => molecule.links(atom).map(Int))),
  }
}

// The atoms of the smallest ring that a bond lies in, in order from one of its ends to the other.
pub fn Rings.smallest_through(self, from: Size, to: Size) -> List<Size>? {
  detours = @bonds.filter_edges((start, edge) => start != from or edge.target != to)
  path = try detours.shortest_path(from, atom => atom == to)
  path.map(atom => Size(atom))
}
