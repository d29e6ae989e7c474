// Runs the searches for shared pieces, and puts the pieces together into matches to choose from.
import ./matching { Pair }
import ./search { Found, Options, Unit }
import ./skeleton { Node }
import ./standard

// Beyond a link that differs, a smaller piece than this would match by mere chance.
const min_detached_atoms = 5

pub data Skeletons { left: [Node], right: [Node] }

// Searches for a whole molecule, then for anything larger with whole rings, and then for anything
// larger at all. A tidy piece stays in the running if it's at least half the size of the largest.
pub fn Skeletons.main_pieces(self, pins: List<Pair>) -> Found {
  var pieces = [pins].list(), is_exhaustive = true, largest = 0
  for unit in [Unit.molecule, Unit.ring, Unit.atom] {
    found = search.around(@left, @right, pins, Options { unit, min_atoms: largest + 1 })
    is_exhaustive = is_exhaustive and found.is_exhaustive
    largest = found.pieces.first()?.size else continue
    pieces.retain(piece => piece.size > pins.size and 2 * piece.size >= largest)
    pieces.extend(found.pieces)
  }

  Found { pieces, is_exhaustive }
}

// Keeps one of each set of pieces that pair the same kinds of atom, as symmetrical ones do.
pub fn Skeletons.one_of_each(self, pieces: [List<Pair>]) -> List<List<Pair>> {
  (ours, theirs) = (standard.kinds_of(@left), standard.kinds_of(@right))
  pieces
    .group_by(piece => piece.map(pair => (ours[pair.left], theirs[pair.right])).sorted())
    .map((_, alike) => copy alike[0])
}

// The pieces of some size that symmetry makes of some pairs, with those drawn most alike first.
pub fn Skeletons.pieces_like(self, pairs: [Pair], min_atoms: Int) -> List<List<Pair>> {
  (ours, theirs) = (standard.kinds_of(@left), standard.kinds_of(@right))
  paired = Set.of(pairs.map(pair => (ours[pair.left], theirs[pair.right])))
  partners = ours.map(kind => {
    List.filled_by(theirs.size, Size).filter(atom => paired.has((kind, theirs[atom])))
  })

  search.beside(@left, @right, [], Options { unit: :atom, min_atoms, partners }).pieces
}

// Each piece is proposed both alone and with the other pieces that can be found beside it.
pub fn Skeletons.proposals(self, pieces: [List<Pair>]) -> List<List<Pair>> {
  var proposals = List<List<Pair>>()
  for piece in pieces {
    with_ions = @with_ions(piece)
    proposals.push_unique(with_ions)
    proposals.push_unique(@extended(with_ions, :ring, min_detached_atoms))
  }

  proposals
}

// Adds the whole molecules and ions that both sides have left.
pub fn Skeletons.with_ions(self, pairs: List<Pair>) -> List<Pair> { @extended(pairs, :molecule, 1) }

// Adds the best of the pieces that are left, for as long as there is one.
fn Skeletons.extended(self, take pairs: List<Pair>, unit: Unit, min_atoms: Int) -> List<Pair> {
  options = Options { unit, min_atoms, max_ties: 1, max_steps: 2000 }
  loop {
    found = search.beside(@left, @right, pairs, options)
    pairs = found.pieces.first() else return pairs.sorted_by(pair => pair.left)
  }
}
