// An overlay as it looks from one of its molecules. That one is "ours", and the other "theirs", so
// that code which redraws one of them needn't ask which side it's on.
import ../chemistry/molecule { Molecule }
import ./draft { Shift }
import ./matching { Matching, Pair, Place }
import ./overlay { Overlay }
import ./skeleton { Node }

pub type Viewpoint {
  pub readonly overlay: read Overlay,
  pub readonly ours: read Molecule,
  pub readonly theirs: read Molecule,
  pub readonly our_nodes: [Node],
  their_nodes: [Node],
  is_left: Bool,
}

pub fn Viewpoint.from_left(overlay: Overlay) -> Viewpoint {
  Viewpoint {
    overlay,
    ours: overlay.matching.left,
    theirs: overlay.matching.right,
    our_nodes: overlay.left,
    their_nodes: overlay.right,
    is_left: true,
  }
}

pub fn Viewpoint.from_right(overlay: Overlay) -> Viewpoint {
  Viewpoint {
    overlay,
    ours: overlay.matching.right,
    theirs: overlay.matching.left,
    our_nodes: overlay.right,
    their_nodes: overlay.left,
    is_left: false,
  }
}

pub fn Viewpoint.our_atom(self, place: Place) -> Size? {
  if @is_left { place.left } else { place.right }
}

// The matched pair at a place, with our atom as its `left`.
pub fn Viewpoint.pair_at(self, place: Place) -> Pair? {
  pair = try place.pair()
  if @is_left { pair } else { pair.swapped() }
}

// It's none unless the place has a matched pair.
pub fn Viewpoint.their_charge(self, place: Place) -> Int? {
  @their_nodes[(try @pair_at(place)).right].charge
}

// How much ours gains by becoming like theirs, given how much more the right has than the left.
pub fn Viewpoint.gain(self, change: Int) -> Int {
  if @is_left { change } else { -change }
}

// A shift in our drawing alone.
pub fn Viewpoint.shift(self, by: Int) -> Shift {
  if @is_left { Shift { left: by } } else { Shift { right: by } }
}
