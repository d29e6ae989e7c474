// Which atom of one molecule is which atom of the other. The search only proposes pairs, and they
// all come in through `Matching.add`, so no search and no pin can break the claims here.
import json { Json }
import ../chemistry/element { Element }
import ../chemistry/molecule { Molecule }

pub data Pair { left: Size, right: Size }
pub Pair is Json

pub fn Pair.swapped(self) -> Pair { Pair { left: @right, right: @left } }

// A place holds a matched pair of atoms, or else one atom that has no partner.
pub data Place { left: Size?, right: Size? }

pub fn Place.pair(self) -> Pair? { Pair { left: try @left, right: try @right } }

// A bond is known by the places that it joins, with the earlier one first.
pub type Ends = (Place, Place)

pub type Refusal = no_such_atom | different_elements | already_paired | linked_differently

pub type Matching {
  pub readonly left: Molecule,
  pub readonly right: Molecule,
  pub readonly places: List<Place>,
}
  // Every atom has exactly one place, so atoms are paired one to one. Those on the left come first.
  claim @places.size >= @left.atoms.size
  claim every at, place in @places {
    if at < @left.atoms.size { place.left == at } else { place.left is none }
  }
  claim every atom in 0..@right.atoms.size {
    any place in @places { place.right == atom }
  }
  claim every place in @places {
    if place.right is some(atom) { atom < @right.atoms.size } else { place.left is not none }
  }
  claim every i, a in @places {
    every j, b in @places { i == j or a.right is none or a.right != b.right }
  }
  // Matched atoms are the same element, and are linked to one another in the same way.
  claim every place in @places {
    if place.pair() is some(pair) { are_same_element(@left, @right, pair) }
  }
  claim every a in @places {
    every b in @places {
      if a.pair() is some(one) and b.pair() is some(other) {
        are_linked_alike(@left, @right, one, other)
      }
    }
  }
  // What changes at the places adds up to the difference between the formulas.
  claim every element: Element {
    @places.sum(place => change(@left, @right, place, element))
      == @right.count(element) - @left.count(element)
  }

spec fn are_same_element(left: Molecule, right: Molecule, pair: Pair) -> Bool {
  pair.left < left.atoms.size
    and pair.right < right.atoms.size
    and left.atoms[pair.left].element == right.atoms[pair.right].element
}

spec fn are_linked_alike(left: Molecule, right: Molecule, a: Pair, b: Pair) -> Bool {
  left.is_linked(a.left, b.left) == right.is_linked(a.right, b.right)
}

spec fn go_together(left: Molecule, right: Molecule, a: Pair, b: Pair) -> Bool {
  (a.left == b.left) == (a.right == b.right) and are_linked_alike(left, right, a, b)
}

pub spec fn can_all_be_made(left: Molecule, right: Molecule, pairs: [Pair]) -> Bool {
  every a in pairs {
    are_same_element(left, right, a) and every b in pairs { go_together(left, right, a, b) }
  }
}

pub spec fn Matching.has(self, pair: Pair) -> Bool {
  pair.left < @left.atoms.size and @places[pair.left].right == pair.right
}

// How many more atoms of an element the right molecule has at a place than the left one has.
pub fn change(left: Molecule, right: Molecule, place: Place, element: Element) -> Int {
  gained = if place.right is some(atom) { right.count_at(atom, element) } else { 0 }
  lost = if place.left is some(atom) { left.count_at(atom, element) } else { 0 }
  Int(gained) - Int(lost)
}

// A matching in which no atoms are paired yet.
pub fn Matching.new(left: Molecule, right: Molecule) -> Matching {
  claim result.left == left and result.right == right
  claim every pair: Pair { not result.has(pair) }

  lost = left.indexes().map(atom => Place { left: atom, right: none })
  gained = right.indexes().map(atom => Place { left: none, right: atom })
  prove every element: Element {
    lost.sum(place => change(left, right, place, element)) == -left.count(element)
  }

  prove every element: Element {
    gained.sum(place => change(left, right, place, element)) == right.count(element)
  }

  Matching { left, right, places: lost + gained }
}

// Makes as many of the pairs as it can. If two of them clash, the earlier one is kept.
pub fn Matching.of(left: Molecule, right: Molecule, pairs: [Pair]) -> Matching {
  claim result.left == left and result.right == right
  claim every pair: Pair {
    if result.has(pair) { pairs.has(pair) }
  }

  claim if can_all_be_made(left, right, pairs) {
    every pair in pairs { result.has(pair) }
  }

  var matching = Matching(left, right)
  for at, pair in pairs {
    invariant every made: Pair {
      if matching.has(made) { pairs.has(made) }
    }

    invariant if can_all_be_made(left, right, pairs) {
      every made in pairs[..at] { matching.has(made) }
    }

    prove every place in matching.places {
      if place.pair() is some(made) { matching.has(made) }
    }

    matching.add(pair) catch _ { continue }
  }

  matching
}

pub fn Matching.add(edit self, pair: Pair) fails Refusal {
  claim @left == old @left and @right == old @right
  claim if fails { identical(self, old self) } else { @places[pair.left].right == pair.right }
  claim every other: Pair {
    @has(other) == (old @has(other) or (succeeds and other == pair))
  }

  // A pair is refused only if it would break a rule.
  claim if fails and not @has(pair) {
    not are_same_element(@left, @right, pair) or any place in @places {
      place.pair() is some(other) and not go_together(@left, @right, pair, other)
    }
  }

  if pair.left >= @left.atoms.size or pair.right >= @right.atoms.size { fail Refusal.no_such_atom }
  if @left.atoms[pair.left].element != @right.atoms[pair.right].element {
    fail Refusal.different_elements
  }

  spare = @places.find(Place { left: none, right: pair.right }) else fail Refusal.already_paired
  if @places[pair.left].right is not none { fail Refusal.already_paired }
  (ours, theirs) = (@left.links(pair.left), @right.links(pair.right))
  fits = @places.all(place => {
    other = place.pair() else return true
    ours.has(other.left) == theirs.has(other.right)
  })

  if not fits { fail Refusal.linked_differently }
  @places[pair.left].right = pair.right
  @places.remove(spare)
}

pub fn Matching.pairs(self) -> List<Pair> {
  claim every pair: Pair { result.has(pair) == @has(pair) }

  @places.filter_map(place => place.pair())
}

// The same pairs, with the two molecules on the other sides.
pub fn Matching.swapped(self) -> Matching {
  claim result.left == @right and result.right == @left
  claim every pair: Pair { result.has(pair.swapped()) == @has(pair) }
  claim if @is_one_compound() { result.is_one_compound() }

  pairs = @pairs().map(pair => pair.swapped())
  prove can_all_be_made(@right, @left, pairs)
  other = Matching.of(@right, @left, pairs)
  proof swapping_keeps_all(self, other)
  other
}

proof fn swapping_keeps_all(one: Matching, other: Matching) {
  require other.left == one.right and other.right == one.left
  require every pair: Pair { other.has(pair.swapped()) == one.has(pair) }
  claim other.keeps_all() or not one.keeps_all()

  prove every place in other.places {
    if one.keeps_all() { other.keeps(place) }
  } by {
    // Each of the other's atoms on the right has a place of its own in the one, with a partner.
    if place.left is none and place.right is some(atom) and one.places[atom].pair() is some(pair) {
      prove one.has(pair) and other.has(pair.swapped())
    }
  }
}

pub fn Matching.is_complete(self) -> Bool {
  claim result == every place in @places { place.left is not none and place.right is not none }

  @places.all(place => place.pair() is not none)
}

// Whether a place has a matched pair, with as many hydrogens on one side as on the other.
pub fn Matching.keeps(self, place: Place) -> Bool {
  claim if @places.has(place) {
    result
      == (place.pair() is some(pair) and @left.hydrogens(pair.left) == @right.hydrogens(pair.right))
  }

  place.pair() is not none and change(@left, @right, place, :hydrogen) == 0
}

pub fn Matching.keeps_all(self) -> Bool { @places.all(place => @keeps(place)) }

// Bond orders aren't looked at. If each atom keeps its neighbors and its hydrogens, and the charge
// adds up to the same, then the drawings are two resonance forms of one compound.
pub fn Matching.is_one_compound(self) -> Bool {
  @keeps_all() and could_be_one_compound(@left, @right)
}

// What it takes besides a match.
pub fn could_be_one_compound(left: Molecule, right: Molecule) -> Bool {
  left.charge() == right.charge() and not left.has_fault() and not right.has_fault()
}

pub fn Matching.place_of_right(self, atom: Size) -> Size {
  claim result < @places.size and @places[result].right == atom

  Size(@places.find_where(place => place.right == atom) else panic("every atom has a place"))
}
