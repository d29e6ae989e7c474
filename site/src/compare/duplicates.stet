// Finds the match between two drawings of one compound. The search for a shared piece can run out
// of steps on a very symmetrical molecule. This one has no limit, and is proved never to miss.
import ../chemistry/molecule { Molecule }
import ./matching { Matching, Pair, Place, can_all_be_made, could_be_one_compound }
import ./outlooks { Outlooks, agree, is_renumbered }

part proofs/duplicates

// Whether the right molecule is the left one, with its atoms in some order that the pins are right
// about, and perhaps with its double bonds and charges elsewhere.
pub spec fn are_duplicates(left: Molecule, right: Molecule, pins: [Pair]) -> Bool {
  opaque
  any partners: List<Size> {
    is_redrawn(left, right, partners) and keeps_to(partners, pins)
  }
}

spec fn is_redrawn(left: Molecule, right: Molecule, partners: [Size]) -> Bool {
  is_renumbered(left, right, partners) and could_be_one_compound(left, right)
}

spec fn keeps_to(partners: [Size], pairs: [Pair]) -> Bool {
  every pair in pairs {
    pair.left < partners.size and partners[pair.left] == pair.right
  }
}

// A match that shows the two to be one compound, and that grows out of the pins.
pub fn find(left: Molecule, right: Molecule, pins: List<Pair>) -> Matching? {
  claim if result is some(it) {
    it.left == left and it.right == right and it.is_one_compound()
  }

  claim if are_duplicates(left, right, pins) { result is not none }

  if not could_be_one_compound(left, right) { return none }
  search = Search { left, right, outlooks: try Outlooks.of(left, right) }
  if not pins.all(pin => search.fits(pins, pin)) { return none }
  search.finish(pins, 0)
}

data Search { left: Molecule, right: Molecule, outlooks: Outlooks }

// Tries every partner that fits for each atom from `atom` on. The first one nearly always does.
fn Search.finish(self, pairs: List<Pair>, atom: Size) -> Matching? {
  claim if result is some(it) {
    it.left == @left and it.right == @right and it.is_one_compound()
  }

  claim every partners: List<Size> {
    if @leads_to(partners, pairs, atom) { result is not none }
  }

  if atom >= @left.atoms.size {
    matching = Matching.of(@left, @right, pairs)
    prove every partners: List<Size> {
      if @leads_to(partners, pairs, atom) { matching.is_one_compound() }
    } by {
      partners_make_one_compound(matching, partners)
    }

    return if matching.is_one_compound() { matching } else { none }
  }

  for partner in 0..@right.atoms.size {
    invariant every partners: List<Size> {
      if @leads_to(partners, pairs, atom) { partners[atom] >= partner }
    }

    pair = Pair { left: atom, right: partner }
    longer = copy pairs + [pair]
    if @fits(longer, pair) and @finish(longer, atom + 1) is some(matching) { return matching }
  }

  none
}

// Whether the atoms before `atom` are paired, and all the pairs are those of a duplicate.
spec fn Search.leads_to(self, partners: [Size], pairs: [Pair], atom: Int) -> Bool {
  is_redrawn(@left, @right, partners)
    and agree(@outlooks.left, @outlooks.right, partners)
    and keeps_to(partners, pairs)
    and every done in 0..atom {
      any pair in pairs { pair.left == done }
    }
}

// Whether each of the pairs looks the same from both of a pair's atoms.
fn Search.fits(self, pairs: [Pair], pair: Pair) -> Bool {
  claim every partners: List<Size> {
    if agree(@outlooks.left, @outlooks.right, partners)
        and keeps_to(partners, pairs)
        and pairs.has(pair) {
      result
    }
  }

  (ours, theirs) = (@outlooks.left[pair.left], @outlooks.right[pair.right])
  pairs.all(other => {
    (other.left == pair.left) == (other.right == pair.right)
      and ours[other.left] == theirs[other.right]
  })
}
