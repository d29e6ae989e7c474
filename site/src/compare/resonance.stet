// Finds whether charges that sit in other places are only a way of drawing. It isn't enough that
// they add up to the same, since a group may block the way that a charge would have to take.
import ../chemistry/molecule { Atom, Molecule }
import ./alternation { shifts_from }
import ./draft { Choice, Draft, Shift }
import ./matching { Matching, Pair }
import ./overlay { Overlay, Span }

// Whether one molecule can be drawn with the other's charges at some places, so that the `agreeing`
// spans agree and no other comes to differ. Any bond may shift, but no hydrogen.
pub fn can_be_drawn_away(overlay: Overlay, positions: [Size], agreeing: [Span]) -> Bool {
  // Away from the groups that differ, one drawing can simply be copied onto the other.
  if not positions.any(at => overlay.is_anchor(at)) { return true }
  may_differ = overlay.spans.filter(span => span.differs() and not agreeing.has(span))
  choices = overlay.spans.map(span => Choice {
    span,
    shifts: shifts_from(
      order_changes(span.left_order),
      order_changes(span.right_order),
      span,
      may_differ.has(span),
    ),
  })

  everywhere = List.filled_by(overlay.places.size, Size)
  [true, false].any(on_left => {
    surpluses = everywhere.map(at => {
      wanted = if positions.has(at) { links_wanted(overlay, at, on_left) } else { 0 }
      if on_left { Shift { left: -wanted } } else { Shift { right: -wanted } }
    })

    Draft { choices: copy choices, surpluses }.finish(everywhere, may_differ.size + 1) is not none
  })
}

fn order_changes(order: Int) -> List<Int> {
  if order == 0 { [0] } else { [1, 2, 3].map(other => other - order) }
}

// How many more links a matched atom needs on one side, once it has its partner's charge.
fn links_wanted(overlay: Overlay, at: Size, on_left: Bool) -> Int {
  pair = overlay.places[at].pair() else panic("a line's atoms are matched")
  if overlay.has_fifth_bond(at) { return 0 }
  toward = if on_left { 1 } else { -1 }
  gained = overlay.spans
    .filter(span => span.is_shared() and span.touches(at))
    .sum(span => toward * (span.right_order - span.left_order))
  if not overlay.is_anchor(at) { return gained }

  // Sulfur, phosphorus and some nitrogens have several valences, and take the one that suits their
  // matched bonds.
  Matching { left, right, .. } = overlay.matching
  pairs = overlay.matching.pairs()
  shortfalls = if on_left {
    shortfalls_as(left, right, pair, pairs)
  } else {
    shortfalls_as(right, left, pair.swapped(), pairs.map(it => it.swapped()))
  }

  shortfalls.min_by(wanted => ((wanted - gained).abs(), wanted.abs()))
    else panic("an atom has a valence")
}

// How far an atom would be from each valence, with its partner's charge and bonds to metals.
fn shortfalls_as(ours: Molecule, theirs: Molecule, pair: Pair, pairs: [Pair]) -> List<Int> {
  Atom { element, charge } = theirs.atoms[pair.right]
  to_metals = theirs.bond_count(pair.right) - link_count(theirs, pair.right)
  bonds = link_count(ours, pair.left) + ours.hydrogens(pair.left) + to_metals
  var valences = element.valences(charge)
  if (element, charge) == (:nitrogen, 0) and may_have_five_bonds(ours, theirs, pair, pairs) {
    valences.push(5)
  }

  valences.map(valence => valence - bonds)
}

// Whether a nitrogen would be let off a fifth bond, with its matched neighbors drawn as theirs are.
fn may_have_five_bonds(ours: Molecule, theirs: Molecule, nitrogen: Pair, pairs: [Pair]) -> Bool {
  var redrawn = copy ours
  for pair in pairs.filter(it => ours.is_linked(nitrogen.left, it.left)) {
    redrawn.set_atom(pair.left, theirs.atoms[pair.right])
    redrawn.set_bond(nitrogen.left, pair.left, theirs.link_order(nitrogen.right, pair.right))
  }

  ours.hydrogens(nitrogen.left) == 0
    and ours.neighbors(nitrogen.left).any(end => redrawn.could_take_charge(nitrogen.left, end))
}

// A double link counts twice.
fn link_count(molecule: Molecule, atom: Size) -> Int {
  molecule.links(atom).sum(other => molecule.link_order(atom, other))
}
