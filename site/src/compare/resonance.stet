// Finds whether charges that sit in other places are only a way of drawing. It isn't enough that
// they add up to the same, since a group may block the way that a charge would have to take.
import ../chemistry/element { Charge }
import ../chemistry/molecule { Atom, Molecule }
import ./account { Finding, Recharge }
import ./alternation { shifts_from }
import ./draft { Choice, Draft, Shift }
import ./matching { Matching, Pair }
import ./overlay { Overlay, Span }

// Draws one molecule with the other's charges at some places, so that the `agreeing` spans agree
// and no other comes to differ. Any bond may shift, but no hydrogen. If those charges don't add up
// to the same, the result has the atoms that make up for it. It's none if there's no way.
pub fn draw_away(
  overlay: Overlay,
  groups: [Finding],
  positions: [Size],
  agreeing: [Span],
) -> List<Recharge>? {
  // Away from the groups that differ, one drawing can simply be copied onto the other.
  excess = positions.sum(at => overlay.charge_change(at))
  if excess == 0 and not positions.any(at => overlay.is_anchor(at)) { return [] }
  may_differ = overlay.spans.filter(span => span.differs() and not agreeing.has(span))
  choices = overlay.spans.map(span => Choice {
    span,
    shifts: shifts_from(
      order_changes(span.left_order),
      order_changes(span.right_order),
      span,
      may_differ.has(span),
    ),
  })

  // Each outlet has a bond of its own to one of two further places, whose surpluses say how many of
  // the outlets are to gain a real bond, and how many are to lose one.
  (gaining, losing) = (overlay.places.size, overlay.places.size + 1)
  everywhere = List.filled_by(overlay.places.size, Size)
  for on_left in [true, false] {
    wanted =
      everywhere.map(at => if positions.has(at) { links_wanted(overlay, at, on_left) } else { 0 })
    by = if on_left == (excess > 0) { -1 } else { 1 }
    outlets = if excess == 0 {
      []
    } else {
      outlets_of(overlay, groups, positions, wanted, on_left, by)
    }

    ways_out = outlets.map(((at, links)) => Choice {
      span: Span {
        from: at,
        to: if links > 0 { gaining } else { losing },
        left_order: 0,
        right_order: 0,
      },
      shifts: [Shift {}, shift_on(on_left, -links)],
    })

    for gainers in 0..=excess.abs() {
      losers = excess.abs() - gainers
      if gainers > outlets.count(it => it.1 > 0) or losers > outlets.count(it => it.1 < 0) {
        continue
      }

      surpluses =
        (wanted.map(links => -links) + [gainers, -losers]).map(it => shift_on(on_left, it))
      draft = Draft { choices: copy choices + ways_out, surpluses }
      outcome = draft.finish(List.filled_by(losing + 1, Size), may_differ.size + 1) else continue
      return outcome.shifts
        .filter(it => it.0.to >= gaining)
        .map(it => Recharge { place: overlay.places[it.0.from], by })
    }
  }

  none
}

fn shift_on(on_left: Bool, by: Int) -> Shift {
  if on_left { Shift { left: by } } else { Shift { right: by } }
}

// The places where one side's charge may change by one, each with the link that it then gains or
// loses. They're the atoms of a group that was added, removed or moved, and the atom that carries
// it, and any atom beside a group that would come to have its partner's charge. A replaced atom
// isn't one, and a carbon isn't given a charge that neither drawing has.
fn outlets_of(
  overlay: Overlay,
  groups: [Finding],
  positions: [Size],
  wanted: [Int],
  on_left: Bool,
  by: Int,
) -> List<(Size, Int)> {
  molecule = if on_left { overlay.matching.left } else { overlay.matching.right }
  (ours, theirs) = if on_left {
    (overlay.left, overlay.right)
  } else {
    (overlay.right, overlay.left)
  }

  loose = groups
    .filter(group => group.kind != :replaced and group.places.any(it => it.pair() is not none))
    .flat_map(group => group.places.filter(place => place.pair() is none))
    .filter_map(place => if on_left { place.left } else { place.right })
  atoms = overlay.places.map(place => if on_left { place.left } else { place.right })
  everywhere = List.filled_by(atoms.size, Size)
  tied =
    everywhere.filter(at => wanted[at] == 0).filter_map(at => excuse_of(molecule, try atoms[at]))
  everywhere.filter_map(at => {
    atom = try atoms[at]
    node = ours[atom]
    their_charge =
      overlay.places[at].pair().map(it => theirs[if on_left { it.right } else { it.left }].charge)
    charge = try Charge.of(by + if positions.has(at) { try their_charge } else { node.charge })
    is_loose = loose.has(atom) or node.links.any(link => loose.has(link.atom))
    is_outlet = (is_loose and (charge == 0 or node.element != :carbon))
      or (overlay.is_anchor(at) and their_charge == charge)
    if not is_outlet or overlay.has_fifth_bond(at) or tied.has(atom) { return none }
    bonds = node.links.sum(link => link.order) + node.hydrogens + wanted[at]
    valence = try node.element.valences(charge).first_where(it => (it - bonds).abs() == 1)
    (at, valence - bonds)
  })
}

// The one neighbor that has to stay uncharged, for as long as a nitrogen has five bonds.
fn excuse_of(molecule: Molecule, atom: Size) -> Size? {
  if not molecule.is_old_nitrogen(atom) { return none }
  [only] =
    molecule.neighbors(atom).filter(end => molecule.could_take_charge(atom, end)) else return none
  only
}

fn order_changes(order: Int) -> List<Int> {
  if order == 0 { [0] } else { [1, 2, 3].map(other => other - order) }
}

// How many more links a matched atom needs on one side, once it has its partner's charge.
fn links_wanted(overlay: Overlay, at: Size, on_left: Bool) -> Int {
  pair = overlay.places[at].pair() else panic("a line's atoms are matched")
  if overlay.has_fifth_bond(at) { return 0 }
  toward = if on_left { 1 } else { -1 }
  gained = overlay.spans
    .filter(span => span.is_shared() and span.touches(at))
    .sum(span => toward * (span.right_order - span.left_order))
  if not overlay.is_anchor(at) { return gained }

  // Sulfur, phosphorus and some nitrogens have several valences, and take the one that suits their
  // matched bonds.
  Matching { left, right, .. } = overlay.matching
  pairs = overlay.matching.pairs()
  shortfalls = if on_left {
    shortfalls_as(left, right, pair, pairs)
  } else {
    shortfalls_as(right, left, pair.swapped(), pairs.map(it => it.swapped()))
  }

  shortfalls.min_by(wanted => ((wanted - gained).abs(), wanted.abs()))
    else panic("an atom has a valence")
}

// How far an atom would be from each valence, with its partner's charge and bonds to metals.
fn shortfalls_as(ours: Molecule, theirs: Molecule, pair: Pair, pairs: [Pair]) -> List<Int> {
  Atom { element, charge } = theirs.atoms[pair.right]
  to_metals = theirs.bond_count(pair.right) - link_count(theirs, pair.right)
  bonds = link_count(ours, pair.left) + ours.hydrogens(pair.left) + to_metals
  var valences = element.valences(charge)
  if (element, charge) == (:nitrogen, 0) and may_have_five_bonds(ours, theirs, pair, pairs) {
    valences.push(5)
  }

  valences.map(valence => valence - bonds)
}

// Whether a nitrogen would be let off a fifth bond, with its matched neighbors drawn as theirs are.
fn may_have_five_bonds(ours: Molecule, theirs: Molecule, nitrogen: Pair, pairs: [Pair]) -> Bool {
  var redrawn = copy ours
  for pair in pairs.filter(it => ours.is_linked(nitrogen.left, it.left)) {
    redrawn.set_atom(pair.left, theirs.atoms[pair.right])
    redrawn.set_bond(nitrogen.left, pair.left, theirs.link_order(nitrogen.right, pair.right))
  }

  ours.hydrogens(nitrogen.left) == 0
    and ours.neighbors(nitrogen.left).any(end => redrawn.could_take_charge(nitrogen.left, end))
}

// A double link counts twice.
fn link_count(molecule: Molecule, atom: Size) -> Int {
  molecule.links(atom).sum(other => molecule.link_order(atom, other))
}
