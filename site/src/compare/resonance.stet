// Finds whether charges that sit in other places are only a way of drawing. It isn't enough that
// they add up to the same, since a group may block the way that a charge would have to take.
import ../chemistry/element { Charge }
import ../chemistry/molecule { Atom, Molecule }
import ./account { Description, Recharge }
import ./alternation { shifts_from }
import ./draft { Choice, Draft, Outcome, Shift }
import ./matching { Pair }
import ./overlay { Overlay, Span }
import ./viewpoint { Viewpoint }

// Draws one molecule with the other's charges at some places, so that the `agreeing` spans agree
// and no other comes to differ. Any bond may shift, but no hydrogen. If those charges don't add up
// to the same, the result has the atoms that make up for it. It's none if there's no way.
pub fn draw_away(
  overlay: Overlay,
  groups: [Description],
  positions: [Size],
  agreeing: [Span],
) -> List<Recharge>? {
  // Away from the groups that differ, one drawing can simply be copied onto the other.
  excess = positions.sum(at => overlay.charge_change(at))
  if excess == 0 and not positions.any(at => overlay.is_anchor(at)) { return [] }
  leeway = Leeway.of(overlay, agreeing)
  redraw(Viewpoint.from_left(overlay), groups, positions, leeway)
    else redraw(Viewpoint.from_right(overlay), groups, positions, leeway)
}

// How each bond may shift, and how many of them may be left unlike.
data Leeway { choices: List<Choice>, max_unlike: Int }

fn Leeway.of(overlay: Overlay, agreeing: [Span]) -> Leeway {
  may_differ = overlay.spans.filter(span => span.differs() and not agreeing.has(span))
  choices = overlay.spans.map(span => Choice {
    span,
    shifts: shifts_from(
      order_changes(span.left_order),
      order_changes(span.right_order),
      span,
      may_differ.has(span),
    ),
  })

  Leeway { choices, max_unlike: may_differ.size }
}

fn order_changes(order: Int) -> List<Int> {
  if order == 0 { [0] } else { [1, 2, 3].map(other => other - order) }
}

// What our molecule is asked to do: to take their charges at `positions`, which leaves each place
// wanting some links, and the whole molecule with `excess` more charge than it has.
data Demand { positions: [Size], links_wanted: List<Int>, excess: Int }

fn Demand.of(view: Viewpoint, positions: [Size]) -> Demand {
  Demand {
    positions,
    links_wanted: List.filled_by(view.overlay.places.size, at => {
      if positions.has(at) { links_wanted(view, at) } else { 0 }
    }),
    excess: view.gain(positions.sum(at => view.overlay.charge_change(at))),
  }
}

// An atom that can make up for one unit of the excess. Its charge then changes by `charge`, and its
// number of links by `links`. Each of those is 1 or -1.
data Outlet { at: Size, charge: Int, links: Int }

// Each unit of the excess takes one outlet. This tries every number of them that could gain a link.
fn redraw(
  view: Viewpoint,
  groups: [Description],
  positions: [Size],
  leeway: Leeway,
) -> List<Recharge>? {
  demand = Demand.of(view, positions)
  outlets = if demand.excess == 0 { [] } else { outlets_of(view, groups, demand) }
  for gainers in 0..=demand.excess.abs() {
    quota = Quota { gainers, losers: demand.excess.abs() - gainers }
    if not quota.can_be_met_by(outlets) { continue }
    used = outlets_used(view, demand, leeway, outlets, quota) else continue
    return used.map(outlet => Recharge { place: view.overlay.places[outlet.at], by: outlet.charge })
  }

  none
}

// How many of the outlets are to gain a link, and how many are to lose one.
data Quota { gainers: Int, losers: Int }

fn Quota.can_be_met_by(self, outlets: [Outlet]) -> Bool {
  @gainers <= outlets.count(it => it.links > 0) and @losers <= outlets.count(it => it.links < 0)
}

// Searches for bonds that meet the demand, and returns the outlets that this takes.
fn outlets_used(
  view: Viewpoint,
  demand: Demand,
  leeway: Leeway,
  outlets: [Outlet],
  quota: Quota,
) -> List<Outlet>? {
  tallies = Tallies.after(view.overlay)
  surpluses = demand.links_wanted.map(links => -links) + [quota.gainers, -quota.losers]
  draft = Draft {
    choices: leeway.choices + outlets.map(outlet => tallies.choice_for(outlet, view)),
    surpluses: surpluses.map(it => view.shift(it)),
  }

  outcome = try draft.finish(List.filled_by(surpluses.size, Size), leeway.max_unlike + 1)
  tallies.used_in(outcome, outlets)
}

// A draft knows only bonds and surpluses, so the quota is put to it as two more places, which are
// no atoms. Each outlet has a bond of order 0 to one of them. Shifting that bond uses the outlet,
// and cancels one unit of that place's surplus.
data Tallies { of_gainers: Size, of_losers: Size }

fn Tallies.after(overlay: Overlay) -> Tallies {
  Tallies { of_gainers: overlay.places.size, of_losers: overlay.places.size + 1 }
}

fn Tallies.span_for(self, outlet: Outlet) -> Span {
  to = if outlet.links > 0 { @of_gainers } else { @of_losers }
  Span { from: outlet.at, to, left_order: 0, right_order: 0 }
}

fn Tallies.choice_for(self, outlet: Outlet, view: Viewpoint) -> Choice {
  Choice { span: @span_for(outlet), shifts: [Shift {}, view.shift(-outlet.links)] }
}

fn Tallies.used_in(self, outcome: Outcome, outlets: [Outlet]) -> List<Outlet> {
  outlets.filter(outlet => outcome.shifts.any(((span, _)) => span == @span_for(outlet)))
}

// The outlets are the atoms of a group that was added, removed or moved, and the atom that carries
// it, and any atom beside a group that would come to have its partner's charge. A replaced atom
// isn't one, and a carbon isn't given a charge that neither drawing has.
fn outlets_of(view: Viewpoint, groups: [Description], demand: Demand) -> List<Outlet> {
  overlay = view.overlay
  step = if demand.excess > 0 { -1 } else { 1 }
  loose = loose_atoms(view, groups)
  everywhere = List.filled_by(overlay.places.size, Size)
  tied = everywhere
    .filter(at => demand.links_wanted[at] == 0)
    .filter_map(at => excuse_of(view.ours, try view.our_atom(overlay.places[at])))
  everywhere.filter_map(at => {
    atom = try view.our_atom(overlay.places[at])
    node = view.our_nodes[atom]
    their_charge = view.their_charge(overlay.places[at])
    charge =
      try Charge.of(step + if demand.positions.has(at) { try their_charge } else { node.charge })
    is_loose = loose.has(atom) or node.links.any(link => loose.has(link.atom))
    is_outlet = (is_loose and (charge == 0 or node.element != :carbon))
      or (overlay.is_anchor(at) and their_charge == charge)
    if not is_outlet or overlay.has_fifth_bond(at) or tied.has(atom) { return none }
    bonds = node.links.sum(link => link.order) + node.hydrogens + demand.links_wanted[at]
    valence = try node.element.valences(charge).first_where(it => (it - bonds).abs() == 1)
    Outlet { at, charge: step, links: valence - bonds }
  })
}

// Our atoms in the groups that hang from the shared skeleton, and weren't replaced.
fn loose_atoms(view: Viewpoint, groups: [Description]) -> List<Size> {
  groups
    .filter(group => group.kind != :replaced and group.places.any(it => it.pair() is not none))
    .flat_map(group => group.places.filter(place => place.pair() is none))
    .filter_map(place => view.our_atom(place))
}

// The one neighbor that has to stay uncharged, for as long as a nitrogen has five bonds.
fn excuse_of(molecule: Molecule, atom: Size) -> Size? {
  if not molecule.is_old_nitrogen(atom) { return none }
  [only] =
    molecule.neighbors(atom).filter(end => molecule.could_take_charge(atom, end)) else return none
  only
}

// How many more links our atom at a matched place needs, once it has its partner's charge.
fn links_wanted(view: Viewpoint, at: Size) -> Int {
  overlay = view.overlay
  pair = view.pair_at(overlay.places[at]) else panic("a line's atoms are matched")
  if overlay.has_fifth_bond(at) { return 0 }
  gained = overlay.spans
    .filter(span => span.is_shared() and span.touches(at))
    .sum(span => view.gain(span.right_order - span.left_order))
  if not overlay.is_anchor(at) { return gained }

  // Sulfur, phosphorus and some nitrogens have several valences, and take the one that suits their
  // matched bonds.
  pairs = overlay.places.filter_map(place => view.pair_at(place))
  shortfalls_as(view.ours, view.theirs, pair, pairs)
      .min_by(wanted => ((wanted - gained).abs(), wanted.abs()))
    else panic("an atom has a valence")
}

// How far an atom would be from each valence, with its partner's charge and bonds to metals.
fn shortfalls_as(ours: Molecule, theirs: Molecule, pair: Pair, pairs: [Pair]) -> List<Int> {
  Atom { element, charge } = theirs.atoms[pair.right]
  to_metals = theirs.bond_count(pair.right) - link_count(theirs, pair.right)
  bonds = link_count(ours, pair.left) + ours.hydrogens(pair.left) + to_metals
  var valences = element.valences(charge)
  if (element, charge) == (:nitrogen, 0) and may_have_five_bonds(ours, theirs, pair, pairs) {
    valences.push(5)
  }

  valences.map(valence => valence - bonds)
}

// Whether a nitrogen would be let off a fifth bond, with its matched neighbors drawn as theirs are.
fn may_have_five_bonds(ours: Molecule, theirs: Molecule, nitrogen: Pair, pairs: [Pair]) -> Bool {
  var redrawn = copy ours
  for pair in pairs.filter(it => ours.is_linked(nitrogen.left, it.left)) {
    redrawn.set_atom(pair.left, theirs.atoms[pair.right])
    redrawn.set_bond(nitrogen.left, pair.left, theirs.link_order(nitrogen.right, pair.right))
  }

  ours.hydrogens(nitrogen.left) == 0
    and ours.neighbors(nitrogen.left).any(end => redrawn.could_take_charge(nitrogen.left, end))
}

// A double link counts twice.
fn link_count(molecule: Molecule, atom: Size) -> Int {
  molecule.links(atom).sum(other => molecule.link_order(atom, other))
}
