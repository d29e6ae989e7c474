// The rules on which differences in charge are real, and which are only a way of drawing.
import ./account { Description }
import ./matching { Matching, Place }
import ./overlay { Overlay, Span }
import ./region { Region }
import ./resonance

// The matched atoms whose charges differ, with the bonds between them.
pub data Charges { real: Region = Region {}, redrawn: Region = Region {} }

pub spec fn Charges.has(self, span: Span) -> Bool {
  @real.spans.has(span) or @redrawn.spans.has(span)
}

// Each region is tried by itself first, so that a real one doesn't make another count as real.
// What's left is then tried as one, since charges may cancel from afar, as past a replaced atom.
pub fn Charges.among(
  regions: [Region],
  overlay: Overlay,
  groups: [Description],
  alternated: [Span],
) -> Charges {
  claim every span: Span {
    result.has(span) == any region in regions { region.spans.has(span) }
  }

  var sorted = Charges {}
  for at, region in regions {
    invariant every span: Span {
      sorted.has(span) == any done in regions[..at] { done.spans.has(span) }
    }

    sorted.add(region, overlay, groups, alternated)
  }

  left_over = replace(edit sorted.real, Region {})
  if not left_over.is_empty() { sorted.add(left_over, overlay, groups, alternated) }
  sorted
}

// A region's charges are only the drawing if they can be drawn away, along with all that's only the
// drawing so far.
fn Charges.add(
  edit self,
  region: Region,
  overlay: Overlay,
  groups: [Description],
  alternated: [Span],
) {
  claim every span: Span {
    @has(span) == (region.spans.has(span) or (old self).has(span))
  }

  recharges = resonance.draw_away(
    overlay,
    groups,
    @redrawn.positions + region.positions,
    @redrawn.spans + region.spans + alternated,
  ) else return @real.absorb(region)
  @redrawn.absorb(region)
  @redrawn.recharges = recharges
}

// The charged atoms of some moved groups, and whether the bonds whose order differs are beside
// them.
pub data MovedCharges { atoms: Region = Region {}, explain_the_bonds: Bool = false }

// A moved group's line says nothing of a charge that it has on one side only. If that hasn't been
// drawn away, and hasn't just gone to another group, it's a real difference.
pub fn MovedCharges.of(
  overlay: Overlay,
  groups: [Description],
  redrawn: Region,
  bonds: Region,
) -> MovedCharges {
  claim result.atoms.spans.is_empty()

  drawn_away = redrawn.recharges.map(it => it.place)
  recharged = groups.filter(group => {
    group.kind == :moved
      and charge_gained(overlay, group.places.filter(place => place.pair() is none)) != 0
      and not group.places.any(place => drawn_away.has(place))
  })

  if recharged.is_empty() { return MovedCharges {} }
  rebonded = overlay.places_at(bonds.positions)
  beside = groups.filter(it => it.kind != :replaced and it.places.any(place => rebonded.has(place)))
  concerned = groups.filter(group => recharged.has(group) or beside.has(group))
  if concerned.sum(group => charge_gained(overlay, group.places)) == 0 { return MovedCharges {} }
  positions = List.filled_by(overlay.places.size, Size).filter(at => {
    place = overlay.places[at]
    not overlay.is_paired(at)
      and charge_gained(overlay, [place]) != 0
      and recharged.any(group => group.places.has(place))
  })

  MovedCharges {
    atoms: Region { positions },
    explain_the_bonds: recharged.any(group => beside.has(group)),
  }
}

// How much more charge the right molecule has at some places, matched or not.
fn charge_gained(overlay: Overlay, places: [Place]) -> Int {
  places.sum(place => {
    (place.right.map(atom => overlay.right[atom].charge) else 0)
      - (place.left.map(atom => overlay.left[atom].charge) else 0)
  })
}

// The atoms of a salt or a nitrogen group that one side draws with a bond, and the other with
// charges, apart from those that are among the `redrawn` already.
pub fn in_old_styles(overlay: Overlay, fifth_bonds: [Span], redrawn: Region) -> Region {
  claim result.spans == fifth_bonds

  Matching { left, right, .. } = overlay.matching
  positions = List.filled_by(overlay.places.size, Size).filter(at => {
    pair = overlay.places[at].pair() else return false
    left.atoms[pair.left].charge != right.atoms[pair.right].charge
      and overlay.charge_change(at) == 0
      and not redrawn.positions.has(at)
  })

  Region { positions, spans: fifth_bonds }
}

// The charge that each atom on either side counts for, when a group is named.
pub data OwnCharges { left: List<Int>, right: List<Int> }

// A group doesn't own a charge that has only wandered onto it. One that has moved, and hasn't taken
// its charge along, owns none.
pub fn OwnCharges.of(matching: Matching, group: Description) -> OwnCharges {
  Matching { left, right, .. } = matching
  if group.kind == :moved and group.recharges.is_empty() and not keeps_charge(matching, group) {
    return OwnCharges { left: left.atoms.map(_ => 0), right: right.atoms.map(_ => 0) }
  }

  OwnCharges {
    left: left.indexes().map(atom => {
      left.atoms[atom].charge + group.recharge_at(Place { left: atom, right: none })
    }),
    right: right.indexes().map(atom => {
      right.atoms[atom].charge + group.recharge_at(Place { left: none, right: atom })
    }),
  }
}

// Whether a moved group takes its charge along, and none is left to the atoms that carry it.
fn keeps_charge(matching: Matching, group: Description) -> Bool {
  Matching { left, right, .. } = matching
  atoms = group.places.filter(place => place.pair() is none)
  before = atoms.filter_map(place => place.left).sum(atom => left.ionic_charge(atom))
  after = atoms.filter_map(place => place.right).sum(atom => right.ionic_charge(atom))
  anchors = group.places.filter_map(place => place.pair())
  before == after
    and anchors.all(pair => left.ionic_charge(pair.left) == right.ionic_charge(pair.right))
}
