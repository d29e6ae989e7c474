// Explains what differs within the shared skeleton: bond orders, charges and hydrogens. Where every
// atom keeps its hydrogens, and the charges can be drawn as the other side has them, only the
// drawing differs.
import ./account { Finding, Kind, Recharge, is_named }
import ./matching { Matching, Place }
import ./overlay { Overlay, Span }
import ./resonance

// Matched atoms that are joined by bonds whose order differs, or one atom by itself.
data Region { positions: List<Size>, spans: List<Span>, recharges: List<Recharge> = [] }

// `alternated` has the differing spans that agree once the drawings are alternated.
pub fn findings(overlay: Overlay, groups: [Finding], alternated: [Span]) -> List<Finding> {
  proved require every span in alternated { overlay.spans.has(span) and span.differs() }
  claim name_each_difference(result, overlay, alternated)

  fifth_bonds = overlay.spans.filter(
    span => span.differs() and overlay.fifth_bonds.has(span) and not alternated.has(span)
  )
  var regions = regions_by_kind(overlay, groups, alternated, fifth_bonds)
  cancel_charges(edit regions, overlay, groups, alternated)
  add_moved_charges(edit regions, overlay, groups)
  add_old_styles(edit regions, overlay, fifth_bonds)
  if not alternated.is_empty() {
    ends = Set.of(alternated.flat_map(span => span.ends()))
    regions[:alternated] = Region { positions: ends.keys(), spans: alternated }
  }

  prove every kind, region in regions {
    every span in region.spans { belongs_under(kind, span, overlay, alternated) }
  }

  prove every span in overlay.spans { has_span(regions, span) or not span.differs() }
  var found = List<Finding>()
  for kind, region in regions {
    invariant every finding in found { names_only_differences(finding, overlay, alternated) }
    invariant every other, done in regions {
      _rest.has(other)
        or every span in done.spans { is_named(found, overlay.ends_of(span), other == :alternated) }
    }

    found.push(region.finding(overlay, kind))
  }

  found
}

// Whether the findings name just the spans that differ, and call just some of them alternated.
pub spec fn name_each_difference(
  findings: [Finding],
  overlay: Overlay,
  alternated: [Span],
) -> Bool {
  every finding in findings { names_only_differences(finding, overlay, alternated) }
    and every span in overlay.spans {
      if span.differs() {
        is_named(findings, overlay.ends_of(span), alternated.has(span))
      }
    }
}

spec fn names_only_differences(finding: Finding, overlay: Overlay, alternated: [Span]) -> Bool {
  every ends in finding.bonds {
    any span in overlay.spans {
      overlay.ends_of(span) == ends and belongs_under(finding.kind, span, overlay, alternated)
    }
  }
}

spec fn belongs_under(kind: Kind, span: Span, overlay: Overlay, alternated: [Span]) -> Bool {
  overlay.spans.has(span) and span.differs() and alternated.has(span) == (kind == :alternated)
}

spec fn has_span(regions: Map<Kind, Region>, span: Span) -> Bool {
  any _, region in regions { region.spans.has(span) }
}

// Gathers all that still differs once the alternated bonds agree. A nitrogen's fifth bond is kept
// out, so that it's never taken for part of a real change beside it.
fn regions_by_kind(
  overlay: Overlay,
  groups: [Finding],
  alternated: [Span],
  fifth_bonds: [Span],
) -> Map<Kind, Region> {
  claim not result.has(:alternated)
  claim every span: Span {
    has_span(result, span)
      == (overlay.spans.has(span)
        and span.differs()
        and not alternated.has(span)
        and not fifth_bonds.has(span))
  }

  changed = overlay.spans.filter(span => span.differs() and not fifth_bonds.has(span))
  clusters = overlay.clusters(changed)
  var regions = Map<Kind, Region>()
  for at, positions in clusters {
    invariant not regions.has(:alternated)
    invariant every span: Span {
      has_span(regions, span)
        == (changed.has(span)
          and not alternated.has(span)
          and any done in clusters[..at] { done.has(span.from) })
    }

    spans = changed.filter(span => positions.has(span.from) and not alternated.has(span))
    region = Region.among(overlay, positions, spans)
    if region.positions.is_empty() { continue }
    kind = kind_of(overlay, region)
    if kind == :charge {
      add_charges(edit regions, region, overlay, groups, alternated)
    } else {
      add(edit regions, kind, region)
    }
  }

  regions
}

// Charges that cancel from afar, as past a replaced atom, may also be only a way of drawing.
fn cancel_charges(
  edit regions: Map<Kind, Region>,
  overlay: Overlay,
  groups: [Finding],
  alternated: [Span],
) {
  claim regions.has(:alternated) == old regions.has(:alternated)
  claim every span: Span { has_span(regions, span) == has_span(old regions, span) }

  if regions.swap_remove(:charge) is some(all) {
    add_charges(edit regions, all, overlay, groups, alternated)
  }
}

// A moved group's line says nothing of a charge that it has on one side only. If that hasn't been
// drawn away, and hasn't just gone to another group, it's a real difference, with the bonds beside
// it.
fn add_moved_charges(edit regions: Map<Kind, Region>, overlay: Overlay, groups: [Finding]) {
  claim regions.has(:alternated) == old regions.has(:alternated)
  claim every span: Span { has_span(regions, span) == has_span(old regions, span) }

  drawn_away = regions.get(:charge_redrawn)?.recharges.map(it => it.place) else []
  recharged = groups.filter(group => {
    group.kind == :moved
      and charge_gained(overlay, group.places.filter(place => place.pair() is none)) != 0
      and not group.places.any(place => drawn_away.has(place))
  })

  if recharged.is_empty() { return }
  rebonded = overlay.places_at(regions.get(:bonds)?.positions else [])
  beside = groups.filter(it => it.kind != :replaced and it.places.any(place => rebonded.has(place)))
  concerned = groups.filter(group => recharged.has(group) or beside.has(group))
  if concerned.sum(group => charge_gained(overlay, group.places)) == 0 { return }
  positions = List.filled_by(overlay.places.size, Size).filter(at => {
    place = overlay.places[at]
    not overlay.is_paired(at)
      and charge_gained(overlay, [place]) != 0
      and recharged.any(group => group.places.has(place))
  })

  add(edit regions, :charge, Region { positions, spans: [] })
  if recharged.any(group => beside.has(group)) and regions.swap_remove(:bonds) is some(bonds) {
    add(edit regions, :charge, bonds)
  }
}

// How much more charge the right molecule has at some places, matched or not.
fn charge_gained(overlay: Overlay, places: [Place]) -> Int {
  places.sum(place => {
    (place.right.map(atom => overlay.right[atom].charge) else 0)
      - (place.left.map(atom => overlay.left[atom].charge) else 0)
  })
}

// The atoms of a salt or a nitrogen group that one side draws with a bond, and the other with
// charges.
fn add_old_styles(edit regions: Map<Kind, Region>, overlay: Overlay, fifth_bonds: [Span]) {
  claim regions.has(:alternated) == old regions.has(:alternated)
  claim every span: Span {
    has_span(regions, span) == (fifth_bonds.has(span) or has_span(old regions, span))
  }

  Matching { left, right, .. } = overlay.matching
  positions = List.filled_by(overlay.places.size, Size).filter(at => {
    pair = overlay.places[at].pair() else return false
    left.atoms[pair.left].charge != right.atoms[pair.right].charge
      and overlay.charge_change(at) == 0
      and regions.get(:charge_redrawn)?.positions.has(at) != true
  })

  if not positions.is_empty() or not fifth_bonds.is_empty() {
    add(edit regions, :charge_redrawn, Region { positions, spans: fifth_bonds })
  }
}

// A region's charges are only the drawing if they can be drawn away, along with all that's only the
// drawing so far.
fn add_charges(
  edit regions: Map<Kind, Region>,
  region: Region,
  overlay: Overlay,
  groups: [Finding],
  alternated: [Span],
) {
  claim regions.has(:alternated) == old regions.has(:alternated)
  claim every span: Span {
    has_span(regions, span) == (region.spans.has(span) or has_span(old regions, span))
  }

  so_far = regions.get(:charge_redrawn) else Region { positions: [], spans: [] }
  recharges = resonance.draw_away(
    overlay,
    groups,
    so_far.positions + region.positions,
    so_far.spans + region.spans + alternated,
  ) else return add(edit regions, :charge, region)
  add(edit regions, :charge_redrawn, region)
  regions[:charge_redrawn].recharges = recharges
}

fn add(edit regions: Map<Kind, Region>, kind: Kind, region: Region) {
  claim every other: Kind {
    regions.has(other) == (other == kind or old regions.has(other))
  }

  claim every span: Span {
    has_span(regions, span) == (region.spans.has(span) or has_span(old regions, span))
  }

  edit merged = regions.get_or_insert(kind, Region { positions: [], spans: [] })
  merged.positions.extend(region.positions)
  merged.spans.extend(region.spans)
}

fn Region.finding(self, overlay: Overlay, kind: Kind) -> Finding {
  claim result.kind == kind and result.bonds.size == @spans.size
  claim every at, span in @spans { result.bonds[at] == overlay.ends_of(span) }

  Finding {
    kind,
    places: overlay.places_at(@positions.sorted()),
    bonds: @spans.map(span => overlay.ends_of(span)),
    recharges: @recharges,
  }
}

// What differs among some places, given the spans that do. An anchor's hydrogens and its own charge
// are part of the difference that its group makes.
fn Region.among(overlay: Overlay, cluster: [Size], take spans: List<Span>) -> Region {
  positions = cluster.filter(at => {
    spans.any(span => span.touches(at))
      or (not overlay.is_anchor(at)
        and (overlay.charge_change(at) != 0 or overlay.hydrogen_change(at) != 0))
  })

  Region { positions, spans }
}

fn kind_of(overlay: Overlay, region: Region) -> Kind {
  claim result != :alternated

  if region.positions.any(at => overlay.hydrogen_change(at) != 0 and not overlay.is_anchor(at)) {
    return :hydrogens
  }

  if region.positions.any(at => overlay.charge_change(at) != 0) { :charge } else { :bonds }
}
