// Explains what differs within the shared skeleton: bond orders, charges and hydrogens. Where every
// atom keeps its hydrogens, and the charges can be drawn as the other side has them, only the
// drawing differs.
import ./account { Finding, Kind, is_named }
import ./matching { Matching }
import ./overlay { Overlay, Span }
import ./resonance

// Matched atoms that are joined by bonds whose order differs, or one atom by itself.
data Region { positions: List<Size>, spans: List<Span> }

// `alternated` has the differing spans that agree once the drawings are alternated.
pub fn findings(overlay: Overlay, alternated: [Span]) -> List<Finding> {
  proved require every span in alternated { overlay.spans.has(span) and span.differs() }
  claim name_each_difference(result, overlay, alternated)

  fifth_bonds = overlay.spans.filter(
    span => span.differs() and overlay.fifth_bonds.has(span) and not alternated.has(span)
  )
  var regions = regions_by_kind(overlay, alternated, fifth_bonds)
  cancel_charges(edit regions, overlay, alternated)
  add_old_styles(edit regions, overlay, fifth_bonds)
  if not alternated.is_empty() {
    ends = Set.of(alternated.flat_map(span => span.ends()))
    regions[:alternated] = Region { positions: ends.keys(), spans: alternated }
  }

  prove every kind, region in regions {
    every span in region.spans { belongs_under(kind, span, overlay, alternated) }
  }

  prove every span in overlay.spans { has_span(regions, span) or not span.differs() }
  var found = List<Finding>()
  for kind, region in regions {
    invariant every finding in found { names_only_differences(finding, overlay, alternated) }
    invariant every other, done in regions {
      _rest.has(other)
        or every span in done.spans { is_named(found, overlay.ends_of(span), other == :alternated) }
    }

    found.push(region.finding(overlay, kind))
  }

  found
}

// Whether the findings name just the spans that differ, and call just some of them alternated.
pub spec fn name_each_difference(
  findings: [Finding],
  overlay: Overlay,
  alternated: [Span],
) -> Bool {
  every finding in findings { names_only_differences(finding, overlay, alternated) }
    and every span in overlay.spans {
      if span.differs() {
        is_named(findings, overlay.ends_of(span), alternated.has(span))
      }
    }
}

spec fn names_only_differences(finding: Finding, overlay: Overlay, alternated: [Span]) -> Bool {
  every ends in finding.bonds {
    any span in overlay.spans {
      overlay.ends_of(span) == ends and belongs_under(finding.kind, span, overlay, alternated)
    }
  }
}

spec fn belongs_under(kind: Kind, span: Span, overlay: Overlay, alternated: [Span]) -> Bool {
  overlay.spans.has(span) and span.differs() and alternated.has(span) == (kind == :alternated)
}

spec fn has_span(regions: Map<Kind, Region>, span: Span) -> Bool {
  any _, region in regions { region.spans.has(span) }
}

// Gathers all that still differs once the alternated bonds agree. A nitrogen's fifth bond is kept
// out, so that it's never taken for part of a real change beside it.
fn regions_by_kind(overlay: Overlay, alternated: [Span], fifth_bonds: [Span]) -> Map<Kind, Region> {
  claim not result.has(:alternated)
  claim every span: Span {
    has_span(result, span)
      == (overlay.spans.has(span)
        and span.differs()
        and not alternated.has(span)
        and not fifth_bonds.has(span))
  }

  changed = overlay.spans.filter(span => span.differs() and not fifth_bonds.has(span))
  clusters = overlay.clusters(changed)
  var regions = Map<Kind, Region>()
  for at, positions in clusters {
    invariant not regions.has(:alternated)
    invariant every span: Span {
      has_span(regions, span)
        == (changed.has(span)
          and not alternated.has(span)
          and any done in clusters[..at] { done.has(span.from) })
    }

    region = Region { positions, spans: changed.filter(span => positions.has(span.from)) }
    kind = kind_of(overlay, region) else continue
    rest = region.without(overlay, alternated)
    if rest.positions.is_empty() { continue }
    is_redrawn = kind == :charge and is_only_drawn(rest, regions, overlay, alternated)
    add(edit regions, if is_redrawn { :charge_redrawn } else { kind }, rest)
  }

  regions
}

// Charges that cancel from afar, as past a replaced atom, may also be only a way of drawing.
fn cancel_charges(edit regions: Map<Kind, Region>, overlay: Overlay, alternated: [Span]) {
  claim regions.has(:alternated) == old regions.has(:alternated)
  claim every span: Span { has_span(regions, span) == has_span(old regions, span) }

  cancels = regions.get(:charge) is some(it) and is_only_drawn(it, regions, overlay, alternated)
  if cancels and regions.swap_remove(:charge) is some(balanced) {
    add(edit regions, :charge_redrawn, balanced)
  }
}

// The atoms of a salt or a nitrogen group that one side draws with a bond, and the other with
// charges.
fn add_old_styles(edit regions: Map<Kind, Region>, overlay: Overlay, fifth_bonds: [Span]) {
  claim regions.has(:alternated) == old regions.has(:alternated)
  claim every span: Span {
    has_span(regions, span) == (fifth_bonds.has(span) or has_span(old regions, span))
  }

  Matching { left, right, .. } = overlay.matching
  positions = List.filled_by(overlay.places.size, Size).filter(at => {
    pair = overlay.places[at].pair() else return false
    left.atoms[pair.left].charge != right.atoms[pair.right].charge
      and overlay.charge_change(at) == 0
      and regions.get(:charge_redrawn)?.positions.has(at) != true
  })

  if not positions.is_empty() or not fifth_bonds.is_empty() {
    add(edit regions, :charge_redrawn, Region { positions, spans: fifth_bonds })
  }
}

// Whether a region's charges can be drawn away, along with all that's only the drawing so far.
fn is_only_drawn(
  region: Region,
  regions: Map<Kind, Region>,
  overlay: Overlay,
  alternated: [Span],
) -> Bool {
  so_far = regions.get(:charge_redrawn) else Region { positions: [], spans: [] }
  region.charge_change(overlay) == 0
    and resonance.can_be_drawn_away(
      overlay,
      so_far.positions + region.positions,
      so_far.spans + region.spans + alternated,
    )
}

fn add(edit regions: Map<Kind, Region>, kind: Kind, region: Region) {
  claim every other: Kind {
    regions.has(other) == (other == kind or old regions.has(other))
  }

  claim every span: Span {
    has_span(regions, span) == (region.spans.has(span) or has_span(old regions, span))
  }

  edit merged = regions.get_or_insert(kind, Region { positions: [], spans: [] })
  merged.positions.extend(region.positions)
  merged.spans.extend(region.spans)
}

fn Region.finding(self, overlay: Overlay, kind: Kind) -> Finding {
  claim result.kind == kind and result.bonds.size == @spans.size
  claim every at, span in @spans { result.bonds[at] == overlay.ends_of(span) }

  Finding {
    kind,
    places: overlay.places_at(@positions.sorted()),
    bonds: @spans.map(span => overlay.ends_of(span)),
  }
}

// An anchor's hydrogens and its own charge are part of the difference that its group makes.
fn kind_of(overlay: Overlay, region: Region) -> Kind? {
  claim result != :alternated and (result is not none or region.spans.is_empty())

  if region.positions.any(at => has_own_hydrogen_change(overlay, at)) { return :hydrogens }
  is_charged = region.positions.any(at => overlay.charge_change(at) != 0)
  if region.spans.is_empty() and (not is_charged or overlay.is_anchor(region.positions[0])) {
    return none
  }

  if is_charged { :charge } else { :bonds }
}

fn has_own_hydrogen_change(overlay: Overlay, at: Size) -> Bool {
  overlay.hydrogen_change(at) != 0 and not overlay.is_anchor(at)
}

// What still differs once some of the bonds agree.
fn Region.without(self, overlay: Overlay, agreed: [Span]) -> Region {
  spans = @spans.filter(span => not agreed.has(span))
  positions = @positions.filter(at => {
    spans.any(span => span.touches(at))
      or overlay.charge_change(at) != 0
      or has_own_hydrogen_change(overlay, at)
  })

  Region { positions, spans }
}

fn Region.charge_change(self, overlay: Overlay) -> Int {
  @positions.sum(at => overlay.charge_change(at))
}
