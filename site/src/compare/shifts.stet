// Explains what differs within the shared skeleton: bond orders, charges and hydrogens. Where every
// atom keeps its hydrogens and the charge adds up to the same, only the drawing differs.
import ./account { Finding, Kind }
import ./alternation
import ./overlay { Overlay, Span }

// Matched atoms that are joined by bonds whose order differs, or one atom by itself.
data Region { positions: List<Size>, spans: List<Span> }

pub fn findings(overlay: Overlay) -> List<Finding> {
  changed = overlay.spans.filter(span => span.differs())
  alternated = alternation.reconciled(overlay)
  var regions = Map<Kind, Region>()
  for positions in overlay.clusters(changed) {
    region = Region { positions, spans: changed.filter(span => positions.has(span.from)) }
    kind = kind_of(overlay, region) else continue
    rest = region.without(overlay, alternated)
    if rest.positions.is_empty() { continue }
    regions.get_or_insert(kind, Region { positions: [], spans: [] }).absorb(rest)
  }

  if not alternated.is_empty() {
    ends = Set.of(alternated.flat_map(span => span.ends()))
    regions[:alternated] = Region { positions: ends.keys(), spans: alternated }
  }

  // Charges that cancel from afar, like those of a salt, are also only a way of drawing.
  if regions.get(:charge) is some(charged) and charged.charge_change(overlay) == 0 {
    balanced = copy charged
    regions.retain((kind, _) => kind != :charge)
    regions.get_or_insert(:charge_redrawn, Region { positions: [], spans: [] }).absorb(balanced)
  }

  regions.map((kind, region) => Finding {
    kind,
    places: overlay.places_at(region.positions.sorted()),
    bonds: region.spans.map(span => overlay.ends_of(span)),
  })
}

// An anchor's hydrogens and its own charge are part of the difference that its group makes.
fn kind_of(overlay: Overlay, region: Region) -> Kind? {
  if region.positions.any(at => has_own_hydrogen_change(overlay, at)) { return :hydrogens }
  is_charged = region.positions.any(at => overlay.charge_change(at) != 0)
  if region.spans.is_empty() and (not is_charged or overlay.is_anchor(region.positions[0])) {
    return none
  }

  if is_charged {
    return if region.charge_change(overlay) == 0 { :charge_redrawn } else { :charge }
  }

  :bonds
}

fn has_own_hydrogen_change(overlay: Overlay, at: Size) -> Bool {
  overlay.hydrogen_change(at) != 0 and not overlay.is_anchor(at)
}

// What still differs once some of the bonds agree.
fn Region.without(self, overlay: Overlay, agreed: [Span]) -> Region {
  spans = @spans.filter(span => not agreed.has(span))
  positions = @positions.filter(at => {
    spans.any(span => span.touches(at))
      or overlay.charge_change(at) != 0
      or has_own_hydrogen_change(overlay, at)
  })

  Region { positions, spans }
}

fn Region.absorb(edit self, other: Region) {
  @positions.extend(other.positions)
  @spans.extend(other.spans)
}

fn Region.charge_change(self, overlay: Overlay) -> Int {
  @positions.sum(at => overlay.charge_change(at))
}
