// Explains what differs within the shared skeleton: bond orders, charges and hydrogens. Where every
// atom keeps its hydrogens, and the charges can be drawn as the other side has them, only the
// drawing differs.
import ./account { Description, Kind, is_named }
import ./charges { Charges, MovedCharges, in_old_styles }
import ./overlay { Overlay, Span }
import ./region { Region }

// `alternated` has the differing spans that agree once the drawings are alternated.
pub fn descriptions(
  overlay: Overlay,
  groups: [Description],
  alternated: [Span],
) -> List<Description> {
  proved require every span in alternated { overlay.spans.has(span) and span.differs() }
  claim name_each_difference(result, overlay, alternated)

  fifth_bonds = overlay.spans.filter(
    span => span.differs() and overlay.fifth_bonds.has(span) and not alternated.has(span)
  )
  regions = Regions.of(overlay, alternated, fifth_bonds)

  // The matched atoms' charges are settled first. Only then is it known which of a moved group's
  // have merely wandered, and which atoms of an old style still need naming.
  Charges { real, redrawn } = Charges.among(regions.charges, overlay, groups, alternated)
  moved = MovedCharges.of(overlay, groups, redrawn, regions.bonds)
  old_styles = in_old_styles(overlay, fifth_bonds, redrawn)

  (bonds_by_charge, other_bonds) = if moved.explain_the_bonds {
    (regions.bonds, Region {})
  } else {
    (Region {}, regions.bonds)
  }

  ends = Set.of(alternated.flat_map(span => span.ends()))
  descriptions_of(overlay, alternated, [
    (:hydrogens, regions.hydrogens),
    (:charge, real.plus(moved.atoms).plus(bonds_by_charge)),
    (:bonds, other_bonds),
    (:alternated, Region { positions: ends.keys(), spans: alternated }),
    (:charge_redrawn, redrawn.plus(old_styles)),
  ])
}

// One description for each kind whose region has anything in it.
fn descriptions_of(
  overlay: Overlay,
  alternated: [Span],
  kinds: [(Kind, Region)],
) -> List<Description> {
  proved require every (kind, region) in kinds {
    every span in region.spans { belongs_under(kind, span, overlay, alternated) }
  }

  proved require every span in overlay.spans {
    not span.differs() or any (_, region) in kinds { region.spans.has(span) }
  }

  claim name_each_difference(result, overlay, alternated)

  var found = List<Description>()
  for at, (kind, region) in kinds {
    invariant every description in found {
      names_only_differences(description, overlay, alternated)
    }

    invariant every (other, done) in kinds[..at] {
      every span in done.spans { is_named(found, overlay.ends_of(span), other == :alternated) }
    }

    if not region.is_empty() { found.push(region.described_as(overlay, kind)) }
  }

  found
}

// Whether the descriptions name just the spans that differ, and call just some of them alternated.
pub spec fn name_each_difference(
  descriptions: [Description],
  overlay: Overlay,
  alternated: [Span],
) -> Bool {
  every description in descriptions { names_only_differences(description, overlay, alternated) }
    and every span in overlay.spans {
      if span.differs() {
        is_named(descriptions, overlay.ends_of(span), alternated.has(span))
      }
    }
}

spec fn names_only_differences(
  description: Description,
  overlay: Overlay,
  alternated: [Span],
) -> Bool {
  every ends in description.bonds {
    any span in overlay.spans {
      overlay.ends_of(span) == ends and belongs_under(description.kind, span, overlay, alternated)
    }
  }
}

spec fn belongs_under(kind: Kind, span: Span, overlay: Overlay, alternated: [Span]) -> Bool {
  overlay.spans.has(span) and span.differs() and alternated.has(span) == (kind == :alternated)
}

// What differs in the shared skeleton, by the most that each cluster of differing bonds has: a
// change in hydrogens, else one in charge, else only its bonds.
data Regions {
  hydrogens: Region = Region {},
  charges: List<Region> = [],
  bonds: Region = Region {},
}

spec fn Regions.has(self, span: Span) -> Bool {
  @hydrogens.spans.has(span)
    or @bonds.spans.has(span)
    or any region in @charges { region.spans.has(span) }
}

// Gathers all that still differs once the alternated bonds agree. A nitrogen's fifth bond is kept
// out, so that it's never taken for part of a real change beside it.
fn Regions.of(overlay: Overlay, alternated: [Span], fifth_bonds: [Span]) -> Regions {
  claim every span: Span {
    result.has(span)
      == (overlay.spans.has(span)
        and span.differs()
        and not alternated.has(span)
        and not fifth_bonds.has(span))
  }

  changed = overlay.spans.filter(span => span.differs() and not fifth_bonds.has(span))
  clusters = overlay.clusters(changed)
  var regions = Regions {}
  for at, positions in clusters {
    invariant every span: Span {
      regions.has(span)
        == (changed.has(span)
          and not alternated.has(span)
          and any done in clusters[..at] { done.has(span.from) })
    }

    spans = changed.filter(span => positions.has(span.from) and not alternated.has(span))
    regions.add(overlay, region_among(overlay, positions, spans))
  }

  regions
}

fn Regions.add(edit self, overlay: Overlay, take region: Region) {
  claim every span: Span {
    @has(span) == ((old region).spans.has(span) or (old self).has(span))
  }

  if region.positions.any(at => overlay.hydrogen_change(at) != 0 and not overlay.is_anchor(at)) {
    @hydrogens.absorb(region)
  } else if region.positions.any(at => overlay.charge_change(at) != 0) {
    @charges.push(region)
  } else {
    @bonds.absorb(region)
  }
}

// What differs among some places, given the spans that do. An anchor's hydrogens and its own charge
// are part of the difference that its group makes.
fn region_among(overlay: Overlay, cluster: [Size], take spans: List<Span>) -> Region {
  positions = cluster.filter(at => {
    spans.any(span => span.touches(at))
      or (not overlay.is_anchor(at)
        and (overlay.charge_change(at) != 0 or overlay.hydrogen_change(at) != 0))
  })

  Region { positions, spans }
}
