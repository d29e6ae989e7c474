// A part of the shared skeleton in which something differs.
import ./account { Description, Kind, Recharge }
import ./overlay { Overlay, Span }

// Some atoms, by their places, and the bonds among them whose order differs. If its charges have
// been drawn away, `recharges` has the atoms elsewhere that made up for them.
pub data Region {
  positions: List<Size> = [],
  spans: List<Span> = [],
  recharges: List<Recharge> = [],
}

pub fn Region.is_empty(self) -> Bool { @positions.is_empty() and @spans.is_empty() }

pub fn Region.absorb(edit self, other: Region) {
  claim every span: Span {
    @spans.has(span) == (old @spans.has(span) or other.spans.has(span))
  }

  @positions.extend(other.positions)
  @spans.extend(other.spans)
}

pub fn Region.plus(take self, other: Region) -> Region {
  @absorb(other)
  self
}

pub fn Region.described_as(self, overlay: Overlay, kind: Kind) -> Description {
  claim result.kind == kind and result.bonds.size == @spans.size
  claim every at, span in @spans { result.bonds[at] == overlay.ends_of(span) }

  Description {
    kind,
    places: overlay.places_at(@positions.sorted()),
    bonds: @spans.map(span => overlay.ends_of(span)),
    recharges: @recharges,
  }
}
