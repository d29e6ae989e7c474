// Explains the atoms that have no partner, as groups that were added, removed, replaced or moved.
import ./account { Description, Kind }
import ./overlay { Overlay }
import ./skeleton { Node, cut_out }
import ./standard { Standard }

// A spot on the shared skeleton: the matched atoms that carry groups there, and those groups' atoms
// on the left and on the right.
data Site { positions: List<Size>, anchors: List<Size>, lost: List<Size>, gained: List<Size> }

pub fn descriptions(overlay: Overlay) -> List<Description> {
  claim every description in result { description.bonds.is_empty() }

  sites = sites_of(overlay)
  var explained = List<Site>(), found = List<Description>()
  for (from, to) in possible_moves(overlay, sites) {
    if explained.has(from) or explained.has(to) { continue }
    explained.extend([from, to])
    found.push(Description {
      kind: :moved,
      places: overlay.places_at(from.positions + to.positions),
    })
  }

  found + sites.filter(site => not explained.has(site)).map(site => {
    Description { kind: kind_of(overlay, site), places: overlay.places_at(site.positions) }
  })
}

// The shortest moves come first, since a group is likelier to have moved round its own ring.
fn possible_moves(overlay: Overlay, sites: [Site]) -> List<(Site, Site)> {
  sites
    .flat_map(from => sites.filter(to => is_move(overlay, from, to)).map(to => (from, to)))
    .sorted_by(((from, to)) => overlay.distance(from.anchors, to.anchors))
}

// Everything that floats free, as a counterion does, makes one site, so that it can be replaced.
fn sites_of(overlay: Overlay) -> List<Site> {
  clusters = overlay.clusters(overlay.spans.filter(span => not span.is_shared()))
    .filter(cluster => cluster.any(at => not overlay.is_paired(at)))
  var anchored = clusters.filter(cluster => cluster.any(at => overlay.is_paired(at)))
  free = clusters.filter(cluster => not anchored.has(cluster)).flatten()
  if not free.is_empty() { anchored.push(free) }
  anchored.map(positions => Site(overlay, positions))
}

fn Site.new(overlay: Overlay, positions: List<Size>) -> Site {
  unpaired = overlay.places_at(positions).filter(place => place.pair() is none)
  Site {
    positions,
    anchors: positions.filter(at => overlay.is_paired(at)),
    lost: unpaired.filter_map(place => place.left),
    gained: unpaired.filter_map(place => place.right),
  }
}

fn kind_of(overlay: Overlay, site: Site) -> Kind {
  if site.lost.is_empty() or site.gained.is_empty() {
    // Where the end of a branch grows, as from NH₂ to NO₂, a chemist sees a replacement.
    if site.anchors is [anchor] and is_tip(overlay, anchor) { return :replaced }
    return if site.lost.is_empty() { :added } else { :removed }
  }

  if is_reattached(overlay, site) { :reattached } else { :replaced }
}

fn is_tip(overlay: Overlay, at: Size) -> Bool {
  overlay.spans.count(span => span.is_shared() and span.touches(at)) == 1
}

// Whether the very group that one site loses is what another gains, held on in the same way.
// Charges and bond orders have no say, since one compound can be drawn with them in many places.
fn is_move(overlay: Overlay, from: Site, to: Site) -> Bool {
  if not from.gained.is_empty() or not to.lost.is_empty() { return false }
  if from.lost.size != to.gained.size { return false }
  are_alike(
    cut_out(overlay.left, from.lost, keeps_stubs: true),
    cut_out(overlay.right, to.gained, keeps_stubs: true),
  )
}

// Whether a group with a ring hangs from the same atom by another of its own, as when 1-naphthyl
// becomes 2-naphthyl.
fn is_reattached(overlay: Overlay, site: Site) -> Bool {
  before = cut_out(overlay.left, site.lost, keeps_stubs: false)
  after = cut_out(overlay.right, site.gained, keeps_stubs: false)
  site.anchors.size == 1
    and before.any(node => node.ring_link_count() > 0)
    and before.sum(node => Int(node.hydrogens)) == after.sum(node => Int(node.hydrogens))
    and are_alike(without_hydrogens(before), without_hydrogens(after))
    and overlay.matching.left.pieces_among(site.lost).size == 1
}

fn without_hydrogens(nodes: [Node]) -> List<Node> {
  nodes.map(node => Node { ..node, hydrogens: 0 })
}

// This asks no search, since one that ran out of steps would go by the order of the atoms.
fn are_alike(left: [Node], right: [Node]) -> Bool {
  left.size == right.size and Standard.of(left).form == Standard.of(right).form
}
