// Two skeletons laid over each other by a matching, which is where differences are looked for.
import graph
import ./matching { Matching, Place }
import ./skeleton { Node }

// A bond between two places, with its order on each side, which is 0 where it's missing.
pub data Span { from: Size, to: Size, left_order: Int, right_order: Int }

pub data Overlay { places: List<Place>, left: [Node], right: [Node], spans: List<Span> }

pub fn Overlay.new(matching: Matching, left: [Node], right: [Node]) -> Overlay {
  var spans = Map<(Size, Size), Span>()
  for from, place in matching.places {
    for link in links_at(left, place.left) {
      spans.get_or_insert((from, link.atom), unbonded(from, link.atom)).left_order = link.order
    }

    for link in links_at(right, place.right) {
      to = matching.place_of_right(link.atom)
      spans.get_or_insert((from, to), unbonded(from, to)).right_order = link.order
    }
  }

  each_once = spans.values().filter(span => span.from < span.to)
  Overlay { places: matching.places, left, right, spans: each_once }
}

fn links_at(nodes: [Node], atom: Size?) -> [skeleton.Link] { nodes[atom else return []].links }

fn unbonded(from: Size, to: Size) -> Span { Span { from, to, left_order: 0, right_order: 0 } }

pub fn Span.is_shared(self) -> Bool { @left_order > 0 and @right_order > 0 }

pub fn Span.differs(self) -> Bool { @is_shared() and @left_order != @right_order }

pub fn Span.ends(self) -> List<Size> { [@from, @to] }

pub fn Span.touches(self, at: Size) -> Bool { @from == at or @to == at }

pub fn Overlay.is_paired(self, at: Size) -> Bool { @places[at].pair() is not none }

// Whether a matched atom carries a group that has no match, on either side.
pub fn Overlay.is_anchor(self, at: Size) -> Bool {
  @is_paired(at) and @spans.any(span => span.touches(at) and not span.is_shared())
}

pub fn Overlay.charge_change(self, at: Size) -> Int {
  pair = @places[at].pair() else return 0
  @right[pair.right].charge - @left[pair.left].charge
}

pub fn Overlay.hydrogen_change(self, at: Size) -> Int {
  pair = @places[at].pair() else return 0
  Int(@right[pair.right].hydrogens) - Int(@left[pair.left].hydrogens)
}

// Sorts all the places into the clusters that some spans join.
pub fn Overlay.clusters(self, spans: [Span]) -> List<List<Size>> {
  var joined = graph.UnionFind.new()
  for span in spans { _ = joined.union(span.from, span.to) }
  labels = joined.labels(@places.size)
  List.filled_by(@places.size, Size).group_by(at => labels[at]).values()
}

// How many bonds lie between two sets of places. If no way joins them, it's more than any way has.
pub fn Overlay.distance(self, from: [Size], to: [Size]) -> Int {
  var reached = from.list()
  for steps in 0..@places.size {
    if to.any(at => reached.has(at)) { return steps }
    for span in @spans.filter(it => reached.has(it.from) != reached.has(it.to)) {
      reached.extend([span.from, span.to])
    }
  }

  @places.size
}

pub fn Overlay.places_at(self, positions: [Size]) -> List<Place> {
  positions.map(at => @places[at])
}
