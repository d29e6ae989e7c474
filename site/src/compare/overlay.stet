// Two skeletons laid over each other by a matching, which is where differences are looked for.
import ../chemistry/molecule { Molecule }
import ./matching { Ends, Matching, Pair, Place }
import ./skeleton { Node, describes }

// A bond between two places, with its order on each side, which is 0 where it's missing.
pub data Span { from: Size, to: Size, left_order: Int, right_order: Int }

pub type Overlay {
  pub readonly matching: read Matching,
  pub readonly places: [Place],
  pub readonly left: [Node],
  pub readonly right: [Node],
  pub readonly spans: List<Span>,
  // Where one side has a nitrogen's fifth bond, and the other the two charges that it stands for.
  pub readonly fifth_bonds: List<Span>,
}
  claim @places == @matching.places
  claim describes(@left, @matching.left) and describes(@right, @matching.right)
  // There's one span for each link of either molecule.
  claim are_true(@spans, @matching)
  claim cover(@spans, @matching, span => span.left_order + span.right_order > 0)

pub spec fn are_true(spans: [Span], matching: Matching) -> Bool {
  spans.all_distinct(span => (span.from, span.to)) and every span in spans {
    span.from < span.to < matching.places.size and span == span_at(matching, span.from, span.to)
  }
}

pub spec fn cover(spans: [Span], matching: Matching, is_wanted: fn(Span) -> Bool) -> Bool {
  every to in 0..matching.places.size {
    every from in 0..to {
      if is_wanted(span_at(matching, from, to)) { spans.has(span_at(matching, from, to)) }
    }
  }
}

pub fn Overlay.new(matching: Matching, left: [Node], right: [Node]) -> Overlay {
  proved require describes(left, matching.left) and describes(right, matching.right)
  claim result.matching == matching

  var spans = left_spans(matching) + right_spans(matching).filter(span => span.left_order == 0)
  prove are_true(spans, matching)
  spans.sort_by(span => span.from)
  fifth_bonds = fifth_bonds_among(spans.filter(span => span.differs()), matching)
  Overlay { matching, places: matching.places, left, right, spans, fifth_bonds }
}

// A nitrogen has only one, even if both of a nitro group's oxygens are charged on the other side.
fn fifth_bonds_among(spans: [Span], matching: Matching) -> List<Span> {
  Matching { left, right, places } = matching
  var found = List<Span>()
  for span in spans {
    (a, b) = (places[span.from].pair() else continue, places[span.to].pair() else continue)
    is_fifth = [(a, b), (b, a)].any(((nitrogen, end)) => {
      is_drawn_with_charges(left, right, nitrogen, end)
        or is_drawn_with_charges(right, left, nitrogen.swapped(), end.swapped())
    })

    if is_fifth and not found.any(it => it.touches(span.from) or it.touches(span.to)) {
      found.push(span)
    }
  }

  found
}

fn is_drawn_with_charges(ours: Molecule, theirs: Molecule, nitrogen: Pair, end: Pair) -> Bool {
  ours.is_old_nitrogen(nitrogen.left)
    and ours.could_take_charge(nitrogen.left, end.left)
    and theirs.order_between(nitrogen.right, end.right)
      == ours.order_between(nitrogen.left, end.left) - 1
    and theirs.ionic_charge(nitrogen.right) == ours.ionic_charge(nitrogen.left) + 1
    and theirs.ionic_charge(end.right) == -1
}

fn left_spans(matching: Matching) -> List<Span> {
  claim are_true(result, matching) and result.all(span => span.left_order > 0)
  claim cover(result, matching, span => span.left_order > 0)

  matching.left.skeleton_bonds().map(bond => span_at(matching, bond.from, bond.to))
}

fn right_spans(matching: Matching) -> List<Span> {
  claim are_true(result, matching) and cover(result, matching, span => span.right_order > 0)

  matching.right.skeleton_bonds().map(bond => {
    (a, b) = (matching.place_of_right(bond.from), matching.place_of_right(bond.to))
    span_at(matching, min(a, b), max(a, b))
  })
}

pub fn span_at(matching: Matching, from: Size, to: Size) -> Span {
  (a, b) = (matching.places[from], matching.places[to])
  Span {
    from,
    to,
    left_order: matching.left.link_order(a.left, b.left),
    right_order: matching.right.link_order(a.right, b.right),
  }
}

pub fn Span.is_shared(self) -> Bool { @left_order > 0 and @right_order > 0 }

pub fn Span.differs(self) -> Bool { @is_shared() and @left_order != @right_order }

pub fn Span.ends(self) -> List<Size> { [@from, @to] }

pub fn Span.touches(self, at: Size) -> Bool { @from == at or @to == at }

pub fn Overlay.ends_of(self, span: Span) -> Ends { (@places[span.from], @places[span.to]) }

pub fn Overlay.is_paired(self, at: Size) -> Bool { @places[at].pair() is not none }

// Whether a matched atom carries a group that has no match, on either side.
pub fn Overlay.is_anchor(self, at: Size) -> Bool {
  @is_paired(at) and @spans.any(span => span.touches(at) and not span.is_shared())
}

pub fn Overlay.has_fifth_bond(self, at: Size) -> Bool { @fifth_bonds.any(span => span.touches(at)) }

// It's no change to draw a salt with a bond, or a nitrogen with a fifth one, in place of charges.
pub fn Overlay.charge_change(self, at: Size) -> Int {
  pair = @places[at].pair() else return 0
  if @has_fifth_bond(at) { return 0 }
  @right[pair.right].charge - @left[pair.left].charge
}

pub fn Overlay.hydrogen_change(self, at: Size) -> Int {
  pair = @places[at].pair() else return 0
  Int(@right[pair.right].hydrogens) - Int(@left[pair.left].hydrogens)
}

// Sorts all the places into the clusters that some spans join.
pub fn Overlay.clusters(self, spans: [Span]) -> List<List<Size>> {
  claim every at in 0..@places.size {
    any cluster in result { cluster.has(at) }
  }

  labels = labels_of(spans, @places.size)
  List.filled_by(@places.size, Size).group_by(at => labels[at]).values()
}

// Gives the same label to the places that some spans join.
pub fn labels_of(spans: [Span], place_count: Size) -> List<Size> {
  claim result.size == place_count
  claim every span in spans {
    span.from < place_count and span.to < place_count and result[span.from] == result[span.to]
  }

  var labels = List.filled_by(place_count, Size)
  for at, span in spans {
    invariant labels.size == place_count and every done in spans[..at] {
      done.from < place_count and done.to < place_count and labels[done.from] == labels[done.to]
    }

    (kept, dropped) = (labels[span.from], labels[span.to])
    if kept != dropped {
      labels = labels.map(label => if label == dropped { kept } else { label })
    }
  }

  labels
}

// How many bonds lie between two sets of places. If no way joins them, it's more than any way has.
pub fn Overlay.distance(self, from: [Size], to: [Size]) -> Int {
  var reached = from.list()
  for steps in 0..@places.size {
    if to.any(at => reached.has(at)) { return steps }
    for span in @spans.filter(it => reached.has(it.from) != reached.has(it.to)) {
      reached.extend([span.from, span.to])
    }
  }

  @places.size
}

pub fn Overlay.places_at(self, positions: [Size]) -> List<Place> {
  positions.map(at => @places[at])
}
