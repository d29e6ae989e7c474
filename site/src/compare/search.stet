// Searches for the largest connected piece that two skeletons share, by branch and bound. A piece
// grows one neighbor at a time, and a branch is dropped once the atoms that it can still reach
// couldn't make it as good as the best so far.
import ../chemistry/element { Element }
import ./matching { Pair }
import ./skeleton { Link, Node }

// A symmetrical dye can match in hundreds of ways, and only this many are kept.
pub const max_ties = 24

// What has to be matched whole or not at all. Rings that are fused count as one.
pub type Unit = atom | ring | molecule

pub data Options {
  unit: Unit,
  min_atoms: Int = 1,
  max_ties: Int = max_ties,
  max_steps: Int = 25_000,             // This takes about a tenth of a second in a browser.
  partners: List<List<Size>>? = none,  // If given, the only ones that each left atom may have.
}

// Each piece has the pairs that the search was given, followed by those that it found.
pub data Found { pieces: List<List<Pair>>, is_exhaustive: Bool }

// The best pieces that grow out of the pinned pairs, or from anywhere if there are none. Asking for
// nearly every atom rules out most branches at once, so close relatives are found by asking for
// much, and then for less.
pub fn around(left: [Node], right: [Node], pins: [Pair], options: Options) -> Found {
  most = Element.all.sum(element => {
    min(left.count(node => node.element == element), right.count(node => node.element == element))
  })

  for shortfall in [0, 2, 6] {
    if most - shortfall <= options.min_atoms { break }
    found = attempt(left, right, pins, Options { ..options, min_atoms: most - shortfall })
    if not found.pieces.is_empty() { return found }
  }

  attempt(left, right, pins, options)
}

fn attempt(left: [Node], right: [Node], pins: [Pair], options: Options) -> Found {
  if pins.is_empty() { return beside(left, right, [], options) }
  var search = Search(left, right, pins, options)
  search.grow(Score { atoms: pins.size }, 0)
  search.found()
}

// The best pieces among the atoms that the settled pairs leave free.
pub fn beside(left: [Node], right: [Node], settled: [Pair], options: Options) -> Found {
  var search = Search(left, right, settled, options)

  // Atoms with many links come first, since ruling them out soon breaks the skeleton up.
  for atom in List.filled_by(left.size, Size).sorted_by(atom => -left[atom].links.size) {
    if search.fates[atom] is not :open { continue }
    search.try_pairs(atom, List.filled_by(right.size, Size), Score {}, settled.size)
    search.fates[atom] = :left_out
  }

  search.found()
}

// More atoms are better. Among as many, it's better for fewer to differ in their hydrogens, and
// after that in how their bonds and charges are drawn.
data Score { atoms: Int = 0, unlike_hydrogens: Int = 0, unlike_drawing: Int = 0 }

fn Score.chemistry(self) -> (Int, Int) { (@atoms, -@unlike_hydrogens) }

data Piece { pairs: List<Pair>, score: Score }

type Fate = open | left_out | paired(Size)

type Search {
  left: [Node],
  right: [Node],
  options: Options,
  fates: List<Fate>,
  is_taken: List<Bool>,
  pairs: List<Pair> = [],
  best: List<Piece> = [],
  steps: Int = 0,
}

fn Search.new(left: [Node], right: [Node], given: [Pair], options: Options) -> Search {
  var search = Search {
    left,
    right,
    options,
    fates: List.filled(left.size, Fate.open),
    is_taken: List.filled(right.size, false),
  }

  for atom, partners in options.partners else [] {
    if partners.is_empty() { search.fates[atom] = :left_out }
  }

  for pair in given { search.push(pair) }
  search
}

fn Search.found(self) -> Found {
  Found { pieces: @best.map(piece => piece.pairs), is_exhaustive: @steps <= @options.max_steps }
}

fn Search.push(edit self, pair: Pair) {
  @pairs.push(pair)
  @fates[pair.left] = :paired(pair.right)
  @is_taken[pair.right] = true
}

fn Search.pop(edit self) {
  pair = @pairs.pop() else panic("a pair was pushed")
  @fates[pair.left] = :open
  @is_taken[pair.right] = false
}

// Tries every way to finish the piece. The pairs before `from` have no neighbors left to decide.
fn Search.grow(edit self, score: Score, from: Size) {
  @steps += 1
  if @steps > @options.max_steps { return }
  if not @is_worth_keeping(Score { ..score, atoms: score.atoms + @room_to_grow(from) }) { return }
  (at, link) = @next_link(from) else return @keep(score)
  partners = @right[@pairs[at].right].links.map(it => it.atom)
  @try_pairs(link.atom, partners, score, at)
  if @must_follow(link) or @has_perfect_partner(link.atom, partners) { return }
  @fates[link.atom] = :left_out
  @grow(score, at)
  @fates[link.atom] = :open
}

fn Search.next_link(self, from: Size) -> (Size, Link)? {
  for at in from..@pairs.size {
    for link in @left[@pairs[at].left].links {
      if @fates[link.atom] is :open { return (at, link) }
    }
  }

  none
}

fn Search.must_follow(self, link: Link) -> Bool {
  @options.unit == :molecule or (@options.unit == :ring and link.is_in_ring)
}

// Nothing is gained by leaving out the end of a branch when just such an end is free to match it.
fn Search.has_perfect_partner(self, atom: Size, partners: [Size]) -> Bool {
  partners.any(partner => are_like_ends(@left[atom], @right[partner]) and @can_pair(atom, partner))
}

fn are_like_ends(a: Node, b: Node) -> Bool {
  a.links.size == 1 and b.links.size == 1 and a.hydrogens == b.hydrogens
}

fn Search.try_pairs(edit self, atom: Size, partners: [Size], score: Score, from: Size) {
  choices = partners
    .filter(partner => @can_pair(atom, partner))
    .map(partner => (partner, @score_with(score, atom, partner)))
    .sorted_by(((_, it)) => (it.unlike_hydrogens, it.unlike_drawing))
  for at, (partner, new_score) in choices {
    if choices[..at].any(((tried, _)) => are_twins(@right[tried], @right[partner])) { continue }
    @push(Pair { left: atom, right: partner })
    @grow(new_score, from)
    @pop()
  }
}

// Trying one of a sulfonate's three oxygens is as good as trying them all.
fn are_twins(a: Node, b: Node) -> Bool {
  are_like_ends(a, b) and a.links[0].atom == b.links[0].atom
}

fn Search.can_pair(self, atom: Size, partner: Size) -> Bool {
  ours = @left[atom]
  theirs = @right[partner]
  if @is_taken[partner] or ours.element != theirs.element { return false }
  if @options.partners is some(allowed) and not allowed[atom].has(partner) { return false }
  if @options.unit != :atom and ours.ring_link_count() != theirs.ring_link_count() { return false }
  if @options.unit == :molecule and ours.links.size != theirs.links.size { return false }
  paired_neighbors = ours.links.count(link => @fates[link.atom] is :paired(_))
  paired_neighbors == theirs.links.count(link => @is_taken[link.atom])
    and ours.links.all(link => @allows(link, theirs))
}

// Whether one of an atom's links lets it be paired with a node.
fn Search.allows(self, link: Link, partner: Node) -> Bool {
  match @fates[link.atom] {
    :open => true
    :left_out => not @must_follow(link)
    :paired(neighbor) => {
      counterpart = partner.link_to(neighbor) else return false
      @options.unit == :atom or counterpart.is_in_ring == link.is_in_ring
    }
  }
}

fn Search.score_with(self, score: Score, atom: Size, partner: Size) -> Score {
  ours = @left[atom]
  theirs = @right[partner]
  unlike_bonds = ours.links.count(link => {
    @fates[link.atom] is :paired(neighbor) and theirs.link_to(neighbor)?.order != link.order
  })

  Score {
    atoms: score.atoms + 1,
    unlike_hydrogens: score.unlike_hydrogens + Int(ours.hydrogens != theirs.hydrogens),
    unlike_drawing: score.unlike_drawing + unlike_bonds + Int(ours.charge != theirs.charge),
  }
}

// The most atoms that the piece could still gain: of each element, as many as both sides can reach.
fn Search.room_to_grow(self, from: Size) -> Int {
  growing = @pairs[from..].filter(pair => {
    @left[pair.left].links.any(link => @fates[link.atom] is :open)
  })

  ours = reachable(@left, growing.map(pair => pair.left), @fates.map(fate => fate is not :open))
  theirs = reachable(@right, growing.map(pair => pair.right), @is_taken)
  var room = 0
  for element, count in ours { room += min(count, theirs[element]) }
  room
}

// Counts, by element, the atoms that can be reached from the starts without passing a closed one.
fn reachable(nodes: [Node], take starts: List<Size>, take is_closed: List<Bool>) -> List<Int> {
  var counts = List.filled(Element.all.size, 0)
  while starts.pop() is some(atom) {
    for link in nodes[atom].links {
      if is_closed[link.atom] { continue }
      is_closed[link.atom] = true
      counts[Int(nodes[link.atom].element)] += 1
      starts.push(link.atom)
    }
  }

  counts
}

fn Search.is_worth_keeping(self, score: Score) -> Bool {
  worst = @best.last() else return score.atoms >= @options.min_atoms
  if score.chemistry() != worst.score.chemistry() {
    return score.chemistry() > worst.score.chemistry()
  }

  @best.size < @options.max_ties or score.unlike_drawing < worst.score.unlike_drawing
}

fn Search.keep(edit self, score: Score) {
  @best.retain(piece => piece.score.chemistry() == score.chemistry())
  @best.push(Piece { pairs: @pairs, score })
  @best.sort_by(piece => piece.score.unlike_drawing)
  @best.truncate(@options.max_ties)
}
