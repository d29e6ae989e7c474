// Matches two molecules across chains that differ in length. The largest connected piece takes up
// all of the shorter chain, and what lies beyond is then bonded to it on one side only. So these
// matches begin from both ends of the chains, and leave a gap between them.
import ../chemistry/element { Element }
import ./matching { Pair }
import ./search { Options, Unit }
import ./skeleton { Node }
import ./standard { Form, Standard }

// Of all the ways to lay one chain along another, this many of the likeliest are tried.
const max_tries = 12

// What a match can grow from. `roots` has just the first pair of each branch around the gap.
data Seed { smaller_size: Int, pairs: List<Pair> = [], roots: List<Pair> = [] }

// All that lies beyond a link that's in no ring. Two branches that are alike have one `shape`, and
// have their atoms in the same order.
data Branch { root: Size, atoms: List<Size>, shape: Size }

// One of a chain's atoms, with the branches at its side in the order of their shapes.
data Stop { atom: Size, look: (Element, u8), branches: List<Branch> }

// The atoms that lead from one ring to another, and lie in none.
data Chain { first: Branch, stops: List<Stop>, last: Branch }

pub fn pieces(left: [Node], right: [Node], pins: List<Pair>) -> List<List<Pair>> {
  (our_paths, their_paths) = (paths_of(left).filter(it => it[0] < it[it.size - 1]), paths_of(right))
  their_elements = their_paths.map(path => path.map(atom => right[atom].element))
  var candidates = List<(Size, Size)>()
  for i, path in our_paths {
    ours = path.map(atom => left[atom].element)
    for j, theirs in their_elements {
      if is_lengthened(ours, theirs) or is_lengthened(theirs, ours) { candidates.push((i, j)) }
    }
  }

  if candidates.is_empty() { return [] }
  var shapes = Map<Form, Size>()
  ours = chains_along(left, our_paths, edit shapes)
  theirs = chains_along(right, their_paths, edit shapes)
  likenesses = candidates.map(((i, j)) => likeness(ours[i], theirs[j]))
  likeliest = likenesses.sorted_indexes((a, b) => a > b).map(at => candidates[at])
  seeds = likeliest.first_items(max_tries).map(((i, j)) => seed_of(ours[i], theirs[j]))

  // If the chain is all that differs, there's nothing to search for.
  whole = seeds.filter(seed => seed.pairs.size == seed.smaller_size - 1).map(seed => seed.pairs)
  if pins.is_empty() and not whole.is_empty() { return whole }
  seeds.flat_map(seed => seed.grown(left, right, pins))
}

// Searches on from what's alike, with whole rings and then for anything larger. Two ends that make
// up less than two thirds of the smaller dye would match by mere chance.
fn Seed.grown(self, left: [Node], right: [Node], pins: List<Pair>) -> List<List<Pair>> {
  start = if pins.is_empty() {
    @pairs
  } else {
    pins + @roots.filter(root => pins.all(pin => can_join(left, right, root, pin)))
  }

  var found = List<List<Pair>>(), min_atoms = 2 * @smaller_size / 3
  for unit in [Unit.ring, Unit.atom] {
    options = Options { unit, min_atoms, max_ties: 1, max_steps: 2000 }
    piece = search.around(left, right, start, options).pieces.first() else continue
    min_atoms = piece.size + 1
    found.push(piece)
  }

  found
}

fn can_join(left: [Node], right: [Node], a: Pair, b: Pair) -> Bool {
  a.left != b.left
    and a.right != b.right
    and (left[a.left].link_to(b.left) is none) == (right[a.right].link_to(b.right) is none)
}

// Whether the longer chain is the shorter one with a stretch put in. A link of another kind isn't.
fn is_lengthened(shorter: [Element], longer: [Element]) -> Bool {
  more = longer.size - shorter.size
  more > 0 and List.filled_by(shorter.size - 1, at => at + 1).any(at => {
    longer[..at] == shorter[..at] and longer[at + more..] == shorter[at..]
  })
}

// Each chain's atoms, between the ring atoms at its ends, once in each direction.
fn paths_of(nodes: [Node]) -> List<List<Size>> {
  var paths = List<List<Size>>()
  var unfinished = List.filled_by(nodes.size, Size)
    .filter(atom => nodes[atom].ring_link_count() > 0)
    .map(atom => [atom].list())
  while unfinished.pop() is some(path) {
    for link in nodes[path[path.size - 1]].links {
      if path.has(link.atom) { continue }
      if nodes[link.atom].ring_link_count() == 0 {
        unfinished.push(copy path + [link.atom])
      } else if path.size > 1 {
        paths.push(copy path + [link.atom])
      }
    }
  }

  paths
}

fn chains_along(nodes: [Node], paths: [List<Size>], edit shapes: Map<Form, Size>) -> List<Chain> {
  // Chains that fork share their branches, which are the slow part.
  var branches = Map<(Size, Size), Branch>()
  for path in paths {
    inner = path[1..path.size - 1]
    for atom in inner {
      for link in nodes[atom].links {
        if inner.has(link.atom) or branches.has((atom, link.atom)) { continue }
        branches[(atom, link.atom)] = branch_beyond(nodes, atom, link.atom, edit shapes)
      }
    }
  }

  paths.map(path => Chain {
    first: branches[(path[1], path[0])],
    stops: path[1..path.size - 1].map(atom => Stop {
      atom,
      look: (nodes[atom].element, nodes[atom].hydrogens),
      branches: nodes[atom].links
        .filter(link => not path.has(link.atom))
        .map(link => copy branches[(atom, link.atom)])
        .sorted_by(branch => branch.shape),
    }),
    last: branches[(path[path.size - 2], path[path.size - 1])],
  })
}

fn branch_beyond(nodes: [Node], from: Size, root: Size, edit shapes: Map<Form, Size>) -> Branch {
  var atoms: List<Size> = [root], done = 0
  while done < atoms.size {
    for link in nodes[atoms[done]].links {
      if link.atom != from { atoms.push_unique(link.atom) }
    }

    done += 1
  }

  // The stub comes after the branch's own atoms, and is left out again.
  alone = Standard.of(skeleton.cut_out(nodes, atoms, keeps_stubs: true))
  unused = shapes.size
  Branch {
    root,
    atoms: alone.atoms.filter_map(at => atoms.get(at)),
    shape: shapes.get_or_insert(alone.form, unused),
  }
}

fn Stop.is_like(self, other: Stop) -> Bool {
  @look == other.look and @branches.map(it => it.shape) == other.branches.map(it => it.shape)
}

fn Stop.atoms(self) -> List<Size> { [@atom].list() + @branches.flat_map(branch => branch.atoms) }

fn Stop.size(self) -> Int { 1 + @branches.sum(branch => branch.atoms.size) }

fn Chain.dye_size(self) -> Int {
  @first.atoms.size + @stops.sum(stop => stop.size()) + @last.atoms.size
}

// How many stops are alike from the front, and how many from the back. They leave at least one of
// the shorter chain's between them, and if there's a choice, that's the plainest.
fn like_runs(ours: [Stop], theirs: [Stop]) -> (Size, Size) {
  shorter = if ours.size < theirs.size { ours } else { theirs }
  most = shorter.size - 1
  var front = 0, back = 0
  while front < most and ours[front].is_like(theirs[front]) { front += 1 }
  while back < most and ours[ours.size - 1 - back].is_like(theirs[theirs.size - 1 - back]) {
    back += 1
  }

  gap = List.filled_by(shorter.size, Size)
      .filter(at => most - back <= at <= front)
      .min_by(at => (shorter[at].size(), shorter[at].look.0 != :carbon))
    else return (front, back)
  (gap, most - gap)
}

// How many atoms are alike at the ends of two chains, and along them from there.
fn likeness(ours: Chain, theirs: Chain) -> Int {
  (front, back) = like_runs(ours.stops, theirs.stops)
  ends = [(ours.first, theirs.first), (ours.last, theirs.last)]
  ends.sum(((a, b)) => if a.shape == b.shape { a.atoms.size } else { 0 })
    + ours.stops[..front].sum(stop => stop.size())
    + ours.stops[ours.stops.size - back..].sum(stop => stop.size())
}

fn seed_of(ours: Chain, theirs: Chain) -> Seed {
  (front, back) = like_runs(ours.stops, theirs.stops)
  (our_end, their_end) = (ours.stops.size - back, theirs.stops.size - back)
  var seed = Seed { smaller_size: min(ours.dye_size(), theirs.dye_size()) }
  seed.add(ours.first, theirs.first)
  seed.add(ours.last, theirs.last)
  seed.pairs.extend(
    paired(
      (ours.stops[..front] + ours.stops[our_end..]).flat_map(stop => stop.atoms()),
      (theirs.stops[..front] + theirs.stops[their_end..]).flat_map(stop => stop.atoms()),
    )
  )

  // What hangs from the one atom that has to go is still shared, as a triarylmethane's third ring.
  if min(our_end, their_end) - front == 1 {
    var spare = theirs.stops[front..their_end].flat_map(stop => stop.branches)
    for branch in ours.stops[front..our_end].flat_map(stop => stop.branches) {
      at = spare.find_where(other => other.shape == branch.shape) else continue
      seed.add(branch, spare.remove(at))
    }
  }

  seed
}

// Branches that aren't alike are left for a search to match, from their roots.
fn Seed.add(edit self, ours: Branch, theirs: Branch) {
  root = Pair { left: ours.root, right: theirs.root }
  @roots.push(root)
  @pairs.extend(if ours.shape == theirs.shape { paired(ours.atoms, theirs.atoms) } else { [root] })
}

fn paired(ours: [Size], theirs: [Size]) -> List<Pair> {
  List.filled_by(ours.size, at => Pair { left: ours[at], right: theirs[at] })
}
