// Puts a skeleton into a standard form, which is the same in whatever order its atoms and bonds
// were drawn, and however its rings are alternated. A search that runs out of steps on such a form
// always stops at the same point.
import ./likeness { without_resonance }
import ./skeleton { Link, Node }

pub data Standard {
  nodes: List<Node>,  // They have no charges, and only single links.
  atoms: List<Size>,  // Which drawn atom each node is.
  form: Form,         // It's the same for two skeletons just when one is the other, reordered.
}

// The skeleton alone settles the order, so it doesn't matter where a charge is drawn. But of the
// orders that symmetry makes alike, the one that's taken has the charges in a standard place too.
pub fn Standard.of(drawn: [Node]) -> Standard {
  by_charge = order_of(drawn)
  nodes = without_resonance(reordered(drawn, by_charge))
  order = order_of(nodes)
  atoms = order.map(at => by_charge[at])
  Standard { nodes: reordered(nodes, order), atoms, form: form_of(nodes, order) }
}

// Each atom in turn, with the numbers of those that it's linked to. Forms can be sorted.
pub type Form = List<(Look, List<Size>)>

type Look = (Int, Int, Int, Int)

fn look_of(node: Node) -> Look {
  (Int(node.element), Int(node.hydrogens), node.ring_link_count(), node.charge)
}

fn form_of(nodes: [Node], order: [Size]) -> Form {
  reordered(nodes, order).map(node => (look_of(node), node.links.map(link => link.atom)))
}

// A standard form of one whole piece. No search starts from it, so its middle needn't come first.
pub fn form_of_piece(nodes: [Node], piece: [Size]) -> Form {
  alone = reordered(nodes, piece)
  form_of(alone, least_order(alone, quick_ranks(alone)))
}

// No two forms have one text.
pub fn text_of(form: Form) -> Text {
  form
    .map(((look, links)) => {
      "{look.0},{look.1},{look.2},{look.3}:{links.map(atom => "{atom}").join(",")}"
    })
    .join(" ")
}

// An order that's standard for all but some cages, and is found without trying any ties.
pub fn quick_order(nodes: [Node]) -> List<Size> { some_order(nodes, quick_ranks(nodes)) }

// Like ends on one atom, such as a sulfonate's oxygens, are as good in any order. Numbering them
// at once leaves few ties to try.
fn quick_ranks(nodes: [Node]) -> Ranks {
  refined(nodes, ranks_by(List.filled_by(nodes.size, atom => {
    node = nodes[atom]
    like_ends = if node.links is [stem] {
      nodes[stem.atom].links.count(link => link.atom < atom and nodes[link.atom] == node)
    } else {
      0
    }

    (look_of(node), like_ends)
  })))
}

// A number for each drawn atom. Atoms that the skeleton's symmetry swaps have the same one.
pub fn kinds_of(drawn: [Node]) -> List<Size> {
  refined(drawn, ranks_by(without_resonance(drawn).map(look_of)))
}

// Whole pieces of a skeleton, with their atoms numbered in the order given.
fn reordered(nodes: [Node], order: [Size]) -> List<Node> {
  var numbers = List.filled(nodes.size, Size(0))
  for number, atom in order { numbers[atom] = number }
  order.map(atom => {
    links = nodes[atom].links.map(link => Link { ..link, atom: numbers[link.atom] })
    Node { ..nodes[atom], links: links.sorted_by(link => link.atom) }
  })
}

// The largest piece comes first.
fn order_of(nodes: [Node]) -> List<Size> {
  pieces_of(nodes)
    .map(atoms => order_of_piece(reordered(nodes, atoms)).map(at => atoms[at]))
    .sorted_by(piece => (-piece.size, form_of(nodes, piece)))
    .flatten()
}

pub fn pieces_of(nodes: [Node]) -> List<List<Size>> {
  var pieces = List<List<Size>>()
  for first in 0..nodes.size {
    if not pieces.any(piece => piece.has(first)) {
      pieces.push(shells_around(nodes, first).flatten())
    }
  }

  pieces
}

// The atoms nearest the middle come first. A search begins with them, and two dyes that have much
// in common are likeliest to share their middles.
fn order_of_piece(nodes: [Node]) -> List<Size> {
  keys = List.filled_by(nodes.size, atom => (remoteness(nodes, atom), look_of(nodes[atom])))
  least_order(nodes, refined(nodes, ranks_by(keys)))
}

// An atom, its neighbors, theirs, and so on.
fn shells_around(nodes: [Node], start: Size) -> List<List<Size>> {
  var shells = List<List<Size>>(), shell: List<Size> = [start]
  var is_reached = List.filled_by(nodes.size, atom => atom == start)
  while not shell.is_empty() {
    var next = List<Size>()
    for atom in shell {
      for link in nodes[atom].links {
        if not replace(edit is_reached[link.atom], true) { next.push(link.atom) }
      }
    }

    shells.push(replace(edit shell, next))
  }

  shells
}

// The sum of an atom's distances from the others.
fn remoteness(nodes: [Node], atom: Size) -> Int {
  var total = 0
  for distance, shell in shells_around(nodes, atom) { total += distance * shell.size }
  total
}

// For each atom, how many come before it. Atoms that can't be told apart yet have the same rank.
type Ranks = List<Size>

fn ranks_by<K: Ordered + Copy>(keys: [K]) -> Ranks {
  order = keys.sorted_indexes((a, b) => a < b)
  var ranks = List.filled(keys.size, Size(0))
  for at, atom in order {
    is_tied = at > 0 and not (keys[order[at - 1]] < keys[atom])
    ranks[atom] = if is_tied { ranks[order[at - 1]] } else { at }
  }

  ranks
}

// Tells atoms apart by their neighbors' ranks, for as long as that helps.
fn refined(nodes: [Node], take ranks: Ranks) -> Ranks {
  loop {
    finer = ranks_by(List.filled_by(nodes.size, atom => {
      (ranks[atom], nodes[atom].links.map(link => ranks[link.atom]).sorted())
    }))

    if finer == ranks { return ranks }
    ranks = finer
  }
}

// The first atoms that share a rank, if any do.
fn first_tie(ranks: Ranks) -> List<Size>? {
  sorted = ranks.sorted()
  gap = try List.filled_by(ranks.size, Size).find_where(at => sorted[at] != at)
  List.filled_by(ranks.size, Size).filter(atom => ranks[atom] == sorted[gap])
}

// Puts an atom ahead of those that it's tied with.
fn with_first(nodes: [Node], ranks: Ranks, first: Size) -> Ranks {
  refined(nodes, ranks_by(List.filled_by(ranks.size, atom => (ranks[atom], atom != first))))
}

// Breaks each tie in favor of whichever atom was drawn first.
fn some_order(nodes: [Node], take ranks: Ranks) -> List<Size> {
  while first_tie(ranks) is some(tied) { ranks = with_first(nodes, ranks, tied[0]) }
  List.filled_by(ranks.size, Size).sorted_by(atom => ranks[atom])
}

// Of all the ways to break the ties, the one with the least form. If two choices can lead to one
// form, symmetry makes them alike, and only one is followed. That's so of all but some cages.
fn least_order(nodes: [Node], ranks: Ranks) -> List<Size> {
  tied = first_tie(ranks) else return some_order(nodes, ranks)
  var forms = List<Form>(), orders = List<List<Size>>()
  for atom in tied {
    choice = with_first(nodes, ranks, atom)
    form = form_of(nodes, some_order(nodes, choice))
    if forms.has(form) { continue }
    forms.push(form)
    orders.push(least_order(nodes, choice))
  }

  orders.min_by(order => form_of(nodes, order)) else panic("a tie has atoms")
}
