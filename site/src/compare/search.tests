import ../chemistry/molecule { Molecule }
import ../chemistry/samples { random_molecule }
import ../chemistry/smiles
import ./matching { Matching }
import ./skeleton

fn search(left: Str, right: Str, unit: Unit, pins: List<Pair> = []) -> Found {
  around(skeleton.of(smiles.read(left)), skeleton.of(smiles.read(right)), pins, Options { unit })
}

fn sizes(found: Found) -> List<Int> { found.pieces.map(piece => Int(piece.size)) }

test "benzene matches itself in twelve ways, and a pin leaves two" {
  expect sizes(search("c1ccccc1", "c1ccccc1", :ring)) == List.filled(12, 6)
  pin = Pair { left: 0, right: 3 }
  pinned = search("c1ccccc1", "c1ccccc1", :ring, pins: [pin])
  expect sizes(pinned) == [6, 6] and pinned.pieces.all(piece => piece.has(pin))
}

test "a ring or a molecule is matched whole when that's the unit" {
  (toluene, methylpyridine) = ("Cc1ccccc1", "Cc1ccncc1")
  expect sizes(search(toluene, methylpyridine, :atom))[0] == 6
  expect sizes(search(toluene, methylpyridine, :ring)) == [1]
  expect sizes(search(toluene, methylpyridine, :molecule)) == []
  expect sizes(search("CCO.O", "O.CCCO", :molecule)) == [1]
}

test "a search that runs out of steps says so" {
  nodes = skeleton.of(smiles.read("c1ccc2ccccc2c1"))
  expect not around(nodes, nodes, [], Options { unit: :atom, max_steps: 12 }).is_exhaustive
  expect around(nodes, nodes, [], Options { unit: :atom }).is_exhaustive
}

fn is_connected(molecule: Molecule, atoms: [Size]) -> Bool {
  var reached = atoms.first_items(1).list()
  for _ in atoms {
    reached = atoms.filter(a => reached.any(b => a == b or molecule.is_linked(a, b)))
  }

  reached.size == atoms.size
}

// The slow model, which tries every partner, and none, for each atom from `atom` on.
fn largest_piece(matching: Matching, atom: Size) -> Int {
  if atom == matching.left.atoms.size {
    atoms = matching.pairs().map(pair => pair.left)
    return if is_connected(matching.left, atoms) { atoms.size } else { 0 }
  }

  var largest = largest_piece(matching, atom + 1)
  for partner in matching.right.indexes() {
    var longer = matching
    longer.add(Pair { left: atom, right: partner }) catch _ { continue }
    largest = max(largest, largest_piece(longer, atom + 1))
  }

  largest
}

test "the search finds as large a piece as trying everything does" (seed: u16, other_seed: u16) {
  set_time_limit(120s)
  (left, right) = (random_molecule(seed, 6), random_molecule(other_seed, 7))
  found = around(skeleton.of(left), skeleton.of(right), [], Options { unit: :atom })
  expect (sizes(found).first() else 0) == largest_piece(Matching(left, right), 0)
  for piece in found.pieces {
    expect Matching.of(left, right, piece).pairs().size == piece.size
  }
}
