// Boils down what a molecule looks like from each of its atoms, in numbers that don't depend on the
// order in which the atoms were drawn. Atoms whose numbers differ can't be partners in a duplicate.
import ../chemistry/molecule { Molecule }

part proofs/outlooks

// Whether the right molecule has the left one's skeleton and hydrogens, with each atom drawn as its
// partner.
pub spec fn is_renumbered(left: Molecule, right: Molecule, partners: [Size]) -> Bool {
  right.atoms.size == left.atoms.size
    and is_reordering(partners, left.atoms.size)
    and have_like_atoms(left, right, partners)
    and have_like_links(left, right, partners)
}

pub spec fn is_reordering(partners: [Size], size: Int) -> Bool {
  partners.size == size and partners.all_distinct(it => it) and partners.all(it => it < size)
}

spec fn have_like_atoms(left: Molecule, right: Molecule, partners: [Size]) -> Bool {
  every atom, partner in partners {
    left.atoms[atom].element == right.atoms[partner].element
      and left.hydrogens(atom) == right.hydrogens(partner)
  }
}

spec fn have_like_links(left: Molecule, right: Molecule, partners: [Size]) -> Bool {
  every a, x in partners {
    every b, y in partners { left.is_linked(a, b) == right.is_linked(x, y) }
  }
}

// `hashes[a][b]` stands for how atom b and its surroundings look from atom a.
pub type Hashes = List<List<u32>>

pub data Outlooks { left: Hashes, right: Hashes }

pub spec fn is_square(hashes: Hashes, size: Int) -> Bool {
  hashes.size == size and every row in hashes { row.size == size }
}

pub spec fn agree(ours: Hashes, theirs: Hashes, partners: [Size]) -> Bool {
  is_reordering(partners, ours.size)
    and is_square(ours, partners.size)
    and is_square(theirs, partners.size)
    and every a, x in partners {
      every b, y in partners { ours[a][b] == theirs[x][y] }
    }
}

// This is none if the two turn out to look different, as most do within a few rounds.
pub fn Outlooks.of(left: Molecule, right: Molecule) -> Outlooks? {
  claim every partners: List<Size> {
    if is_renumbered(left, right, partners) {
      result is some(it) and agree(it.left, it.right, partners)
    }
  }

  if left.atoms.size != right.atoms.size { return none }
  (our_links, their_links) = (links_of(left), links_of(right))
  var ours = first_glance(left), theirs = first_glance(right)
  for _ in 0..left.atoms.size {
    invariant every partners: List<Size> {
      if is_renumbered(left, right, partners) { agree(ours, theirs, partners) }
    }

    spec (our_last, their_last) = (ours, theirs)
    ours = look_further(ours, our_links)
    theirs = look_further(theirs, their_links)
    (our_own, their_own) = (self_images(ours), self_images(theirs))
    prove every partners: List<Size> {
      if is_renumbered(left, right, partners) {
        agree(ours, theirs, partners) and our_own.sum(Int) == their_own.sum(Int)
      }
    } by {
      rounds_agree(
        left, right, our_links, their_links, our_last, their_last, ours, theirs, partners,
      )
      sums_agree(our_own, their_own, partners)
    }

    if our_own.sum(Int) != their_own.sum(Int) { return none }
  }

  Outlooks { left: ours, right: theirs }
}

spec fn are_links_of(links: [List<Size>], molecule: Molecule) -> Bool {
  links.size == molecule.atoms.size and every atom, linked in links {
    linked == molecule.indexes().filter(other => molecule.is_linked(atom, other))
  }
}

fn links_of(molecule: Molecule) -> List<List<Size>> {
  claim are_links_of(result, molecule)

  atoms = molecule.indexes()
  atoms.map(atom => {
    linked = molecule.links(atom)
    atoms.filter(other => linked.has(other))
  })
}

fn first_glance(molecule: Molecule) -> Hashes {
  claim is_square(result, molecule.atoms.size)
  claim every viewer, row in result {
    every atom, hash in row { hash == blend(u32(viewer == atom), look_of(molecule, atom)) }
  }

  atoms = molecule.indexes()
  looks = atoms.map(atom => look_of(molecule, atom))
  atoms.map(viewer => atoms.map(atom => blend(u32(viewer == atom), looks[atom])))
}

fn look_of(molecule: Molecule, atom: Size) -> u32 {
  u32(256 * Int(molecule.atoms[atom].element) + molecule.hydrogens(atom))
}

spec fn next_hash(row: [u32], links: [List<Size>], atom: Size) -> u32 {
  opaque
  around = (links.get(atom) else []).sum(other => hash_at(row, other)) + row.sum(Int)
  blend(row.get(atom) else 0, u32.wrap(around))
}

spec fn hash_at(row: [u32], atom: Int) -> Int { row.get(atom) else 0 }

spec fn is_next_round(next: Hashes, last: Hashes, links: [List<Size>]) -> Bool {
  is_square(last, links.size) and is_square(next, links.size) and every viewer, row in next {
    every atom, hash in row { hash == next_hash(last[viewer], links, atom) }
  }
}

// Each atom takes in its neighbors, and all that the viewer has seen so far.
fn look_further(hashes: Hashes, links: [List<Size>]) -> Hashes {
  proved require is_square(hashes, links.size)
  claim is_next_round(result, hashes, links)

  hashes.map(row => next_row(row, links))
}

fn next_row(row: [u32], links: [List<Size>]) -> List<u32> {
  proved require row.size == links.size
  claim result.size == row.size
  claim every atom, hash in result { hash == next_hash(row, links, atom) }

  seen = row.sum(Int)
  List.filled_by(row.size, atom => {
    blend(row[atom], u32.wrap(links[atom].sum(other => Int(row[other])) + seen))
  })
}

// One number for a whole molecule, which is the same for its duplicates and seldom for any other.
pub fn fingerprint(molecule: Molecule) -> Int {
  claim is_fingerprint(result, molecule)

  links = links_of(molecule)
  var row = molecule.indexes().map(atom => look_of(molecule, atom))
  for round in 0..links.size {
    invariant is_seen_after(round, row, molecule, links)

    row = next_row(row, links)
  }

  row.sum(Int)
}

pub spec fn is_fingerprint(number: Int, molecule: Molecule) -> Bool {
  opaque
  any links: List<List<Size>> {
    any row: List<u32> {
      are_links_of(links, molecule)
        and is_seen_after(links.size, row, molecule, links)
        and number == row.sum(Int)
    }
  }
}

spec fn is_seen_after(rounds: Int, row: [u32], molecule: Molecule, links: [List<Size>]) -> Bool {
  row.size == links.size
    and if rounds <= 0 {
      every atom, hash in row { hash == look_of(molecule, atom) }
    } else {
      any last: List<u32> {
        is_seen_after(rounds - 1, last, molecule, links)
          and every atom, hash in row { hash == next_hash(last, links, atom) }
      }
    }
}

// What each atom makes of itself.
fn self_images(hashes: Hashes) -> List<u32> {
  List.filled_by(hashes.size, atom => hashes[atom][atom])
}

// Any function would do for the proofs. A poor one would only leave more partners to try.
fn blend(own: u32, around: u32) -> u32 {
  var hash = (own *% 0x9e3779b1) +% around
  hash = (hash ^ (hash >> 16)) *% 0x7feb352d
  hash = (hash ^ (hash >> 15)) *% 0x846ca68b
  hash ^ (hash >> 16)
}
