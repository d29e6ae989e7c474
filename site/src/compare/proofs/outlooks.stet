// Why partners in a duplicate get the same hashes: each is made of sums, which ignore order.
part of outlooks

// Adding up the hashes of the same atoms in another order gives the same sum.
proof fn order_is_ignored(row: [u32], shuffled: [Size], atoms: [Int]) {
  require shuffled.size == atoms.size and shuffled.all_distinct(it => it)
  require every atom in shuffled { atoms.has(atom) }
  claim shuffled.sum(atom => hash_at(row, atom)) == atoms.sum(atom => hash_at(row, atom))

  last = shuffled.last() else return
  at = atoms.find(last) else return
  order_is_ignored(row, shuffled[..shuffled.size - 1], atoms.without(at))
}

proof fn sums_agree(ours: [u32], theirs: [u32], partners: [Size]) {
  require is_reordering(partners, ours.size) and theirs.size == ours.size
  require every atom, partner in partners { ours[atom] == theirs[partner] }
  claim ours.sum(Int) == theirs.sum(Int)

  atoms = range_list(0, partners.size)
  prove every partner in partners { atoms[partner] == partner }
  order_is_ignored(theirs, partners, atoms)
}

// A row with 0 for each atom that isn't linked to this one.
spec fn linked_only(molecule: Molecule, row: [u32], atom: Size) -> List<u32> {
  molecule.indexes()
    .map(other => if molecule.is_linked(atom, other) { row.get(other) else 0 } else { 0 })
}

proof fn sum_over_links(molecule: Molecule, links: [List<Size>], row: [u32], atom: Size) {
  require are_links_of(links, molecule) and atom < links.size
  claim links[atom].sum(other => hash_at(row, other)) == linked_only(molecule, row, atom).sum(Int)
}

proof fn hashes_agree(
  left: Molecule,
  right: Molecule,
  our_links: [List<Size>],
  their_links: [List<Size>],
  ours: [u32],
  theirs: [u32],
  partners: [Size],
  atom: Size,
) {
  require is_renumbered(left, right, partners) and atom < partners.size
  require are_links_of(our_links, left) and are_links_of(their_links, right)
  require ours.size == partners.size and theirs.size == partners.size
  require every other, partner in partners { ours[other] == theirs[partner] }
  claim next_hash(ours, our_links, atom) == next_hash(theirs, their_links, partners[atom])

  // On each side, the sum over an atom's links is a sum over all the atoms.
  sum_over_links(left, our_links, ours, atom)
  sum_over_links(right, their_links, theirs, partners[atom])
  sums_agree(linked_only(left, ours, atom), linked_only(right, theirs, partners[atom]), partners)
  sums_agree(ours, theirs, partners)
}

proof fn rounds_agree(
  left: Molecule,
  right: Molecule,
  our_links: [List<Size>],
  their_links: [List<Size>],
  our_last: Hashes,
  their_last: Hashes,
  ours: Hashes,
  theirs: Hashes,
  partners: [Size],
) {
  require is_renumbered(left, right, partners) and agree(our_last, their_last, partners)
  require are_links_of(our_links, left) and are_links_of(their_links, right)
  require is_next_round(ours, our_last, our_links)
    and is_next_round(theirs, their_last, their_links)
  claim agree(ours, theirs, partners)

  prove every a, x in partners {
    every b, y in partners { ours[a][b] == theirs[x][y] }
  } by {
    hashes_agree(left, right, our_links, their_links, our_last[a], their_last[x], partners, b)
  }
}

pub proof fn fingerprints_agree(
  left: Molecule,
  right: Molecule,
  ours: Int,
  theirs: Int,
  partners: [Size],
) {
  require is_fingerprint(ours, left) and is_fingerprint(theirs, right)
  require is_renumbered(left, right, partners)
  claim ours == theirs

  prove every our_links: List<List<Size>>, their_links: List<List<Size>>, our_row: List<u32>, their_row: List<u32> {
    if are_links_of(our_links, left)
        and are_links_of(their_links, right)
        and is_seen_after(partners.size, our_row, left, our_links)
        and is_seen_after(partners.size, their_row, right, their_links) {
      our_row.sum(Int) == their_row.sum(Int)
    }
  } by {
    rows_agree(left, right, our_links, their_links, our_row, their_row, partners, partners.size)
    sums_agree(our_row, their_row, partners)
  }
}

proof fn rows_agree(
  left: Molecule,
  right: Molecule,
  our_links: [List<Size>],
  their_links: [List<Size>],
  ours: [u32],
  theirs: [u32],
  partners: [Size],
  rounds: Int,
) {
  require is_renumbered(left, right, partners)
  require are_links_of(our_links, left) and are_links_of(their_links, right)
  require is_seen_after(rounds, ours, left, our_links)
  require is_seen_after(rounds, theirs, right, their_links)
  claim every atom, partner in partners { ours[atom] == theirs[partner] }

  if rounds <= 0 { return }
  prove every our_last: List<u32>, their_last: List<u32> {
    if is_seen_after(rounds - 1, our_last, left, our_links)
        and is_seen_after(rounds - 1, their_last, right, their_links) {
      every atom, partner in partners {
        next_hash(our_last, our_links, atom) == next_hash(their_last, their_links, partner)
      }
    }
  } by {
    rows_agree(left, right, our_links, their_links, our_last, their_last, partners, rounds - 1)
    prove every atom, partner in partners {
      next_hash(our_last, our_links, atom) == next_hash(their_last, their_links, partner)
    } by {
      hashes_agree(left, right, our_links, their_links, our_last, their_last, partners, atom)
    }
  }
}
