// Why a renumbering of the atoms makes a match, and can be read from either side.
part of duplicates

proof fn partners_make_one_compound(matching: Matching, partners: [Size]) {
  require is_redrawn(matching.left, matching.right, partners)
  require every atom, partner in partners { matching.places[atom].right == partner }
  claim matching.is_one_compound()

  pigeonhole_in_range(partners, it => it, 0, partners.size)
  prove every at, place in matching.places { at < partners.size } by {
    if place.right is some(atom) and partners.find(atom) is some(ours) {
      prove matching.places[ours].right == atom
    }
  }
}

pub proof fn are_shown_by(matching: Matching) {
  claim if matching.is_one_compound() { are_duplicates(matching.left, matching.right, []) }

  if not matching.is_one_compound() { return }
  prove every at, place in matching.places {
    at < matching.left.atoms.size and place.right is not none
  }

  partners = matching.places.map(place => place.right else 0)
  prove every at, partner in partners { matching.has(Pair { left: at, right: partner }) }
  pigeonhole_in_range(partners, it => it, 0, matching.right.atoms.size)
  prove every atom in matching.right.indexes() { partners.has(atom) }
  pigeonhole(matching.right.indexes(), it => it, partners)
  prove is_redrawn(matching.left, matching.right, partners) and keeps_to(partners, [])
}

pub proof fn holds_with_fewer_pins(left: Molecule, right: Molecule, pins: [Pair], fewer: [Pair]) {
  require every pin in fewer { pins.has(pin) }
  claim if are_duplicates(left, right, pins) { are_duplicates(left, right, fewer) }
}

pub proof fn is_mutual(left: Molecule, right: Molecule, pins: [Pair]) {
  claim if are_duplicates(left, right, pins) {
    are_duplicates(right, left, pins.map(pin => pin.swapped()))
  }

  prove every partners: List<Size> {
    if is_redrawn(left, right, partners) and keeps_to(partners, pins) {
      are_duplicates(right, left, pins.map(pin => pin.swapped()))
    }
  } by {
    is_redrawn_back(left, right, partners)
  }
}

// Each partner's own atom.
pub spec fn inverse(partners: List<Size>) -> List<Size> {
  require Size.of(partners.size) is not none
  claim result.size == partners.size
  claim every partner, atom in result {
    atom < partners.size and (partners[atom] == partner or not partners.has(partner))
  }

  range_list(0, partners.size).map(partner => Size(partners.find_where(it => it == partner) else 0))
}

proof fn is_redrawn_back(left: Molecule, right: Molecule, partners: List<Size>) {
  require is_redrawn(left, right, partners)
  claim is_redrawn(right, left, inverse(partners))
  claim every atom, partner in partners { inverse(partners)[partner] == atom }

  pigeonhole_in_range(partners, it => it, 0, partners.size)
  prove every partner, atom in inverse(partners) { partners[atom] == partner }
}
