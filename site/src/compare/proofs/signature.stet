// Why a fingerprint can rule a duplicate out, and a roll can rule one in.
part of signature

proof fn duplicates_share_a_fingerprint(ours: Signature, theirs: Signature) {
  claim ours.fingerprint == theirs.fingerprint
    or not are_duplicates(ours.molecule, theirs.molecule, [])

  prove every partners: List<Size> {
    if is_renumbered(ours.molecule, theirs.molecule, partners) {
      ours.fingerprint == theirs.fingerprint
    }
  } by {
    outlooks.fingerprints_agree(
      ours.molecule, theirs.molecule, ours.fingerprint, theirs.fingerprint, partners,
    )
  }
}

// Each atom's partner is the one that has its number in the other roll.
proof fn like_rolls_are_duplicates(ours: Signature, theirs: Signature) {
  require ours.roll == theirs.roll and could_be_one_compound(ours.molecule, theirs.molecule)
  claim are_duplicates(ours.molecule, theirs.molecule, [])

  pigeonhole_in_range(ours.order, it => it, 0, ours.order.size)
  numbers = duplicates.inverse(ours.order)
  prove every atom, number in numbers { ours.order[number] == atom }
  partners = numbers.map(number => theirs.order[number])
  prove is_renumbered(ours.molecule, theirs.molecule, partners)
}
