// Why neither swapping the sheets nor pinning changes which molecule a search starts from.
part of sides

pub proof fn ranks_leave_no_tie(sides: Sides, pins: [Pair], other_pins: [Pair]) {
  spec ours = Rank.of(sides.left, sides.left_standard, pins)
  spec theirs = Rank.of(sides.right, sides.right_standard, other_pins)
  claim ours <= theirs or theirs <= ours
  claim if ours <= theirs and theirs <= ours {
    identical(sides.left, sides.right) and identical(pins, other_pins)
  }
}

pub proof fn pins_break_the_last_tie(sides: Sides, pins: [Pair]) {
  claim identical(sides.left, sides.right)
    or sides.starts_from_left(pins) == sides.starts_from_left([])
}
