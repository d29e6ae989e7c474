import ../chemistry/samples { disturbed, odd_molecule, random_molecule, sketched_afresh }

// Of the matches that the standard forms propose, the simplest is chosen on the molecules as drawn.
test "a match has one cost and one verdict, however its molecules are sketched" (seed: u32) {
  set_time_limit(120s)
  for turn in 0..10 {
    (at, size) = (Int(seed) + turn, 6 + turn)
    left = if turn % 2 == 0 { random_molecule(at, size) } else { odd_molecule(at, size) }
    right = if turn % 3 == 0 { disturbed(left, at) } else { random_molecule(at + 20, size) }
    one = on_standard_forms(Sides(left, right))
    other = on_standard_forms(Sides(sketched_afresh(left, at), sketched_afresh(right, at + 1)))
    expect one.cost == other.cost
      and one.accounts.map(verdict.of_match_alone) == other.accounts.map(verdict.of_match_alone)
  }
}
