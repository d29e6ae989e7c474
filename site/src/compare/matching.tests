import ../chemistry/smiles

fn ethanol_and_ethylamine() -> Matching { Matching(smiles.read("CCO"), smiles.read("NCC")) }

test "a pair shares a place, and the other atoms keep their own" {
  var matching = ethanol_and_ethylamine()
  matching.add(Pair { left: 0, right: 2 })
  matching.add(Pair { left: 1, right: 1 })
  expect matching.places == [
    Place { left: 0, right: 2 },
    Place { left: 1, right: 1 },
    Place { left: 2, right: none },
    Place { left: none, right: 0 },
  ]

  expect matching.place_of_right(0) == 3 and not matching.is_complete()
}

test "a pair that would break a rule is refused, with the reason" {
  var matching = ethanol_and_ethylamine()
  matching.add(Pair { left: 0, right: 2 })
  expect matching.add(Pair { left: 2, right: 0 }) fails Refusal.different_elements
  expect matching.add(Pair { left: 1, right: 2 }) fails Refusal.already_paired
  expect matching.add(Pair { left: 0, right: 1 }) fails Refusal.already_paired
  expect matching.add(Pair { left: 3, right: 1 }) fails Refusal.no_such_atom
}

test "neighbors can't be paired with atoms that lie apart" {
  propane = smiles.read("CCC")
  var matching = Matching.of(propane, propane, [Pair { left: 0, right: 0 }])
  expect matching.add(Pair { left: 1, right: 2 }) fails Refusal.linked_differently
}

test "a salt that's drawn with a bond matches one that's drawn as ions" {
  pairs = List.filled_by(3, atom => Pair { left: atom, right: atom })
  expect Matching.of(smiles.read("CO[Na]"), smiles.read("C[O-].[Na+]"), pairs).is_complete()
}
