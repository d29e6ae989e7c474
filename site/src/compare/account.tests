import ../chemistry/smiles
import ./matching { Pair }

// Methanol and methylamine, with their carbons matched.
fn carbons_matched() -> Matching {
  Matching.of(smiles.read("CO"), smiles.read("CN"), [Pair { left: 0, right: 0 }])
}

fn changes(account: Account, element: Element) -> List<Int> {
  account.differences.map(difference => account.change(difference, element))
}

test "a place that two descriptions name is counted under the first" {
  matching = carbons_matched()
  account = Account(matching, [
    Description { kind: :removed, places: matching.places[..2] },
    Description { kind: :replaced, places: matching.places },
  ])

  expect changes(account, :oxygen) == [-1, 0] and changes(account, :nitrogen) == [0, 1]
  expect changes(account, :hydrogen) == [-1, 2]
}

test "what no description names is still listed" {
  account = Account(carbons_matched(), [])
  expect account.differences.map(difference => difference.description.kind) == [:other]
  expect changes(account, :hydrogen) == [1]
}

test "a line that's only the drawing counts nothing, even if it names what has changed" {
  matching = carbons_matched()
  account = Account(matching, [Description { kind: :alternated, places: matching.places }])
  expect account.differences.map(difference => difference.description.kind) == [:alternated, :other]
  expect changes(account, :hydrogen) == [0, 1] and changes(account, :oxygen) == [0, -1]
}
