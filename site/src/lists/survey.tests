import ./samples { large_catalog, large_register, small_catalog, small_register }

pub fn surveyed(catalog: Str, register: Str) -> Survey {
  var matcher = Matcher(listing.read(catalog), listing.read(register))
  matcher.finish()
}

// Each row's two row numbers, with 0 for a side that's empty, and its finding.
fn told(survey: Survey) -> List<(Int, Int, Finding)> {
  survey.rows.map(
    row => (
      row.catalog.map(at => Int(survey.catalog[at].item.row)) else 0,
      row.register.map(at => Int(survey.register[at].item.row)) else 0,
      row.finding,
    )
  )
}

test "rows go by the catalog's order and then the verdict, and the register's lone rows come last" {
  survey = surveyed(small_catalog, small_register)
  expect told(survey) == [
    (2, 4, :verdict(:same)),
    (2, 2, :verdict(:isomers)),
    (3, 6, :verdict(:salts)),
    (5, 3, :verdict(:tautomers)),
    (6, 0, :no_match),
    (7, 0, :unreadable),
    (8, 0, :verdict(:faulty)),
    (0, 5, :no_match),
    (0, 7, :verdict(:faulty)),
  ]

  expect survey.counts().map(it => it.1) == [1, 1, 1, 0, 1, 1, 1]
}

test "an entry with no SMILES can't be read, on either side" {
  expect told(surveyed("Name,SMILES\nA,\nA,c1ccccc1", "Name,SMILES\nB,"))
    == [(2, 0, :unreadable), (3, 0, :no_match), (0, 2, :unreadable)]
}

test "two lists of 1,000 dyes make 5,140 rows" {
  set_time_limit(240s)
  survey = surveyed(large_catalog(), large_register())
  expect survey.rows.size == 5140
  expect survey.rows.count(row => row.finding == :verdict(:same)) == 1000
  expect survey.rows.count(row => row.finding == :verdict(:isomers)) == 4140
  expect survey.counts().map(it => it.1) == [1000, 0, 0, 0, 0, 0, 0]
}

const look_alikes: List<Text> = [
  "CC(=O)O", "OC(C)=O", "C=C(O)O", "COC=O", "CC(=O)[O-].[Na+]", "CC(=O)O[Na]", "CC(=O)O.O",
  "CCO", "CC(C)(=O)O", "[Ca+2]", "",
]

fn list_of(picks: [u8]) -> Text {
  "Name,SMILES" + picks.map(pick => "\nA,{look_alikes[Int(pick) % look_alikes.size]}").join("")
}

// The slow model compares each pair as the sheets do.
fn on_the_sheets(ours: Item, theirs: Item) -> Verdict? {
  {
    compare(smiles.read(ours.smiles), smiles.read(theirs.smiles), [])?.verdict
  } catch _ {
    none
  }
}

fn alone(item: Item) -> Finding {
  match on_the_sheets(item, item) {
    none => :unreadable
    some(:faulty) => :verdict(:faulty)
    else => :no_match
  }
}

type Picks = List<u8> where 1 <= it.size <= 6

test "the table is what comparing every pair on the sheets gives" (ours: Picks, theirs: Picks) {
  set_time_limit(120s)
  (catalog, register) = (listing.read(list_of(ours)).items, listing.read(list_of(theirs)).items)
  var expected = List<(Int, Int, Finding)>()
  for left in catalog {
    for given in [Verdict.same, :tautomers, :salts, :isomers] {
      for right in register.filter(right => on_the_sheets(left, right) == given) {
        expected.push((left.row, right.row, :verdict(given)))
      }
    }

    if not expected.any(row => row.0 == left.row) { expected.push((left.row, 0, alone(left))) }
  }

  for right in register {
    if not expected.any(row => row.1 == right.row) { expected.push((0, right.row, alone(right))) }
  }

  survey = surveyed(list_of(ours), list_of(theirs))
  expect told(survey) == expected and survey.counts().sum(it => it.1) == catalog.size
}
