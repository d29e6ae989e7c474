import ./chemistry/smiles
import ./drawing/layout

fn entry(name: Str, text: Str) -> Entry { Entry { name, drawing: layout.draw(smiles.read(text)) } }

fn record_of(bench: Bench) -> Record {
  comparison = bench.question().answer() else panic("both have atoms")
  Record(bench, comparison, :relatives, "", Clock.now())
}

test "a record has the differences of the match that was on show" {
  bench = Bench { left: entry("", "O1CCC1"), right: entry("", "O1CCC1Cl") }
  told = [0, 1].map(choice => record_of(Bench { ..bench, choice }).differences[0])
  expect told.sorted() == ["The register adds Cl at C2.", "The register adds Cl at C4."]
}

test "the same molecules under another name are another pair" {
  bench = Bench { left: entry("No. 114", "CO"), right: entry("R-7", "CO") }
  expect record_of(bench).is_about(bench)
  expect not record_of(bench).is_about(Bench { ..bench, left: entry("No. 115", "CO") })
}

expect title(entry("", "CO")) == "CH₄O" and title(entry("Wood spirit", "CO")) == "Wood spirit"
