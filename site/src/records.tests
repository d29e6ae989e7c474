import ./chemistry/smiles
import ./drawing/layout

fn entry(name: Str, text: Str) -> Entry { Entry { name, drawing: layout.draw(smiles.read(text)) } }

fn record_of(bench: Bench, only_groups: Bool = false) -> Record {
  comparison = bench.question().answer() else panic("both have atoms")
  Record(bench, comparison, :relatives, "", Clock.now(), only_groups: only_groups)
}

test "a record has the differences of the match that was on show" {
  bench = Bench { left: entry("", "O1CCC1"), right: entry("", "O1CCC1Cl") }
  told = [0, 1].map(choice => record_of(Bench { ..bench, choice }).differences[0])
  expect told.sorted() == ["The register adds Cl at C2.", "The register adds Cl at C4."]
}

test "with only groups, a record has the lines that are listed, and then how many aren't" {
  bench = Bench { left: entry("", "OC1=CC=CC=C1CC(C)=O"), right: entry("", "ClC1C=CC=CC=1CC(O)=C") }
  lines = record_of(bench).differences
  expect lines.size == 3 and lines[0] == "The register has Cl in place of OH at C2."
  expect record_of(bench, only_groups: true).differences == [lines[0], "2 lines left out."]
}

test "the same molecules under another name are another pair" {
  bench = Bench { left: entry("No. 114", "CO"), right: entry("R-7", "CO") }
  expect record_of(bench).is_about(bench)
  expect not record_of(bench).is_about(Bench { ..bench, left: entry("No. 115", "CO") })
}

expect title(entry("", "CO")) == "CH₄O" and title(entry("Wood spirit", "CO")) == "Wood spirit"
