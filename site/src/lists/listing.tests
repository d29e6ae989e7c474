import ../chemistry/dyes { alizarin }
import ./samples { small_catalog, small_register }

fn told(text: Str) -> List<Text> {
  read(text).items.map(item => "{item.row}|{item.name}|{item.smiles}")
}

fn refusal(text: Str) -> Text {
  _ = read(text) catch refused { return refused.why }
  "It was taken."
}

test "each entry has its spreadsheet row number, which counts a blank row" {
  items = read(small_catalog).items
  expect items.map(item => item.row) == [2, 3, 5, 6, 7, 8]
  expect items[0] == Item { row: 2, name: "Alizarin, pure", smiles: alizarin }
}

test "tabs, a byte order mark and other line ends make no difference" {
  expect read(small_register.replace(",", "\t")) == read(small_register)
  line_end = each("\r\n", "\r")
  expect read("\u{feff}" + small_catalog.replace("\n", line_end) + line_end) == read(small_catalog)
  expect told("\u{feff}\"Name\",\"SMILES\"\nA,C") == ["2|A|C"]
}

test "only a tab in the row of headings makes tabs separate the fields" {
  expect told("Name\tSMILES\n2,4-dinitro\tC") == ["2|2,4-dinitro|C"]
  expect told("Name,SMILES\nA\tB,C") == ["2|A\tB|C"]
  expect told("\t\t\nName,SMILES\nA,C") == ["3|A|C"]
  expect told("\n\"Shelf\nno.\"\t Name \tSMILES\n\t\"A\"\tC") == ["3|A|C"]
  expect told("5\" jar,Name,SMILES\n\",\",A,C\t") == ["2|A|C\t"]
}

test "a row of empty cells is blank, and any other row is an entry" {
  expect told("Name,SMILES,Shelf\n,,\n , \n,,B1\nA\nA,\nA, C ,B2,more")
    == ["4||", "5|A|", "6|A|", "7|A| C "]
}

test "a cell may have line breaks, and a name may have stray quotes" {
  expect told("Name,SMILES\n\"Two\nlines\",C\n\"Fast\" red,N\n5\" jar,O\nB, \"S\"")
    == ["2|Two\nlines|C", "3|\"Fast\" red|N", "4|5\" jar|O", "5|B|S"]
}

test "a list that's refused says why" {
  expect refusal("Name,Structure\nA,C") == "Its first row has no heading “SMILES”."
  expect refusal("SMILES\nC") == "Its first row has no heading “Name”."
  expect refusal("Name,SMILES\n\n") == "It has headings, but no entries."
  expect refusal(" \n") == "There's nothing in it."
  expect refusal("Name,SMILES\nA,C\n\n\"Indigo,C" + each("", "\n\"Alizarin, pure\",C"))
    == "Row 4 has a quote that isn't closed at the end of its cell."
}

test "a list may have 1,000 entries, and no more" {
  expect read("Name,SMILES\n" + "A,C\n\n".repeat(1000)).items.size == 1000
  expect refusal("Name,SMILES\n" + "A,C\n".repeat(1001)) == "It has more than 1,000 entries."
}

const scraps: List<Text> = ["a", "é", " ", ",", "\t", "\n", "\"", "=", "\\"]

test "whatever a spreadsheet saves is read back" (
  rows: List<(List<u8>, List<u8>)>,
  has_tabs: Bool,
) {
  var writer = csv.Writer.for_programs(if has_tabs { '\t' } else { ',' }), items = List<Item>()
  writer.write_row(["Smiles", "Shelf", "NAME"])
  for at, (ours, theirs) in rows + [([0], [0])] {
    cells = [ours, theirs].map(picks => picks.map(pick => scraps[Int(pick) % scraps.size]).join(""))
    writer.write_row([cells[0], "", cells[1]])
    if cells.all(cell => cell.is_blank()) { continue }
    items.push(Item { row: at + 2, name: cells[1].trim(), smiles: cells[0] })
  }

  expect read(writer.take_text()).items == items
}
