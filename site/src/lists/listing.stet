// A whole catalog or register, and how it's read from what a spreadsheet saved or copied.
import csv
import json { Json }

pub const max_items = 1000

// One entry of a list. `row` is its number in the spreadsheet, and `smiles` is just as it was
// given.
pub data Item { row: Size, name: Text, smiles: Text }
pub Item is Json

pub data Listing { items: List<Item> } where 1 <= items.size <= max_items
pub Listing is Json

pub data Refusal { why: Text }

// A quote in the middle of a name is only a quote.
const leniency = csv.Leniency { quotes: :allow_stray, trim_around_quotes: true }

pub fn read(given: Str) -> Listing fails Refusal {
  text = (given.strip_prefix("\u{feff}") else given).replace("\r\n", "\n").replace("\r", "\n")
  separator: csv.Separator = if first_row_has_tab(text) { '\t' } else { ',' }
  repaired = csv.repair(text, separator, leniency)
  var rows = Rows { reader: csv.reader_with_blank_lines(repaired, separator) }
  headings = rows.next() else fail Refusal { why: "There's nothing in it." }
  (name_at, smiles_at) = (column(headings, "Name"), column(headings, "SMILES"))
  var items = List<Item>()
  while rows.next() is some(cells) {
    if items.size == max_items {
      fail Refusal { why: "It has more than {max_items.with_commas()} entries." }
    }

    // A spreadsheet may leave out the empty cells at a row's end.
    name = (cells.get(name_at) else "").trim()
    items.push(Item { row: rows.count, name, smiles: cells.get(smiles_at) else "" })
  }

  if items.is_empty() { fail Refusal { why: "It has headings, but no entries." } }
  Listing { items }
}

// Blank rows don't count, and a quoted heading may have a line break in it.
fn first_row_has_tab(text: Str) -> Bool {
  var has_tab = false, is_blank = true, is_quoted = false, previous: u8 = ','
  for byte in text.bytes {
    if byte == '"' and (is_quoted or previous is ',' | '\t' | '\n' | '"') {
      is_quoted = not is_quoted
    } else if byte == '\n' and not is_quoted {
      if not is_blank { break }
      has_tab = false
    } else if byte == '\t' {
      has_tab = has_tab or not is_quoted
    } else if byte is not ' ' | ',' {
      is_blank = false
    }

    previous = byte
  }

  has_tab
}

fn column(headings: [Text], wanted: Str) -> Size {
  headings.find_where(heading => heading.trim().equals_no_case_ascii(wanted))
    else fail Refusal { why: "Its first row has no heading “{wanted}”." }
}

type Rows { reader: csv.Reader, count: Size = 0 }

// The cells of the next row that isn't blank.
fn Rows.next(edit self) -> List<Text>? {
  loop {
    has_row = @reader.next() catch _ {
      fail Refusal { why: "Row {@count + 1} has a quote that isn't closed at the end of its cell." }
    }

    if not has_row { return none }
    @count += 1
    if not @reader.row.all(cell => cell.is_blank()) { return @reader.row }
  }
}
