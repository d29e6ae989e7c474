// A survey's rows as the chemist reads them: in words, with her decisions, sifted or as CSV.
import csv
import fields
import text_search
import ../bench { Bench, Entry, EntryKey }
import ../compare/identity { Identities }
import ../drawing/layout
import ../records { Decision, Record }
import ./survey { Member, Row, Survey }

pub data Recorded { decision: Decision, note: Text }

// Finds a row's record without comparing molecules. Each name and compound that a record has gets a
// number, which a list's entry shares if it has that name and that compound.
pub type Decisions {
  catalog: List<Size?>,
  register: List<Size?>,
  recorded: Map<(Size, Size), Recorded>,
}

type Numbers = Map<EntryKey, Size>

pub fn Decisions.of(
  survey: Survey,
  newest_first: [Record],
  identities: Identities = Identities(),
) -> Decisions {
  var numbers = Numbers(), recorded = Map<(Size, Size), Recorded>()
  for record in newest_first {
    left = number_entry(edit numbers, record.bench.left.key(identities))
    right = number_entry(edit numbers, record.bench.right.key(identities))
    _ = recorded.get_or_insert((left, right), Recorded {
      decision: record.decision,
      note: record.note,
    })
  }

  Decisions {
    catalog: survey.catalog.map(member => number_of(member, numbers)),
    register: survey.register.map(member => number_of(member, numbers)),
    recorded,
  }
}

fn number_entry(edit numbers: Numbers, entry: EntryKey) -> Size {
  unused = numbers.size
  numbers.get_or_insert(entry, unused)
}

fn number_of(member: Member, numbers: Numbers) -> Size? {
  numbers.get(EntryKey { name: member.item.name, identity: try member.identity })
}

fn Decisions.on(self, row: Row) -> read Recorded? {
  @recorded.get((try @catalog[try row.catalog], try @register[try row.register]))
}

// `position` is the row's in the survey.
pub data Line {
  position: Size,
  catalog_row: Text,
  catalog: Text,
  register_row: Text,
  register: Text,
  finding: Text,
  decision: Text,
  can_open: Bool,
}

pub Line is fields.Fields

pub fn Line.of(survey: Survey, decisions: Decisions, position: Size) -> Line {
  row = survey.rows[position]
  (ours, theirs) =
    (member_at(survey.catalog, row.catalog), member_at(survey.register, row.register))
  var finding: Text = row.finding.title()
  if ours?.reading is some(:unreadable(why)) { finding += ": {why}" }
  if theirs?.reading is some(:unreadable(why)) { finding += ": {why}" }
  Line {
    position,
    catalog_row: ours.map(it => "{it.item.row}") else "",
    catalog: ours?.item.name else "",
    register_row: theirs.map(it => "{it.item.row}") else "",
    register: theirs?.item.name else "",
    finding,
    decision: decisions.on(row)?.decision.label else "",
    can_open: row.finding != :unreadable,
  }
}

// Names may repeat, so this is what tells one line from another.
pub fn Line.row_numbers(self) -> Text {
  sides = [("catalog", @catalog_row), ("register", @register_row)].filter(it => it.1 != "")
  sides.map(((list, row)) => "{list} row {row}").join(" and ")
}

fn member_at(members: [Member], at: Size?) -> read Member? { members[try at] }

// What a row has to pass to be shown. `findings` has titles, and lets all through if it's empty.
pub data Sieve { words: List<Text> = [], findings: List<Text> = [], only_undecided: Bool = false }

// The positions of the rows that pass, in order.
pub fn Sieve.sift(self, survey: Survey, decisions: Decisions) -> List<Size> {
  List.filled_by(survey.rows.size, Size).filter(position => {
    row = survey.rows[position]
    is_pair = row.catalog is not none and row.register is not none
    (@findings.is_empty() or @findings.has(row.finding.title()))
      and (not @only_undecided or (is_pair and decisions.on(row) is none))
      and (@words.is_empty() or Line.of(survey, decisions, position).has_all(@words))
  })
}

fn Line.has_all(self, words: [Text]) -> Bool {
  text =
    text_search.fold("{@catalog_row} {@catalog} {@register_row} {@register} {@finding} {@decision}")
  words.all(word => text.contains(word))
}

// A row's entries as a pair for the sheets, unless one of them can't be read.
pub fn bench_of(survey: Survey, row: Row) -> Bench? {
  Bench {
    left: try entry_of(member_at(survey.catalog, row.catalog)),
    right: try entry_of(member_at(survey.register, row.register)),
  }
}

fn entry_of(member: Member?) -> Entry? {
  Member { item, reading, .. } = member else return Entry {}
  :drawn(molecule) = reading else return none
  Entry { name: item.name, drawing: layout.draw(molecule) }
}

const headings: List<Text> = [
  "Catalog row", "Catalog", "Catalog SMILES", "Register row", "Register", "Register SMILES",
  "Finding", "3D form", "Decision", "Note",
]

pub fn as_csv(survey: Survey, decisions: Decisions) -> Text {
  var writer = csv.Writer.for_people(',')
  writer.write_row(headings)
  for position, row in survey.rows {
    line = Line.of(survey, decisions, position)
    writer.write_row([
      line.catalog_row,
      line.catalog,
      member_at(survey.catalog, row.catalog)?.item.smiles else "",
      line.register_row,
      line.register,
      member_at(survey.register, row.register)?.item.smiles else "",
      line.finding,
      "unchecked",
      line.decision,
      decisions.on(row)?.note else "",
    ])
  }

  // Without the byte order mark, Excel garbles any name that has an accent.
  "\u{feff}" + writer.take_text()
}
