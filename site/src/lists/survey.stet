// Matches a whole catalog against a whole register, an entry at a time.
import ../chemistry/molecule { Molecule }
import ../chemistry/smiles
import ../compare/comparison { compare }
import ../compare/identity
import ../compare/matching { Pair }
import ../compare/outline { Outline, outline_of }
import ../compare/signature { Signature }
import ../compare/verdict { Verdict, close_verdict }
import ./listing { Item, Listing }

pub type Reading = drawn(Molecule) | unreadable(why: Text)

// An entry that can't be read has no identity.
pub data Member { item: Item, reading: Reading, identity: Text? = none }

pub type Finding = verdict(Verdict) | no_match | unreadable

// Every finding that a row can have.
pub const findings: List<Finding> = [
  :verdict(:same), :verdict(:tautomers), :verdict(:salts), :verdict(:isomers),
  :no_match, :verdict(:faulty), :unreadable,
]

pub fn Finding.title(self) -> Str {
  match self {
    :verdict(given) => given.title
    :no_match => "No match"
    :unreadable => "Can't be read"
  }
}

// An entry is known by its position in its list. A lone row has only one.
pub data Row { catalog: Size?, register: Size?, finding: Finding }

pub type Survey {
  pub readonly catalog: List<Member>,
  pub readonly register: List<Member>,
  pub readonly rows: List<Row>,
}
  claim every row in @rows { is_true(row, @catalog, @register) }
  claim has_every_pair(@rows, @catalog, @register)
  // No entry is lost, however bad it is.
  claim every at in 0..@catalog.size {
    any row in @rows { row.catalog == at }
  }
  claim every at in 0..@register.size {
    any row in @rows { row.register == at }
  }

spec fn verdict_on(ours: Member, theirs: Member) -> Verdict? {
  opaque
  match (ours.reading, theirs.reading) {
    (:drawn(left), :drawn(right)) => close_verdict(left, right)
    else => none
  }
}

// Whether a row has a pair's verdict, or else an entry that's in no pair.
spec fn is_true(row: Row, catalog: [Member], register: [Member]) -> Bool {
  match (row.catalog, row.register) {
    (some(ours), some(theirs)) => ours < catalog.size
      and theirs < register.size
      and row.finding is :verdict(given)
      and verdict_on(catalog[ours], register[theirs]) == given
    (some(ours), none) => ours < catalog.size
      and every other in register { verdict_on(catalog[ours], other) is none }
    (none, some(theirs)) => theirs < register.size
      and every other in catalog { verdict_on(other, register[theirs]) is none }
    (none, none) => false
  }
}

spec fn has_every_pair(rows: [Row], catalog: [Member], register: [Member]) -> Bool {
  every ours, left in catalog {
    every theirs, right in register {
      if verdict_on(left, right) is some(given) {
        any row in rows {
          row.catalog == ours and row.register == theirs and row.finding == :verdict(given)
        }
      }
    }
  }
}

// Two entries share a row just when the sheets give them one of the four close verdicts, with any
// pins, and the row has that verdict.
pub proof fn agrees_with_the_sheets(survey: Survey, ours: Size, theirs: Size, pins: [Pair]) {
  require ours < survey.catalog.size and theirs < survey.register.size
  claim if survey.catalog[ours].reading is :drawn(left)
      and survey.register[theirs].reading is :drawn(right)
      and compare(left, right, pins) returns some(sheets) {
    every finding: Finding {
      survey.rows.has(Row { catalog: ours, register: theirs, finding })
        == (sheets.verdict.is_close() and finding == :verdict(sheets.verdict))
    }
  }

  spec given = verdict_on(survey.catalog[ours], survey.register[theirs])
  prove every finding: Finding {
    survey.rows.has(Row { catalog: ours, register: theirs, finding })
      == (given is some(it) and finding == :verdict(it))
  }
}

// An entry with all that can be worked out of it alone. It has no keys if it can't be in a pair.
type Study { member: Member, keys: (Outline, Signature)? }
  claim match (@member.reading, @keys) {
    (:drawn(molecule), some((outline, signature))) =>
      outline_of(molecule) == outline and signature.molecule == molecule
    (:drawn(molecule), none) => outline_of(molecule) is none
    (:unreadable(_), keys) => keys is none
  }

fn Study.of(item: Item) -> Study {
  claim result.member.item == item

  molecule = smiles.read(item.smiles) catch problem {
    return Study { member: Member { item, reading: :unreadable(problem.why) }, keys: none }
  }

  keys = Outline.of(molecule).map(outline => (outline, Signature.of(molecule)))
  Study {
    member: Member { item, reading: :drawn(molecule), identity: identity.of(molecule) },
    keys,
  }
}

fn Study.verdict_with(self, other: Study) -> Verdict? {
  claim result == verdict_on(@member, other.member)

  (some(ours), some(theirs)) = (@keys, other.keys) else return none
  verdict.of_outlines(ours.0, theirs.0, ours.1.is_duplicate_of(theirs.1))
}

fn Study.lone_finding(self) -> Finding {
  if @member.reading is :unreadable(_) { return :unreadable }
  if @keys is none { :verdict(:faulty) } else { :no_match }
}

// A survey that's under way. It studies the register, and then takes the catalog's entries in turn.
pub type Matcher {
  pub readonly catalog: Listing,
  pub readonly register: Listing,
  studies: List<Study> = [],
  done: List<Member> = [],
  rows: List<Row> = [],
}
  claim @studies.size <= @register.items.size and @done.size <= @catalog.items.size
  claim every at, study in @studies { study.member.item == @register.items[at] }
  claim every at, member in @done { member.item == @catalog.items[at] }
  claim @studies.size == @register.items.size or (@done.is_empty() and @rows.is_empty())
  claim every row in @rows {
    row.catalog is not none and is_true(row, @done, members_of(@studies))
  }
  claim has_every_pair(@rows, @done, members_of(@studies))
  claim every at in 0..@done.size {
    any row in @rows { row.catalog == at }
  }

spec fn members_of(studies: [Study]) -> List<Member> { studies.map(study => study.member) }

pub fn Matcher.new(catalog: Listing, register: Listing) -> Matcher { Matcher { catalog, register } }

// Takes the next entry, and returns false if there's none left.
pub fn Matcher.step(edit self) -> Bool {
  claim @catalog == old @catalog and @register == old @register
  claim result or (@studies.size == @register.items.size and @done.size == @catalog.items.size)

  if @register.items.get(@studies.size) is some(item) {
    @studies.push(Study.of(item))
    return true
  }

  study = Study.of(@catalog.items.get(@done.size) else return false)
  @rows.append(rows_of(study, @done.size, @studies))
  @done.push(study.member)
  true
}

// The rows of the catalog's entry at `catalog`.
fn rows_of(ours: Study, catalog: Size, register: [Study]) -> List<Row> {
  claim not result.is_empty()
  claim every row in result {
    row.catalog == catalog and match row.register {
      some(at) => at < register.size
        and row.finding is :verdict(given)
        and verdict_on(ours.member, register[at].member) == given
      none => every theirs in register { verdict_on(ours.member, theirs.member) is none }
    }
  }

  claim every at, theirs in register {
    if verdict_on(ours.member, theirs.member) is some(given) {
      result.has(Row { catalog, register: Size(at), finding: :verdict(given) })
    }
  }

  verdicts = register.map(theirs => ours.verdict_with(theirs))
  kin = List.filled_by(register.size, Size).filter_map(at => (try verdicts[at], at))
  if kin.is_empty() {
    return [Row { catalog, register: none, finding: ours.lone_finding() }]
  }

  kin
    .sorted_by(it => Int(it.0))
    .map(((given, at)) => Row { catalog, register: at, finding: :verdict(given) })
}

pub fn Matcher.finish(edit self) -> Survey {
  claim result.catalog.map(member => member.item) == old @catalog.items
  claim result.register.map(member => member.item) == old @register.items

  while @step() {}
  paired = Set.of(@rows.filter_map(row => row.register))
  lone = List.filled_by(@studies.size, Size).filter(at => not paired.has(at)).map(at => {
    Row { catalog: none, register: at, finding: @studies[at].lone_finding() }
  })

  Survey { catalog: @done, register: @studies.map(study => study.member), rows: @rows + lone }
}

// How many of the catalog's entries have a finding in their first row.
pub fn Survey.counts(self) -> List<(Finding, Int)> {
  var firsts = Map<Size, Finding>()
  for row in @rows {
    _ = firsts.get_or_insert(row.catalog else continue, row.finding)
  }

  findings.map(finding => (finding, firsts.count((_, first) => first == finding)))
}
