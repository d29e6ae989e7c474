// What the chemist has decided about a pair, kept with the drawings and with what the page found.
import csv
import json { Json }
import ./bench { Bench, Entry, PairKey }
import ./chemistry/formula
import ./compare/comparison { Comparison }
import ./compare/identity { Identities }
import ./compare/verdict { Verdict }
import ./words/sentences

pub table Decision | label: Str {
  duplicates       | "Duplicates"
  relatives        | "Relatives"
  drawing_error    | "Drawing error"
}

pub Decision is Json

// `differences` begins with any cautions about them, and ends by saying if lines were left out.
pub data Record {
  bench: Bench,
  verdict: Verdict,
  differences: List<Text>,
  decision: Decision,
  note: Text,
  made_at: Moment,
}

pub Record is Json

pub fn Record.new(
  bench: Bench,
  comparison: Comparison,
  decision: Decision,
  note: Str,
  now: Moment,
  only_groups: Bool = false,
) -> Record {
  // The switch has no say in the verdict, the match or the pins.
  claim result.verdict == comparison.verdict
  claim result.bench.choice == bench.choice and result.bench.pins == bench.pins

  // Whoever reads a record is told if its differences or its verdict may mislead.
  claim if comparison.is_forced { result.differences.has(sentences.forced) }
  claim if not comparison.is_exhaustive { result.differences.has(sentences.stopped_early) }
  spec alone = verdict.of_match_alone(comparison.account(bench.choice))
  claim if alone != result.verdict { result.differences.has(sentences.from_another_match(alone)) }

  // It has every line with the switch off, and every group's line with it on.
  spec chosen = comparison.account(bench.choice)
  claim every line in chosen.differences {
    if not only_groups
        or line.description.kind is :moved | :reattached | :added | :removed | :replaced {
      result.differences.has(sentences.difference(chosen.matching, line))
    }
  }

  account = comparison.account(bench.choice)
  differences = sentences.cautions(comparison, account)
    + sentences.differences(account, only_groups: only_groups)
  Record {
    bench: Bench { ..bench, note: "" },
    verdict: comparison.verdict,
    differences,
    decision,
    note,
    made_at: now,
  }
}

// The names are looked at first, since they rule out most records at no cost.
pub fn Record.is_about(self, pair: PairKey, identities: Identities) -> Bool {
  Bench { left, right, .. } = @bench
  (left.name, right.name) == (pair.left.name, pair.right.name) and @bench.key(identities) == pair
}

// The decision is the chemist's, but one that goes against the verdict is questioned first.
pub table doubt(decision: Decision, verdict: Verdict) -> Str? {
  :drawing_error | _       => none
  _              | :faulty => "One of the drawings has an atom with too many bonds."
  :duplicates    | :same   => none
  :duplicates    | _       => "The page didn't find these to be the same compound."
  :relatives     | :same   => "The page found these to be the same compound, unless their 3D form differs."
  :relatives     | _       => none
}

claim every verdict: Verdict { (doubt(:duplicates, verdict) is none) == (verdict == :same) }

// An entry that has no name goes by its formula.
pub fn title(entry: Entry) -> Text {
  if entry.name.is_empty() { formula.of(entry.drawing.molecule) } else { entry.name }
}

const headings: List<Text> = [
  "Recorded", "Catalog", "Catalog formula", "Register", "Register formula",
  "Verdict", "Differences", "3D form", "Decision", "Note",
]

pub fn as_csv(records: [Record]) -> Text {
  var writer = csv.Writer.for_people(',')
  writer.write_row(headings)
  for record in records {
    Bench { left, right, .. } = record.bench
    writer.write_row([
      "{record.made_at}",
      left.name,
      formula.of(left.drawing.molecule),
      right.name,
      formula.of(right.drawing.molecule),
      record.verdict.title,
      record.differences.join(" "),
      "unchecked",
      record.decision.label,
      record.note,
    ])
  }

  // Without the byte order mark, Excel garbles every formula's subscripts.
  "\u{feff}" + writer.take_text()
}
