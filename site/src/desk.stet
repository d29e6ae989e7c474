// The pair on the bench, and the notes that were left on other pairs before they were recorded.
import ./bench { Bench, PairKey }

pub type Shelf = Map<PairKey, Text>

// The bench's own note follows its pair through sketching and renaming. A note on the shelf stays
// where it is, even if the bench passes through its pair on the way to another.
pub data Desk { bench: Bench, shelf: Shelf }

// Two notes that have come to be on one pair are both kept.
pub fn joined(earlier: Str, later: Str) -> Text {
  if earlier.is_empty() { return later }
  if later.is_empty() or later == earlier { earlier } else { "{earlier}; {later}" }
}

// What's written on a pair, and isn't recorded yet.
pub fn Desk.note_on(self, pair: PairKey) -> Text {
  joined(@shelf.get(pair) else "", if pair == @bench.key() { @bench.note } else { "" })
}

// Every new pair begins blank, so a note that was kept for a blank one would turn up on the next.
fn is_blank(pair: PairKey) -> Bool { pair == Bench {}.key() }

pub fn Desk.turn_to(edit self, next: Bench) {
  claim identical(@bench, Bench { ..next, note: @bench.note })

  // No note is lost, and none goes to another pair.
  claim every pair: PairKey { is_blank(pair) or @note_on(pair) == (old self).note_on(pair) }

  // The pair's whole note is on the bench, to follow it from here.
  claim is_blank(next.key()) or not @shelf.has(next.key())

  (from, to) = (@bench.key(), next.key())
  if not is_blank(from) and not @bench.note.is_empty() { @shelf[from] = @note_on(from) }
  @bench = if is_blank(to) { next } else { Bench { ..next, note: @shelf.swap_remove(to) else "" } }
}

// Hands a pair's note over to its record.
pub fn Desk.take_note(edit self, pair: PairKey) -> Text {
  claim result == (old self).note_on(pair) and @note_on(pair) == ""
  claim every other: PairKey {
    other == pair or @note_on(other) == (old self).note_on(other)
  }

  claim identical(@bench, Bench { ..old @bench, note: @bench.note })

  note = @note_on(pair)
  _ = @shelf.swap_remove(pair)
  if pair == @bench.key() { @bench.note = "" }
  note
}
