// Says which note a pair has, and moves notes without changing that. A note may be in three places:
// in the pair's record, on the shelf, and on the bench.
import ./bench { Bench, PairKey }

// The notes that were left on pairs before they were recorded.
pub type Shelf = Map<PairKey, Text>

// The notes that aren't recorded yet. The one on the bench belongs to the `open` pair, and follows
// that through sketching and renaming. One on the shelf stays where it is, even if the bench passes
// through its pair. This only borrows them, since the field reads it after every letter.
pub data Notes { shelf: read Shelf, open: PairKey, on_bench: Str }

// The note that a pair has, given what its record says.
pub fn Notes.on(self, pair: PairKey, recorded: Str) -> Text {
  joined(recorded, @unrecorded_on(pair))
}

// The part of that which isn't in the record yet.
fn Notes.unrecorded_on(self, pair: PairKey) -> Text {
  joined(@shelf.get(pair) else "", if pair == @open { @on_bench } else { "" })
}

// Two notes that have come to be on one pair are both kept.
fn joined(earlier: Str, later: Str) -> Text {
  if earlier.is_empty() { return later }
  if later.is_empty() or later == earlier { earlier } else { "{earlier}; {later}" }
}

// All that may change when a note moves.
pub data Desk { bench: Bench, shelf: Shelf }

fn Desk.notes(self) -> Notes {
  Notes { shelf: @shelf, open: @bench.key(), on_bench: @bench.note }
}

// Every new pair begins blank, so a note that was kept for a blank one would turn up on the next.
fn is_blank(pair: PairKey) -> Bool { pair == Bench {}.key() }

spec fn keeps_note(before: Desk, after: Desk, pair: PairKey) -> Bool {
  every recorded: Text {
    after.notes().on(pair, recorded) == before.notes().on(pair, recorded)
  }
}

pub fn Desk.turn_to(edit self, next: Bench) {
  claim identical(@bench, Bench { ..next, note: @bench.note })

  // No note is lost, and none goes to another pair.
  claim every pair: PairKey { is_blank(pair) or keeps_note(old self, self, pair) }

  // The pair's whole note is on the bench, to follow it from here.
  claim is_blank(next.key()) or not @shelf.has(next.key())

  (from, to) = (@bench.key(), next.key())
  if not is_blank(from) and not @bench.note.is_empty() {
    @shelf[from] = @notes().unrecorded_on(from)
  }

  @bench = if is_blank(to) { next } else { Bench { ..next, note: @shelf.swap_remove(to) else "" } }
}

// Brings all of the open pair's unrecorded note onto the bench, where typing can change it.
pub fn Desk.gather_note(edit self) {
  claim identical(@bench, Bench { ..old @bench, note: @bench.note })
  claim every pair: PairKey { keeps_note(old self, self, pair) }
  claim not @shelf.has(@bench.key())

  @bench.note = joined(@shelf.swap_remove(@bench.key()) else "", @bench.note)
}

// Hands a pair's note over to its record, and returns all that the record is to say. Only the
// spaces around the new part are dropped.
pub fn Desk.take_note(edit self, pair: PairKey, recorded: Str) -> Text {
  claim result == joined(recorded, (old self).notes().unrecorded_on(pair).trim())
  claim @notes().on(pair, result) == result and @notes().unrecorded_on(pair) == ""
  claim every other: PairKey { other == pair or keeps_note(old self, self, other) }
  claim identical(@bench, Bench { ..old @bench, note: @bench.note })

  written = @notes().unrecorded_on(pair)
  _ = @shelf.swap_remove(pair)
  if pair == @bench.key() { @bench.note = "" }
  joined(recorded, written.trim())
}
