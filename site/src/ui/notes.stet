// The notes as the page keeps them. desk.stet has the rules.
import storage
import ../bench { Bench, PairKey }
import ../desk { Desk, Notes, Shelf }
import ./logbook
import ./workbench

// The shelf is kept apart from the bench, which is saved far more often.
live shelf = storage.slot("notes", Shelf())

fn note_on(pair: PairKey, recorded: Str) -> Text {
  notes = Notes { shelf: @shelf.value, open: workbench.key, on_bench: workbench.bench.note }
  notes.on(pair, recorded)
}

fn has_unrecorded(pair: PairKey) -> Bool { note_on(pair, "") != "" }

// What the field shows.
pub live shown = note_on(workbench.key, logbook.current?.1.note else "")

// How many notes have gone to their records. There's no step to undo for that.
pub var handed_over = 0

fn change_desk<R>(change: fn(edit Desk) -> R) -> R {
  var next = Desk { bench: workbench.bench, shelf: @shelf.value }
  answer = change(edit next)
  if next.bench != workbench.bench { workbench.put(next.bench) }
  if next.shelf != @shelf.value { @shelf.set(next.shelf) }
  answer
}

// Puts another pair on the bench, and leaves each note with its own.
pub fn turn_to(pair: Bench) { change_desk(it => it.turn_to(pair)) }

// What's typed takes the place of all that the field showed.
pub fn write(text: Text) {
  if logbook.current?.0 is some(id) {
    logbook.set_note(id, text)
    if has_unrecorded(workbench.key) { _ = hand_over(workbench.key) }
  } else {
    if @shelf.value.has(workbench.key) { change_desk(it => it.gather_note()) }
    workbench.write(:note, text)
  }
}

// The whole note for a pair's record, which from now on is the only place that has it.
pub fn hand_over(pair: PairKey) -> Text {
  if has_unrecorded(pair) { @handed_over += 1 }
  recorded = copy logbook.record_of(pair)?.1.note else ""
  change_desk(it => it.take_note(pair, recorded))
}
