// The page's state: the pair on the bench, and what comparing it gives.
import storage
import extra/undo { History }
import ../bench { Bench, Field }
import ../compare/identity { Identities }
import ../examples { Example }
import ./display
import ./notes

// What Undo goes back to. `opening` tells which opening of a pair the bench dates from, and
// `notes_recorded` how many notes had gone to their records by then.
data Step { bench: Bench, opening: Int, notes_recorded: Int }

var history = History<Step>.new(200)
var opening = 0
live step = Step { bench: @bench, opening: @opening, notes_recorded: notes.handed_over }

// The field whose typing is the latest step, so that Undo takes back all of it at once.
var typing_in: Field? = none

// Every tab shows the same bench, and Undo mustn't take back what was done in another.
live saved = storage.slot("bench", Example.moved.bench(), on.outside_change: forget_steps())

fn forget_steps() {
  @history.clear()
  @typing_in = none
}

var on_trial: Bench? = none

// A pair is compared before it's saved. If that stalls or panics, the page still opens next time.
pub fn put(next: Bench) {
  @typing_in = none
  @on_trial = next
  _ = (@comparison, @key)
  @saved.set(next)
  @on_trial = none
}

pub live bench = @on_trial else @saved.value

// The search only runs again when the question changes, and not when a drawing is moved or named.
pub live question = @bench.question()
pub live comparison = @question.answer()
pub live account = @comparison.map(it => it.account(@bench.choice))

// Likewise, a key needn't be worked out afresh for each letter of a name or a note.
pub live identities = Identities(molecules: [@question.left, @question.right])
pub live key = @bench.key(identities: @identities)

// Makes a change to the bench, as one step that can be undone.
pub fn update<E>(change: fn(edit Bench) fails E) fails E {
  var next = copy @step
  @history.change(edit next, it => change(edit it.bench))
  put(next.bench)
}

pub live can_undo = @history.can_undo()
pub live can_redo = @history.can_redo()

pub fn undo() {
  var next = copy @step
  if @history.undo(edit next) { go_to(next) }
}

pub fn redo() {
  var next = copy @step
  if @history.redo(edit next) { go_to(next) }
}

// A step's own note may have gone to the shelf or to a record since. So it's only put back if
// typing it was the step, and no note has been recorded meanwhile.
fn go_to(next: Step) {
  @typing_in = none
  if next.opening != @opening {
    @opening = next.opening
    return notes.turn_to(next.bench)
  }

  followed = Bench { ..next.bench, note: @bench.note }
  was_typing = followed == @bench and next.notes_recorded == notes.handed_over
  put(if was_typing { next.bench } else { followed })
}

// Each key is saved, since a field says nothing when its tab is reloaded or closed.
pub fn write(field: Field, text: Text) {
  if @typing_in != field { @history.record(@step) }
  @typing_in = field
  @saved.change(it => it.text(field) = copy text)
}

pub fn finish_writing(field: Field) {
  @typing_in = none
  @saved.change(it => it.text(field) = it.text(field).trim())
}

// This counts the pairs that have been opened, so that each one's sheets can start afresh.
pub var openings = 0

pub fn open(pair: Bench) {
  before = copy @step
  @typing_in = none
  notes.turn_to(pair)
  @openings += 1
  if @bench != before.bench {
    @history.record(before)
    @opening = @openings
  }

  display.show(if @comparison is none { :sketch } else { :compare })
}
