// The page's state: the pair on the bench, and what comparing it gives.
import storage
import extra/undo { History }
import ../bench { Bench, Field }
import ../compare/identity { Identities }
import ../examples { Example }

var history = History<Bench>.new(200)

// The field whose typing is the latest step, so that Undo takes back all of it at once.
var typing_in: Field? = none

// Every tab shows the same bench, and Undo mustn't take back what was done in another.
live saved = storage.slot("bench", Example.moved.bench(), on.outside_change: forget_steps())

fn forget_steps() {
  @history.clear()
  @typing_in = none
}

var on_trial: Bench? = none

// A pair is compared before it's saved. If that stalls or panics, the page still opens next time.
fn put(next: Bench) {
  @typing_in = none
  @on_trial = next
  _ = (@comparison, @key)
  @saved.set(next)
  @on_trial = none
}

pub live bench = @on_trial else @saved.value

// The search only runs again when the question changes, and not when a drawing is moved or named.
pub live question = @bench.question()
pub live comparison = @question.answer()
pub live account = @comparison.map(it => it.account(@bench.choice))

// Likewise, a key needn't be worked out afresh for each letter of a name or a note.
live identities = Identities(molecules: [@question.left, @question.right])
pub live key = @bench.key(identities: @identities)

pub table Mode | label: Str {
  sketch       | "Sketch"
  compare      | "Compare"
}

var chosen_mode = Mode.compare
pub live mode = if @comparison is none { Mode.sketch } else { @chosen_mode }

pub fn show(chosen: Mode) { @chosen_mode = chosen }

// This is kept apart from the bench, so that neither Undo nor opening a pair changes it.
live saved_only_groups = storage.slot("only_groups", false)
pub live only_groups = @saved_only_groups.value

pub fn set_only_groups(is_on: Bool) { @saved_only_groups.set(is_on) }

// The difference that the pointer is on, which the drawings then pick out.
pub var spotlight: Size? = none

task clear_spotlight {
  restart on @question, @only_groups

  @spotlight = none
}

pub fn set_spotlight(difference: Size?) { @spotlight = difference }

// Makes a change to the bench, as one step that can be undone.
pub fn update<E>(change: fn(edit Bench) fails E) fails E {
  var next = copy @bench
  @history.change(edit next, change)
  put(next)
}

pub live can_undo = @history.can_undo()
pub live can_redo = @history.can_redo()

pub fn undo() {
  var next = copy @bench
  if @history.undo(edit next) { put(next) }
}

pub fn redo() {
  var next = copy @bench
  if @history.redo(edit next) { put(next) }
}

// Each key is saved, since a field says nothing when its tab is reloaded or closed.
pub fn write(field: Field, text: Text) {
  if @typing_in != field { @history.record(@bench) }
  @typing_in = field
  @saved.change(it => it.text(field) = copy text)
}

pub fn finish_writing(field: Field) {
  @typing_in = none
  @saved.change(it => it.text(field) = it.text(field).trim())
}

// Once a record has the note, there's no step to undo.
pub fn give_up_note() { @saved.change(it => it.note = "") }

// This counts the pairs that have been opened, so that each one's sheets can start afresh.
pub var openings = 0

pub fn open(pair: Bench) {
  update(it => it = pair)
  @openings += 1
  show(if @comparison is none { :sketch } else { :compare })
}
