// The pair on the bench, what comparing it gives, and the ways to change it.
import storage
import ../bench { Bench, Field }
import ../compare/identity { Identities }
import ../examples { Example }
import ./display
import ./notes
import ./steps

// Every tab shows the same bench, and Undo mustn't take back what was done in another.
live saved = storage.slot("bench", Example.moved.bench(), on.outside_change: steps.forget())

var on_trial: Bench? = none

pub live bench = @on_trial else @saved.value

// The search only runs again when the question changes, and not when a drawing is moved or named.
pub live question = @bench.question()
pub live comparison = @question.answer()
pub live account = @comparison.map(it => it.account(@bench.choice))

// Likewise, a key needn't be worked out afresh for each letter of a name or a note.
live identities = Identities(molecules: [@question.left, @question.right])
pub live key = @bench.key(identities: @identities)

// Replaces the bench, with no step for Undo. A pair is compared before it's saved, so if that
// stalls or panics, the page still opens next time.
pub fn put(next: Bench) {
  steps.end_typing()
  @on_trial = next
  _ = (@comparison, @key)
  @saved.set(next)
  @on_trial = none
}

// Makes a change to the bench, as one step that can be undone.
pub fn update<E>(change: fn(edit Bench) fails E) fails E {
  var next = copy @bench
  change(edit next)
  if next != @bench { steps.add(@bench) }
  put(next)
}

// Each key is saved, since a field says nothing when its tab is reloaded or closed.
pub fn write(field: Field, text: Text) {
  steps.begin_typing(field)
  @saved.change(it => it.text(field) = copy text)
}

pub fn finish_writing(field: Field) {
  steps.end_typing()
  @saved.change(it => it.text(field) = it.text(field).trim())
}

pub fn open(pair: Bench) {
  before = copy @bench
  steps.end_typing()
  notes.turn_to(pair)
  if @bench != before { steps.add(before, opens_a_pair: true) }
  display.start_afresh()
}
