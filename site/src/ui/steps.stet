// Undo and Redo.
import extra/undo { History }
import ../bench { Bench, Field }
import ./notes
import ./workbench

// What Undo or Redo goes to. `notes_handed_over` is how many notes had been recorded by then.
data Step { bench: Bench, is_just_opened: Bool, notes_handed_over: Int }

var history = History<Step>.new(200)

// Whether the bench came to be as it is by opening a pair, and not by changing one.
var is_just_opened = false

// The field whose typing is the latest step, so that Undo takes back all of it at once.
var typing_in: Field? = none

fn step_at(bench: Bench) -> Step {
  Step { bench, is_just_opened: @is_just_opened, notes_handed_over: notes.handed_over }
}

// Adds a step, which Undo takes back by going to `before`.
pub fn add(before: Bench, opens_a_pair: Bool = false) {
  @history.record(step_at(before))
  @is_just_opened = opens_a_pair
}

pub fn begin_typing(field: Field) {
  if @typing_in != field { add(workbench.bench) }
  @typing_in = field
}

pub fn end_typing() { @typing_in = none }

pub fn forget() {
  @history.clear()
  end_typing()
}

pub live can_undo = @history.can_undo()
pub live can_redo = @history.can_redo()

pub fn undo() {
  var next = step_at(workbench.bench)
  if @history.undo(edit next) { go_to(next, is_another_pair: @is_just_opened) }
}

pub fn redo() {
  var next = step_at(workbench.bench)
  if @history.redo(edit next) { go_to(next, is_another_pair: next.is_just_opened) }
}

// A step's own note may have gone to the shelf or to a record since. So it's only put back if
// typing it was the step, and no note has been recorded meanwhile.
fn go_to(next: Step, is_another_pair: Bool) {
  end_typing()
  @is_just_opened = next.is_just_opened
  if is_another_pair { return notes.turn_to(next.bench) }
  followed = Bench { ..next.bench, note: workbench.bench.note }
  was_typing = followed == workbench.bench and next.notes_handed_over == notes.handed_over
  workbench.put(if was_typing { next.bench } else { followed })
}
