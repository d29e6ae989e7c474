// How the pair on the bench is shown. None of this is a step for Undo.
import storage
import ./workbench

pub table Mode | label: Str {
  sketch       | "Sketch"
  compare      | "Compare"
}

var chosen_mode = Mode.compare
pub live mode = if workbench.comparison is none { Mode.sketch } else { @chosen_mode }

pub fn show(chosen: Mode) { @chosen_mode = chosen }

// This counts the pairs that have been opened, so that each one's sheets can start afresh.
pub var openings = 0

pub fn start_afresh() {
  @openings += 1
  show(if workbench.comparison is none { :sketch } else { :compare })
}

// This is kept apart from the bench, so that neither Undo nor opening a pair changes it.
live saved_only_groups = storage.slot("only_groups", false)
pub live only_groups = @saved_only_groups.value

pub fn set_only_groups(is_on: Bool) { @saved_only_groups.set(is_on) }

// The difference that the pointer is on, which the drawings then pick out.
pub var spotlight: Size? = none

task clear_spotlight {
  restart on workbench.question, @only_groups

  @spotlight = none
}

pub fn set_spotlight(difference: Size?) { @spotlight = difference }
