// The page's state: the pair on the bench, and what comparing it gives.
import storage
import ../bench { Bench, Side }
import ../examples { Example }

live saved = storage.slot("bench", Example.moved.bench())

pub live bench = @saved.value

// The search only runs again when the question changes, and not when a drawing is moved or named.
live question = @bench.question()
pub live comparison = @question.answer()
pub live account = @comparison.map(it => it.account(@bench.choice))

// The difference that the pointer or the focus is on, which the drawings then pick out.
pub var spotlight: Size? = none

pub fn set_spotlight(difference: Size?) { @spotlight = difference }

pub fn rename(side: Side, name: Str) {
  var next = copy @bench
  next.entry(side).name = name.trim()
  @saved.set(next)
}

// This counts the pairs that have been opened, so that each one's sheets can start afresh.
pub var openings = 0

pub fn open(pair: Bench) {
  @saved.set(pair)
  @openings += 1
}
