// The page's state: the pair on the bench, and what comparing it gives.
import storage
import ../bench { Bench }
import ../examples { Example }

live saved = storage.slot("bench", Example.moved.bench())

pub live bench = @saved.value

// This counts the pairs that have been opened, so that each one's sheets can start afresh.
pub var openings = 0

pub fn open(pair: Bench) {
  @saved.set(pair)
  @openings += 1
}
