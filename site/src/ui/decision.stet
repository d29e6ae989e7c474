// Where the chemist records what the pair on the bench is.
import widgets/dialog
import ../compare/comparison { Comparison }
import ../records { Decision, Record }
import ./display
import ./logbook
import ./notes
import ./workbench

pub view DecisionForm(comparison: Comparison) {
  live decided = logbook.current?.1.decision

  action decide(decision: Decision) {
    skip if running

    (pair, found, only_groups) = (copy workbench.bench, copy comparison, display.only_groups)
    if records.doubt(decision, found.verdict) is some(doubt) {
      question = "Record them as {decision.label.lower_ascii()}?"
      if not await dialog.confirm(question, detail: doubt, accept: "Record anyway") { return }
    }

    // Another tab may have changed the note, or opened another pair, during the question.
    note = notes.hand_over(pair.key())
    logbook.save(Record(pair, found, decision, note, Clock.now(), only_groups: only_groups))
  }

  <div class="decision">
    <h3 role="status">
      if @decided is none { "Record this pair as" } else { "Recorded as" }
    </h3>
    <div class="choices">
      for decision in Decision.all {
        <button aria-pressed={@decided == decision} on.click={decide(decision)}>
          {decision.label}
        </button>
      }
    </div>
    <input
      aria-label="Note for the record"
      placeholder="A note for the record, if you like"
      value={notes.shown}
      on.input={notes.write(value)}
      on.change={workbench.finish_writing(:note)}
    />
  </div>
}
