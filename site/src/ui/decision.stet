// Where the chemist records what the pair on the bench is.
import widgets/dialog
import ../compare/comparison { Comparison }
import ../records { Decision, Record }
import ./logbook
import ./workbench

pub view DecisionForm(comparison: Comparison) {
  live record_id = logbook.current?.0
  live decided = logbook.current?.1.decision
  live note = logbook.current?.1.note else workbench.bench.note

  fn write_note(text: Text) {
    if @record_id is some(id) { logbook.set_note(id, text) } else { workbench.write(:note, text) }
  }

  action decide(decision: Decision) {
    skip if running

    record = Record(
      workbench.bench,
      comparison,
      decision,
      @note,
      Clock.now(),
      only_groups: workbench.only_groups,
    )
    if records.doubt(decision, record.verdict) is some(doubt) {
      question = "Record them as {decision.label.lower_ascii()}?"
      if not await dialog.confirm(question, detail: doubt, accept: "Record anyway") { return }
    }

    logbook.save(record)
    if record.bench.key() == workbench.key { workbench.give_up_note() }
  }

  <div class="decision">
    <h3 role="status">
      if @decided is none { "Record this pair as" } else { "Recorded as" }
    </h3>
    <div class="choices">
      for decision in Decision.all {
        <button aria-pressed={@decided == decision} on.click={decide(decision)}>
          {decision.label}
        </button>
      }
    </div>
    <input
      aria-label="Note for the record"
      placeholder="A note for the record, if you like"
      value={@note}
      on.input={write_note(value)}
      on.change={workbench.finish_writing(:note)}
    />
  </div>
}
