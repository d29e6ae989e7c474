// The pairs that have been recorded, which are kept in the browser.
import browser
import fields
import icons { Icon }
import locale
import page
import storage
import worker
import extra/data_table
import widgets/dialog
import widgets/toasts
import ../bench { PairKey, Side }
import ../compare/identity { Identities }
import ../records { Record }
import ./workbench

live saved = storage.records<Record>("records")

live newest_first =
  @saved.all.map((id, record) => (id, record)).sorted_by(it => it.1.made_at).reversed()

pub live all = @newest_first.map(it => it.1)

pub var identities = Identities()

live unidentified = @all
  .flat_map(record => Side.all.map(side => copy record.bench.entry(side).drawing.molecule))
  .filter(molecule => not @identities.knows(molecule))

// This only saves time. Until it's done, an identity is worked out whenever it's needed.
task identify_records {
  restart on @unidentified

  molecules = copy @unidentified
  if molecules.is_empty() { return }
  @identities.absorb(await worker.run(() => Identities(molecules: molecules)) else return)
}

// A pair's record, with its id. If it has several from an older page, the newest counts.
pub fn record_of(pair: PairKey) -> (Text, Record)? {
  @newest_first.first_where(it => it.1.is_about(pair, @identities))
}

pub live current = record_of(workbench.key)

// A pair has one record, so a second decision takes the place of the first.
pub fn save(record: Record) {
  @saved.set(record_of(record.bench.key())?.0 else page.uuid(), record)
}

pub fn set_note(id: Str, note: Str) { @saved.change(id, record => record.note = note) }

fn reopen(id: Str) {
  record = @saved.all.get(id) else return
  workbench.open(record.bench)
  Window.scroll_into_view("top")
}

action delete(id: Text) {
  overlap if running

  record = copy @saved.all.get(id) else return
  @saved.remove(id)
  pair = record.bench.key()

  // The other records that an older page made of this pair aren't newer decisions, and all stay.
  others = @all.filter(it => it.is_about(pair, @identities)).map(it => it.made_at)
  if not await toasts.show_with_button("The record was deleted.", "Restore") { return }
  if record_since(pair, others) is not none {
    detail = "This pair has been recorded again since you deleted it."
    if not await dialog.confirm("Replace the newer record?", detail: detail, accept: "Replace it") {
      return
    }
  }

  @saved.set(record_since(pair, others) else id, record)
}

// The id of a pair's record, unless that was made at one of some moments.
fn record_since(pair: PairKey, moments: [Moment]) -> Text? {
  (id, record) = try record_of(pair)
  if moments.has(record.made_at) { none } else { id }
}

fn download() {
  Files.download(File([records.as_csv(@all)], "dye-pairs.csv"))
}

pub data Row { id: Text, pair: Text, decision: Text, verdict: Text, note: Text, made_at: Moment }
pub Row is fields.Fields

fn row_of(id: Str, record: Record) -> Row {
  Row {
    id,
    pair: "{records.title(record.bench.left)} / {records.title(record.bench.right)}",
    decision: record.decision.label,
    verdict: record.verdict.title,
    note: record.note,
    made_at: record.made_at,
  }
}

pub view Logbook() {
  live rows = @newest_first.map(((id, record)) => row_of(id, record))
  live columns = [
    data_table.column("pair", "Catalog / register", cell_class: "wrap"),
    data_table.column("decision", "Decision", filter: true),
    data_table.column("verdict", "Verdict (3D unchecked)", cell_class: "wrap"),
    data_table.column("note", "Note", cell_class: "wrap"),
    data_table.column("made_at", "Recorded", searchable: false),
    data_table.actions_column("Delete"),
  ]
  live table = data_table.table(@rows, row => row.id, @columns)

  <section class="logbook sheet" aria-label="Recorded pairs">
    <h2>"Recorded pairs"</h2>
    if @rows.is_empty() {
      <p class="muted">
        "None yet. Each pair that you record is listed here, and kept in this browser."
      </p>
    } else {
      <data_table.DataTable table={@table} label="Recorded pairs">
        view buttons() {
          <button on.click={download()}><Icon name={icons.download}/>"Download all as CSV"</button>
        }
        view cell(row, field) {
          match field {
            "pair" => <button class="link" on.click={reopen(row.id)}>{row.pair}</button>
            "made_at" => if locale.local_date(row.made_at) is some(day) { "{locale.date(day)}" }
            "actions" => {
              <button
                class="ghost icon small"
                aria-label="Delete {row.pair}"
                on.click={delete(row.id)}
              >
                <Icon name={icons.trash_2}/>
              </button>
            }
            else => "{@table.cell_text(row, field)}"
          }
        }
      </data_table.DataTable>
    }
  </section>
}
