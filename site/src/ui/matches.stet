// The table of which entries of the two lists belong together.
import browser
import icons { Icon }
import worker
import extra/data_table { FilterOption, Query }
import ../lists/lines { Decisions, Line, Sieve }
import ../lists/survey { Matcher, Survey }
import ./caveat { Caveat }
import ./lists
import ./logbook
import ./workbench

// The progress that's shown moves on after this many entries.
const batch = 25

// A longer text could take so long to lay out that the page would stall each time it opened.
const max_shown_bytes = 300

type Stage = idle | matching(done: Int, total: Int) | failed

var stage = Stage.idle
var finished: Survey? = none

// All that's done to an entry is done in a worker, which a change to either list stops. So the
// sheets stay usable, and no entry can keep the page from opening.
task match_lists {
  restart on lists.catalog, lists.register

  @finished = none
  @stage = :idle
  (catalog, register) = (copy lists.catalog else return, copy lists.register else return)
  total = catalog.items.size + register.items.size
  @stage = :matching(done: 0, total)
  var matcher = await worker.keep(() => Matcher(catalog, register)) else {
    @stage = :failed
    return
  }

  for done in 0..total by batch {
    @stage = :matching(done, total)
    await matcher.run((edit it) => {
      for _ in 0..batch { _ = it.step() }
    })
  }

  @finished = await matcher.run((edit it) => it.finish())
  @stage = :idle
}

pub view Matches() {
  match @stage {
    :idle => if @finished is some(found) { <Results found={found}/> }
    :matching(done, total) => {
      <label class="progress">
        "Matching the lists: {done.with_commas()} of {total.with_commas()} entries"
        <progress value={done} max={total}></progress>
      </label>
    }
    :failed => <p class="alert danger" role="alert">
      "The matching couldn't start. Reload the page to try again."
    </p>
  }
}

const columns: List<data_table.Column> = [
  data_table.column("catalog_row", "Catalog row", sortable: false),
  data_table.column("catalog", "Catalog", sortable: false, cell_class: "wrap"),
  data_table.column("register_row", "Register row", sortable: false),
  data_table.column("register", "Register", sortable: false, cell_class: "wrap"),
  data_table.column(
    "finding",
    "Finding",
    sortable: false,
    filter: true,
    options: survey.findings.map(it => FilterOption { value: it.title(), label: it.title() }),
    cell_class: "wrap",
  ),
  data_table.column("decision", "Decision", sortable: false),
]

fn shortened(text: Str) -> Text {
  if text.size > max_shown_bytes { "{text.first_bytes(max_shown_bytes)}…" } else { text }
}

// Two lists can make a million rows, so the table is only handed the page that it shows.
view Results(found: Survey) {
  var query = Query {}
  live decisions = Decisions.of(found, logbook.all, identities: logbook.identities)
  live sieve = Sieve {
    words: @query.search_words(),
    findings: @query.filter_values("finding"),
    only_undecided: @query.filter_value("undecided") != "",
  }

  live sifted = @sieve.sift(found, @decisions)
  live page = @query.page_of(@sifted)
  live table = data_table.table(
    @page.rows.map(position => Line.of(found, @decisions, position)),
    line => "{line.position}",
    columns,
    @query,
    server_total: @page.total,
    own_filters: ["undecided"],
    on.query: @query = value,
  )

  fn open(line: Line) {
    pair = lines.bench_of(found, found.rows[line.position]) else return
    workbench.open(logbook.record_of(pair.key())?.1.bench else pair)
    Window.scroll_into_view("top")
  }

  fn download() {
    Files.download(File([lines.as_csv(found, @decisions)], "dye-matches.csv"))
  }

  <Counts found={found}/>
  <data_table.DataTable table={@table} label="Matched entries" class="matches">
    view filters() {
      <label>
        <input
          type="checkbox"
          checked={@sieve.only_undecided}
          on.change={@table.show(
            @query.with_filter_value("undecided", if checked { "yes" } else { "" })
          )}
        />
        "Only undecided pairs"
      </label>
    }
    view buttons() {
      <button on.click={download()}><Icon name={icons.download}/>"Download the whole table"</button>
    }
    view cell(line, field) {
      text = shortened(@table.cell_text(line, field))
      if field == "finding" and line.can_open {
        <button
          class="link row-link"
          aria-label="{text}: open {line.row_numbers()}"
          on.click={open(line)}
        >
          {text}
        </button>
      } else {
        {text}
      }
    }
  </data_table.DataTable>
}

view Counts(found: Survey) {
  <div class="counts">
    <h3>"The catalog's entries, each under its first row's finding"</h3>
    <dl>
      for at, (finding, count) in found.counts() key at {
        <div class.muted={count == 0}><dt>{finding.title()}</dt><dd>{count.with_commas()}</dd></div>
      }
    </dl>
    <Caveat/>
  </div>
}
