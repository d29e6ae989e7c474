// Lists the differences as a sum, which leads from the catalog's atom counts to the register's.
import fields
import extra/data_table
import ../bench { Side }
import ../chemistry/element { Element }
import ../compare/account { Account }
import ../compare/excerpt { Excerpt }
import ../words/sentences
import ./display
import ./workbench

// A row has either a side's totals, or the changes that one difference makes.
pub data LedgerRow { id: Text, side: Side? = none, difference: Size? = none }
pub LedgerRow is fields.Fields

fn rows_of(excerpt: Excerpt) -> List<LedgerRow> {
  changes = excerpt.listed.map(at => LedgerRow { id: "{at}", difference: at })
  [LedgerRow { id: "left", side: :left }] + changes + [LedgerRow { id: "right", side: :right }]
}

fn columns_of(account: Account) -> List<data_table.Column> {
  matching = account.matching
  present = Element.all.filter(it => matching.left.count(it) + matching.right.count(it) > 0)
  [data_table.column("what", "Atom counts", cell_class: "wrap", has_data: false)] + present.map(
    it => data_table.column(it.name, it.symbol, width: 48, numeric: true, has_data: false)
  )
}

fn signed(change: Int) -> Text {
  if change == 0 { "·" } else if change > 0 { "+{change}" } else { "−{-change}" }
}

pub view Ledger(account: Account) {
  live excerpt = Excerpt.of(account, display.only_groups)
  live table =
    data_table.table(rows_of(@excerpt), row => row.id, columns_of(account), is_paged: false)

  <div class="only-groups">
    <label>
      <input
        type="checkbox"
        role="switch"
        checked={display.only_groups}
        on.change={display.set_only_groups(checked)}
      />
      "Only groups"
    </label>
    <span class="muted" role="status">{sentences.left_out(@excerpt) else ""}</span>
  </div>
  <data_table.Table
    table={@table}
    label="Differences"
    cards={false}
    class="ledger"
    style.--elements={@table.visible_columns.size - 1}
  >
    view row(index, row) {
      <data_table.TableRow
        table={@table}
        index={index}
        row={row}
        class.total={row.record.side is not none}
        on.pointerenter={display.set_spotlight(row.record.difference)}
        on.pointerleave={display.set_spotlight(none)}
      >
        view cell(record, field) {
          <Cell account={account} row={record} element={Element.from_name(field)}/>
        }
      </data_table.TableRow>
    }
  </data_table.Table>
}

view Cell(account: Account, row: LedgerRow, element: Element?) {
  if row.side is some(side) {
    molecule = if side == :left { account.matching.left } else { account.matching.right }
    if element is some(counted) { "{molecule.count(counted)}" } else { {side.title} }
  } else if row.difference is some(at) and account.differences.get(at) is some(difference) {
    if element is some(counted) {
      {signed(account.change(difference, counted))}
    } else {
      kind = difference.description.kind
      <div class="difference kind-{kind.name}">
        <span class="letter">{sentences.letter(at)}</span>
        <span>
          <b>"{kind.title}. "</b>
          {sentences.difference(account.matching, difference)}
        </span>
      </div>
    }
  }
}
