// The switch "Only groups": what it does to the list, the drawings and the records.
import csv
import test_tabs { BrowserTab, css, role, wait }
import ../chemistry/dyes { methylene_blue, sudan, sudan_hydrazone }
import ./visits { download_records, download_table, open_page, open_pair }
import ../words/sentences

with test_tabs

const para_red = "O=C1C=Cc2ccccc2C1=NNc1ccc(cc1)N(=O)=O"

fn only_groups_of(catalog: Str, register: Str) -> BrowserTab {
  tab = open_pair(catalog, register)
  tab.click("Only groups")
  tab
}

fn lines(tab: BrowserTab) -> List<Text> {
  tab.texts(css(".difference > span")).chunks(2).list().map(line => line.join(" "))
}

fn kinds(tab: BrowserTab) -> List<Text> { tab.texts(css(".difference b")) }

fn left_out(tab: BrowserTab) -> Text { tab.texts(css(".only-groups [role=status]")).join("") }

// Each record's Differences.
fn recorded(tab: BrowserTab) -> List<Text> {
  csv.rows(download_records(tab).text(), ',')[1..].map(row => row[6])
}

test "an alternated ring is left out of the list and both drawings, in every tab, with no Undo" {
  tab = open_page()
  both = lines(tab)
  shared = tab.count(css(".shared line"))
  expect not tab.is_checked("Only groups") and both.size == 2 and left_out(tab) == ""
  expect tab.texts(css(".mark .letter")) == ["A", "B", "A", "B"]

  tab.click("Only groups")
  expect lines(tab) == ["A Moved. OH has moved from C3 to C6."]
  expect left_out(tab) == "1 line left out."
  expect tab.texts(css(".mark .letter")) == ["A", "A"] and tab.count(css(".kind-alternated")) == 0
  expect tab.count(css(".shared line")) == shared
  expect tab.texts(css(".verdict h2")) == ["Isomers"] and tab.is_disabled("Undo")

  tab.reload()
  other = open_page()
  expect tab.is_checked("Only groups") and other.is_checked("Only groups")
  other.click("Only groups")
  wait(1s)
  expect lines(tab) == both and lines(other) == both and left_out(tab) == ""
  expect tab.texts(css(".mark .letter")) == ["A", "B", "A", "B"]
}

test "a decision records what's listed, and the switch by itself changes no record" {
  tab = only_groups_of(sudan, para_red)
  expect lines(tab) == ["A Added. The register adds NO₂ at C17."]
  tab.click("Relatives")
  expect recorded(tab) == ["The register adds NO₂ at C17. 1 line left out."]
  file = download_records(tab).text()

  tab.click("Only groups")
  expect lines(tab)[1] == "B Hydrogen. Hydrogen has moved from O1 to N13."
  expect download_records(tab).text() == file
  tab.click("Relatives")
  expect recorded(tab) == ["The register adds NO₂ at C17. Hydrogen has moved from O1 to N13."]
}

test "neither another pair, nor Undo, nor reopening a record changes the switch" {
  tab = open_page()
  is_on = each(true, false)
  if not is_on { tab.click("Only groups") }
  tab.click("Relatives")
  tab.click("Added groups")
  tab.click("Only groups")
  for step in ["Undo", "Upside down", "Alizarin / Quinizarin"] {
    tab.click(step)
    expect tab.is_checked("Only groups") == is_on
  }
}

test "tautomers keep their verdict when their one line is left out" {
  tab = only_groups_of(sudan, sudan_hydrazone)
  expect tab.texts(css(".verdict h2")) == ["Same skeleton, hydrogen moved"]
  expect lines(tab) == [] and tab.count(css(".mark")) == 0 and left_out(tab) == "1 line left out."
}

test "a replaced atom's line stays, and its charge's is left out" {
  tab = open_pair(methylene_blue, "C[N+](C)=C1C=CC2=Nc3ccc(cc3OC2=C1)N(C)C.[Cl-]")
  expect kinds(tab) == ["Replaced.", "Charge."]
  tab.click("Only groups")
  expect kinds(tab) == ["Replaced."] and left_out(tab) == "1 line left out."
}

test "if no line is left out, neither the page nor the record says so" {
  tab = only_groups_of(methylene_blue, "CN(C)c1ccc2nc3ccc(cc3[o+]c2c1)N(C)C.[Cl-]")
  expect kinds(tab) == ["Replaced."] and left_out(tab) == ""
  tab.click("Relatives")
  expect recorded(tab).map(it => "A Replaced. {it}") == lines(tab)
}

test "a reduced dye keeps its line about hydrogen, so that the counts still add up" {
  tab = only_groups_of("O=C1C=CC(=O)C=C1", "Oc1ccc(O)cc1")
  line = "The register has more hydrogen at O1 and O6."
  expect lines(tab) == ["A Hydrogen. {line}"] and left_out(tab) == ""
  expect tab.texts(css(".ledger [data-label=H]")) == ["4", "+2", "6"]
  expect tab.texts(css(".mark .letter")) == ["A", "A"]
  tab.click("Relatives")
  expect recorded(tab) == [line]
}

test "the pins, the match and a caution stay, on the page and in the record" {
  tab = open_page()
  tab.click("A wandering charge")
  tab.click("C1 in the catalog")
  tab.click("C7 in the register")
  rest = css(".verdict, .bar, .tally, .number")
  before = tab.texts(rest)
  tab.click("Only groups")
  expect tab.texts(rest) == before and tab.is_visible(sentences.forced) and left_out(tab) != ""
  tab.click("Duplicates")
  expect recorded(tab)[0].starts_with(sentences.forced)
    and recorded(tab)[0].ends_with(left_out(tab))
}

test "a line that's left out while it's pointed at doesn't leave the others faded" {
  tab = open_page()
  tab.hover(css(".difference.kind-alternated"))
  expect tab.count(css(".faded")) == 2
  tab.press_in(role(:switch, "Only groups"), "space")
  expect lines(tab).size == 1 and tab.count(css(".faded")) == 0
}

test "the switch changes nothing in the table of whole lists, or in its download" {
  tab = open_page()
  tab.click("Try example lists")
  wait(1s)
  (table, file) = (tab.texts(css(".matches td")), download_table(tab).text())
  tab.click("Only groups")
  wait(1s)
  expect table.size == 60 and tab.texts(css(".matches td")) == table
  expect download_table(tab).text() == file
}
