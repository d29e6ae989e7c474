import csv
import json
import test_tabs { BrowserTab, css, role, wait }
import ../bench { Bench, named_entry }
import ../chemistry/dyes { sudan, sudan_hydrazone, sudan_reordered }
import ../lists/samples { large_catalog, large_register, small_catalog, small_register }
import ../records { Decision, Record, record_of }
import ./visits { download_records, download_table, open_page, paste_list }

with test_tabs

fn open_lists(catalog: Str = small_catalog, register: Str = small_register) -> BrowserTab {
  tab = open_page()
  paste_list(tab, "catalog", catalog)
  paste_list(tab, "register", register)
  tab
}

fn rows(tab: BrowserTab) -> List<Text> {
  tab.texts(css(".matches tbody td")).chunks(6).list().map(row => row.join("|"))
}

fn counts(tab: BrowserTab) -> List<Text> { tab.texts(css(".counts dd")) }

fn choose(tab: BrowserTab, number: Int) {
  tab.click(css(".matches tbody tr:nth-child({number}) button"))
}

fn names(tab: BrowserTab) -> List<Text> {
  [tab.value("Name in the catalog"), tab.value("Name in the register")]
}

fn filter_by(tab: BrowserTab, finding: Str) {
  tab.click(css(".lists button[aria-label*=Finding]"))
  tab.click(role(:checkbox, finding))
  tab.press("escape")
}

const nine_rows: List<Text> = [
  "2|Alizarin, pure|4|R-3|Same compound|",
  "2|Alizarin, pure|2|R-1|Isomers|",
  "3|Methyl orange|6|R-5|Same skeleton, another salt or hydrate|",
  "5|Sudan I|3|R-2|Same skeleton, hydrogen moved|",
  "6|Indigo|||No match|",
  "7|Lithol rubine|||Can't be read: [Ca+2] isn't an atom that this page can draw.|",
  "8|Slip|||A drawing has too many bonds|",
  "||5|R-4|No match|",
  "||7|R-6|A drawing has too many bonds|",
]

test "two lists make a table, under their counts and a word on 3D form" {
  tab = open_lists()
  expect rows(tab) == nine_rows
  expect counts(tab) == ["1", "1", "1", "0", "1", "1", "1"]
  expect tab.texts(css(".counts dt"))[3] == "Isomers"
  expect tab.has_text(css(".counts"), "3D form is unchecked")
  tab.resize(360, 740)
  expect not tab.overflows_horizontally(css("html"))
}

test "of two columns with one heading, the first counts" {
  tab = open_lists(
    catalog: "Name,SMILES,Name,SMILES\nA,CCO,B,CCN",
    register: "Name,SMILES\nC,OCC\nD,NCC",
  )

  expect rows(tab) == ["2|A|2|C|Same compound|", "||3|D|No match|"]
}

test "the table is searched and filtered by finding" {
  tab = open_lists()
  tab.type(css(".lists input[type=search]"), "ALIZARIN")
  wait(1s)
  expect rows(tab) == nine_rows[..2]
  filter_by(tab, "Isomers")
  expect rows(tab) == [nine_rows[1]]
  tab.type(css(".lists input[type=search]"), "")
  wait(1s)
  filter_by(tab, "Same skeleton, hydrogen moved")
  expect rows(tab) == [nine_rows[1], nine_rows[3]]
}

test "deciding the last page's only undecided pair goes back a page" {
  tab = open_lists(
    catalog: "Name,SMILES\nA,C",
    register: "Name,SMILES" + List.filled_by(26, at => "\nR-{at + 1},C").join(""),
  )

  tab.click("Only undecided pairs")
  tab.click("Next page")
  expect rows(tab) == ["2|A|27|R-26|Same compound|"]
  choose(tab, 1)
  tab.click("Duplicates")
  expect rows(tab).size == 25
}

test "a row opens its entries as one step, and a lone one opens alone" {
  tab = open_lists()
  choose(tab, 2)
  expect names(tab) == ["Alizarin, pure", "R-1"] and tab.texts(css(".verdict h2")) == ["Isomers"]
  expect tab.has_text(css(".ledger"), "OH has moved")
  tab.click("Undo")
  expect names(tab) == ["Alizarin", "Quinizarin"] and tab.is_disabled("Undo")

  choose(tab, 7)
  expect names(tab) == ["Slip", ""] and tab.texts(css(".formula"))[1] == ""
  expect tab.count(css("#left .fault")) == 1
  expect tab.count(css(".matches tbody tr:nth-child(6) button")) == 0
}

test "a decision shows in its row, in every tab, and outlasts the lists" {
  set_time_limit(120s)
  tab = open_lists()
  choose(tab, 2)
  tab.click("O1 in the catalog")
  tab.click("O1 in the register")
  tab.type("Note for the record", "R-1 is quinizarin")
  tab.click("Relatives")
  decided = nine_rows[1] + "Relatives"
  expect rows(tab)[1] == decided
  tab.click("Only undecided pairs")
  expect rows(tab) == [nine_rows[0], nine_rows[2], nine_rows[3]]

  wait(1s)
  tab.reload()
  other = open_page()
  wait(1s)
  expect rows(tab)[1] == decided and rows(other) == rows(tab)
  other.click("Remove the catalog")
  paste_list(other, "catalog", small_catalog)
  expect rows(tab)[1] == decided and rows(other) == rows(tab)

  // The record reopens with its pin, and sketching on it leaves the list as it was.
  choose(tab, 1)
  choose(tab, 2)
  expect tab.is_visible("Unpin O1") and tab.value("Note for the record") == "R-1 is quinizarin"
  tab.click(role(:tab, "Sketch"))
  tab.click("Copy the catalog's")
  expect rows(tab)[1] == decided

  filter_by(tab, "Same compound")
  expect rows(tab) == [nine_rows[0]]
  file = csv.rows(download_table(tab).text(), ',')
  expect file.size == 10 and file[2][8..] == ["Relatives", "R-1 is quinizarin"]

  tab.click("Remove the register")
  expect rows(tab) == [] and counts(tab) == []
  expect tab.texts(css(".logbook tbody td"))[..2] == ["Alizarin, pure / R-1", "Relatives"]
}

fn downloaded_decision(tab: BrowserTab) -> Text { csv.rows(download_table(tab).text(), ',')[1][8] }

test "a register that's exported again in another order keeps its decisions" {
  set_time_limit(120s)
  tab = open_lists(
    catalog: "Name,SMILES\nSudan I,{sudan}",
    register: "Name,SMILES\nSudan I,{sudan_reordered}",
  )

  choose(tab, 1)
  tab.click("Duplicates")
  tab.click("New pair")
  paste_list(tab, "register", "Name,SMILES\nSudan I,{sudan}")
  expect rows(tab) == ["2|Sudan I|2|Sudan I|Same compound|Duplicates"]
  expect downloaded_decision(tab) == "Duplicates"
  choose(tab, 1)
  expect tab.texts(css(".decision [aria-pressed=true]")) == ["Duplicates"]

  paste_list(tab, "register", "Name,SMILES\nSudan I,{sudan_hydrazone}")
  expect rows(tab) == ["2|Sudan I|2|Sudan I|Same skeleton, hydrogen moved|"]
  expect downloaded_decision(tab) == ""
}

// As an older page recorded Sudan I, once for each way in which the register spelled it.
fn store_record(tab: BrowserTab, register: Str, decision: Decision, made_at: Moment) {
  bench = Bench { left: named_entry("Sudan I", sudan), right: named_entry("Sudan I", register) }
  record = Record { ..record_of(bench, decision: decision), made_at }
  tab.store_file("records/{decision.name}", json.encode(record).bytes)
}

fn recorded(tab: BrowserTab) -> List<Text> { tab.texts(css(".logbook tbody td:nth-child(2)")) }

test "of a pair's older records all are kept, and the newest counts" {
  set_time_limit(120s)
  tab = open_lists(
    catalog: "Name,SMILES\nSudan I,{sudan}",
    register: "Name,SMILES\nSudan I,{sudan}",
  )

  store_record(tab, sudan, :relatives, Clock.now() - 48h)
  store_record(tab, sudan_reordered, :duplicates, Clock.now() - 24h)
  tab.reload()
  wait(1s)
  expect recorded(tab) == ["Duplicates", "Relatives"] and rows(tab)[0].ends_with("|Duplicates")

  // Neither takes the other's place when it's deleted and restored.
  for number in [1, 2] {
    tab.click(css(".logbook tbody tr:nth-child({number}) button.icon"))
    expect rows(tab)[0].ends_with(if number == 1 { "|Relatives" } else { "|Duplicates" })
    tab.click("Restore")
    expect recorded(tab) == ["Duplicates", "Relatives"]
    wait(1s)
  }

  choose(tab, 1)
  tab.click("Drawing error")
  expect recorded(tab) == ["Drawing error", "Relatives"]
  expect downloaded_decision(tab) == "Drawing error"
}

test "a note that isn't recorded yet is there whenever its row is opened again" {
  set_time_limit(120s)
  tab = open_page()
  tab.click("Try example lists")
  wait(1s)
  choose(tab, 1)
  tab.type("Note for the record", "jar 7")
  choose(tab, 2)
  expect tab.value("Note for the record") == ""
  tab.type("Note for the record", "jar 9")
  tab.reload()
  wait(1s)
  for _ in 0..2 {
    choose(tab, 1)
    expect tab.value("Note for the record") == "jar 7"
  }

  tab.click("Duplicates")
  expect tab.texts(css(".logbook tbody td:nth-child(4)")) == ["jar 7"]
  choose(tab, 2)
  expect tab.value("Note for the record") == "jar 9"
  files = [download_table(tab), download_records(tab)]
  expect files.map(it => (it.text().contains("jar 7"), it.text().contains("jar 9")))
    == [(true, false), (true, false)]
}

test "the table stays when a list is refused, and follows one that's taken" {
  set_time_limit(120s)
  tab = open_lists()
  for text in [
    "Name,Structure\nA,C",
    "Name,SMILES",
    "Name,SMILES\n\"Indigo,C",
    "Name,SMILES" + "\nA,C".repeat(1001),
  ] {
    paste_list(tab, "catalog", text)
    expect tab.count(css("dialog .alert")) == 1
    tab.click("Cancel")
    expect rows(tab) == nine_rows
  }

  paste_list(tab, "catalog", "Name,SMILES\nA,\nA,c1ccccc1")
  expect rows(tab)[..2] == ["2|A|||Can't be read: There's nothing to read yet.|", "3|A|||No match|"]
}

test "a file in one of Excel's other encodings keeps its accents" {
  text = "Name\tSMILES\r\nCrésol\tC"
  latin = text.chars.list().map(it => u8(Int(it)))
  tab = open_lists()
  tab.add_file("dyes.csv", "text/csv", each(latin, [0xff, 0xfe] + latin.flat_map(it => [it, 0])))
  tab.type(css(".list-card:first-child input[type=file]"), "dyes.csv")
  wait(1s)
  expect rows(tab)[0] == "2|Crésol|||No match|"
}

test "the example has a row for every finding" {
  tab = open_page()
  tab.click("Try example lists")
  wait(1s)
  expect counts(tab) == ["2", "1", "2", "0", "1", "1", "1"] and rows(tab)[1].contains("Isomers")
}

test "the Finding column can't be hidden, so a row still opens once all the others are" {
  tab = open_page()
  tab.click("Try example lists")
  wait(1s)
  tab.click("Columns")
  offered = tab.texts(css(".lists [aria-label=Columns] label"))
  expect offered == ["Catalog", "Register row", "Register", "Decision"]
  for column in offered { tab.click(role(:checkbox, column)) }
  tab.press("escape")
  expect tab.texts(css(".matches th")) == ["Catalog row", "Finding"]
  choose(tab, 2)
  expect names(tab) == ["Alizarin", "Solvent Orange 86"]
}

test "long lists show their progress, and a list that's replaced meanwhile leaves no trace" {
  set_time_limit(240s)
  (tab, other) = (open_page(), open_page())
  paste_list(tab, "catalog", large_catalog())
  tab.click("Paste the register")
  tab.paste(css("dialog textarea"), large_register())
  tab.click("Bring it in")
  wait(100ms)
  tab.click("Added groups")
  expect tab.has_text(css(".progress"), "of 2,000 entries") and names(tab)[0] == "Indigo"
  paste_list(other, "register", "Name,SMILES\nA,C")
  wait(2s)
  expect counts(tab) == ["0", "0", "0", "0", "1,000", "0", "0"] and counts(other) == counts(tab)
}
