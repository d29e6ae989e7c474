import test_tabs { BrowserTab, css, role, wait }
import ../lists/samples { small_catalog, small_register }
import ./visits { open_page, paste_list }

with test_tabs

fn sizes(tab: BrowserTab) -> List<Text> { tab.texts(css(".list-card .size")) }

fn choose_catalog(tab: BrowserTab, bytes: [u8]) {
  tab.add_file("dyes.csv", "text/csv", bytes)
  tab.type(css(".list-card:first-child input[type=file]"), "dyes.csv")
  wait(1s)
}

test "lists are pasted or chosen, kept for every tab, and removed" {
  (tab, other) = (open_page(), open_page())
  wait(1s)
  expect sizes(tab) == ["No list yet", "No list yet"]
  choose_catalog(tab, "\u{feff}" + small_catalog.replace("\n", "\r\n"))
  paste_list(other, "register", "Name\tSMILES\nA\tC")
  expect sizes(tab) == ["6 entries", "1 entry"] and sizes(other) == sizes(tab)
  tab.click("Remove the catalog")
  wait(1s)
  tab.reload()
  wait(1s)
  expect sizes(tab) == ["No list yet", "1 entry"] and sizes(other) == sizes(tab)
}

test "a list that's refused says why, and the earlier one stays" {
  tab = open_page()
  paste_list(tab, "catalog", small_catalog)
  paste_list(tab, "catalog", "Name,Structure\nA,C")
  expect tab.texts(css("dialog .alert")) == ["Its first row has no heading “SMILES”."]
  tab.click("Cancel")
  choose_catalog(tab, "Name,SMILES")
  expect tab.texts(css(".list-card .alert"))
    == ["dyes.csv wasn't brought in. It has headings, but no entries."]
  expect sizes(tab) == ["6 entries", "No list yet"]
  choose_catalog(tab, "Name,SMILES\nA,C")
  expect tab.count(css(".list-card .alert")) == 0 and sizes(tab)[0] == "1 entry"
}

test "semicolons don't separate a list's fields" {
  tab = open_page()
  paste_list(tab, "catalog", "Name;SMILES\nA;C")
  expect tab.texts(css("dialog .alert")) == ["Its first row has no heading “Name”."]
}

test "the example asks before it replaces a list, and only then" {
  tab = open_page()
  paste_list(tab, "register", small_register)
  tab.click("Try example lists")
  tab.click("Cancel")
  expect sizes(tab) == ["No list yet", "6 entries"]
  tab.click("Try example lists")
  tab.click("Replace them")
  expect sizes(tab) == ["8 entries", "7 entries"]
  tab.click("Remove the catalog")
  tab.click("Remove the register")
  tab.click("Try example lists")
  expect sizes(tab) == ["8 entries", "7 entries"]
}
