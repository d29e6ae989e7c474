import test_tabs { BrowserTab, css, role }
import ./visits { download_records, open_page, open_pair }

with test_tabs

// Indigo beside thioindigo, which match in two ways. O1 and O13 are the two oxygens.
fn open_indigo() -> BrowserTab {
  tab = open_page()
  tab.click("Replaced atoms")
  tab
}

fn pin_oxygens_across(tab: BrowserTab) {
  tab.click(css("#atom-left-0"))
  tab.click(css("#atom-right-12"))
}

test "a pin settles which of two symmetrical matches is shown" {
  tab = open_indigo()
  expect tab.texts(css(".ties")) == ["Match 1 of 2 equally good"]
  tab.click("O1 in the catalog")
  expect tab.texts(css(".hint")) == ["Now choose the partner of O1 in the register."]
  expect tab.count(css("#right .likely")) == 2 and tab.count(css("#left .likely")) == 0

  tab.click(css("#atom-right-12"))
  expect tab.name_of(css("#atom-right-12")) == "O1 in the register"
  expect tab.name_of(css("#atom-right-0")) == "O13 in the register"
  expect tab.count(css(".ties")) == 0 and tab.count(css(".pin")) == 2

  tab.click("Unpin O1")
  expect tab.count(css(".ties")) == 1 and tab.count(css(".pin")) == 0
}

test "a pin can begin on the register's sheet" {
  tab = open_indigo()
  tab.click(css("#atom-right-12"))
  tab.click(css("#atom-left-0"))
  expect tab.is_visible("Unpin O1") and tab.name_of(css("#atom-right-12")) == "O1 in the register"
}

test "Next match goes through the equally good matches, and comes round" {
  tab = open_indigo()
  first = tab.name_of(css("#atom-right-0"))
  tab.click("Next match")
  expect tab.texts(css(".ties")) == ["Match 2 of 2 equally good"]
  expect tab.name_of(css("#atom-right-0")) != first
  tab.click("Next match")
  expect tab.name_of(css("#atom-right-0")) == first
}

test "atoms of different elements can't be pinned, and Escape lets go" {
  tab = open_indigo()
  tab.click("O1 in the register")
  tab.click("C2 in the catalog")
  expect tab.is_visible("Only atoms of the same element can be pinned together.")
  expect tab.count(css(".pin")) == 0 and tab.count(css(".likely")) == 2
  tab.press("escape")
  expect tab.count(css(".likely")) == 0
}

test "a pin that clashes with another is refused, and the other stays" {
  tab = open_page()
  for atom in [
    "O1 in the catalog",
    "O1 in the register",
    "C2 in the catalog",
    "C11 in the register",
  ] {
    tab.click(atom)
  }

  expect tab.is_visible(
    "That clashes with another pin: the atoms are neighbors in only one drawing."
  )
  expect tab.texts(css(".chip")) == ["O1"]
}

test "a wrong pin is pointed out, and doesn't change the verdict" {
  tab = open_page()
  tab.click("A wandering charge")
  tab.click("C1 in the catalog")
  tab.click("C7 in the register")
  expect tab.has_text(css(".hint"), "These pins force a poorer match.")
  expect tab.texts(css(".verdict h2")) == ["Same compound"]
}

test "a wrong pin is still pointed out while sketching, and in the download" {
  tab = open_page()
  tab.click("A wandering charge")
  tab.click("C1 in the catalog")
  tab.click("C7 in the register")
  tab.click(role(:tab, "Sketch"))
  expect tab.has_text(css(".verdict"), "The pins force a poorer match")
  tab.click("Duplicates")
  expect download_records(tab).text().contains("The pins force a poorer match")
}

test "a pin leaves tautomers their verdict, with a caution beside it, in the record and in the CSV" {
  tab = open_pair("Cc1ccc2[nH]cnc2c1", "Cc1ccc2nc[nH]c2c1")
  expect tab.texts(css(".verdict h2")) == ["Same skeleton, hydrogen moved"]
  expect tab.count(css(".verdict .warning")) == 0

  tab.click(css("#atom-left-1"))
  tab.click(css("#atom-right-2"))
  caution =
    "The verdict comes from another match than the one shown, which by itself would give “Isomers”."
  moved = "CH₃ has moved from C2 to C3."
  expect tab.texts(css(".verdict h2")) == ["Same skeleton, hydrogen moved"]
  expect tab.texts(css(".verdict .warning")) == [caution]
  expect tab.texts(css(".difference > :last-child"))[0] == "Moved. {moved}"

  tab.click("Relatives")
  expect download_records(tab)
    .text()
    .contains(`"Same skeleton, hydrogen moved","` + "{caution} {moved}")
}

test "a pin can be undone, redone, and taken out by choosing its atom" {
  tab = open_indigo()
  pin_oxygens_across(tab)
  tab.press("ctrl+z")
  expect tab.count(css(".pin")) == 0
  tab.click("Redo")
  expect tab.count(css(".pin")) == 2
  tab.click(css("#atom-left-0"))
  expect tab.count(css(".pin")) == 0
}

test "a half-made pin doesn't carry over to another pair" {
  tab = open_indigo()
  tab.click("C20 in the catalog")
  tab.click("A moved group")
  tab.click("C2 in the register")
  expect tab.texts(css(".hint")) == ["Now choose the partner of C2 in the catalog."]
}

test "atoms can be pinned from the keyboard" {
  tab = open_indigo()
  tab.press_in(css("#atom-left-0"), "right")
  tab.press("enter")
  tab.press_in(css("#atom-right-1"), "space")
  expect tab.is_visible("Unpin C2")
}
