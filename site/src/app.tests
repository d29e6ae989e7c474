import test_tabs { css, open_tab, role }
import ./chemistry/dyes { indigo, sudan, sudan_reordered }
import ./ui/visits { open_page, open_pair, paste_list }

with test_tabs

test "an example is drawn with its bonds and its lettering, and is there after a reload" {
  tab = open_tab("/")
  tab.click("Replaced atoms")
  tab.reload()

  // Indigo has 23 bonds, of which nine are double.
  expect tab.count(css("#left .bonds line")) == 32
  expect tab.count(css("#left .nitrogen")) == 2 and tab.count(css("#left .sulfur")) == 0
  expect tab.count(css("#right .nitrogen")) == 0 and tab.count(css("#right .sulfur")) == 2
}

test "the examples in README.md run as they're shown" {
  tab = open_pair("Oc1ccccc1Cl", "Oc1ccc(Cl)cc1")
  expect tab.texts(css(".verdict h2")) == ["Isomers"]
  expect tab.texts(css(".difference > :last-child")) == ["Moved. Cl has moved from C7 to C5."]

  paste_list(tab, "catalog", "Name,SMILES\nSudan I,{sudan}\nIndigo,{indigo}")
  paste_list(tab, "register", "Name,SMILES\nSolvent Yellow 14,{sudan_reordered}")
  expect tab.texts(css(".matches tbody td")).chunks(6).list().map(row => row.join("|"))
    == ["2|Sudan I|2|Solvent Yellow 14|Same compound|", "3|Indigo|||No match|"]
}

test "the page fits a phone, in either mode" {
  tab = open_page()
  tab.resize(360, 740)
  tab.click("Upside down")
  tab.click("Duplicates")
  expect not tab.overflows_horizontally(css("html"))
  tab.click(role(:tab, "Sketch"))
  expect not tab.overflows_horizontally(css("html"))
}

test "a saved bench whose bonds lead nowhere gives way to the first example" {
  tab = open_page()
  tab.click("Added groups")
  saved = tab.stored(:local, "bench") else panic("the bench is saved")
  tab.store(:local, "bench", saved.replace(`"to":1,`, `"to":99,`))
  tab.reload()
  expect tab.value("Name in the catalog") == "Alizarin"
}

test "the page still works when nothing can be saved" {
  tab = open_page()
  tab.set_storage_full(true)
  tab.click("Added groups")
  expect tab.value("Name in the register") == "Tyrian purple"
}

test "clicking and typing at random never breaks the page" {
  set_time_limit(240s)
  open_page().run_random_steps(80)
}
