import test_tabs { BrowserTab, css, role }
import ../chemistry/dyes { trypan_blue, violanthrone }
import ./visits { open_page }

with test_tabs

fn open_dialog() -> BrowserTab {
  tab = open_page()
  tab.click(role(:tab, "Sketch"))
  tab.click("SMILES for the register")
  tab
}

test "a mistake is explained and can be mended, and then the molecule is drawn" {
  tab = open_dialog()
  tab.type(css("dialog input"), "O=C1c2ccccc2C(=O)c2c1c(O)cc(O)c2(O")
  tab.press("enter")
  expect tab.texts(css("dialog .alert")) == ["A bracket is left open."]
  tab.type(css("dialog input"), "O=C1c2ccccc2C(=O)c2c1c(O)cc(O)c2O")
  expect tab.count(css("dialog .alert")) == 0
  tab.click("Draw it")
  expect tab.count(css("dialog")) == 0 and tab.texts(css(".formula")) == ["C₁₄H₈O₄", "C₁₄H₈O₅"]
  expect tab.has_text(css(".ledger"), "The register adds OH at C6.")
}

test "canceling leaves the drawing alone" {
  tab = open_dialog()
  tab.type(css("dialog input"), "CCO")
  tab.click("Cancel")
  expect tab.texts(css(".formula")) == ["C₁₄H₈O₄", "C₁₄H₈O₄"] and tab.is_disabled("Undo")
}

test "a large pair is compared, and the page says when its search was cut short" {
  set_time_limit(120s)
  tab = open_dialog()
  tab.paste(css("dialog input"), trypan_blue)
  tab.click("Draw it")
  tab.click("Copy the register's")
  expect tab.texts(css(".verdict h2")) == ["Same compound"]
    and tab.count(css(".verdict .alert")) == 0

  tab.click("SMILES for the catalog")
  tab.paste(css("dialog input"), violanthrone)
  tab.click("Draw it")
  expect tab.has_text(css(".verdict .alert"), "The search stopped early")
}
