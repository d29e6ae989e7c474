import test_tabs { BrowserTab, css, open_blank_tab, role, wait }
import ./visits { open_page }

with test_tabs

fn open_blank_pair() -> BrowserTab {
  tab = open_page()
  tab.click("New pair")
  tab
}

fn click_at(tab: BrowserTab, side: Side, x: F64, y: F64) {
  tab.point_at(css("#{side.name}"), x, y)
  tab.pointer_down()
  tab.pointer_up()
}

fn hold(tab: BrowserTab, side: Side, from: (F64, F64), to: (F64, F64)) {
  tab.point_at(css("#{side.name}"), from.0, from.1)
  tab.pointer_down()
  tab.point_at(css("#{side.name}"), to.0, to.1)
}

fn formulas(tab: BrowserTab) -> List<Text> { tab.texts(css(".formula")) }

test "phenol and aniline are sketched from nothing, and compared" {
  tab = open_blank_pair()
  expect tab.texts(css(".verdict h2")) == ["Nothing to compare yet"]
  click_at(tab, :left, 0.0, 0.0)
  click_at(tab, :right, 0.0, 0.0)
  expect tab.texts(css(".verdict h2")) == ["Same compound"]

  tab.click("Oxygen")
  hold(tab, :left, (0.0, -40.0), (0.0, -90.0))
  tab.pointer_up()
  tab.press("n")
  hold(tab, :right, (0.0, 40.0), (0.0, 90.0))
  tab.pointer_up()
  expect formulas(tab) == ["C₆H₆O", "C₆H₇N"]
  expect tab.has_text(css(".ledger"), "The register has NH₂ in place of OH at C1.")

  tab.click("Show this on the drawings")
  expect tab.texts(css(".turn"))[0].contains("turned 180°")
}

test "a stroke that's given up with Escape, or interrupted, draws nothing" {
  tab = open_blank_tab()
  tab.add_touch_screen()
  tab.visit("/")
  tab.click("New pair")
  tab.click("Bond")
  hold(tab, :left, (0.0, 0.0), (60.0, 0.0))
  expect tab.count(css("#left .bonds line")) == 1
  tab.press("escape")
  tab.pointer_up()

  tab.finger_down(css("#left"), 0.0, 0.0)
  tab.finger_move(css("#left"), 60.0, 0.0)
  tab.cancel_touch()
  expect tab.count(css("#left .bonds line")) == 0

  tab.finger_down(css("#left"), 0.0, 0.0)
  tab.finger_up()
  expect formulas(tab)[0] == "C₂H₆"
}

test "turning, mirroring and dragging a drawing leave the report word for word as it was" {
  tab = open_page()
  before = tab.texts(css(".verdict, .ledger"))
  tab.click(role(:tab, "Sketch"))
  lines = tab.bounding_boxes(css("#right .bonds line"))
  tab.click("Mirror the register's drawing")
  tab.click("Turn the catalog's drawing")
  tab.click("Move")
  hold(tab, :right, (-250.0, 0.0), (-200.0, 20.0))
  tab.pointer_up()
  expect tab.bounding_boxes(css("#right .bonds line")) != lines
  expect tab.texts(css(".verdict, .ledger")) == before
}

test "a copy that's mirrored is the same compound, and is mirrored back to face" {
  tab = open_page()
  tab.click(role(:tab, "Sketch"))
  tab.click("Copy the catalog's")
  tab.click("Mirror the register's drawing")
  tab.click(role(:tab, "Compare"))
  expect tab.texts(css(".verdict h2")) == ["Same compound"] and tab.count(css(".difference")) == 0
  expect tab.texts(css(".turn")) == ["Shown mirrored"]
}

test "clearing a drawing or starting a new pair can be undone" {
  tab = open_page()
  tab.click(role(:tab, "Sketch"))
  tab.click("Clear the catalog's drawing")
  tab.click("New pair")
  expect tab.is_disabled(role(:tab, "Compare"))
  tab.click("Undo")
  tab.click("Undo")
  expect formulas(tab) == ["C₁₄H₈O₄", "C₁₄H₈O₄"] and tab.is_disabled("Undo")
}

test "typing a name doesn't change tools, and a blank pair stays in Sketch after a reload" {
  tab = open_blank_pair()
  tab.type("Name in the catalog", "bone")
  tab.press("enter")
  tab.reload()
  click_at(tab, :left, 0.0, 0.0)
  click_at(tab, :right, 0.0, 0.0)
  expect tab.value("Name in the catalog") == "bone" and formulas(tab) == ["C₆H₆", "C₆H₆"]
  expect tab.is_visible("Benzene ring")
}

test "a click lands on its atom when a long drawing has been shrunk to fit" {
  tab = open_blank_pair()
  tab.click("SMILES for the catalog")
  tab.paste(css("dialog input"), "Cl{"C".repeat(24)}")
  tab.click("Draw it")
  tab.click("Erase")
  tab.click(css("#left .chlorine text", text: "Cl"))
  expect formulas(tab)[0] == "C₂₄H₅₀"
}

test "two fingers at once draw nothing" {
  tab = open_blank_tab()
  tab.add_touch_screen()
  tab.visit("/")
  tab.click("New pair")
  tab.finger_down(css("#left"), -100.0, 0.0)
  tab.finger_down(css("#left"), 100.0, 0.0, finger: 2)
  tab.finger_up()
  tab.finger_up(finger: 2)
  expect tab.count(css("#left .bonds line")) == 0
}
