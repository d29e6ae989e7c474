import test_tabs { BrowserTab, css, open_tab, wait }

with test_tabs

// Where a side shows an atom's number, from its sheet's corner.
fn number_at(tab: BrowserTab, side: Side, number: Int) -> Point {
  sheet = tab.bounding_box(css("#{side.name}"))
  box = tab.bounding_box(css("#{side.name} .number", text: "{number}"))
  Point { x: box.x - sheet.x, y: box.y - sheet.y }
}

fn farthest_apart(tab: BrowserTab, numbers: [Int]) -> F64 {
  numbers.map(it => number_at(tab, :left, it).distance_to(number_at(tab, :right, it))).max()
    else 0.0
}

test "the register's drawing turns until matched atoms lie alike, and can be turned back" {
  tab = open_tab("/")
  tab.click("Added groups")
  wait(2s)
  expect tab.texts(css(".turn")) == ["Shown turned 30° counterclockwise"]
  expect farthest_apart(tab, [1, 2, 3, 4, 12, 13]) < 4.0

  tab.click("Turn to face")
  wait(2s)
  expect tab.texts(css(".turn")) == ["Shown as drawn"] and farthest_apart(tab, [1, 13]) > 20.0
}

test "what's shared and what remains are marked on the right atoms" {
  tab = open_tab("/")
  tab.click("Added groups")
  wait(2s)
  expect tab.texts(css(".tally")) == ["Shared skeleton: 20 atoms, of 20 and 22 drawn"]
  expect tab.count(css("#right .shared circle")) == 20
  expect tab.count(css("#left .kind-added .wash circle")) == 0
  expect tab.count(css("#left .kind-added .socket")) == 2
  washes = tab.bounding_boxes(css("#right .kind-added .wash circle"))
  bromines = tab.bounding_boxes(css("#right .bromine"))
  expect washes.size == 2 and bromines.all(box => washes.any(wash => wash.overlaps(box)))
}

test "each difference has its letter on both drawings, and an alternated ring is washed all round" {
  tab = open_tab("/")
  expect tab.texts(css(".ledger .letter")) == ["A", "B"]
  expect tab.texts(css(".mark.kind-moved .letter")) == ["A", "A"]
  expect tab.texts(css(".mark.kind-alternated .letter")) == ["B", "B"]
  expect tab.count(css("#left .kind-alternated line")) == 6
  expect tab.count(css("#right .kind-alternated line")) == 6
}

test "pointing at a difference in the list fades the others on both drawings" {
  tab = open_tab("/")
  tab.hover(css(".difference.kind-moved"))
  expect tab.count(css(".faded")) == 2 and tab.count(css(".faded.kind-alternated")) == 2
  tab.hover(css("h1"))
  expect tab.count(css(".faded")) == 0
}

test "atoms with too many bonds are ringed" {
  tab = open_tab("/")
  tab.click("A slip of the pen")
  expect tab.count(css("#left .fault")) == 2 and tab.count(css("#right .fault")) == 0
}

test "zooming in on one drawing zooms in on both" {
  tab = open_tab("/")
  width = tab.bounding_box(css("#right")).width
  tab.press_in(css("[aria-label=\"The catalog's drawing\"]"), "+")
  wait(1s)
  expect tab.bounding_box(css("#right")).width > 1.2 * width
}
