import test_tabs { BrowserTab, css }
import ../chemistry/dyes { methyl_orange }
import ./visits { open_page, open_pair }

with test_tabs

fn column(tab: BrowserTab, number: Int) -> List<Text> {
  tab.texts(css(".ledger tr > :nth-child({number})"))
}

test "the ledger leads from one formula to the other" {
  tab = open_page()
  tab.click("Replaced atoms")
  expect tab.texts(css(".formula")) == ["C₁₆H₁₀N₂O₂", "C₁₆H₈O₂S₂"]
  expect column(tab, 2) == ["C", "16", "·", "·", "16"]
  expect column(tab, 3) == ["H", "10", "−1", "−1", "8"]
  expect column(tab, 4) == ["N", "2", "−1", "−1", "0"]
  expect column(tab, 6) == ["S", "0", "+1", "+1", "2"]
}

test "a line that's only the drawing has no figure in the ledger" {
  tab = open_pair("OC1=CC=CC=C1Cl", "OC1C=CC=CC=1Br")
  expect tab.texts(css(".difference b")) == ["Replaced.", "Only the drawing."]
  expect column(tab, 3) == ["H", "5", "·", "·", "5"]
  expect column(tab, 4) == ["Br", "0", "+1", "·", "1"]
  expect column(tab, 5) == ["Cl", "1", "−1", "·", "0"]
}

// Each line's figures, with the elements that they stand under on the screen.
fn figures(tab: BrowserTab) -> List<Text> {
  (heads, cells) = (css(".ledger th.numeric"), css(".ledger td.numeric"))
  (symbols, columns) = (tab.texts(heads), tab.bounding_boxes(heads))
  (numbers, boxes) = (tab.texts(cells), tab.bounding_boxes(cells))
  expect columns.all(it => it.y == columns[0].y)
  var lines = List<(F64, List<Text>)>()
  for at, box in boxes {
    if lines.last()?.0 != box.y { lines.push((box.y, [])) }
    above = columns.find_where(it => (it.x - box.x).abs() + (it.width - box.width).abs() < 1.0)
    lines[lines.size - 1].1.push("{above.map(it => symbols[it]) else "?"}{numbers[at]}")
  }

  lines.map(line => line.1.join(" "))
}

fn expect_at_any_width(tab: BrowserTab, expected: [Text]) {
  for width in [360, 390, 412, 704, 705, 900] {
    tab.resize(width, 800)
    expect figures(tab) == expected
    expect not tab.overflows_horizontally(css("html"))
  }
}

test "on a phone, methyl orange's numbers are on one line, under their own elements" {
  tab = open_pair(methyl_orange, methyl_orange)
  expect_at_any_width(tab, ["C14 H14 N3 Na1 O3 S1", "C14 H14 N3 Na1 O3 S1"])
}

test "on a phone, the numbers of nine elements are on one line, under their own elements" {
  tab = open_pair(methyl_orange, "CN(C)c1ccc(cc1)N=Nc1cc(Cl)c(cc1Br)S(=O)(=O)[O-].[K+]")
  expect_at_any_width(tab, [
    "C14 H14 Br0 Cl0 K0 N3 Na1 O3 S1",
    "C· H· Br· Cl· K+1 N· Na−1 O· S·",
    "C· H−1 Br· Cl+1 K· N· Na· O· S·",
    "C· H−1 Br+1 Cl· K· N· Na· O· S·",
    "C14 H12 Br1 Cl1 K1 N3 Na0 O3 S1",
  ])
}

test "on a phone, the numbers of all twelve elements scroll sideways while the words stay in view" {
  tab = open_pair("FC(Cl)(Br)SPNO[Na]", "FC(Cl)(I)SPNO[K]")
  expected: List<Text> = [
    "C1 H2 Br1 Cl1 F1 I0 K0 N1 Na1 O1 P1 S1",
    "C· H· Br−1 Cl· F· I+1 K· N· Na· O· P· S·",
    "C· H· Br· Cl· F· I· K+1 N· Na−1 O· P· S·",
    "C1 H2 Br0 Cl1 F1 I1 K1 N1 Na0 O1 P1 S1",
  ]
  expect_at_any_width(tab, expected)

  tab.resize(360, 800)
  tab.scroll_by(css(".ledger"), 500.0, 0.0)
  expect figures(tab) == expected
  for box in tab.bounding_boxes(css(".ledger :is(.difference, th:last-child)")) {
    expect 0.0 < box.x and box.x + box.width < 360.0
  }
}
