import test_tabs { BrowserTab, css }
import ../chemistry/dyes { eosin, methyl_orange, violanthrone }
import ./visits { download_records, open_page, open_pair }

with test_tabs

fn column(tab: BrowserTab, number: Int) -> List<Text> {
  tab.texts(css(".ledger tr > :nth-child({number})"))
}

test "the first screen tells a moved group from a ring that's only drawn otherwise" {
  tab = open_page()
  expect tab.texts(css(".verdict h2")) == ["Isomers"]
  expect tab.texts(css(".reason")) == ["Both are C₁₄H₈O₄, but the atoms are joined differently."]
  expect tab.texts(css(".difference > :last-child")) == [
    "Moved. OH has moved from C3 to C6.",
    "Only the drawing. Double bonds alternate the other way round C11, C12, C13, C14, C15 and C16.",
  ]
}

test "an alternated ring with a replaced atom is listed, colored and recorded as only the drawing" {
  tab = open_pair("O=C1C2=CC=CC=C2C(=O)C2=C1C(O)=CC=C2O", "O=C1C2=C(N=CC=C2)C(=O)C2=C1C(O)=CC=C2O")
  expect tab.texts(css(".verdict h2")) == ["Different, with much in common"]
  expect tab.texts(css(".difference > :last-child")) == [
    "Replaced. The register has N in place of CH between C6 and C8.",
    "Only the drawing. Double bonds alternate the other way round C3, C4, C5, C6 and C8.",
  ]

  expect tab.count(css("#left .kind-alternated line")) == 4
  expect tab.count(css("#right .kind-alternated line")) == 4

  tab.click("Next match")
  expect tab.texts(css(".difference b")) == ["Replaced.", "Only the drawing."]

  tab.click("Relatives")
  row = download_records(tab).text().lines()[1]
  expect row.contains("Double bonds alternate") and not row.contains("bond order")
}

test "Cy3 against Cy5 shares both ends, and lists the longer chain" {
  tab = open_pair(
    "CN1c2ccccc2C(C)(C)C1=CC=CC1=[N+](C)c2ccccc2C1(C)C.[I-]",
    "CN1c2ccccc2C(C)(C)C1=CC=CC=CC1=[N+](C)c2ccccc2C1(C)C.[O-]Cl(=O)(=O)=O",
  )

  expect tab.texts(css(".verdict h2")) == ["Different, with much in common"]
  expect tab.texts(css(".tally")) == ["Shared skeleton: 26 atoms, of 28 and 34 drawn"]
  expect tab.texts(css(".difference > :last-child")) == [
    "Replaced. The register has C₃H₃ in place of CH between C14 and C16.",
    "Replaced. The register has ClO₄⁻ in place of I⁻.",
  ]
}

test "a charge that wanders from a moved group onto a replaced atom is listed, and marked there" {
  tab = open_pair(
    "CCN(CC)c1ccc2N=C3C=CC(=[N+](CCCC)CCCC)C=C3Oc2c1",
    "CCN(CC)c1ccc2nc3cc(N(CCCC)CCCC)cc(C)c3[s+]c2c1",
  )

  expect tab.texts(css(".difference > :last-child")) == [
    "Moved. C₈H₁₈N has moved from C14 to C13.",
    "Replaced. The register has S⁺ in place of O between C25 and C27.",
    "Added. The register adds CH₃ at C24.",
    "Charge. The charge differs at N15, and the bond order at C14–C24 and C24–C25.",
  ]

  expect ["left", "right"].map(side => tab.count(css("#{side} .kind-charge .wash circle")))
    == [4, 3]
}

test "benzothiadiazole is only drawn otherwise when its sulfur is given four bonds" {
  tab = open_pair("N1SN=C2C=CC=CC=12", "N1=S=NC2=CC=CC=C12")
  expect tab.texts(css(".verdict h2")) == ["Same compound"]
  expect tab.texts(css(".difference > :last-child")) == [
    "Only the drawing. The same compound is drawn with other bond orders, at "
      + "N1–S2, N1–C9, S2–N3, N3–C4, C4–C5, C5–C6, C6–C7, C7–C8 and C8–C9.",
  ]

  expect tab.count(css("#left .kind-bonds_redrawn line")) == 9
}

test "resazurin's N-oxide is only drawn otherwise when it has no charges" {
  tab = open_pair("O=C1C=CC2=N(=O)c3ccc(O)cc3OC2=C1", "O=C1C=CC2=[N+]([O-])c3ccc(O)cc3OC2=C1")
  expect tab.texts(css(".verdict h2")) == ["Same compound"]
  expect tab.texts(css(".formula")) == ["C₁₂H₇NO₄", "C₁₂H₇NO₄"]
  expect tab.count(css(".fault")) == 0
  expect tab.texts(css(".difference > :last-child"))
    == ["Only the drawing. The same total charge is drawn otherwise, at N6 and O7."]
}

test "the ledger leads from one formula to the other" {
  tab = open_page()
  tab.click("Replaced atoms")
  expect tab.texts(css(".formula")) == ["C₁₆H₁₀N₂O₂", "C₁₆H₈O₂S₂"]
  expect column(tab, 2) == ["C", "16", "·", "·", "16"]
  expect column(tab, 3) == ["H", "10", "−1", "−1", "8"]
  expect column(tab, 4) == ["N", "2", "−1", "−1", "0"]
  expect column(tab, 6) == ["S", "0", "+1", "+1", "2"]
}

test "a line that's only the drawing has no figure in the ledger" {
  tab = open_pair("OC1=CC=CC=C1Cl", "OC1C=CC=CC=1Br")
  expect tab.texts(css(".difference b")) == ["Replaced.", "Only the drawing."]
  expect column(tab, 3) == ["H", "5", "·", "·", "5"]
  expect column(tab, 4) == ["Br", "0", "+1", "·", "1"]
  expect column(tab, 5) == ["Cl", "1", "−1", "·", "0"]
}

// Each line's figures, with the elements that they stand under on the screen.
fn figures(tab: BrowserTab) -> List<Text> {
  (heads, cells) = (css(".ledger th.numeric"), css(".ledger td.numeric"))
  (symbols, columns) = (tab.texts(heads), tab.bounding_boxes(heads))
  (numbers, boxes) = (tab.texts(cells), tab.bounding_boxes(cells))
  expect columns.all(it => it.y == columns[0].y)
  var lines = List<(F64, List<Text>)>()
  for at, box in boxes {
    if lines.last()?.0 != box.y { lines.push((box.y, [])) }
    above = columns.find_where(it => (it.x - box.x).abs() + (it.width - box.width).abs() < 1.0)
    lines[lines.size - 1].1.push("{above.map(it => symbols[it]) else "?"}{numbers[at]}")
  }

  lines.map(line => line.1.join(" "))
}

fn expect_at_any_width(tab: BrowserTab, expected: [Text]) {
  for width in [360, 390, 412, 704, 705, 900] {
    tab.resize(width, 800)
    expect figures(tab) == expected
    expect not tab.overflows_horizontally(css("html"))
  }
}

test "on a phone, methyl orange's numbers are on one line, under their own elements" {
  tab = open_pair(methyl_orange, methyl_orange)
  expect_at_any_width(tab, ["C14 H14 N3 Na1 O3 S1", "C14 H14 N3 Na1 O3 S1"])
}

test "so are the numbers of nine elements" {
  tab = open_pair(methyl_orange, "CN(C)c1ccc(cc1)N=Nc1cc(Cl)c(cc1Br)S(=O)(=O)[O-].[K+]")
  expect_at_any_width(tab, [
    "C14 H14 Br0 Cl0 K0 N3 Na1 O3 S1",
    "C· H· Br· Cl· K+1 N· Na−1 O· S·",
    "C· H−1 Br· Cl+1 K· N· Na· O· S·",
    "C· H−1 Br+1 Cl· K· N· Na· O· S·",
    "C14 H12 Br1 Cl1 K1 N3 Na0 O3 S1",
  ])
}

test "and those of all twelve, which scroll sideways while the words stay in view" {
  tab = open_pair("FC(Cl)(Br)SPNO[Na]", "FC(Cl)(I)SPNO[K]")
  expected: List<Text> = [
    "C1 H2 Br1 Cl1 F1 I0 K0 N1 Na1 O1 P1 S1",
    "C· H· Br−1 Cl· F· I+1 K· N· Na· O· P· S·",
    "C· H· Br· Cl· F· I· K+1 N· Na−1 O· P· S·",
    "C1 H2 Br0 Cl1 F1 I1 K1 N1 Na0 O1 P1 S1",
  ]
  expect_at_any_width(tab, expected)

  tab.resize(360, 800)
  tab.scroll_by(css(".ledger"), 500.0, 0.0)
  expect figures(tab) == expected
  for box in tab.bounding_boxes(css(".ledger :is(.difference, th:last-child)")) {
    expect 0.0 < box.x and box.x + box.width < 360.0
  }
}

test "a search that stops early says so beside the verdict" {
  tab = open_pair(eosin, violanthrone)
  expect tab.has_text(css(".verdict"), "The search stopped early")
  tab.click("A moved group")
  expect tab.count(css(".verdict .warning")) == 0
}

test "every verdict says that three-dimensional form is unchecked" {
  tab = open_page()
  for (example, verdict) in [
    ("Upside down", "Same compound"),
    ("Added groups", "Different, with much in common"),
    ("A moved hydrogen", "Same skeleton, hydrogen moved"),
    ("A slip of the pen", "A drawing has too many bonds"),
  ] {
    tab.click(example)
    expect tab.texts(css(".verdict h2")) == [verdict]
    expect tab.has_text(css(".verdict"), "3D form is unchecked")
  }

  expect tab.has_text(css(".reason"), "There are too many bonds at C9 and C14 in the catalog.")
}
