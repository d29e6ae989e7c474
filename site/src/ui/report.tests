import test_tabs { BrowserTab, css }
import ./visits { open_page, open_pair }

with test_tabs

fn column(tab: BrowserTab, number: Int) -> List<Text> {
  tab.texts(css(".ledger tr > :nth-child({number})"))
}

test "the first screen tells a moved group from a ring that's only drawn otherwise" {
  tab = open_page()
  expect tab.texts(css(".verdict h2")) == ["Isomers"]
  expect tab.texts(css(".reason")) == ["Both are C₁₄H₈O₄, but the atoms are joined differently."]
  expect tab.texts(css(".difference > :last-child")) == [
    "Moved. OH has moved from C3 to C6.",
    "Only the drawing. Double bonds alternate the other way round C11, C12, C13, C14, C15 and C16.",
  ]
}

test "an alternated ring with a replaced atom is listed, colored and recorded as only the drawing" {
  tab = open_pair("O=C1C2=CC=CC=C2C(=O)C2=C1C(O)=CC=C2O", "O=C1C2=C(N=CC=C2)C(=O)C2=C1C(O)=CC=C2O")
  expect tab.texts(css(".verdict h2")) == ["Different, with much in common"]
  expect tab.texts(css(".difference > :last-child")) == [
    "Replaced. The register has N in place of CH between C6 and C8.",
    "Only the drawing. Double bonds alternate the other way round C3, C4, C5, C6 and C8.",
  ]

  expect tab.count(css("#left .kind-alternated line")) == 4
  expect tab.count(css("#right .kind-alternated line")) == 4

  tab.click("Next match")
  expect tab.texts(css(".difference b")) == ["Replaced.", "Only the drawing."]

  tab.click("Relatives")
  tab.click("Download all as CSV")
  row = tab.downloads()[0].text().lines()[1]
  expect row.contains("Double bonds alternate") and not row.contains("bond order")
}

test "benzothiadiazole is only drawn otherwise when its sulfur is given four bonds" {
  tab = open_pair("N1SN=C2C=CC=CC=12", "N1=S=NC2=CC=CC=C12")
  expect tab.texts(css(".verdict h2")) == ["Same compound"]
  expect tab.texts(css(".difference > :last-child")) == [
    "Only the drawing. The same compound is drawn with other bond orders, at "
      + "N1–S2, N1–C9, S2–N3, N3–C4, C4–C5, C5–C6, C6–C7, C7–C8 and C8–C9.",
  ]

  expect tab.count(css("#left .kind-bonds_redrawn line")) == 9
}

test "resazurin's N-oxide is only drawn otherwise when it has no charges" {
  tab = open_pair("O=C1C=CC2=N(=O)c3ccc(O)cc3OC2=C1", "O=C1C=CC2=[N+]([O-])c3ccc(O)cc3OC2=C1")
  expect tab.texts(css(".verdict h2")) == ["Same compound"]
  expect tab.texts(css(".formula")) == ["C₁₂H₇NO₄", "C₁₂H₇NO₄"]
  expect tab.count(css(".fault")) == 0
  expect tab.texts(css(".difference > :last-child"))
    == ["Only the drawing. The same total charge is drawn otherwise, at N6 and O7."]
}

test "the ledger leads from one formula to the other" {
  tab = open_page()
  tab.click("Replaced atoms")
  expect tab.texts(css(".formula")) == ["C₁₆H₁₀N₂O₂", "C₁₆H₈O₂S₂"]
  expect column(tab, 2) == ["C", "16", "·", "·", "16"]
  expect column(tab, 3) == ["H", "10", "−1", "−1", "8"]
  expect column(tab, 4) == ["N", "2", "−1", "−1", "0"]
  expect column(tab, 6) == ["S", "0", "+1", "+1", "2"]
}

test "a line that's only the drawing has no figure in the ledger" {
  tab = open_pair("OC1=CC=CC=C1Cl", "OC1C=CC=CC=1Br")
  expect tab.texts(css(".difference b")) == ["Replaced.", "Only the drawing."]
  expect column(tab, 3) == ["H", "5", "·", "·", "5"]
  expect column(tab, 4) == ["Br", "0", "+1", "·", "1"]
  expect column(tab, 5) == ["Cl", "1", "−1", "·", "0"]
}

test "a search that stops early says so beside the verdict" {
  eosin = "OC(=O)c1ccccc1C1=C2C=C(Br)C(=O)C(Br)=C2Oc2c(Br)c(O)c(Br)cc12"
  tab = open_pair(eosin, "O=C1c2ccccc2-c2ccc3c4ccc5-c6ccccc6C(=O)c6ccc(c7ccc1c2c37)c4c56")
  expect tab.has_text(css(".verdict"), "The search stopped early")
  tab.click("A moved group")
  expect tab.count(css(".verdict .warning")) == 0
}

test "every verdict says that three-dimensional form is unchecked" {
  tab = open_page()
  for (example, verdict) in [
    ("Upside down", "Same compound"),
    ("Added groups", "Different, with much in common"),
    ("A moved hydrogen", "Same skeleton, hydrogen moved"),
    ("A slip of the pen", "A drawing has too many bonds"),
  ] {
    tab.click(example)
    expect tab.texts(css(".verdict h2")) == [verdict]
    expect tab.has_text(css(".verdict"), "3D form is unchecked")
  }

  expect tab.has_text(css(".reason"), "There are too many bonds at C9 and C14 in the catalog.")
}
