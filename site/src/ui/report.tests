import test_tabs { BrowserTab, css }
import ../chemistry/dyes { eosin, violanthrone }
import ./visits { download_records, open_page, open_pair }

with test_tabs

fn lines(tab: BrowserTab) -> List<Text> { tab.texts(css(".difference > :last-child")) }

test "the first screen tells a moved group from a ring that's only drawn otherwise" {
  tab = open_page()
  expect tab.texts(css(".verdict h2")) == ["Isomers"]
  expect tab.texts(css(".reason")) == ["Both are C₁₄H₈O₄, but the atoms are joined differently."]
  expect lines(tab) == [
    "Moved. OH has moved from C3 to C6.",
    "Only the drawing. Double bonds alternate the other way round C11, C12, C13, C14, C15 and C16.",
  ]
}

test "an alternated ring with a replaced atom is listed, colored and recorded as only the drawing" {
  tab = open_pair("O=C1C2=CC=CC=C2C(=O)C2=C1C(O)=CC=C2O", "O=C1C2=C(N=CC=C2)C(=O)C2=C1C(O)=CC=C2O")
  expect tab.texts(css(".verdict h2")) == ["Different, with much in common"]
  expect lines(tab) == [
    "Replaced. The register has N in place of CH between C6 and C8.",
    "Only the drawing. Double bonds alternate the other way round C3, C4, C5, C6 and C8.",
  ]

  expect tab.count(css("#left .kind-alternated line")) == 4
  expect tab.count(css("#right .kind-alternated line")) == 4

  tab.click("Next match")
  expect tab.texts(css(".difference b")) == ["Replaced.", "Only the drawing."]

  tab.click("Relatives")
  row = download_records(tab).text().lines()[1]
  expect row.contains("Double bonds alternate") and not row.contains("bond order")
}

test "Cy3 against Cy5 shares both ends, and lists the longer chain" {
  tab = open_pair(
    "CN1c2ccccc2C(C)(C)C1=CC=CC1=[N+](C)c2ccccc2C1(C)C.[I-]",
    "CN1c2ccccc2C(C)(C)C1=CC=CC=CC1=[N+](C)c2ccccc2C1(C)C.[O-]Cl(=O)(=O)=O",
  )

  expect tab.texts(css(".verdict h2")) == ["Different, with much in common"]
  expect tab.texts(css(".tally")) == ["Shared skeleton: 26 atoms, of 28 and 34 drawn"]
  expect lines(tab) == [
    "Replaced. The register has C₃H₃ in place of CH between C14 and C16.",
    "Replaced. The register has ClO₄⁻ in place of I⁻.",
  ]
}

test "benzophenone and chalcone share their ketone's oxygen, though its carbon is replaced" {
  tab = open_pair("O=C(c1ccccc1)c1ccccc1", "O=C(c1ccccc1)C=Cc1ccccc1")
  expect tab.texts(css(".verdict h2")) == ["Different, with much in common"]
  expect tab.texts(css(".tally")) == ["Shared skeleton: 13 atoms, of 14 and 16 drawn"]
  expect tab.is_visible("O1 in the catalog") and tab.is_visible("O1 in the register")
  expect lines(tab) == ["Replaced. The register has C₃H₂ in place of C at O1, C3 and C9."]
}

test "biphenyl has no chain, so it can't share both of its rings whole with stilbene" {
  tab = open_pair("c1ccccc1-c1ccccc1", "c1ccccc1C=Cc1ccccc1")
  expect tab.texts(css(".tally")) == ["Shared skeleton: 11 atoms, of 12 and 14 drawn"]
  expect tab.texts(css(".ties")) == ["Match 1 of 24 or more equally good"]
}

test "a dye's cation differs in charge from its carbinol, unless that's drawn on the carbon" {
  carbinol = "CN(C)c1ccc(cc1)C(O)(c1ccccc1)c1ccc(cc1)N(C)C"
  (cation, charges): (Text, List<Text>) = each(
    ("CN(C)c1ccc(cc1)[C+](c1ccccc1)c1ccc(cc1)N(C)C.[Cl-]", []),
    (
      "CN(C)c1ccc(cc1)C(c1ccccc1)=C1C=CC(C=C1)=[N+](C)C.[Cl-]",
      [
        "Charge. The charge differs at N23, and the bond order at "
          + "C10–C17, C17–C22, C20–C21, C20–N23 and C21–C22.",
      ],
    ),
  )

  tab = open_pair(cation, carbinol)
  expect tab.texts(css(".verdict h2")) == ["Different, with much in common"]
  expect tab.texts(css(".tally")) == ["Shared skeleton: 25 atoms, of 26 and 26 drawn"]
  groups: List<Text> = ["Added. The register adds OH at C10.", "Removed. The register lacks Cl⁻."]
  expect lines(tab) == groups + charges
}

test "a charge that's drawn on a moved group on both sides leaves a line on the bonds between" {
  (isomer, expected): (Text, List<Text>) = each(
    (
      "CN(C)c1ccc2N=C3C(=[NH2+])C=CC=C3Sc2c1.[Cl-]",
      [
        "Moved. NH₂⁺ has moved from C12 to C10.",
        "Bond order. The bond order differs at C10–C11 and C11–C12.",
      ],
    ),
    (
      "CN(C)c1ccc2nc3c(N)cccc3[s+]c2c1.[Cl-]",
      [
        "Moved. NH₂ has moved from C12 to C10.",
        "Only the drawing. The same total charge is drawn otherwise, at N13 and S16.",
      ],
    ),
  )

  tab = open_pair("CN(C)c1ccc2N=C3C=CC(=[NH2+])C=C3Sc2c1.[Cl-]", isomer)
  expect tab.texts(css(".verdict h2")) == ["Isomers"] and lines(tab) == expected
}

test "a charge that wanders from a moved group onto a replaced atom is listed, and marked there" {
  tab = open_pair(
    "CCN(CC)c1ccc2N=C3C=CC(=[N+](CCCC)CCCC)C=C3Oc2c1",
    "CCN(CC)c1ccc2nc3cc(N(CCCC)CCCC)cc(C)c3[s+]c2c1",
  )

  expect lines(tab) == [
    "Moved. C₈H₁₈N has moved from C14 to C13.",
    "Replaced. The register has S⁺ in place of O between C25 and C27.",
    "Added. The register adds CH₃ at C24.",
    "Charge. The charge differs at N15, and the bond order at C14–C24 and C24–C25.",
  ]

  expect ["left", "right"].map(side => tab.count(css("#{side} .kind-charge .wash circle")))
    == [4, 3]
}

test "benzothiadiazole is only drawn otherwise when its sulfur is given four bonds" {
  tab = open_pair("N1SN=C2C=CC=CC=12", "N1=S=NC2=CC=CC=C12")
  expect tab.texts(css(".verdict h2")) == ["Same compound"]
  expect lines(tab) == [
    "Only the drawing. The same compound is drawn with other bond orders, at "
      + "N1–S2, N1–C9, S2–N3, N3–C4, C4–C5, C5–C6, C6–C7, C7–C8 and C8–C9.",
  ]

  expect tab.count(css("#left .kind-bonds_redrawn line")) == 9
}

test "resazurin's N-oxide is only drawn otherwise when it has no charges" {
  tab = open_pair("O=C1C=CC2=N(=O)c3ccc(O)cc3OC2=C1", "O=C1C=CC2=[N+]([O-])c3ccc(O)cc3OC2=C1")
  expect tab.texts(css(".verdict h2")) == ["Same compound"]
  expect tab.texts(css(".formula")) == ["C₁₂H₇NO₄", "C₁₂H₇NO₄"]
  expect tab.count(css(".fault")) == 0
  expect lines(tab) == ["Only the drawing. The same total charge is drawn otherwise, at N6 and O7."]
}

test "a search that stops early says so beside the verdict" {
  tab = open_pair(eosin, violanthrone)
  expect tab.has_text(css(".verdict"), "The search stopped early")
  tab.click("A moved group")
  expect tab.count(css(".verdict .warning")) == 0
}

test "every verdict says that three-dimensional form is unchecked" {
  tab = open_page()
  for (example, verdict) in [
    ("Upside down", "Same compound"),
    ("Added groups", "Different, with much in common"),
    ("A moved hydrogen", "Same skeleton, hydrogen moved"),
    ("A slip of the pen", "A drawing has too many bonds"),
  ] {
    tab.click(example)
    expect tab.texts(css(".verdict h2")) == [verdict]
    expect tab.has_text(css(".verdict"), "3D form is unchecked")
  }

  expect tab.has_text(css(".reason"), "There are too many bonds at C9 and C14 in the catalog.")
}
