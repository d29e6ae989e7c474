import ../chemistry/molecule { Molecule }
import ../chemistry/smiles
import ../words/sentences
import ./account { Account }
import ./comparison { Comparison, compare }
import ./matching { Pair }

fn compared(left: Molecule, right: Molecule, pins: List<Pair> = []) -> Comparison {
  compare(left, right, pins) else panic("both have atoms")
}

// The real lines, without the atoms at which they differ.
fn changes(account: Account) -> List<Text> {
  account.differences.filter(it => not it.finding.kind.is_only_drawing).map(difference => {
    sentences.difference(account.matching, difference)
      .replace("The register ", "")
      .cut_text(" between ").0
      .cut_text(" at ").0
  })
}

fn cyanine(links: Int) -> Text {
  "CN1c2ccccc2C(C)(C)C1=C{"C=C".repeat(links)}C1=[N+](C)c2ccccc2C1(C)C"
}

fn thiacyanine(links: Int) -> Text {
  "CCN1c2ccccc2SC1=C{"C=C".repeat(links)}C1=[N+](CC)c2ccccc2S1.[I-]"
}

fn stilbene(links: Int) -> Text { "CN(C)c1ccc(cc1){"C=C".repeat(links)}c1ccc(cc1)N(=O)=O" }

test "dyes whose chains differ in length share both of their ends" {
  (ours, theirs, shared, lines): (Text, Text, Int, List<Text>) = each(
    (
      cyanine(1) + ".[I-]",
      cyanine(2) + ".[O-]Cl(=O)(=O)=O",
      26,
      ["has C₃H₃ in place of CH", "has ClO₄⁻ in place of I⁻."],
    ),
    (cyanine(1) + ".[I-]", cyanine(3) + ".[I-]", 27, ["has C₅H₅ in place of CH"]),
    (thiacyanine(0), thiacyanine(2), 23, ["has C₅H₅ in place of CH"]),
    (
      thiacyanine(1),
      thiacyanine(2).replace("CCN1c2ccccc2", "CCN1c2cc(Cl)ccc2"),
      25,
      ["has C₃H₃ in place of CH", "adds Cl"],
    ),
    (stilbene(1), stilbene(2), 19, ["has C₃H₃ in place of CH"]),
  )

  (left, right) = (smiles.read(ours), smiles.read(theirs))
  comparison = compared(left, right)
  expect comparison.verdict == :related
  for account in comparison.accounts {
    expect account.matching.pairs().size == shared and changes(account) == lines
    expect sentences.cautions(comparison, account) == []
  }

  expect compared(right, left).accounts[0].matching.pairs().size == shared
}
