import ../bench { comparison_on }
import ../chemistry/dyes { indigo }
import ../compare/trials { compared_smiles, real_lines }
import ../examples { Example }

fn told(left: Str, right: Str) -> List<Text> {
  differences(compared_smiles(left, right).accounts[0])
}

// What the real lines say, in each of the matches that are offered.
fn real_sentences(left: Str, right: Str) -> List<List<Text>> {
  compared_smiles(left, right).accounts.map(account => {
    real_lines(account).map(line => difference(account.matching, line))
  })
}

// The atoms are numbered in the order that the first molecule is written.
test "each kind of group change has its sentence" {
  expect told("O1NCCC1", "O1NC(Cl)CC1") == ["The register adds Cl at C3."]
  expect told("O1NC(Cl)CC1", "O1NCCC1") == ["The register lacks Cl at C3."]
  expect told("O1NC(Cl)CC1", "O1NCC(Cl)C1") == ["Cl has moved from C3 to C5."]
  expect told("O1NCCC1Cl", "O1NCCC1Br") == ["The register has Br in place of Cl at C5."]
  expect told("C1CCNC1", "C1CCSC1") == ["The register has S in place of NH between C3 and C5."]
  expect told("NC1CC1", "O=N(=O)C1CC1") == ["The register has NO₂ in place of NH₂ at N1."]
  expect told("C[O-].[Na+]", "C[O-].[K+]") == ["The register has K⁺ in place of Na⁺."]
  expect told("OCCCCCCc1ccccn1", "OCCCCCCc1ccncc1")
    == ["C₅H₄N is attached at C7 by another of its atoms."]
}

test "an opened ring isn't called a bridge, and a group isn't said to replace itself" {
  expect told("N1CCOC1", "N(CCO)C") == ["The register has OH in place of O at C3 and C5."]
  indirubin = "O=C1Nc2ccccc2C1=C1Nc2ccccc2C1=O"
  expect told(indigo, indirubin) == ["The register has another arrangement of C₈H₅NO at C3."]
}

test "of two like groups, each is said to have moved to the nearer spot" {
  expect told("O1NCC(Cl)CCCC(Cl)CC1", "O1NC(Cl)CCCC(Cl)CCC1").sorted()
    == ["Cl has moved from C4 to C3.", "Cl has moved from C9 to C8."]
  expect told("O1NC(Cl)CCCC(Cl)CC1", "O1NCCCC(Cl)CCC1Cl")[0] == "Cl has moved from C8 to C7."
}

test "each kind of shift has its sentence" {
  expect told("CC=O", "C=CO") == ["Hydrogen has moved from C1 to O3."]
  expect told("CC=O", "CCO") == ["The register has more hydrogen at C2 and O3."]
  expect told("CO", "C[O-]") == ["The register has less hydrogen at O2."]
  expect told("CC=O", "[CH2-]CO")
    == ["The register has more hydrogen at C2 and O3, and less at C1."]
  expect told("CO[Na]", "C[O-].[Na+]")
    == ["The same total charge is drawn otherwise, at O2 and Na3."]
  expect told("CO[Na]", "C[O-].[K+]")
    == ["The register has K⁺ in place of Na.", "The same total charge is drawn otherwise, at O2."]

  expect told("N1=NC=CC=C1", "N1N=CC=CC=1")
    == ["Double bonds alternate the other way round N1, N2, C3, C4, C5 and C6."]
}

const quinizarin = "O=C1C2=CC=CC=C2C(=O)C2=C1C(O)=CC=C2O"

test "a ring with a replaced atom is only drawn otherwise, in each of the matches" {
  replaced = "The register has N in place of CH between C6 and C8."
  alternated = "O=C1C2=C(N=CC=C2)C(=O)C2=C1C(O)=CC=C2O"
  expect told(quinizarin, alternated)
    == [replaced, "Double bonds alternate the other way round C3, C4, C5, C6 and C8."]
  expect told(quinizarin, "O=C1C2=CC=CN=C2C(=O)C2=C1C(O)=CC=C2O") == [replaced]

  accounts = compared_smiles(quinizarin, alternated).accounts
  expect accounts.map(account => account.differences.map(it => it.description.kind))
    == [[:replaced, :alternated], [:replaced, :alternated]]
}

test "a ring that's fused on may take a double bond from the ring that it's fused to" {
  sudan = "OC1=CC=C2C=CC=CC2=C1N=NC1=CC=CC=C1"
  fused = "OC1=CC=C2C=CC=CC2=C1N=NC1=CC=CC2=CC=CC=C12"
  expect told(sudan, fused) == [
    "The register adds C₄H₄ between C18 and C19.",
    "Double bonds alternate the other way round C18 and C19.",
  ]

  expect told(fused, sudan) == [
    "The register lacks C₄H₄ between C18 and C23.",
    "Double bonds alternate the other way round C18 and C23.",
  ]
}

test "a real change of bond order is listed, without the bonds of a ring that's only alternated" {
  expect told("C1=CC=CC=C1C=CC1=CC=CC=C1", "C1=CC=CC=C1C(Br)C(Br)C1=CC=CC=C1") == [
    "The register adds Br at C7.",
    "The register adds Br at C8.",
    "The bond order differs at C7–C8.",
  ]

  expect told("OC1=CC=CC=C1C=CC1=CC=CC=C1", "OC1C=NC=CC=1C(Br)C(Br)C1=CC=CC=C1") == [
    "The register has N in place of CH between C3 and C5.",
    "The register adds Br at C8.",
    "The register adds Br at C9.",
    "The bond order differs at C8–C9.",
    "Double bonds alternate the other way round C2, C3, C5, C6 and C7.",
  ]
}

test "no alternation makes a quinone's ring aromatic, or takes away a double bond too many" {
  lines = told("O=C1C2=CC=CC=C2C(=O)C2=CC=CC=C12", "ClC1=C2C=CC=CC2=C(Cl)C2=CC=CC=C12")
  expect lines[..2]
    == ["The register has Cl in place of O at C2.", "The register has Cl in place of O at C9."]
  expect lines[2].starts_with("The bond order differs at ")

  slip = comparison_on(Example.slip.bench())
  expect slip.verdict == :faulty
  expect differences(slip.accounts[0]).has("The bond order differs at C9–C14.")
}

test "an azoxy group that's drawn without charges adds no real line to a relative's" {
  expect told("c1ccccc1N=N(=O)c1ccccc1", "Cc1ccc(cc1)N=[N+]([O-])c1ccccc1")
    == ["The register adds CH₃ at C3.", "The same total charge is drawn otherwise, at N8 and O9."]
}

test "a charge isn't called only the drawing if a group has used up a double bond on its way" {
  expect told("[NH2+]=CC=CNC", "NC(Br)C(Br)C=[NH+]C") == [
    "The register adds Br at C2.",
    "The register adds Br at C3.",
    "The charge differs at N1 and N5, and the bond order at N1–C2, C3–C4 and C4–N5.",
  ]
}

test "a charge that has gone with a methyl group to another ring has no line, real or not" {
  other = each("N=1C=CC=CC=1CCC=1[N+](C)=CC=CC=1Cl", "N1=CC=CC=C1CCC1=[N+](C)C=CC=C1Cl")
  lines = told("C[N+]1=CC=CC=C1CCC1=NC=CC=C1Cl", other)
  expect lines.filter(line => not line.starts_with("Double bonds alternate"))
    == ["CH₃ has moved from N2 to N11."]
}

test "a charge that has wandered onto an added group is only the drawing" {
  malachite_green = "CN(C)c1ccc(cc1)[C+](c1ccccc1)c1ccc(cc1)N(C)C.[Cl-]"
  crystal_violet = "CN(C)c1ccc(cc1)C(c1ccc(cc1)N(C)C)=C1C=CC(C=C1)=[N+](C)C.[Cl-]"
  for lines in real_sentences(malachite_green, crystal_violet) {
    expect lines == ["The register adds N(CH₃)₂ at C14."]
  }
}

test "a pyridine's N-methyl ion has one real line, however its ring is alternated" {
  ion = each("OC1C=CC=C[N+]=1C", "OC1=CC=CC=[N+]1C")
  expect real_sentences("OC1=CC=CC=N1", ion) == [["The register adds CH₃ at N7."]]
}

test "a group has moved, wherever its charge is drawn" {
  azure_a =
    each("CN(C)c1ccc2N=C3C=CC(=[NH2+])C=C3Sc2c1.[Cl-]", "CN(C)c1ccc2nc3ccc(N)cc3[s+]c2c1.[Cl-]")

  expect real_sentences(azure_a, "CN(C)c1ccc2nc3cc(N)ccc3[s+]c2c1.[Cl-]")
    == [["NH₂ has moved from C12 to C11."]]
}

test "an azoxy dye's oxygen has moved, whether it's drawn with its charges or without" {
  left = each("c1ccccc1N=[N+]([O-])c1ccc(Br)cc1", "c1ccccc1N=N(=O)c1ccc(Br)cc1")
  right = each("c1ccccc1[N+]([O-])=Nc1ccc(Br)cc1", "c1ccccc1N(=O)=Nc1ccc(Br)cc1")
  for lines in real_sentences(left, right) { expect lines == ["O has moved from N8 to N7."] }
}

test "a moved group is named with a charge that's its own, and one that it gains has a line" {
  expect told("O1NCC([O-])CCC1", "O1NCCC([O-])CC1") == ["O⁻ has moved from C4 to C6."]
  expect told("O1NCC(=O)CCC1", "O1NCCC([O-])CC1")
    == ["O has moved from C4 to C6.", "The charge differs at O9."]
}

expect letter(0) == "A" and letter(25) == "Z" and letter(26) == "A2"
