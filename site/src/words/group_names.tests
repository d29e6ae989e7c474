import ../chemistry/smiles

// The name of all but the first atom.
fn named(text: Str) -> Text {
  molecule = smiles.read(text)
  of(molecule, molecule.indexes()[1..], atom => molecule.atoms[atom].charge)
}

test "small groups are spelled out, and others get a formula" {
  expect named("CO") == "OH" and named("COC") == "OCH₃" and named("CC(O)=O") == "COOH"
  expect named("CN(C)C") == "N(CH₃)₂" and named("C[N+](=O)[O-]") == "NO₂"
  expect named("CS(=O)(=O)O") == "SO₃H" and named("CS(=O)(=O)[O-]") == "SO₃⁻"
  expect named("CC(O)CC") == "CH(OH)CH₂CH₃" and named("CC(F)(F)F") == "CF₃"
  expect named("Cc1ccccc1") == "C₆H₅" and named("C.[NH4+]") == "NH₄⁺"
  expect named("C(C)(Cl)C") == "2 × CH₃ and Cl"
}

test "water is written H₂O, but a hydroxide keeps its oxygen first" {
  expect named("C.O") == "H₂O" and named("C.O.O.O") == "3 × H₂O"
  expect named("C.[OH-]") == "OH⁻" and named("C.O[Na]") == "OH and Na"
}
