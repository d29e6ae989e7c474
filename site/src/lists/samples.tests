// Lists for the tests.

pub const small_catalog = """
  Name,SMILES,Shelf
  "Alizarin, pure",O=C1c2ccccc2C(=O)c2c1ccc(O)c2O,A1
  Methyl orange,CN(C)c1ccc(cc1)N=Nc1ccc(cc1)S(=O)(=O)O,A2

  Sudan I,Oc1ccc2ccccc2c1N=Nc1ccccc1,B1
  Indigo,O=C1C(=C2Nc3ccccc3C2=O)Nc2ccccc21,B2
  Lithol rubine,Cc1ccc(N=Nc2c(O)c(cc3ccccc23)C([O-])=O)c(c1)S([O-])(=O)=O.[Ca+2],B3
  Slip,CN(C)(C)c1ccccc1,B4
  """

pub const small_register = """
  smiles,name
  O=C1c2ccccc2C(=O)c2c1c(O)ccc2O,R-1
  O=C1C=Cc2ccccc2C1=NNc1ccccc1,R-2
  OC1=C(O)C2=C(C=C1)C(=O)C1=CC=CC=C1C2=O,R-3
  CN(C)c1ccc(cc1)N=Nc1ccccc1,R-4
  CN(C)c1ccc(cc1)/N=N/c1ccc(cc1)S(=O)(=O)[O-].[Na+],R-5
  CN(C)(C)c1ccccc1,R-6
  """

const groups: List<Text> = [
  "F", "Cl", "Br", "I", "C", "OC", "C#N", "N(=O)=O", "S(=O)(=O)O", "C(F)(F)F",
]

fn azo_dyes(pattern: Str) -> List<Text> {
  groups.flat_map(x => groups.flat_map(y => groups.map(z => {
    "{x} {y} {z}," + pattern.replace("X", x).replace("Y", y).replace("Z", z)
  })))
}

// The same 1,000 dyes, which the register writes otherwise and in the reverse order.
pub fn large_catalog() -> Text {
  "Name,SMILES\n" + azo_dyes("Oc1ccc2cc(X)ccc2c1N=Nc1ccc(Y)cc1Z").join("\n")
}

pub fn large_register() -> Text {
  "Name,SMILES\n" + azo_dyes("OC1=CC=C2C=C(X)C=CC2=C1N=Nc1ccc(Y)cc1Z").reversed().join("\n")
}
