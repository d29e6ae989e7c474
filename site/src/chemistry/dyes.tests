// The dyes that several files of tests use, as SMILES. Atoms are numbered in the order that they're
// written, so a test that names one depends on the spelling.

pub const alizarin = "O=C1c2ccccc2C(=O)c2c1ccc(O)c2O"
pub const quinizarin = "O=C1c2ccccc2C(=O)c2c1c(O)ccc2O"
pub const indigo = "O=C1C(=C2Nc3ccccc3C2=O)Nc2ccccc21"
pub const eosin = "OC(=O)c1ccccc1C1=C2C=C(Br)C(=O)C(Br)=C2Oc2c(Br)c(O)c(Br)cc12"
pub const violanthrone = "O=C1c2ccccc2-c2ccc3c4ccc5-c6ccccc6C(=O)c6ccc(c7ccc1c2c37)c4c56"
pub const methylene_blue = "CN(C)c1ccc2nc3ccc(cc3[s+]c2c1)N(C)C.[Cl-]"
pub const methyl_orange = "CN(C)c1ccc(cc1)N=Nc1ccc(cc1)S(=O)(=O)[O-].[Na+]"
pub const crystal_violet = "CN(C)c1ccc(cc1)[C+](c1ccc(cc1)N(C)C)c1ccc(cc1)N(C)C.[Cl-]"

// Sudan I, the same from its other end, and its tautomer.
pub const sudan = "Oc1ccc2ccccc2c1N=Nc1ccccc1"
pub const sudan_reordered = "c1ccccc1N=Nc1c(O)ccc2ccccc12"
pub const sudan_hydrazone = "O=C1C=Cc2ccccc2C1=NNc1ccccc1"

pub const trypan_blue = "Cc1cc(ccc1N=Nc1c(O)c2c(N)cc(cc2cc1S(=O)(=O)[O-])S(=O)(=O)[O-])"
  + "-c1ccc(N=Nc2c(O)c3c(N)cc(cc3cc2S(=O)(=O)[O-])S(=O)(=O)[O-])c(C)c1.[Na+].[Na+].[Na+].[Na+]"

// Its many like branches can be paired in so many ways that a search runs out of steps. A test
// chooses the last of them.
pub fn branched(ending: Str) -> Text {
  "CCCCN(CCCC)c1cc(N(CCCC)CCCC)cc(c1)C(c1cc(N(CCCC)CCCC)cc(c1)N(CCCC)CCCC)"
    + "c1cc(N(CCCC)CCCC)cc(c1)N(CCCC){ending}"
}
