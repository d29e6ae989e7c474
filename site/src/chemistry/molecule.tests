import ./formula
import ./smiles

fn chain(elements: [DrawnElement]) -> Molecule {
  var molecule = Molecule()
  for element in elements {
    atom = molecule.add_atom(Atom { element })
    if atom > 0 { molecule.set_bond(atom - 1, atom, 1) }
  }

  molecule
}

test "hydrogens fill the bonds that aren't drawn" {
  var molecule = chain([:carbon, :carbon, :oxygen])
  expect formula.of(molecule) == "C₂H₆O"
  molecule.set_bond(2, 1, 2)
  expect formula.of(molecule) == "C₂H₄O" and molecule.bonds.size == 2
}

test "a charge changes how many hydrogens an atom takes" {
  var molecule = chain([:carbon, :nitrogen])
  molecule.set_atom(1, Atom { element: :nitrogen, charge: 1 })
  expect formula.of(molecule) == "CH₆N⁺"
  molecule.set_atom(1, Atom { element: :oxygen, charge: -1 })
  expect formula.of(molecule) == "CH₃O⁻"
  expect formula.of(chain([:sodium])) == "Na"
}

test "a salt's atoms have the same charges as ions, however it's drawn" {
  salt = smiles.read(each("[NH3+]CO[Na]", "[NH3+]C[O-].[Na+]"))
  expect salt.indexes().map(atom => salt.ionic_charge(atom)) == [1, 0, -1, 1]
}

test "removing an atom takes its bonds, and leaves the others between the same atoms" {
  var molecule = chain([:chlorine, :carbon, :nitrogen, :oxygen])
  molecule.remove_atom(1)
  expect molecule.atoms.map(atom => atom.element) == [:chlorine, :nitrogen, :oxygen]
  expect molecule.bonds == [Bond { from: 1, to: 2, order: 1 }]
}

test "a carbon with five bonds is overbonded, and a nitro group in the old style isn't" {
  var molecule = chain([:oxygen, :carbon, :oxygen])
  molecule.set_bond(0, 1, 2)
  molecule.set_bond(1, 2, 2)
  expect molecule.overbonded_atoms() == []
  molecule.set_bond(1, molecule.add_atom(Atom { element: :carbon }), 1)
  expect molecule.overbonded_atoms() == [1]
  molecule.set_atom(1, Atom { element: :nitrogen })
  expect molecule.overbonded_atoms() == [] and formula.of(molecule) == "CH₃NO₂"
}

// The proofs take their valences from a table. These are compounds that any textbook has.
test "well-known small compounds and ions have their known formulas" {
  for (text, known) in [
    ("C", "CH₄"), ("N", "H₃N"), ("O", "H₂O"), ("P", "H₃P"), ("S", "H₂S"),
    ("F", "HF"), ("Cl", "HCl"), ("Br", "HBr"), ("I", "HI"), ("C#N", "CHN"),
    ("CS(C)=O", "C₂H₆OS"), ("OS(=O)(=O)O", "H₂O₄S"), ("FS(F)(F)(F)(F)F", "F₆S"),
    ("OP(=O)O", "H₃O₃P"), ("OP(=O)(O)O", "H₃O₄P"), ("F[P-](F)(F)(F)(F)F", "F₆P⁻"),
    ("[CH3+]", "CH₃⁺"), ("[CH3-]", "CH₃⁻"), ("[NH2-]", "H₂N⁻"), ("[OH3+]", "H₃O⁺"),
    ("[PH4+]", "H₄P⁺"), ("[SH-]", "HS⁻"), ("C[S+](C)C", "C₃H₉S⁺"), ("C[I+]C", "C₂H₆I⁺"),
    ("O[K]", "HKO"), ("[K+].[OH-]", "HKO"),
  ] {
    molecule = smiles.read(text)
    expect formula.of(molecule) == known and molecule.overbonded_atoms() == []
  }
}

test "a doubled oxygen doesn't let off a charged nitrogen, or a sixth bond" {
  for text in ["C[N+](=O)=O", "CN(C)(=O)=O"] { expect smiles.read(text).overbonded_atoms() == [1] }
}

// What a nitrogen might carry, with the order of the bond to it.
const branches: List<(Text, Int)> = [
  ("", 0), ("C", 1), ("O", 1), ("[O-]", 1), ("[Na]", 1),
  ("=C", 2), ("=N", 2), ("=[N-]", 2), ("=S", 2), ("=O", 2), ("=[OH+]", 2), ("=[O+]C", 2),
  ("=OC", 2), ("=O[Na]", 2), ("#C", 3), ("#N", 3), ("#[NH+]", 3), ("#[N+]C", 3), ("#NC", 3),
]

test "whatever a nitrogen carries, a fifth bond is let off just where it stands for two charges" {
  set_time_limit(120s)
  picks = [each(branches), each(branches), each(branches), each(branches[..2])]
  (carried, bonds) = (picks.map(it => it.0).filter(it => it != ""), picks.sum(it => it.1))
  text = "N" + carried.map(branch => "({branch})").join("")
  molecule = smiles.read(text)
  charged = if carried.has("=O") {
    text.cut_text("(=O)").0 + "([O-])" + (text.cut_text("(=O)").1 else "")
  } else if carried.has("#N") and carried.size == 2 {
    text.replace("(#N)", "(=[N-])")
  } else {
    ""
  }

  is_let_off = bonds == 5 and charged != ""
  expect molecule.is_overbonded(0) == (bonds > 3 and not is_let_off)
  if is_let_off {
    expect formula.of(molecule) == formula.of(smiles.read("[N+]" + charged[1..]))
  }
}

test "the acids and salts of a halogen's oxides are sound, and gain no hydrogen" {
  (halogen, oxygens) = (each("Cl", "Br", "I"), each(0..=3))
  molecule = smiles.read(each("O", "[O-]", "[Na]O", "CO") + halogen + "(=O)".repeat(oxygens))
  at = molecule.atoms.size - 1 - oxygens
  expect molecule.overbonded_atoms() == [] and molecule.hydrogens(at) == 0
}

test "an ion of three halogens is sound, and gains no hydrogen" {
  molecule = smiles.read(each("I[I-]I", "Br[Br-]Br", "Cl[I-]Cl", "Br[I-]I"))
  expect molecule.overbonded_atoms() == [] and molecule.count(:hydrogen) == 0
}

test "any other halogen with more than one bond is a slip" {
  for text in [
    "C=Cl", "CClC", "OClO", "O=Cl", "CCl=O", "OCl=C", "OCl(O)O", "O=Cl=O", "OF=O",
    "O[Cl+]=O", "OCl(=O)(=O)(=O)=O", "III", "C[I-]I", "I=[I-]", "I[I-](I)I", "I[F-]I",
  ] {
    expect smiles.read(text).overbonded_atoms().has(1)
  }
}
