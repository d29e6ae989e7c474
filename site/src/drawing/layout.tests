import ../chemistry/samples { random_molecule }
import ../chemistry/smiles

const dyes: List<Text> = [
  "O=C1c2ccccc2C(=O)c2c1ccc(O)c2O",
  "O=C1C(=C2Nc3ccccc3C2=O)Nc2ccccc21",
  "CN(C)c1ccc(cc1)N=Nc1ccc(cc1)S(=O)(=O)[O-].[Na+]",
  "CN(C)c1ccc(cc1)[C+](c1ccc(cc1)N(C)C)c1ccc(cc1)N(C)C.[Cl-]",
  "O=C1OC(c2ccc(O)cc2)(c2ccc(O)cc2)c2ccccc12",
  "O=C1c2ccccc2-c2ccc3c4ccc5-c6ccccc6C(=O)c6ccc(c7ccc1c2c37)c4c56",
  "N#Cc1cc(ccc1N=Nc1ccc(cc1)N(CC)CCO)[N+](=O)[O-]",
]

fn atoms_are_apart(drawing: Drawing) -> Bool {
  points = drawing.points
  every at, point in points {
    points[..at].all(other => other.distance_to(point) > 0.5 * bond_length)
  }
}

test "a dye is drawn with even bonds, and with no atom on top of another" {
  drawing = draw(smiles.read(dyes[each(0..7)]))
  for bond in drawing.molecule.bonds {
    expect drawing.points[bond.from].distance_to(drawing.points[bond.to]).is_near(bond_length, 0.5)
  }

  expect atoms_are_apart(drawing)
}

test "a spiro dye and a cage are bent so that their atoms stay apart" {
  fluorescein = "O=C1OC2(c3ccc(O)cc3Oc3cc(O)ccc23)c2ccccc12"
  expect atoms_are_apart(draw(smiles.read(each(fluorescein, "C1CC2CCC1CC2"))))
}

test "any molecule can be drawn, however tangled" (seed: u16, size: u8) {
  molecule = random_molecule(seed, Int(size) % 25)
  drawing = draw(molecule)
  expect drawing.molecule == molecule and drawing.points.all(point => point.length() < 2000.0)
}
