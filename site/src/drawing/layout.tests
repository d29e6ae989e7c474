import ../chemistry/dyes { alizarin, crystal_violet, indigo, methyl_orange, violanthrone }
import ../chemistry/samples { random_molecule }
import ../chemistry/smiles

const real_dyes: List<Text> = [
  alizarin,
  indigo,
  methyl_orange,
  crystal_violet,
  "O=C1OC(c2ccc(O)cc2)(c2ccc(O)cc2)c2ccccc12",
  violanthrone,
  "N#Cc1cc(ccc1N=Nc1ccc(cc1)N(CC)CCO)[N+](=O)[O-]",
]

fn atoms_are_apart(drawing: Drawing) -> Bool {
  points = drawing.points
  every at, point in points {
    points[..at].all(other => other.distance_to(point) > 0.5 * bond_length)
  }
}

test "a dye is drawn with even bonds, and with no atom on top of another" {
  drawing = draw(smiles.read(real_dyes[each(0..7)]))
  for bond in drawing.molecule.bonds {
    expect drawing.points[bond.from].distance_to(drawing.points[bond.to]).is_near(bond_length, 0.5)
  }

  expect atoms_are_apart(drawing)
}

test "a spiro dye and a cage are bent so that their atoms stay apart" {
  fluorescein = "O=C1OC2(c3ccc(O)cc3Oc3cc(O)ccc23)c2ccccc12"
  expect atoms_are_apart(draw(smiles.read(each(fluorescein, "C1CC2CCC1CC2"))))
}

test "any molecule can be drawn, however tangled" (seed: u16, size: u8) {
  molecule = random_molecule(seed, Int(size) % 25)
  drawing = draw(molecule)
  expect drawing.molecule == molecule and drawing.points.all(point => point.length() < 2000.0)
}
