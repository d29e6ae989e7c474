import ./bench { Entry }
import ./chemistry/smiles
import ./drawing/drawing { Drawing }
import ./drawing/layout

const dye = "CN(C)c1ccc(cc1)N=Nc1cc[n+](C)cc1"
const dye_atoms = 18

// A drawing of the dye's salt, beside a copy whose counterion is written somewhere else.
fn with_counterion_moved(counterion: Str, shift: Point, pose: Pose) -> Bench {
  left = layout.draw(smiles.read("{dye}.{counterion}"))
  right = Drawing.of(left.molecule, atom => {
    pose.apply(if atom < dye_atoms { left.points[atom] } else { left.points[atom] + shift })
  })

  Bench { left: Entry { drawing: left }, right: Entry { drawing: right } }
}

fn turn_of(bench: Bench) -> Pose {
  molecule = bench.left.drawing.molecule
  pairs = molecule.indexes().map(atom => matching.Pair { left: atom, right: atom })
  facing_pose(bench, Matching.of(molecule, molecule, pairs))
}

test "a dye that faces the catalog's already isn't turned for the sake of its tosylate" {
  bench = with_counterion_moved("Cc1ccc(cc1)S(=O)(=O)[O-]", Point { x: 350.0, y: -120.0 }, Pose {})
  expect turn_of(bench).description() is none
}

test "the dye is laid on the catalog's, wherever a counterion is written" (
  x: i16,
  y: i16,
  degrees: u8,
  is_mirrored: Bool,
) {
  counterion = each("[Cl-]", "CC(=O)[O-]", "[O-]Cl(=O)(=O)=O", "c1ccccc1S(=O)(=O)[O-]")
  drawn = Pose { flip: if is_mirrored { -1.0 } else { 1.0 }, angle: F64(degrees).to_radians() }
  bench = with_counterion_moved(counterion, Point { x: F64(x), y: F64(y) }, drawn)
  turn = turn_of(bench)
  for atom in 0..dye_atoms {
    expect turn.apply(bench.right.drawing.points[atom]).distance_to(bench.left.drawing.points[atom])
      < 0.001
  }
}
