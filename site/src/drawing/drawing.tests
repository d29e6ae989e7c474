import ../chemistry/formula
import ./geometry

fn benzene() -> Drawing {
  Drawing()
    .after(:add_ring(geometry.ring_around(Point {}, 0.0, 6), is_aromatic: true, hung_from: none))
}

test "drawing over a bond raises its order, and then starts again" {
  stroke = Change.join(Point {}, Point { x: 40.0 }, :carbon)
  var drawing = Drawing()
  for expected in ["C₂H₆", "C₂H₄", "C₂H₂", "C₂H₆"] {
    drawing = drawing.after(stroke)
    expect formula.of(drawing.molecule) == expected
  }
}

test "a benzene ring on any side of another makes naphthalene" {
  side = each(0..6)
  ring = benzene()
  (from, to) = (ring.points[side], ring.points[(side + 1) % 6])
  corners = [from] + geometry.arc(from, to, 4, ring.points) + [to]
  fused = ring.after(:add_ring(corners, is_aromatic: true, hung_from: none))
  expect formula.of(fused.molecule) == "C₁₀H₈" and fused.molecule.overbonded_atoms() == []
}

test "a branch points away from its ring, and erasing an atom keeps the others where they were" {
  ring = benzene()
  [spot] = geometry.branches(ring.points[0], [ring.points[1], ring.points[5]], 1, ring.points)
    else panic("one was asked for")
  expect spot.distance_to(Point { x: 80.0 }) < 0.001

  phenol = ring.after(:join(ring.points[0], spot, :oxygen))
  expect formula.of(phenol.molecule) == "C₆H₆O"
  opened = phenol.after(:erase_atom(3))
  expect opened.points == ring.points[..3] + ring.points[4..] + [spot]
}
