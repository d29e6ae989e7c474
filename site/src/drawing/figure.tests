import ../chemistry/smiles
import ./layout

test "a ring's second lines lie inside it" {
  drawing = layout.draw(smiles.read("c1ccccc1"))
  lines = Figure(drawing.molecule).lines(drawing.points)
  expect lines.size == 9 and lines.count(line => line.from.length() < 39.0) == 3
}

test "hydrogens are written on the side away from the bond" {
  figure = Figure(smiles.read("OC[NH3+]"))
  letterings = figure.letterings([Point {}, Point { x: 40.0 }, Point { x: 80.0 }])
  expect letterings.map(it => "{it.element.symbol}{it.hydrogens}{it.charge}") == ["OH", "NH₃⁺"]
  expect letterings.map(it => it.flank) == [:before, :after]
}

test "a bond has as many lines as its order" {
  (text, count) = each(("CC", 1), ("C=C", 2), ("C#C", 3))
  expect Figure(smiles.read(text)).lines([Point {}, Point { x: 40.0 }]).size == count
}

test "water's hydrogens come first" {
  letterings = Figure(smiles.read("O.N")).letterings([Point {}, Point { x: 80.0 }])
  expect letterings.map(it => it.flank) == [:before, :after]
}
