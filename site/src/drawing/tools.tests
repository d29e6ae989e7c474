import ../chemistry/smiles
import ../compare/comparison { compare }

fn drag(edit drawing: Drawing, tool: Tool, from: Point, to: Point) {
  if tool.change(drawing, Stroke { from, to }) is some(change) { drawing = drawing.after(change) }
}

fn click(edit drawing: Drawing, tool: Tool, point: Point) { drag(edit drawing, tool, point, point) }

fn click_atom(edit drawing: Drawing, tool: Tool, atom: Size) {
  click(edit drawing, tool, copy drawing.points[atom])
}

fn click_bond(edit drawing: Drawing, tool: Tool, a: Size, b: Size) {
  click(edit drawing, tool, centroid([drawing.points[a], drawing.points[b]]))
}

fn shows(drawing: Drawing, text: Str) -> Bool {
  compare(drawing.molecule, smiles.read(text), [])?.verdict == :same
}

test "azobenzene is sketched in seven clicks" {
  var drawing = Drawing()
  click(edit drawing, :ring(:benzene), Point {})
  click_atom(edit drawing, :bond, 1)
  click_atom(edit drawing, :bond, 6)
  click_atom(edit drawing, :element(:nitrogen), 6)
  click_atom(edit drawing, :element(:nitrogen), 7)
  click_bond(edit drawing, :bond, 6, 7)
  click_atom(edit drawing, :ring(:benzene), 7)
  expect shows(drawing, "c1ccccc1N=Nc1ccccc1")
}

test "a ring is fused to a bond, or takes in the end of a chain" {
  var drawing = Drawing()
  click(edit drawing, :ring(:benzene), Point {})
  click_bond(edit drawing, :ring(:pentagon), 1, 2)
  expect shows(drawing, "c1ccc2CCCc2c1")
  click_atom(edit drawing, :bond, 7)
  click_atom(edit drawing, :ring(:hexagon), 9)
  expect shows(drawing, "c1ccc2CC(C3CCCCC3)Cc2c1")
}

test "a drag draws a bond of the usual length, or closes a ring" {
  var drawing = Drawing()
  drag(edit drawing, :bond, Point {}, Point { x: 100.0, y: 5.0 })
  expect drawing.points[1].distance_to(Point { x: 40.0 }) < 0.001
  drag(edit drawing, :element(:oxygen), Point { x: 42.0 }, Point { x: 40.0, y: 90.0 })
  drag(edit drawing, :bond, Point { x: 40.0, y: 40.0 }, Point { x: 3.0 })
  expect shows(drawing, "C1CO1")
}

test "a charge is put on and taken off, and sodium by itself is an ion" {
  var drawing = Drawing()
  click(edit drawing, :element(:chlorine), Point {})
  click(edit drawing, :element(:sodium), Point { x: 60.0 })
  click_atom(edit drawing, :charge(-1), 0)
  expect shows(drawing, "[Na+].[Cl-]")
  click_atom(edit drawing, :charge(-1), 0)
  expect shows(drawing, "[Na+].Cl")
}

test "the eraser takes a bond and leaves its atoms, or takes an atom with its bonds" {
  var drawing = Drawing()
  click(edit drawing, :ring(:pentagon), Point {})
  click_bond(edit drawing, :erase, 0, 1)
  expect shows(drawing, "CCCCC")
  click_atom(edit drawing, :erase, 3)
  expect shows(drawing, "CC.CC")
}

test "an atom can't be moved onto another" {
  var drawing = Drawing()
  drag(edit drawing, :bond, Point {}, Point { x: 50.0 })
  before = copy drawing
  drag(edit drawing, :move, Point {}, Point { x: 35.0 })
  expect drawing == before
}

test "no strokes panic, and the Move tool never changes the molecule" (
  strokes: [(Tool, i8, i8, i8, i8)],
) {
  var drawing = Drawing()
  for (tool, x, y, to_x, to_y) in strokes {
    before = copy drawing.molecule
    drag(edit drawing, tool, Point { x: F64(x), y: F64(y) }, Point { x: F64(to_x), y: F64(to_y) })
    expect tool != :move or drawing.molecule == before
    expect drawing.points.all(point => point.length().is_finite())
  }
}
