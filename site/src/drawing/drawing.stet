// A drawing is a molecule with a point on the paper for each of its atoms.
import json { Json }
import ../chemistry/element { DrawnElement }
import ../chemistry/molecule { Atom, Bond, Molecule }
import ./point { Point }
import ./pose { Pose }

// A new bond that ends this near an atom joins that atom.
pub const atom_reach = 14.0

pub type Drawing { pub readonly molecule: Molecule, pub readonly points: List<Point> }
  claim @points.size == @molecule.atoms.size

pub Drawing is Json

pub fn Drawing.new() -> Drawing { Drawing { molecule: Molecule(), points: [] } }

pub fn Drawing.of(molecule: Molecule, point_of: fn(Int) -> Point) -> Drawing {
  Drawing { molecule, points: List.filled_by(molecule.atoms.size, point_of) }
}

pub fn Drawing.is_empty(self) -> Bool { @points.is_empty() }

pub type Change =
  | put_atom(Point, Atom)
  | join(from: Point, to: Point, element: DrawnElement)
  | add_ring(corners: List<Point>, is_aromatic: Bool, hung_from: Size?)
  | erase_atom(Size)
  | erase_bond(Bond)
  | move_atom(Size, Point)
  | repose(Pose)
  | replace(Drawing)

pub fn Change.only_moves(self) -> Bool { self is :move_atom(_, _) | :repose(_) }

pub fn Drawing.after(self, change: Change) -> Drawing {
  claim if change.only_moves() { identical(result.molecule, @molecule) }

  var drawing = copy self
  match change {
    :put_atom(point, atom) => drawing.put_atom(point, atom)
    :join(from, to, element) => drawing.join(from, to, element)
    :add_ring(corners, is_aromatic, hung_from) => {
      if hung_from is some(atom) { drawing.join(@points[atom], corners[0], :carbon) }
      drawing.add_ring(corners, is_aromatic)
    }
    :erase_atom(atom) => drawing.erase_atom(atom)
    :erase_bond(bond) => drawing.molecule.remove_bond(bond.from, bond.to)
    :move_atom(atom, point) => drawing.points[atom] = point
    :repose(pose) => drawing.points = @points.map(point => pose.apply(point))
    :replace(other) => drawing = other
  }

  drawing
}

// The nearest atom, if one is within reach.
pub fn Drawing.atom_near(self, point: Point) -> Size? {
  nearest = try @points.find_min_by(other => other.distance_to(point))
  if @points[nearest].distance_to(point) <= atom_reach { nearest } else { none }
}

fn Drawing.find_or_add(edit self, point: Point, element: DrawnElement) -> Size {
  if @atom_near(point) is some(atom) { return atom }
  @points.push(point)
  @molecule.add_atom(Atom { element })
}

fn Drawing.put_atom(edit self, point: Point, atom: Atom) {
  at = @find_or_add(point, atom.element)
  @molecule.set_atom(at, atom)
}

// Drawing over a bond makes it double, then triple, and then single again.
fn Drawing.join(edit self, from: Point, to: Point, element: DrawnElement) {
  start = @find_or_add(from, :carbon)
  end = @find_or_add(to, element)
  if start != end {
    @molecule.set_bond(start, end, @molecule.order_between(start, end) % 3 + 1)
  }
}

fn Drawing.add_ring(edit self, corners: [Point], is_aromatic: Bool) {
  atoms = corners.map(corner => @find_or_add(corner, :carbon))
  sides = List.filled_by(atoms.size, at => (atoms[at], atoms[(at + 1) % atoms.size]))
  new_sides = sides.filter(((a, b)) => a != b and @molecule.order_between(a, b) == 0)
  for (a, b) in new_sides { @molecule.set_bond(a, b, 1) }
  if not is_aromatic { return }
  for (a, b) in new_sides {
    if @can_take_double_bond(a) and @can_take_double_bond(b) { @molecule.set_bond(a, b, 2) }
  }
}

fn Drawing.can_take_double_bond(self, atom: Size) -> Bool {
  @molecule.hydrogens(atom) > 0 and @molecule.bond_count(atom) == @molecule.neighbors(atom).size
}

fn Drawing.erase_atom(edit self, atom: Size) {
  @points.remove(atom)
  @molecule.remove_atom(atom)
}
