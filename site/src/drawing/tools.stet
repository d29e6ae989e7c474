// What each sketching tool does with a click or a drag.
import math { pi }
import ../chemistry/element { Charge, DrawnElement }
import ../chemistry/molecule { Atom, Bond }
import ./drawing { Change, Drawing, atom_reach }
import ./geometry { bond_length }
import ./point { Point, centroid, middle }
import ./pose { Pose }

const bond_reach = 9.0

pub table RingShape | size: Size {
  benzene           | 6
  hexagon           | 6
  pentagon          | 5
}

pub type Tool = bond | ring(RingShape) | element(DrawnElement) | charge(Charge) | move | erase

// Where the pointer went down, and where it is now.
pub data Stroke { from: Point, to: Point }

fn Stroke.is_drag(self) -> Bool { @from.distance_to(@to) > atom_reach }

pub type Target = atom(Size) | bond(Bond) | paper

pub fn target_at(drawing: Drawing, point: Point) -> Target {
  if drawing.atom_near(point) is some(atom) { return :atom(atom) }
  bond = drawing.molecule.bonds.first_where(
    it => point.distance_to_segment(drawing.points[it.from], drawing.points[it.to]) <= bond_reach
  ) else return :paper
  :bond(bond)
}

// The change that a stroke asks for, if any.
pub fn Tool.change(self, drawing: Drawing, stroke: Stroke) -> Change? {
  match (self, target_at(drawing, stroke.from)) {
    (:bond, :bond(bond)) => :join(drawing.points[bond.from], drawing.points[bond.to], :carbon)
    (:bond, _) => new_bond(drawing, stroke, :carbon)
    (:ring(shape), target) => new_ring(drawing, target, stroke.from, shape)
    (:element(_), :bond(_)) => none
    (:element(element), _) if stroke.is_drag() => new_bond(drawing, stroke, element)
    (:element(element), target) => {
      is_ion = element.is_metal() and target is :paper
      :put_atom(stroke.from, Atom { element, charge: if is_ion { 1 } else { 0 } })
    }
    (:charge(charge), :atom(at)) => {
      atom = drawing.molecule.atoms[at]
      :put_atom(stroke.from, Atom {
        ..atom,
        charge: if atom.charge == charge { 0 } else { charge },
      })
    }
    (:move, :atom(atom)) => moved_atom(drawing, atom, stroke)
    (:move, _) => :repose(Pose { shift: stroke.to - stroke.from })
    (:erase, :atom(atom)) => :erase_atom(atom)
    (:erase, :bond(bond)) => :erase_bond(bond)
    (:charge(_) | :erase, _) => none
  }
}

// A drag ends at the atom under the pointer, or else one bond's length toward it.
fn new_bond(drawing: Drawing, stroke: Stroke, element: DrawnElement) -> Change? {
  start = drawing.atom_near(stroke.from)
  from = start.map(atom => drawing.points[atom]) else stroke.from
  if not stroke.is_drag() { return :join(from, free_spot(drawing, from, start), element) }
  match drawing.atom_near(stroke.to) {
    some(end) if start == end => none
    some(end) => :join(from, drawing.points[end], element)
    none => :join(from, geometry.snapped(from, stroke.to), element)
  }
}

fn free_spot(drawing: Drawing, point: Point, atom: Size?) -> Point {
  geometry.branches(point, atom.map(it => bonded_points(drawing, it)) else [], 1, drawing.points)[0]
}

fn bonded_points(drawing: Drawing, atom: Size) -> List<Point> {
  drawing.molecule.neighbors(atom).map(other => drawing.points[other])
}

// A ring is fused to a bond, takes in the carbon at the end of a chain, or hangs from any other
// atom.
fn new_ring(drawing: Drawing, target: Target, point: Point, shape: RingShape) -> Change {
  is_aromatic = shape == :benzene
  match target {
    :paper => :add_ring(geometry.ring_around(point, -pi / 2.0, shape.size), is_aromatic, none)
    :bond(bond) => {
      (from, to) = (drawing.points[bond.from], drawing.points[bond.to])
      :add_ring(
        [from] + geometry.arc(from, to, shape.size - 2, drawing.points) + [to],
        is_aromatic,
        none,
      )
    }
    :atom(atom) => {
      at = drawing.points[atom]
      bonded = bonded_points(drawing, atom)
      if bonded.size <= 1 and drawing.molecule.atoms[atom].element == :carbon {
        outward = if bonded is [only] { at * 2.0 - only } else { at }
        return :add_ring(geometry.ring_from(at, outward, shape.size), is_aromatic, none)
      }

      corner = free_spot(drawing, at, atom)
      :add_ring(geometry.ring_from(corner, corner * 2.0 - at, shape.size), is_aromatic, atom)
    }
  }
}

// An atom can't be put down on another, where it would be hidden.
fn moved_atom(drawing: Drawing, atom: Size, stroke: Stroke) -> Change? {
  spot = drawing.points[atom] + (stroke.to - stroke.from)
  for other, point in drawing.points {
    if other != atom and point.distance_to(spot) <= atom_reach { return none }
  }

  :move_atom(atom, spot)
}

// Turns or mirrors a whole drawing, and brings it to the middle of its sheet.
pub fn reposed(drawing: Drawing, pose: Pose) -> Change {
  :repose(Pose { ..pose, shift: middle(drawing.points.map(point => pose.apply(point))) * -1.0 })
}
