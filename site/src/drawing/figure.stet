// Works out the lines and the lettering of a skeletal formula.
import math { pi }
import ../chemistry/element { Element }
import ../chemistry/formula
import ../chemistry/molecule { Bond, Molecule }
import ../chemistry/rings { Rings }
import ./geometry
import ./point { Point, centroid }

const line_gap = 6.0
const letter_clearance = 11.0

// What can be settled without coordinates, so that it isn't done again in each frame of a turn.
pub type Figure { molecule: Molecule, inner_atoms: List<List<Size>> }

pub fn Figure.new(molecule: Molecule) -> Figure {
  rings = Rings.of(molecule)
  inner_atoms =
    molecule.bonds.map(bond => { rings.smallest_through(bond.from, bond.to) else List<Size>() })

  Figure { molecule, inner_atoms }
}

pub data Segment { from: Point, to: Point }

pub fn Figure.lines(self, points: [Point]) -> List<Segment> {
  var lines = List<Segment>()
  for at, bond in @molecule.bonds {
    lines.append(@lines_of(bond, @inner_atoms[at].map(atom => points[atom]), points))
  }

  lines
}

// A ring's double bond has a short second line inside the ring. Any other is two equal lines.
fn Figure.lines_of(self, bond: Bond, ring: [Point], points: [Point]) -> List<Segment> {
  (start, end) = (points[bond.from], points[bond.to])
  from = start.toward(end, if @is_lettered(bond.from) { letter_clearance } else { 0.0 })
  to = end.toward(start, if @is_lettered(bond.to) { letter_clearance } else { 0.0 })
  main = Segment { from, to }
  across = Point.polar(start.angle_to(end) + pi / 2.0, line_gap)
  if bond.order == 1 { return [main] }
  if bond.order == 3 {
    return [main, main.shifted(across), main.shifted(across * -1.0)]
  }

  if ring.is_empty() {
    return [main.shifted(across * 0.42), main.shifted(across * -0.42)]
  }

  inward = if (centroid(ring) - start).dot(across) > 0.0 { across } else { across * -1.0 }
  [main, Segment { from: from.toward(to, 4.0), to: to.toward(from, 4.0) }.shifted(inward)]
}

fn Segment.shifted(self, by: Point) -> Segment { Segment { from: @from + by, to: @to + by } }

// A carbon is just a corner, unless it's charged or stands alone.
pub fn Figure.is_lettered(self, atom: Size) -> Bool {
  drawn = @molecule.atoms[atom]
  drawn.element != :carbon or drawn.charge != 0 or @molecule.bond_count(atom) == 0
}

// An atom's symbol is centered on it, and its hydrogens go on a side that has no bond.
pub type Flank = after | before | above | below

pub data Lettering { at: Point, element: Element, hydrogens: Text, charge: Text, flank: Flank }

pub fn Figure.letterings(self, points: [Point]) -> List<Lettering> {
  @molecule.indexes().filter(atom => @is_lettered(atom)).map(atom => Lettering {
    at: points[atom],
    element: @molecule.atoms[atom].element,
    hydrogens: formula.term(:hydrogen, @molecule.hydrogens(atom)),
    charge: formula.charge_mark(@molecule.atoms[atom].charge),
    flank: @flank(atom, points),
  })
}

fn Figure.flank(self, atom: Size, points: [Point]) -> Flank {
  if @molecule.is_water(atom) { return :before }
  bonded = @molecule.neighbors(atom).map(other => points[other] - points[atom])
  pull = centroid(bonded)
  if bonded.size > 1 and pull.y.abs() > pull.x.abs() + 1.0 {
    return if pull.y > 0.0 { :above } else { :below }
  }

  if pull.x > 1.0 { :before } else { :after }
}

table Flank.offset(self) -> Point {
  :after  => Point { x: 14.0 }
  :before => Point { x: -14.0 }
  :above  => Point { y: -14.0 }
  :below  => Point { y: 14.0 }
}

// A clear spot beside an atom, for its number.
pub fn Figure.spot_beside(self, atom: Size, points: [Point]) -> Point {
  at = points[atom]
  var in_the_way = @molecule.neighbors(atom).map(other => points[other])
  if not @is_lettered(atom) {
    return at.toward(geometry.branches(at, in_the_way, 1, points)[0], 13.5)
  }

  if @molecule.hydrogens(atom) > 0 or @molecule.atoms[atom].charge != 0 {
    in_the_way.push(at + @flank(atom, points).offset())
  }

  at.toward(geometry.branches(at, in_the_way, 1, points + in_the_way)[0], 18.0)
}
