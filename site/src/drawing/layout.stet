// Draws a molecule that came without coordinates. Chains and fused rings come out as a chemist
// would draw them. Cages and large rings come out correctly bonded, but may need tidying by hand.
import math { pi }
import ../chemistry/molecule { Bond, Molecule }
import ../chemistry/rings { Rings }
import ./drawing { Drawing }
import ./geometry { bond_length, crowding }
import ./point { Point, centroid, middle }
import ./relax { relaxed }

// The largest piece lies in the middle, and any others, such as counterions, in a row below it.
pub fn draw(molecule: Molecule) -> Drawing {
  var points = Map<Size, Point>(), next_spot = Point {}
  for piece in pieces(molecule).sorted_by(piece => -piece.size) {
    placed = Layout(molecule).draw_piece(piece[0])
    size = extent(placed.values())
    center = if points.is_empty() { Point {} } else { next_spot + size / 2.0 }
    next_spot = if points.is_empty() {
      Point { x: -size.x / 2.0, y: size.y / 2.0 + 1.25 * bond_length }
    } else {
      next_spot + Point { x: size.x + 1.5 * bond_length }
    }

    shift = center - middle(placed.values())
    for atom, point in placed { points[atom] = point + shift }
  }

  regular = molecule.indexes().map(atom => points.get(atom) else panic("every atom is in a piece"))
  clear = relaxed(molecule, regular)
  center = middle(clear)
  Drawing.of(molecule, atom => clear[atom] - center)
}

fn pieces(molecule: Molecule) -> List<List<Size>> {
  var found = List<List<Size>>()
  for atom in molecule.indexes() {
    if not found.any(piece => piece.has(atom)) { found.push(branch(molecule, atom, atom)) }
  }

  found
}

// The atoms that can be reached from one without passing through another.
fn branch(molecule: Molecule, root: Size, barrier: Size) -> List<Size> {
  var atoms: List<Size> = [root], done = 0
  while done < atoms.size {
    for other in molecule.neighbors(atoms[done]) {
      if other != barrier { atoms.push_unique(other) }
    }

    done += 1
  }

  atoms
}

fn extent(points: [Point]) -> Point {
  center = middle(points)
  Point {
    x: 2.0 * (points.map(point => point.x - center.x).max() else 0.0),
    y: 2.0 * (points.map(point => point.y - center.y).max() else 0.0),
  }
}

type Layout { molecule: Molecule, rings: List<List<Size>>, points: Map<Size, Point> = Map() }

fn Layout.new(molecule: Molecule) -> Layout {
  finder = Rings.of(molecule)
  Layout {
    molecule,
    rings: molecule.bonds.filter_map(bond => finder.smallest_through(bond.from, bond.to)),
  }
}

fn Layout.at(self, atom: Size) -> Point { @points.get(atom) else panic("the atom has been placed") }

fn Layout.draw_piece(take self, first: Size) -> Map<Size, Point> {
  @points[first] = Point {}
  var done = 0
  while done < @points.size {
    while @next_ring() is some(ring) { @place_ring(ring) }
    @place_branches(@points.keys()[done])
    done += 1
  }

  for bond in copy @molecule.bonds { @flip_if_roomier(bond) }
  @lay_flat()
  @points
}

// Of the rings that have been begun, the one with most of its atoms in place.
fn Layout.next_ring(self) -> List<Size>? {
  @rings
    .filter(ring => 0 < ring.count(atom => @points.has(atom)) < ring.size)
    .max_by(ring => (ring.count(atom => @points.has(atom)), -ring.size))
}

// Places the next run of a ring's atoms that lies between two that are in place.
fn Layout.place_ring(edit self, ring: [Size]) {
  twice = ring + ring
  start = List.filled_by(ring.size, Size)
      .first_where(at => @points.has(twice[at]) and not @points.has(twice[at + 1]))
    else panic("the ring is partly placed")
  length = twice[start + 1..].find_where(atom => @points.has(atom)) else panic("the ring closes")
  (from, to) = (twice[start], twice[start + length + 1])
  spots = if from == to {
    geometry.ring_from(@at(from), @away_from_neighbors(from), ring.size)[1..].list()
  } else {
    geometry.arc(@at(from), @at(to), length, @points.values())
  }

  for step, spot in spots { @points[twice[start + 1 + step]] = spot }
}

fn Layout.placed_neighbors(self, atom: Size) -> List<Point> {
  @molecule.neighbors(atom).filter_map(other => @points.get(other))
}

fn Layout.away_from_neighbors(self, atom: Size) -> Point {
  @at(atom) * 2.0 - centroid(@placed_neighbors(atom))
}

// The largest branch gets the roomiest spot.
fn Layout.place_branches(edit self, atom: Size) {
  waiting = @molecule.neighbors(atom)
    .filter(other => not @points.has(other))
    .sorted_by(other => -branch(@molecule, other, atom).size)
  bonded = @placed_neighbors(atom)
  has_triple_bond = @molecule.bonds.any(bond => bond.touches(atom) and bond.order == 3)
  spots = if has_triple_bond and bonded.size == 1 and waiting.size == 1 {
    [@away_from_neighbors(atom)].list()
  } else {
    geometry.branches(@at(atom), bonded, waiting.size, @points.values())
  }

  for at, other in waiting { @points[other] = spots[at] }
}

// Mirrors what hangs on one end of a bond across that bond, if that gives it more room.
fn Layout.flip_if_roomier(edit self, bond: Bond) {
  is_in_ring = @rings.any(ring => ring.has(bond.from) and ring.has(bond.to))
  if is_in_ring or not @points.has(bond.from) { return }
  moving = branch(@molecule, bond.to, bond.from)
  staying = @points.keys().filter(atom => not moving.has(atom)).map(atom => @at(atom))
  pivot = @at(bond.from)
  axis = pivot.angle_to(@at(bond.to))
  now = moving.map(atom => @at(atom))
  flipped = now.map(point => {
    pivot + Point.polar(2.0 * axis - pivot.angle_to(point), pivot.distance_to(point))
  })

  if crowding(flipped, staying) < crowding(now, staying) * 0.999 {
    for at, atom in moving { @points[atom] = flipped[at] }
  }
}

// Turns the piece in steps of 30° until its long axis is as level as it can be.
fn Layout.lay_flat(edit self) {
  center = centroid(@points.values())
  angle = List
      .filled_by(6, step => F64(step) * pi / 6.0)
      .min_by(
        turn => @points.values().sum(point => (point - center).turned(turn).y.powi(2)).round()
      )
    else panic("there are angles to try")
  for _, edit point in @points { point = point.turned(angle) }
}
