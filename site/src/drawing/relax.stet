// Some molecules can't be drawn with regular rings without atoms running into each other, as at
// the spiro atom of fluorescein. This bends such a drawing until they're clear.
import ../chemistry/molecule { Molecule }
import ./geometry { bond_length }
import ./point { Point }

const clash_distance = 0.6 * bond_length

pub fn relaxed(molecule: Molecule, take points: List<Point>) -> List<Point> {
  pairs = molecule.indexes().flat_map(a => List.filled_by(a, b => (a, Size(b))))
  if pairs.all(((a, b)) => points[a].distance_to(points[b]) >= clash_distance) { return points }
  springs = pairs.map(((a, b)) => spring_between(molecule, points, a, b))
  for _ in 0..120 {
    for spring in springs { spring.pull(edit points) }
  }

  points
}

// A loose spring only pushes, when its ends are nearer than its length.
data Spring { a: Size, b: Size, length: F64, stiffness: F64, is_loose: Bool = false }

// Bonds keep their length, the angles between them give a little, and other atoms keep apart.
fn spring_between(molecule: Molecule, points: [Point], a: Size, b: Size) -> Spring {
  neighbors = molecule.neighbors(a)
  if neighbors.has(b) { return Spring { a, b, length: bond_length, stiffness: 0.5 } }
  if molecule.neighbors(b).any(other => neighbors.has(other)) {
    length = points[a].distance_to(points[b]).clamp(1.3 * bond_length, 2.0 * bond_length)
    return Spring { a, b, length, stiffness: 0.1 }
  }

  Spring { a, b, length: 0.9 * bond_length, stiffness: 0.2, is_loose: true }
}

fn Spring.pull(self, edit points: [Point]) {
  (from, to) = (points[@a], points[@b])
  stretch = from.distance_to(to) - @length
  if @is_loose and stretch > 0.0 { return }
  step = Point.polar(from.angle_to(to), stretch * @stiffness)
  points[@a] += step
  points[@b] -= step
}
