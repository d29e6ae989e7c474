// Where new atoms go, so that bonds are even and rings are regular.
import math { pi, tau }
import ./point { Point }

pub const bond_length = 40.0

// How hemmed in some new points would be by those that are there already.
pub fn crowding(new: [Point], existing: [Point]) -> F64 {
  new.sum(point => existing.sum(other => 1.0 / (1.0 + point.distance_to(other).powi(2))))
}

fn roomiest(choices: [List<Point>], existing: [Point]) -> List<Point> {
  choices.min_by(choice => crowding(choice, existing)) else panic("there's a choice")
}

// Spots for new neighbors of an atom, spread over the roomiest gap between the bonds that it has.
// The roomiest spot is first.
pub fn branches(atom: Point, bonded: [Point], count: Size, existing: [Point]) -> List<Point> {
  if bonded.is_empty() {
    return List.filled_by(count, at => {
      atom + Point.polar(-pi / 6.0 + tau * F64(at) / F64(max(count, 3)), bond_length)
    })
  }

  // A chain zigzags, so a second bond takes one of the two spots of a fork.
  slots = if bonded.size == 1 { max(count, 2) } else { count }
  angles = bonded.map(point => atom.angle_to(point)).sorted()
  fans = List.filled_by(angles.size, at => {
    gap = (angles.get(at + 1) else (angles[0] + tau)) - angles[at]
    List.filled_by(slots, slot => {
      atom + Point.polar(angles[at] + gap * F64(slot + 1) / F64(slots + 1), bond_length)
    })
  })

  roomiest(fans, existing).sorted_by(spot => crowding([spot], existing))[..count]
}

// The corners of a regular ring, beginning with one that lies at an angle from its center.
pub fn ring_around(center: Point, angle: F64, size: Size) -> List<Point> {
  List.filled_by(size, at => center + Point.polar(angle + tau * F64(at) / F64(size), radius(size)))
}

// The corners of a regular ring that begins at a point, and lies toward another.
pub fn ring_from(corner: Point, toward: Point, size: Size) -> List<Point> {
  center = corner.toward(toward, radius(size))
  ring_around(center, center.angle_to(corner), size)
}

fn radius(size: Size) -> F64 { bond_length / (2.0 * (pi / F64(size)).sin()) }

// Evenly spaced points on an arc between two ends, on whichever side has more room.
pub fn arc(from: Point, to: Point, count: Size, existing: [Point]) -> List<Point> {
  bend = bend_to_span(from.distance_to(to), count + 1)
  sides = [bend, -bend].map(turn => {
    var heading = from.angle_to(to) - turn * F64(count) / 2.0, spot = from
    List.filled_by(count, _ => {
      spot += Point.polar(heading, bond_length)
      heading += turn
      spot
    })
  })

  roomiest(sides, existing)
}

// How far each bond of a chain has to turn from the last, for its ends to be a distance apart.
fn bend_to_span(distance: F64, bonds: Size) -> F64 {
  var low = 0.0, high = tau / F64(bonds)
  for _ in 0..40 {
    bend = (low + high) / 2.0
    span = bond_length * (bend * F64(bonds) / 2.0).sin() / (bend / 2.0).sin()
    if span > distance { low = bend } else { high = bend }
  }

  low
}

// The end of a bond that's drawn from an atom toward a point, at the nearest multiple of 30°.
pub fn snapped(atom: Point, toward: Point) -> Point {
  step = pi / 6.0
  atom + Point.polar((atom.angle_to(toward) / step).round() * step, bond_length)
}
