// What a comparison marks on each drawing, and how it turns the right one to face the left.
import math { tau }
import ./bench { Bench, Side }
import ./chemistry/molecule { Bond, Molecule }
import ./compare/account { Account, Description, Kind }
import ./compare/matching { Matching }
import ./drawing/geometry
import ./drawing/point { Point }
import ./drawing/pose { Pose }

// A counterion may be written anywhere, so only the piece with the most matched atoms has a say.
// The ends of its branches may point anywhere, and have none unless there's little else to go by.
pub fn facing_pose(bench: Bench, matching: Matching) -> Pose {
  matched = matching.pairs()
  dye = matching.left.pieces_among(matching.left.indexes())
      .map(piece => matched.filter(pair => piece.has(pair.left)))
      .max_by(pairs => pairs.size)
    else return Pose {}
  inner = dye.filter(pair => matching.left.links(pair.left).size > 1)
  pairs = if inner.size >= 3 { inner } else { dye }
  pose.facing(
    pairs.map(
      pair => (bench.right.drawing.points[pair.right], bench.left.drawing.points[pair.left])
    )
  )
}

// Part of a drawing that's washed with one color.
pub data Patch { atoms: List<Size>, bonds: List<Bond> }

// `sockets` are the matched atoms at which only the other drawing has a group.
pub data Mark { kind: Kind, patch: Patch, sockets: List<Size> }

fn molecule_on(side: Side, matching: Matching) -> read Molecule {
  if side == :left { matching.left } else { matching.right }
}

pub fn shared_patch(side: Side, matching: Matching) -> Patch {
  atoms = matching.pairs().map(pair => side.atom_in(pair))
  bonds = molecule_on(side, matching).bonds.filter(it => atoms.has(it.from) and atoms.has(it.to))
  Patch { atoms, bonds }
}

// One mark for each difference, in the same order.
pub fn on(side: Side, account: Account) -> List<Mark> {
  molecule = molecule_on(side, account.matching)
  account.differences.map(difference => mark_of(difference.description, side, molecule))
}

fn mark_of(description: Description, side: Side, molecule: Molecule) -> Mark {
  if description.kind.is_about_groups { return mark_of_groups(description, side, molecule) }
  atoms = description.places.filter_map(place => side.atom_at(place))
  bonds = molecule.bonds.filter(bond => {
    description.bonds.any(((a, b)) => bond.joins(side.atom_at(a) else -1, side.atom_at(b) else -1))
  })

  Mark { kind: description.kind, patch: Patch { atoms, bonds }, sockets: [] }
}

// A group is washed with the bonds that hold it, and without the matched atoms that carry it.
fn mark_of_groups(description: Description, side: Side, molecule: Molecule) -> Mark {
  matched = description.places.filter_map(place => place.pair()).map(pair => side.atom_in(pair))
  atoms =
    description.places.filter_map(place => side.atom_at(place)).filter(it => not matched.has(it))
  bonds = molecule.bonds.filter(bond => atoms.has(bond.from) or atoms.has(bond.to))
  sockets = matched.filter(atom => not bonds.any(bond => bond.touches(atom)))
  Mark { kind: description.kind, patch: Patch { atoms, bonds }, sockets }
}

// A clear spot for each mark's letter. It's none for a mark that has no atoms on this side.
pub fn letter_spots(marks: [Mark], points: [Point]) -> List<Point?> {
  var in_the_way = points.list()
  marks.map(mark => {
    atoms = if mark.patch.atoms.is_empty() { mark.sockets } else { mark.patch.atoms }
    spot = try atoms
      .flat_map(
        atom => List.filled_by(12, at => points[atom] + Point.polar(tau * F64(at) / 12.0, 33.0))
      )
      .min_by(candidate => geometry.crowding([candidate], in_the_way))
    in_the_way.push(spot)
    spot
  })
}
