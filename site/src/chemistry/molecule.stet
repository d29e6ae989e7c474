// A molecule is atoms and the bonds between them. It has no coordinates, so nothing that's worked
// out from one can depend on how it lies on the paper.
import json { Json }
import ./element { Charge, DrawnElement, Element, is_valence }

// The page is for small structures, and takes no more drawn atoms than this in one.
pub const max_atoms = 80

pub type Order = Int where 1 <= it <= 3

pub data Atom { element: DrawnElement, charge: Charge = 0 }
pub Atom is Json

// An atom is known by its position in the molecule's list.
pub data Bond { from: Size, to: Size, order: Order } where from < to
pub Bond is Json

pub fn Bond.touches(self, atom: Int) -> Bool { @from == atom or @to == atom }

pub fn Bond.joins(self, a: Int, b: Int) -> Bool {
  (@from == a and @to == b) or (@from == b and @to == a)
}

pub fn Bond.other_end(self, atom: Int) -> Size {
  if @from == atom { @to } else { @from }
}

pub type Molecule { pub readonly atoms: List<Atom>, pub readonly bonds: List<Bond> }
  claim every bond in @bonds { bond.to < @atoms.size }
  // allow(slow-guard): a molecule has a hundred bonds or so.
  claim every i, a in @bonds {
    every j, b in @bonds { i == j or a.from != b.from or a.to != b.to }
  }

pub Molecule is Json

pub fn Molecule.new() -> Molecule { Molecule { atoms: [], bonds: [] } }

pub fn Molecule.add_atom(edit self, atom: Atom) -> Size {
  @atoms.push(atom)
  @atoms.size - 1
}

pub fn Molecule.set_atom(edit self, at: Size, atom: Atom) { @atoms[at] = atom }

// The atoms after it each move down one place.
pub fn Molecule.remove_atom(edit self, atom: Size) {
  @atoms.remove(atom)
  @bonds = @bonds.filter(bond => not bond.touches(atom)).map(bond => Bond {
    from: after_removing(atom, bond.from),
    to: after_removing(atom, bond.to),
    order: bond.order,
  })
}

pub fn after_removing(removed: Size, atom: Size) -> Size {
  if atom > removed { atom - 1 } else { atom }
}

// Adds a bond, or changes the order of the one that's there.
pub fn Molecule.set_bond(edit self, a: Size, b: Size, order: Order) {
  require a != b, a < @atoms.size, b < @atoms.size

  match @bonds.find_where(bond => bond.joins(a, b)) {
    some(at) => @bonds[at].order = order
    none => @bonds.push(Bond { from: min(a, b), to: max(a, b), order })
  }
}

pub fn Molecule.remove_bond(edit self, a: Size, b: Size) {
  @bonds.retain(bond => not bond.joins(a, b))
}

// The order of the bond between two atoms, or 0 if there's none.
pub fn Molecule.order_between(self, a: Int, b: Int) -> Int {
  @bonds.first_where(bond => bond.joins(a, b))?.order else 0
}

pub fn Molecule.neighbors(self, atom: Int) -> List<Size> {
  @bonds.filter(bond => bond.touches(atom)).map(bond => bond.other_end(atom))
}

// A double bond counts twice, and a triple bond three times.
pub fn Molecule.bond_count(self, atom: Int) -> Int {
  claim result == drawn_bonds(self, atom) and result >= 0

  @bonds.sum(bond => if bond.touches(atom) { Int(bond.order) } else { 0 })
}

spec fn drawn_bonds(molecule: Molecule, atom: Int) -> Int {
  molecule.bonds.sum(bond => if bond.from == atom or bond.to == atom { bond.order } else { 0 })
}

// Whether so many hydrogens would bring an atom's bonds up to one of its valences.
spec fn is_filled_by(molecule: Molecule, atom: Size, hydrogens: Int) -> Bool {
  Atom { element, charge } = molecule.atoms[atom]
  is_valence(element, charge, drawn_bonds(molecule, atom) + hydrogens)
}

// An atom carries the fewest hydrogens that fill it. A metal carries none, and nor does an atom
// that has too many bonds already.
pub fn Molecule.hydrogens(self, atom: Size) -> u8 {
  require atom < @atoms.size
  claim never panics
  spec takes_any = @atoms[atom].element is not :sodium | :potassium
    and any count: u8 { is_filled_by(self, atom, count) }
  claim if takes_any { is_filled_by(self, atom, result) } else { result == 0 }
  claim every fewer in 0..result { not is_filled_by(self, atom, fewer) }

  Atom { element, charge } = @atoms[atom]
  if element.is_metal() { return 0 }
  drawn = @bond_count(atom)
  valence = element.valences(charge).first_where(valence => valence >= drawn) else return 0
  u8(valence - drawn)
}

// Whether an atom is drawn with more bonds than it can have.
pub fn Molecule.is_overbonded(self, atom: Size) -> Bool {
  claim result == not (@is_let_off(atom) or any count: u8 { is_filled_by(self, atom, count) })

  // A nitrogen with no charge is only let off with five bonds, and then gains no hydrogen.
  claim if @atoms[atom] == Atom { element: :nitrogen } and drawn_bonds(self, atom) > 3 {
    result or (drawn_bonds(self, atom) == 5 and @hydrogens(atom) == 0)
  }

  Atom { element, charge } = @atoms[atom]
  drawn = @bond_count(atom)
  element.valences(charge).all(valence => drawn > valence) and not @is_let_off(atom)
}

// These aren't among the valences, or a stray bond on such an atom would be filled with hydrogen.
fn Molecule.is_let_off(self, atom: Size) -> Bool {
  claim if result {
    @atoms[atom].element is :nitrogen | :chlorine | :bromine | :iodine
  }

  @is_old_nitrogen(atom) or @is_halogen_center(atom)
}

// The middle of an ion such as perchlorate, which has up to three doubled oxygens beside its single
// one, or of one such as triiodide.
fn Molecule.is_halogen_center(self, atom: Size) -> Bool {
  Atom { element, charge } = @atoms[atom]
  if not element.is_heavy_halogen() { return false }
  around = @neighbors(atom).map(other => @atoms[other].element)
  orders = @neighbors(atom).map(other => @order_between(atom, other)).sorted()
  if charge == -1 {
    return orders == [1, 1] and around.all(other => other.is_heavy_halogen())
  }

  charge == 0 and orders is [1, 2] | [1, 2, 2] | [1, 2, 2, 2] and around.all(it => it == :oxygen)
}

// Older books draw a nitro group, an N-oxide, an azide or a diazo group with a fifth bond to
// nitrogen and no charges. That's a habit, not a slip.
pub fn Molecule.is_old_nitrogen(self, atom: Size) -> Bool {
  claim if result {
    @atoms[atom] == Atom { element: :nitrogen } and drawn_bonds(self, atom) == 5
  }

  @atoms[atom] == Atom { element: :nitrogen }
    and @bond_count(atom) == 5
    and @neighbors(atom).any(end => @could_take_charge(atom, end))
}

// Whether a nitrogen's fifth bond could stand for a minus on this neighbor, and a plus on itself.
pub fn Molecule.could_take_charge(self, nitrogen: Size, end: Size) -> Bool {
  if @atoms[end].charge != 0 or @neighbors(end).size != 1 { return false }
  match (@atoms[end].element, @order_between(nitrogen, end)) {
    (:oxygen, 2) => true
    (:nitrogen, 3) => @neighbors(nitrogen).size == 2
    else => false
  }
}

pub fn Molecule.is_water(self, atom: Size) -> Bool {
  @atoms[atom] == Atom { element: :oxygen } and @bond_count(atom) == 0
}

pub fn Molecule.overbonded_atoms(self) -> List<Size> {
  @indexes().filter(atom => @is_overbonded(atom))
}

pub fn Molecule.has_fault(self) -> Bool { @indexes().any(atom => @is_overbonded(atom)) }

pub fn Molecule.indexes(self) -> List<Size> {
  claim result.size == @atoms.size and every at, atom in result { atom == at }

  List.filled_by(@atoms.size, atom => Size(atom))
}

// How many atoms of an element one drawn atom stands for, with its hydrogens.
pub fn Molecule.count_at(self, atom: Size, element: Element) -> u8 {
  if atom >= @atoms.size { return 0 }
  if element == :hydrogen { @hydrogens(atom) } else { u8(@atoms[atom].element == element) }
}

pub fn Molecule.count(self, element: Element) -> Int {
  claim if element != :hydrogen { result == @atoms.count(atom => atom.element == element) }
  claim if element == :hydrogen { result == @indexes().sum(atom => Int(@hydrogens(atom))) }

  @indexes().sum(atom => Int(@count_at(atom, element)))
}

pub fn Molecule.charge(self) -> Int { @atoms.sum(atom => Int(atom.charge)) }

// The charge that an atom would have if each bond to a metal were drawn as a pair of ions.
pub fn Molecule.ionic_charge(self, atom: Size) -> Int {
  is_metal = @atoms[atom].element.is_metal()
  salt_bonds = @neighbors(atom)
    .filter(other => @atoms[other].element.is_metal() != is_metal)
    .sum(other => @order_between(atom, other))
  @atoms[atom].charge + if is_metal { salt_bonds } else { -salt_bonds }
}

// Whether a bond of the skeleton links two atoms. A bond to sodium or potassium isn't one, since
// it's only an older way to draw a pair of ions.
pub fn Molecule.is_linked(self, a: Size, b: Size) -> Bool {
  claim result == any bond in @bonds {
    (bond.from, bond.to) == (min(a, b), max(a, b))
      and @atoms[bond.from].element is not :sodium | :potassium
      and @atoms[bond.to].element is not :sodium | :potassium
  }

  @bonds.any(bond => bond.joins(a, b) and @is_in_skeleton(bond))
}

// The order of the link between two atoms, or 0 if they aren't linked or one of them is missing.
pub fn Molecule.link_order(self, a: Size?, b: Size?) -> Int {
  claim 0 <= result <= 3
  claim (result > 0) == (a is some(x) and b is some(y) and @is_linked(x, y))
  claim every bond in @bonds {
    if a is some(x) and b is some(y) and bond.joins(x, y) and @is_in_skeleton(bond) {
      result == bond.order
    }
  }

  (x, y) = (a else return 0, b else return 0)
  @bonds.first_where(bond => bond.joins(x, y) and @is_in_skeleton(bond))?.order else 0
}

pub fn Molecule.links(self, atom: Size) -> List<Size> {
  claim every other: Size { result.has(other) == @is_linked(atom, other) }

  @bonds
    .filter(bond => bond.touches(atom) and @is_in_skeleton(bond))
    .map(bond => bond.other_end(atom))
}

// Sorts some atoms into the pieces that their own links hold together.
pub fn Molecule.pieces_among(self, atoms: [Size]) -> List<List<Size>> {
  var pieces = List<List<Size>>()
  for first in atoms {
    if pieces.any(piece => piece.has(first)) { continue }
    var piece: List<Size> = [first], done = 0
    while done < piece.size {
      for other in @links(piece[done]) {
        if atoms.has(other) { piece.push_unique(other) }
      }

      done += 1
    }

    pieces.push(piece)
  }

  pieces
}

pub fn Molecule.skeleton_bonds(self) -> List<Bond> { @bonds.filter(bond => @is_in_skeleton(bond)) }

fn Molecule.is_in_skeleton(self, bond: Bond) -> Bool {
  not @atoms[bond.from].element.is_metal() and not @atoms[bond.to].element.is_metal()
}
