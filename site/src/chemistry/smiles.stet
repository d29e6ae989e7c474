// Reads SMILES, the line notation that registers export, as in c1ccccc1O for phenol. Marks for
// three-dimensional form (@, / and \) are accepted and ignored.
import graph
import ./element { Charge, DrawnElement, Element }
import ./molecule { Atom, Molecule, Order, max_atoms }

pub data Unreadable { why: Text }

pub fn read(text: Str) -> Molecule fails Unreadable {
  var reader = Reader { rest: text.trim() }
  if reader.rest.is_empty() { fail Unreadable { why: "There's nothing to read yet." } }
  while not reader.rest.is_empty() { reader.read_piece() }
  reader.finish()
}

// What the text says of an atom, beyond its element and its charge.
data Spelling { is_aromatic: Bool, hydrogens: Int? }

// What the text says of a bond, if it says anything.
type Mark = order(Order) | aromatic

// An atom at which a ring was opened, and the mark that was written for its closing bond.
data OpenRing { atom: Size, mark: Mark? }

type Reader {
  rest: Str,
  molecule: Molecule = Molecule(),
  spellings: List<Spelling> = [],
  previous: Size? = none,
  next_mark: Mark? = none,
  branches: List<Size> = [],
  open_rings: Map<Int, OpenRing> = Map(),
  aromatic_bonds: List<(Int, Int)> = [],
}

fn Reader.skip(edit self, prefix: Str) -> Bool {
  @rest = @rest.strip_prefix(prefix) else return false
  true
}

fn Reader.digit(edit self) -> Int? {
  for digit in 0..=9 {
    if @skip("{digit}") { return digit }
  }

  none
}

fn Reader.unexpected(self) -> Unreadable {
  if @rest.is_empty() { return Unreadable { why: "It stops in the middle." } }
  Unreadable { why: "It can't be read from “{@rest.first_bytes(8)}” on." }
}

fn Reader.read_piece(edit self) {
  if @next_mark is none and @previous is some(atom) {
    if @read_punctuation(atom) { return }
    @next_mark = @read_mark()
  }

  if @previous is some(atom) and @read_ring_number() is some(number) {
    @open_or_close_ring(atom, number)
  } else if @skip("[") {
    @read_bracket_atom()
  } else {
    (element, is_aromatic) = @read_symbol(in_brackets: false)
    @add_atom(Atom { element }, Spelling { is_aromatic, hydrogens: none })
  }
}

fn Reader.read_punctuation(edit self, atom: Size) -> Bool {
  if @skip("(") {
    @branches.push(atom)
  } else if @skip(")") {
    @previous = @branches.pop() else fail Unreadable { why: "A bracket closes that never opened." }
  } else if @skip(".") {
    @previous = none
  } else {
    return false
  }

  true
}

fn Reader.read_mark(edit self) -> Mark? {
  if @skip("-") or @skip("/") or @skip("\\") { return :order(1) }
  if @skip("=") { return :order(2) }
  if @skip("#") { return :order(3) }
  if @skip(":") { return :aromatic }
  none
}

fn Reader.read_ring_number(edit self) -> Int? {
  if not @skip("%") { return @digit() }
  tens = @digit() else fail @unexpected()
  units = @digit() else fail @unexpected()
  tens * 10 + units
}

fn Reader.open_or_close_ring(edit self, atom: Size, number: Int) {
  mark = @next_mark.take()
  ring = @open_rings.swap_remove(number) else {
    @open_rings[number] = OpenRing { atom, mark }
    return
  }

  if ring.atom == atom or @molecule.order_between(ring.atom, atom) > 0 {
    fail Unreadable { why: "Ring {number} has fewer than three atoms." }
  }

  if mark is not none and ring.mark is not none and mark != ring.mark {
    fail Unreadable { why: "Ring {number} opens with one kind of bond, and closes with another." }
  }

  @join(ring.atom, atom, if mark is none { ring.mark } else { mark })
}

// Returns the element, and whether it's in lower case, which marks an aromatic ring.
fn Reader.read_symbol(edit self, in_brackets: Bool = false) -> (DrawnElement, Bool) {
  for candidate in Element.all.sorted_by(element => -element.symbol.size) {
    element = DrawnElement.of(candidate) else continue
    if element.is_metal() and not in_brackets { continue }
    if @skip(element.symbol) { return (element, false) }
    can_be_aromatic = element is :carbon | :nitrogen | :oxygen | :phosphorus | :sulfur
    if can_be_aromatic and @skip(element.symbol.lower_ascii()) { return (element, true) }
  }

  fail @unexpected()
}

fn Reader.read_bracket_atom(edit self) {
  written = "[{@rest.cut(']').0}]"
  unknown = Unreadable { why: "{written} isn't an atom that this page can draw." }
  (element, is_aromatic) = @read_symbol(in_brackets: true) catch _ { fail unknown }
  while @skip("@") {}
  hydrogens = if @skip("H") { @digit() else 1 } else { 0 }
  charge: Charge = if @skip("+") { 1 } else if @skip("-") { -1 } else { 0 }
  if charge != 0 { _ = @skip("1") }
  if not @skip("]") { fail unknown }
  @add_atom(Atom { element, charge }, Spelling { is_aromatic, hydrogens })
}

fn Reader.add_atom(edit self, atom: Atom, spelling: Spelling) {
  if @molecule.atoms.size >= max_atoms {
    fail Unreadable { why: "It has more than {max_atoms} atoms besides hydrogen." }
  }

  added = @molecule.add_atom(atom)
  @spellings.push(spelling)
  mark = @next_mark.take()
  if @previous is some(previous) { @join(previous, added, mark) }
  @previous = added
}

fn Reader.join(edit self, a: Size, b: Size, mark: Mark?) {
  if mark is some(:order(order)) { return @molecule.set_bond(a, b, order) }
  @molecule.set_bond(a, b, 1)
  if @spellings[a].is_aromatic and @spellings[b].is_aromatic {
    @aromatic_bonds.push((a, b))
  } else if mark is some(:aromatic) {
    fail Unreadable { why: "An aromatic bond (:) needs both its atoms in lower case." }
  }
}

fn Reader.finish(edit self) -> Molecule {
  if not @branches.is_empty() { fail Unreadable { why: "A bracket is left open." } }
  for number, _ in @open_rings { fail Unreadable { why: "Ring {number} is never closed." } }
  @alternate_double_bonds()
  for atom, spelling in @spellings {
    written = spelling.hydrogens else continue
    if written != Int(@molecule.hydrogens(atom)) {
      symbol = @molecule.atoms[atom].element.symbol
      fail Unreadable { why: "Atom {atom + 1} ({symbol}) has an unusual number of hydrogens." }
    }
  }

  @molecule
}

// Gives one double bond to each aromatic atom that has room for it.
fn Reader.alternate_double_bonds(edit self) {
  has_room = @molecule.indexes().map(atom => {
    spelling = @spellings[atom]
    spelling.is_aromatic
      and (Int(@molecule.hydrogens(atom)) > (spelling.hydrogens else 0) or @is_old_oxide(atom))
  })

  choices = @aromatic_bonds.filter(((a, b)) => has_room[a] and has_room[b])
  network = graph.Network.undirected(has_room.size, choices) else panic("bonds join known atoms")
  for atom, partner in network.maximum_matching() {
    if partner is some(other) {
      @molecule.set_bond(atom, other, 2)
    } else if has_room[atom] {
      fail Unreadable { why: "An aromatic ring can't alternate its bonds. Is an [nH] missing?" }
    }
  }
}

// The nitrogen of an N-oxide that has no charges, as in O=n1ccccc1, is still short of its fifth
// bond.
fn Reader.is_old_oxide(self, atom: Size) -> Bool {
  @molecule.atoms[atom] == Atom { element: :nitrogen }
    and @molecule.bond_count(atom) == 4
    and @molecule.neighbors(atom).any(end => @molecule.could_take_charge(atom, end))
}
