// The pair that's being worked on: two named drawings, and the atoms that are pinned together.
import json { Json }
import ./chemistry/molecule { Molecule, after_removing, max_atoms }
import ./compare/comparison { Comparison, compare }
import ./compare/identity { Identities }
import ./compare/matching { Matching, Pair, Place, Refusal }
import ./drawing/drawing { Change, Drawing }

pub table Side | title: Str     | noun: Str {
  left         | "Old catalog"  | "catalog"
  right        | "New register" | "register"
}

pub fn Side.other(self) -> Side {
  if self == :left { :right } else { :left }
}

pub fn Side.atom_at(self, place: Place) -> Size? {
  if self == :left { place.left } else { place.right }
}

pub fn Side.atom_in(self, pair: Pair) -> Size {
  if self == :left { pair.left } else { pair.right }
}

pub data Entry { name: Text = "", drawing: Drawing = Drawing() }
pub Entry is Json

// `choice` says which of the equally good matches is shown. `note` waits here until the pair is
// recorded, or another is opened.
pub data Bench {
  left: Entry = Entry {},
  right: Entry = Entry {},
  pins: List<Pair> = [],
  choice: Size = 0,
  note: Text = "",
}

pub Bench is Json

// A pair is the same pair for as long as its names and its compounds are, however it's drawn, moved
// or pinned.
pub data EntryKey { name: Text, identity: Text }
pub EntryKey is Json

pub data PairKey { left: EntryKey, right: EntryKey }
pub PairKey is Json

pub fn Entry.key(self, identities: Identities) -> EntryKey {
  EntryKey { name: @name, identity: identities.of(@drawing.molecule) }
}

pub fn Bench.key(self, identities: Identities = Identities()) -> PairKey {
  PairKey { left: @left.key(identities), right: @right.key(identities) }
}

// All that a comparison is told. There are no coordinates in it.
pub data Question { left: Molecule, right: Molecule, pins: List<Pair> }

pub fn Question.answer(self) -> Comparison? { compare(@left, @right, @pins) }

pub fn Bench.question(self) -> Question {
  Question { left: @left.drawing.molecule, right: @right.drawing.molecule, pins: @pins }
}

pub fn Bench.entry(self, side: Side) -> edit Entry {
  if side == :left { @left } else { @right }
}

pub type Field = name(Side) | note

pub fn Bench.text(self, field: Field) -> edit Text {
  match field {
    :name(side) => @entry(side).name
    :note => @note
  }
}

pub data TooManyAtoms {}

pub fn Bench.change(edit self, side: Side, change: Change) fails TooManyAtoms {
  // Moving, turning or mirroring a drawing changes neither the verdict nor the match that's shown.
  claim if change is :move_atom(_, _) | :repose(_) {
    identical(@question(), old @question()) and @choice == old @choice
  }

  claim if fails { identical(self, old self) }

  drawing = @entry(side).drawing.after(change)
  if drawing.points.size > max_atoms { fail TooManyAtoms {} }
  @entry(side).drawing = drawing
  if change.only_moves() { return }
  pins = @pins.filter_map(pin => follow(pin, side, change))
  @pins = Matching.of(@left.drawing.molecule, @right.drawing.molecule, pins).pairs()
  @choice = 0
}

// Where a pin is after a change, if its atom is still there.
fn follow(pin: Pair, side: Side, change: Change) -> Pair? {
  match change {
    :replace(_) => none
    :erase_atom(erased) if erased == side.atom_in(pin) => none
    :erase_atom(erased) if side == :left => Pair { ..pin, left: after_removing(erased, pin.left) }
    :erase_atom(erased) => Pair { ..pin, right: after_removing(erased, pin.right) }
    else => pin
  }
}

// The new pin takes the place of any that its two atoms had.
pub fn Bench.pin(edit self, pair: Pair) fails Refusal {
  claim if fails { identical(self, old self) }

  others = @pins.filter(pin => pin.left != pair.left and pin.right != pair.right)
  var pinned = Matching.of(@left.drawing.molecule, @right.drawing.molecule, others)
  pinned.add(pair)
  @pins = pinned.pairs()
  @choice = 0
}

pub fn Bench.unpin(edit self, pair: Pair) {
  @pins.retain(pin => pin != pair)
  @choice = 0
}
