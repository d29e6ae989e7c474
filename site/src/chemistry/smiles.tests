import ./dyes { alizarin, methyl_orange, methylene_blue }
import ./formula

fn formula_of(text: Str) -> Text { formula.of(read(text)) }

fn complaint(text: Str) -> Text {
  _ = read(text) catch problem { return problem.why }
  "none"
}

test "well-known dyes have their published formulas" {
  expect formula_of(alizarin) == "C₁₄H₈O₄"
  expect formula_of(`O=C1/C(=C2\Nc3ccccc3C2=O)Nc2ccccc21`) == "C₁₆H₁₀N₂O₂"
  expect formula_of(methylene_blue) == "C₁₆H₁₈ClN₃S"
  expect formula_of(methyl_orange) == "C₁₄H₁₄N₃NaO₃S"
  expect formula_of("Oc1c(cc(cc1[N+](=O)[O-])[N+](=O)[O-])[N+](=O)[O-]") == "C₆H₃N₃O₇"
}

test "rings, branches and brackets can be spelled in several ways" {
  expect formula_of("C=1CCCCC1") == "C₆H₁₀" and formula_of("C%12CCCCC=%12") == "C₆H₁₀"
  expect formula_of("c1cc[nH]c1") == "C₄H₅N" and formula_of("c1ccsc1") == "C₄H₄S"
  expect formula_of(" N[C@@H](C)C#N ") == "C₃H₆N₂" and formula_of("[NH4+].[Br-1]") == "H₄BrN"
}

test "an aromatic nitrogen with a doubled oxygen takes a double bond in its ring too" {
  (aromatic, alternated) = each(
    ("O=n1ccccc1", "O=N1=CC=CC=C1"),
    ("O=n1c2ccccc2n(=O)c2ccccc12", "O=N1=C2C=CC=CC2=N(=O)C2=CC=CC=C12"),
    ("O=n1onc2ccccc12", "O=N=1ON=C2C=CC=CC12"),
  )

  expect complaint(aromatic) == "none"
  expect formula_of(aromatic) == formula_of(alternated) and not read(aromatic).has_fault()
}

test "a mistake is explained" {
  expect complaint("") == "There's nothing to read yet."
  expect complaint("CC(C") == "A bracket is left open."
  expect complaint("CC)C") == "A bracket closes that never opened."
  expect complaint("C1CC") == "Ring 1 is never closed."
  expect complaint("C1C1") == "Ring 1 has fewer than three atoms."
  expect complaint("C11") == "Ring 1 has fewer than three atoms."
  expect complaint("CC=") == "It stops in the middle."
  expect complaint("CCXC") == "It can't be read from “XC” on."
  expect complaint("C[Se]C") == "[Se] isn't an atom that this page can draw."
  expect complaint("[Cu+2]") == "[Cu+2] isn't an atom that this page can draw."
  expect complaint("C[CH2]") == "Atom 2 (C) has an unusual number of hydrogens."
  expect complaint("c1ccnc1") == "An aromatic ring can't alternate its bonds. Is an [nH] missing?"
  expect complaint("C".repeat(80)) == "none"
  expect complaint("C".repeat(81)) == "It has more than 80 atoms besides hydrogen."
}

test "a bond isn't quietly read as another kind" {
  expect complaint("C1:C:C:C:C:C:1") == "An aromatic bond (:) needs both its atoms in lower case."
  expect complaint("C=1CCCCC#1") == "Ring 1 opens with one kind of bond, and closes with another."
}

// The order of the bond between the first atom and another, unless the text is refused.
fn order_to(text: Str, atom: Size) -> Int? {
  molecule = read(text) catch _ { return none }
  molecule.order_between(0, atom)
}

// An aromatic bond has no order between two atoms that aren't aromatic.
const bond_marks: List<(Text, Int?)> = [("-", 1), ("/", 1), ("=", 2), ("#", 3), (":", none)]

test "each mark for a bond is obeyed or refused, wherever it's written" {
  ((mark, order), (other_mark, other_order)) = (each(bond_marks), each(bond_marks))
  for text in ["C{mark}C", "C({mark}C)C"] { expect order_to(text, 1) == order }
  for text in ["C{mark}1CCC1", "C1CCC{mark}1"] { expect order_to(text, 3) == order }
  expect order_to("C{mark}1CCC{other_mark}1", 3) == if order == other_order { order } else { none }
}

test "colons between aromatic atoms change nothing, and one beside any other atom is refused" {
  expect order_to("C:c1ccccc1", 1) is none and order_to("c1(:C)ccccc1", 1) is none
  expect read(each("c1:c:c:c:c:c:1", "c:1ccccc1", "c:1ccccc:1")) == read("c1ccccc1")
}

const pieces: List<Text> = [
  "C", "c", "n", "O", "[N+]", "[", "]", "(", ")", "1", "2", "=", ".", "%", "é",
]

test "any text is read or refused, and never panics" (picks: List<u8>) {
  _ = complaint(picks.map(pick => pieces[Int(pick) % pieces.size]).join(""))
}
