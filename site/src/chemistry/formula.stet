// Formulas as a chemist writes them.
import ./element { Element }
import ./molecule { Molecule }

const subscripts: List<Text> = ["₀", "₁", "₂", "₃", "₄", "₅", "₆", "₇", "₈", "₉"]
const superscripts: List<Text> = ["⁰", "¹", "²", "³", "⁴", "⁵", "⁶", "⁷", "⁸", "⁹"]

// The formula of a whole molecule, such as C₁₄H₈O₄.
pub fn of(molecule: Molecule) -> Text {
  of_part(molecule, molecule.indexes(), :carbon) + charge_mark(molecule.charge())
}

// The formula of some of a molecule's atoms, without their charge. It begins with one element, as
// OH begins with oxygen.
pub fn of_part(molecule: Molecule, atoms: [Size], first: Element) -> Text {
  elements = Element.all.sorted_by(element => element != first)
  terms = elements.map(element => {
    term(element, atoms.sum(atom => Int(molecule.count_at(atom, element))))
  })

  terms.join("")
}

// One element's part of a formula, such as H₂.
pub fn term(element: Element, count: Int) -> Text {
  if count == 0 { "" } else { element.symbol + subscript(count) }
}

// A count of one goes unwritten.
pub fn subscript(count: Int) -> Text {
  if count == 1 { "" } else { in_digits(count, subscripts) }
}

pub fn charge_mark(charge: Int) -> Text {
  if charge == 0 { return "" }
  size = if charge.abs() == 1 { "" } else { in_digits(charge.abs(), superscripts) }
  size + if charge > 0 { "⁺" } else { "⁻" }
}

fn in_digits(number: Int, digits: [Text]) -> Text {
  if number < 10 { digits[number] } else { in_digits(number / 10, digits) + digits[number % 10] }
}

expect term(:carbon, 14) == "C₁₄" and term(:bromine, 1) == "Br" and term(:oxygen, 0) == ""
expect charge_mark(1) == "⁺" and charge_mark(-2) == "²⁻" and charge_mark(0) == ""
