// The elements that dyes and their salts are made of, and how many bonds each one forms.
import json { Json }

// The rows are in the order of a formula: carbon, hydrogen, and then by the alphabet.
pub table Element | symbol: Str | outer_electrons: u8 {
  carbon          | "C"         | 4
  hydrogen        | "H"         | 1
  bromine         | "Br"        | 7
  chlorine        | "Cl"        | 7
  fluorine        | "F"         | 7
  iodine          | "I"         | 7
  potassium       | "K"         | 1
  nitrogen        | "N"         | 5
  sodium          | "Na"        | 1
  oxygen          | "O"         | 6
  phosphorus      | "P"         | 5
  sulfur          | "S"         | 6
}

pub Element is Json

// Hydrogen is never drawn as an atom. It fills whatever bonds the drawn atoms have left.
pub type DrawnElement = Element where it != :hydrogen

pub type Charge = Int where -1 <= it <= 1

pub fn Element.is_metal(self) -> Bool { self is :sodium | :potassium }

pub fn Element.is_heavy_halogen(self) -> Bool { self is :chlorine | :bromine | :iodine }

// The textbook's valences, written out so that they share no arithmetic with the code.
pub spec fn is_valence(element: Element, charge: Int, bonds: Int) -> Bool {
  match (element, charge) {
    (:carbon, 0) => bonds == 4
    (:carbon, _) => bonds == 3
    (:nitrogen, -1) => bonds == 2
    (:nitrogen, 0) => bonds == 3
    (:nitrogen, _) => bonds == 4
    (:oxygen, -1) => bonds == 1
    (:oxygen, 0) => bonds == 2
    (:oxygen, _) => bonds == 3
    (:phosphorus, -1) => bonds is 2 | 4 | 6
    (:phosphorus, 0) => bonds is 3 | 5
    (:phosphorus, _) => bonds == 4
    (:sulfur, -1) => bonds is 1 | 3 | 5
    (:sulfur, 0) => bonds is 2 | 4 | 6
    (:sulfur, _) => bonds is 3 | 5
    (:fluorine | :chlorine | :bromine | :iodine, -1) => bonds == 0
    (:fluorine | :chlorine | :bromine | :iodine, 0) => bonds == 1
    (:fluorine | :chlorine | :bromine | :iodine, _) => bonds == 2
    (:hydrogen | :sodium | :potassium, -1) => bonds == 2
    (:hydrogen | :sodium | :potassium, 0) => bonds == 1
    (:hydrogen | :sodium | :potassium, _) => bonds == 0
  }
}

// The numbers of bonds that an atom may have, from the fewest to the most.
pub fn Element.valences(self, charge: Charge) -> List<Int> {
  claim every bonds: Int { result.has(bonds) == is_valence(self, charge, bonds) }
  claim every at in 1..result.size { result[at - 1] < result[at] }

  electrons = Int(@outer_electrons) - charge
  usual = min(electrons, 8 - electrons)
  if self is not :sulfur | :phosphorus { return [usual] }

  // These two can also bond with their lone pairs, as sulfur does in a sulfonate.
  [usual, usual + 2, usual + 4].filter(valence => valence <= electrons)
}

expect Element.carbon.valences(0) == [4] and Element.carbon.valences(1) == [3]
expect Element.nitrogen.valences(0) == [3] and Element.nitrogen.valences(1) == [4]
expect Element.oxygen.valences(-1) == [1] and Element.chlorine.valences(-1) == [0]
expect Element.sulfur.valences(0) == [2, 4, 6] and Element.sulfur.valences(1) == [3, 5]
expect Element.phosphorus.valences(0) == [3, 5] and Element.sodium.valences(1) == [0]
