// The list of differences between two molecules. Other code proposes what to call each one, and
// this file sees to it that every atom is counted once, whatever is proposed.
import ../chemistry/element { Element }
import ./matching { Ends, Matching, Place, change }

// A line that's about groups concerns atoms that have no partner, and the spot where they hang. Any
// other concerns just the atoms and bonds that it names.
pub table Kind   | is_about_groups: Bool | is_only_drawing: Bool | title: Str {
  moved          | true                  | false                 | "Moved"
  reattached     | true                  | false                 | "Reattached"
  replaced       | true                  | false                 | "Replaced"
  added          | true                  | false                 | "Added"
  removed        | true                  | false                 | "Removed"
  hydrogens      | false                 | false                 | "Hydrogen"
  charge         | false                 | false                 | "Charge"
  bonds          | false                 | false                 | "Bond order"
  other          | true                  | false                 | "Other"
  alternated     | false                 | true                  | "Only the drawing"
  charge_redrawn | false                 | true                  | "Only the drawing"
  bonds_redrawn  | false                 | true                  | "Only the drawing"
}

// A charge that an atom gains or gives up, when one that has wandered is drawn back.
pub data Recharge { place: Place, by: Int }

// What a difference is proposed to be called, with the places and the bonds that it concerns.
pub data Description {
  kind: Kind,
  places: List<Place>,
  bonds: List<Ends> = [],
  recharges: List<Recharge> = [],
}

pub fn Description.recharge_at(self, place: Place) -> Int {
  @recharges.first_where(it => it.place == place)?.by else 0
}

// Whether a bond is named by a description of the kind `alternated`, or of any other.
pub spec fn is_named(descriptions: [Description], ends: Ends, as_alternated: Bool) -> Bool {
  any description in descriptions {
    (description.kind == :alternated) == as_alternated and description.bonds.has(ends)
  }
}

// Two descriptions may concern one place, but its atoms are counted under only one of them.
pub data Difference { description: Description, counted: List<Place> }

pub type Account { pub readonly matching: Matching, pub readonly differences: List<Difference> }
  // The differences account exactly for the difference in atom counts, hydrogen included.
  claim every element: Element {
    @differences.sum(difference => total_change(@matching, difference.counted, element))
      == @matching.right.count(element) - @matching.left.count(element)
  }
  // No unmatched atom goes unlisted, and no hydrogen that has come or gone, even if another one
  // makes up for it in the counts.
  claim every place in @matching.places {
    @matching.keeps(place) or any difference in @differences { difference.counted.has(place) }
  }
  // A line that's only the drawing stands for none of them, and so changes no count.
  claim every difference in @differences {
    if difference.description.kind.is_only_drawing {
      difference.counted.is_empty()
        and every element: Element { total_change(@matching, difference.counted, element) == 0 }
    }
  }
  // Two drawings of one compound have no other kind of line.
  claim if @matching.is_one_compound() { are_only_drawing(@differences) }

pub spec fn Account.names(self, ends: Ends, as_alternated: Bool) -> Bool {
  opaque
  is_named(@differences.map(difference => difference.description), ends, as_alternated)
}

pub spec fn are_only_drawing(differences: [Difference]) -> Bool {
  every difference in differences { difference.description.kind.is_only_drawing }
}

// Whatever the descriptions leave out is listed last, as a difference of its own.
pub fn Account.new(matching: Matching, descriptions: [Description]) -> Account {
  claim result.matching == matching
  claim every ends: Ends {
    every as_alternated: Bool {
      result.names(ends, as_alternated) == is_named(descriptions, ends, as_alternated)
    }
  }

  var differences = List<Difference>()
  var uncounted = changed_places(matching)
  is_one_compound = matching.is_one_compound()
  for at, proposed in descriptions {
    invariant every element: Element {
      differences.sum(difference => total_change(matching, difference.counted, element))
          + total_change(matching, uncounted, element)
        == matching.right.count(element) - matching.left.count(element)
    }

    invariant every place in matching.places {
      matching.keeps(place)
        or uncounted.has(place)
        or any difference in differences { difference.counted.has(place) }
    }

    invariant if is_one_compound { uncounted.is_empty() and are_only_drawing(differences) }

    invariant differences.size == at and every done, difference in differences {
      difference.description.bonds == descriptions[done].bonds
        and (difference.description.kind == :alternated) == (descriptions[done].kind == :alternated)
    }

    description = if is_one_compound { proposed.within_one_compound() } else { proposed }
    named = if description.kind.is_only_drawing { [] } else { description.places }
    (counted, rest) = split(uncounted, named)
    uncounted = rest
    differences.push(Difference { description: description, counted })
  }

  if not uncounted.is_empty() {
    description = Description { kind: :other, places: uncounted }
    differences.push(Difference { description: description, counted: uncounted })
  }

  Account { matching, differences }
}

// One compound can be drawn with other bond orders in ways that aren't alternation, as when sulfur
// is given four bonds in place of two.
fn Description.within_one_compound(self) -> Description {
  Description { ..self, kind: if @kind.is_only_drawing { @kind } else { :bonds_redrawn } }
}

fn changed_places(matching: Matching) -> List<Place> {
  claim every element: Element {
    total_change(matching, result, element) == total_change(matching, matching.places, element)
  }

  matching.places.filter(place => not matching.keeps(place))
}

// The places that are named, and the others.
fn split(places: [Place], named: [Place]) -> (List<Place>, List<Place>) {
  claim every matching: Matching {
    every element: Element {
      total_change(matching, result.0, element) + total_change(matching, result.1, element)
        == total_change(matching, places, element)
    }
  }

  (places.filter(place => named.has(place)), places.filter(place => not named.has(place)))
}

pub fn total_change(matching: Matching, places: [Place], element: Element) -> Int {
  places.sum(place => change(matching.left, matching.right, place, element))
}

// How many atoms of an element one difference adds, going from the left molecule to the right.
pub fn Account.change(self, difference: Difference, element: Element) -> Int {
  total_change(@matching, difference.counted, element)
}
