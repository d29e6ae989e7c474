// Compares two molecules, and states the page's main claims about that. sides.stet says which of
// them the search starts from, and best.stet which matches it keeps.
import ../chemistry/molecule { Molecule }
import ./account { Account, are_only_drawing }
import ./best { are_true_of }
import ./duplicates { are_duplicates }
import ./explain { explain }
import ./matching { Pair }
import ./sides { Sides, pins_break_the_last_tie, ranks_leave_no_tie }
import ./verdict { Verdict }

pub data Comparison {
  verdict: Verdict,
  accounts: List<Account>,  // One for each of the matches that fit equally well.
  is_forced: Bool,          // Whether the pins rule out a simpler account.
  is_exhaustive: Bool,      // Whether the search ran to its end.
}

// Counting past the last of the equally good matches comes round to the first.
pub fn Comparison.account(self, choice: Size) -> Account { @accounts[choice % @accounts.size] }

// There's nothing to compare until both molecules have an atom. The pins choose among matches. They
// have no say in the verdict, unless they lead to a simpler match that shows much in common.
pub fn compare(left: Molecule, right: Molecule, pins: [Pair]) -> Comparison? {
  claim (result is none) == (left.atoms.is_empty() or right.atoms.is_empty())
  claim if result is some(it) and it.verdict == :same { verdict.have_one_formula(left, right) }

  // What an account proves of its matching is proved of these two molecules, and so are the rules
  // on alternated rings.
  claim if result is some(it) { are_true_of(it.accounts, left, right) }

  // Duplicates, and only they, are called the same, whatever the pins or the order of the atoms.
  // Pins that are right about them are never said to force a poorer match.
  claim if result is some(it) { (it.verdict == :same) == are_duplicates(left, right, []) }
  claim if result is some(it) and are_duplicates(left, right, pins) { not it.is_forced }

  // Beside "Same compound" every line is only the drawing, unless pins force a poorer match.
  claim if result is some(it) and it.verdict == :same and not it.is_forced {
    every account in it.accounts { are_only_drawing(account.differences) }
  }

  claim if result is some(it) and pins.is_empty() { not it.is_forced }
  claim if result is some(it) { keeps_to_closeness(it.verdict, left, right) }

  if left.atoms.is_empty() or right.atoms.is_empty() { return none }
  sides = Sides(left, right)
  if sides.starts_from_left(pins) { return from_left(sides, pins) }
  found = from_left(sides.swapped(), pins.map(pin => pin.swapped()))
  proof duplicates.is_mutual(left, right, [])
  proof duplicates.is_mutual(left, right, pins)
  proof verdict.closeness_is_mutual(left, right)
  Comparison { ..found, accounts: swapped_back(sides, found.accounts) }
}

pub proof fn sides_can_be_swapped(left: Molecule, right: Molecule, pins: [Pair]) {
  claim if compare(left, right, pins) returns some(one)
      and compare(right, left, pins.map(pin => pin.swapped())) returns some(other) {
    one.verdict == other.verdict
  }

  spec swapped_pins = pins.map(pin => pin.swapped())
  prove identical(swapped_pins.map(pin => pin.swapped()), pins)
  ranks_leave_no_tie(Sides(left, right), pins, swapped_pins)
}

pub proof fn pins_only_raise_little_to_much(left: Molecule, right: Molecule, pins: [Pair]) {
  claim if compare(left, right, []) returns some(free)
      and compare(left, right, pins) returns some(pinned) {
    pinned.verdict == free.verdict
      or (free.verdict == :distant and pinned.verdict == :related and not pinned.is_forced)
  }

  // The pins only choose the side to search from if the two sides are identical.
  pins_break_the_last_tie(Sides(left, right), pins)
}

spec fn keeps_to_closeness(given: Verdict, left: Molecule, right: Molecule) -> Bool {
  verdict.close_verdict(left, right) == if given.is_close() { some(given) } else { none }
}

spec fn show_one_compound(accounts: [Account]) -> Bool {
  every account in accounts { account.matching.is_one_compound() }
}

// Explains the matches that were found from the other side.
fn swapped_back(sides: Sides, accounts: [Account]) -> List<Account> {
  proved require are_true_of(accounts, sides.right, sides.left)
  claim are_true_of(result, sides.left, sides.right)
  claim if show_one_compound(accounts) { show_one_compound(result) }

  accounts.map(account => explain(account.matching.swapped(), sides.left_nodes, sides.right_nodes))
}

// The comparison that a search from the left molecule gives.
fn from_left(sides: Sides, pins: [Pair]) -> Comparison {
  claim are_true_of(result.accounts, sides.left, sides.right)
  claim if result.verdict == :same { verdict.have_one_formula(sides.left, sides.right) }
  claim (result.verdict == :same) == are_duplicates(sides.left, sides.right, [])
  claim if are_duplicates(sides.left, sides.right, pins) or pins.is_empty() { not result.is_forced }
  claim if result.verdict == :same and not result.is_forced { show_one_compound(result.accounts) }
  claim keeps_to_closeness(result.verdict, sides.left, sides.right)

  free = best.without_pins(sides)
  pinned = if pins.is_empty() { free } else { best.with_pins(sides, pins, free.accounts) }
  proof duplicates.are_shown_by(free.accounts[0].matching)
  simpler: read Account? = if pinned.cost < free.cost { pinned.accounts[0] } else { none }
  Comparison {
    verdict: verdict.to_show(free.accounts[0], simpler),
    accounts: pinned.accounts,
    is_forced: pinned.cost > free.cost,
    is_exhaustive: free.is_exhaustive and pinned.is_exhaustive,
  }
}
