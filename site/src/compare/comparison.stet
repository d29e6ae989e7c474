// Compares two molecules: proposes matches, keeps those that are simplest to explain, and judges.
import ../chemistry/molecule { Molecule }
import ./account { Account, are_only_drawing }
import ./chains
import ./duplicates { are_duplicates }
import ./explain { explain }
import ./matching { Matching, Pair, could_be_one_compound }
import ./proposals { Skeletons }
import ./ring_rules { keeps_the_ring_rules }
import ./sides { Sides, pins_break_the_last_tie, ranks_leave_no_tie }
import ./verdict { Verdict }

pub data Comparison {
  verdict: Verdict,
  accounts: List<Account>,  // One for each of the matches that fit equally well.
  is_forced: Bool,          // Whether the pins rule out a simpler account.
  is_exhaustive: Bool,      // Whether the search ran to its end.
}

// Counting past the last of the equally good matches comes round to the first.
pub fn Comparison.account(self, choice: Size) -> Account { @accounts[choice % @accounts.size] }

// There's nothing to compare until both molecules have an atom. The pins choose among matches. They
// have no say in the verdict, unless they lead to a simpler match that shows much in common.
pub fn compare(left: Molecule, right: Molecule, pins: [Pair]) -> Comparison? {
  claim (result is none) == (left.atoms.is_empty() or right.atoms.is_empty())
  claim if result is some(it) and it.verdict == :same { verdict.have_one_formula(left, right) }

  // What an account proves of its matching is proved of these two molecules, and so are the rules
  // on alternated rings.
  claim if result is some(it) { are_true_of(it.accounts, left, right) }

  // Duplicates, and only they, are called the same, whatever the pins or the order of the atoms.
  // Pins that are right about them are never said to force a poorer match.
  claim if result is some(it) { (it.verdict == :same) == are_duplicates(left, right, []) }
  claim if result is some(it) and are_duplicates(left, right, pins) { not it.is_forced }

  // Beside "Same compound" every line is only the drawing, unless pins force a poorer match.
  claim if result is some(it) and it.verdict == :same and not it.is_forced {
    every account in it.accounts { are_only_drawing(account.differences) }
  }

  claim if result is some(it) and pins.is_empty() { not it.is_forced }
  claim if result is some(it) { keeps_to_closeness(it.verdict, left, right) }

  if left.atoms.is_empty() or right.atoms.is_empty() { return none }
  sides = Sides(left, right)
  if sides.starts_from_left(pins) { return from_left(sides, pins) }
  found = from_left(sides.swapped(), pins.map(pin => pin.swapped()))
  proof duplicates.is_mutual(left, right, [])
  proof duplicates.is_mutual(left, right, pins)
  proof verdict.closeness_is_mutual(left, right)
  Comparison { ..found, accounts: swapped_back(sides, found.accounts) }
}

pub proof fn sides_can_be_swapped(left: Molecule, right: Molecule, pins: [Pair]) {
  claim if compare(left, right, pins) returns some(one)
      and compare(right, left, pins.map(pin => pin.swapped())) returns some(other) {
    one.verdict == other.verdict
  }

  spec swapped_pins = pins.map(pin => pin.swapped())
  prove identical(swapped_pins.map(pin => pin.swapped()), pins)
  ranks_leave_no_tie(Sides(left, right), pins, swapped_pins)
}

pub proof fn pins_only_raise_little_to_much(left: Molecule, right: Molecule, pins: [Pair]) {
  claim if compare(left, right, []) returns some(free)
      and compare(left, right, pins) returns some(pinned) {
    pinned.verdict == free.verdict
      or (free.verdict == :distant and pinned.verdict == :related and not pinned.is_forced)
  }

  // The pins only choose the side to search from if the two sides are identical.
  pins_break_the_last_tie(Sides(left, right), pins)
}

spec fn keeps_to_closeness(given: Verdict, left: Molecule, right: Molecule) -> Bool {
  verdict.close_verdict(left, right) == if given.is_close() { some(given) } else { none }
}

spec fn are_true_of(accounts: [Account], left: Molecule, right: Molecule) -> Bool {
  every account in accounts {
    account.matching.left == left
      and account.matching.right == right
      and keeps_the_ring_rules(account)
  }
}

spec fn show_one_compound(accounts: [Account]) -> Bool {
  every account in accounts { account.matching.is_one_compound() }
}

// Explains the matches that were found from the other side.
fn swapped_back(sides: Sides, accounts: [Account]) -> List<Account> {
  proved require are_true_of(accounts, sides.right, sides.left)
  claim are_true_of(result, sides.left, sides.right)
  claim if show_one_compound(accounts) { show_one_compound(result) }

  accounts.map(account => explain(account.matching.swapped(), sides.left_nodes, sides.right_nodes))
}

fn from_left(sides: Sides, pins: [Pair]) -> Comparison {
  claim are_true_of(result.accounts, sides.left, sides.right)
  claim if result.verdict == :same { verdict.have_one_formula(sides.left, sides.right) }
  claim (result.verdict == :same) == are_duplicates(sides.left, sides.right, [])
  claim if are_duplicates(sides.left, sides.right, pins) or pins.is_empty() { not result.is_forced }
  claim if result.verdict == :same and not result.is_forced { show_one_compound(result.accounts) }
  claim keeps_to_closeness(result.verdict, sides.left, sides.right)

  free = free_matches(sides)
  pinned = if pins.is_empty() { free } else { pinned_matches(sides, pins, free.accounts) }
  proof duplicates.are_shown_by(free.accounts[0].matching)
  Comparison {
    verdict: verdict.to_show(
      free.accounts[0],
      if pinned.cost < free.cost { pinned.accounts[0] } else { none },
    ),
    accounts: pinned.accounts,
    is_forced: pinned.cost > free.cost,
    is_exhaustive: free.is_exhaustive and pinned.is_exhaustive,
  }
}

data Best { accounts: List<Account>, cost: Int, is_exhaustive: Bool }

// The verdict is settled on the standard forms, which know nothing of how the two were sketched,
// and so is how many groups have moved. Of two matches that symmetry makes alike, they may give the
// one whose bonds are drawn less alike. The drawings only get to choose among matches that are as
// simple, and that agree on both.
fn free_matches(sides: Sides) -> Best {
  claim is_judged_by_cost(sides, result)
  claim if are_duplicates(sides.left, sides.right, []) { result.cost == 0 }

  settled = standard_matches(sides)
  settled_verdict = verdict.of_match_alone(settled.accounts[0])
  gist = settled.accounts.map(gist_of).filter(it => it.0 == settled_verdict).max_by(it => it.1)
    else panic("the first has that verdict")
  drawn = Skeletons { left: sides.left_nodes, right: sides.right_nodes }
  matches = settled.accounts.map(account => account.matching.pairs())
  shared = sides.left.pieces_among(matches[0].map(pair => pair.left))
  pieces = drawn.pieces_like(matches.flatten(), shared.map(piece => piece.size).max() else 0)
  var best = settled
  if not pieces.is_empty() {
    likest = simplest_of(sides, matchings_of(sides, drawn.proposals(pieces)), best.is_exhaustive)
    if likest.cost <= best.cost and likest.accounts.any(account => gist_of(account) == gist) {
      best = likest
    }
  }

  Best { ..best, accounts: best.accounts.filter(account => gist_of(account) == gist) }
}

// The verdict that a match would give, and how many groups have moved in it.
fn gist_of(account: Account) -> (Verdict, Int) {
  (verdict.of_match_alone(account), account.differences.count(it => it.finding.kind == :moved))
}

fn standard_matches(sides: Sides) -> Best {
  claim is_judged_by_cost(sides, result)
  claim if are_duplicates(sides.left, sides.right, []) { result.cost == 0 }

  forms = Skeletons { left: sides.left_standard.nodes, right: sides.right_standard.nodes }
  found = forms.main_pieces([])
  best = simplest_of(
    sides,
    with_any_duplicate(sides, proposals_of(sides, forms, found.pieces), []),
    found.is_exhaustive,
  )
  across = chains.pieces(forms.left, forms.right, [])
  if across.is_empty() { return best }

  // A longer chain is what a chemist would see, even if another account is as simple.
  lengthened =
    simplest_of(sides, matchings_of(sides, proposals_of(sides, forms, across)), found.is_exhaustive)
  if lengthened.cost <= best.cost { lengthened } else { best }
}

// The matches that pieces of the standard forms lead to, as pairs of drawn atoms.
fn proposals_of(sides: Sides, forms: Skeletons, pieces: [List<Pair>]) -> List<List<Pair>> {
  (ours, theirs) = (sides.left_standard, sides.right_standard)
  forms.proposals(forms.one_of_each(pieces)).map(pairs => {
    pairs.map(pair => Pair { left: ours.atoms[pair.left], right: theirs.atoms[pair.right] })
  })
}

// The search grows out of the pins, and a pin on a counterion leads nowhere. So it also starts from
// what the pins leave of the matches that were best without them.
fn pinned_matches(sides: Sides, pins: [Pair], unpinned: [Account]) -> Best {
  claim is_judged_by_cost(sides, result)
  claim if are_duplicates(sides.left, sides.right, pins) { result.cost == 0 }

  pinned = Matching.of(sides.left, sides.right, pins).pairs()
  proof duplicates.holds_with_fewer_pins(sides.left, sides.right, pins, pinned)
  drawn = Skeletons { left: sides.left_nodes, right: sides.right_nodes }
  found = drawn.main_pieces(pinned)
  var proposed =
    drawn.proposals(found.pieces + chains.pieces(sides.left_nodes, sides.right_nodes, pinned))
  for account in unpinned {
    standing = left_standing(sides, account.matching.pairs(), pinned) else continue
    proposed.push_unique(drawn.with_ions(standing))
  }

  simplest_of(sides, with_any_duplicate(sides, proposed, pinned), found.is_exhaustive)
}

// The pins, and each whole piece of a match that doesn't clash with them. It's none if the largest
// piece does, since the pins then ask for another match.
fn left_standing(sides: Sides, pairs: List<Pair>, pins: List<Pair>) -> List<Pair>? {
  kept = Matching.of(sides.left, sides.right, pins + pairs).pairs()
  pieces = sides.left.pieces_among(pairs.map(pair => pair.left))
  standing = pieces.filter(piece => pairs.all(pair => kept.has(pair) or not piece.has(pair.left)))
  if not standing.has(try pieces.max_by(piece => piece.size)) { return none }
  kept.filter(pair => pins.has(pair) or standing.any(piece => piece.has(pair.left)))
}

// Whether the accounts are these molecules', and cost nothing if they show one compound.
spec fn is_judged_by_cost(sides: Sides, best: Best) -> Bool {
  are_true_of(best.accounts, sides.left, sides.right)
    and not best.accounts.is_empty()
    and best.cost >= 0
    and every account in best.accounts {
      account.matching.is_one_compound()
        == (best.cost == 0 and could_be_one_compound(sides.left, sides.right))
    }
}

fn simplest_of(sides: Sides, matchings: [Matching], is_exhaustive: Bool) -> Best {
  proved require every matching in matchings {
    matching.left == sides.left and matching.right == sides.right
  }

  claim is_judged_by_cost(sides, result)
  claim if matchings.any(matching => matching.is_one_compound()) { result.cost == 0 }

  accounts = matchings.map(matching => explain(matching, sides.left_nodes, sides.right_nodes))
  prove every at, account in accounts { account.matching == matchings[at] }
  simplest =
    accounts.min_by(account => cost_of(sides, account)) else panic("there's always a proposal")
  cost = cost_of(sides, simplest)
  size = simplest.matching.pairs().size
  ties = accounts.filter(
    account => cost_of(sides, account) == cost and account.matching.pairs().size == size
  )

  // Nothing can be better than a match that leaves nothing to explain.
  Best { accounts: ties, cost, is_exhaustive: is_exhaustive or cost == 0 }
}

// Makes the proposed matches. If the search has missed that the two are duplicates, adds that
// match.
fn with_any_duplicate(sides: Sides, proposed: [List<Pair>], pins: List<Pair>) -> List<Matching> {
  claim every matching in result {
    matching.left == sides.left and matching.right == sides.right
  }

  claim if are_duplicates(sides.left, sides.right, pins) { result.any(it => it.is_one_compound()) }

  var matchings = matchings_of(sides, proposed)
  if matchings.any(matching => matching.is_one_compound()) { return matchings }
  if duplicates.find(sides.left, sides.right, pins) is some(missed) { matchings.push(missed) }
  matchings
}

fn matchings_of(sides: Sides, proposed: [List<Pair>]) -> List<Matching> {
  proposed.map(pairs => Matching.of(sides.left, sides.right, pairs))
}

fn cost_of(sides: Sides, account: Account) -> Int {
  explain.cost(account, sides.left_nodes, sides.right_nodes)
}
