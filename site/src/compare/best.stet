// Chooses among the matches that the searches propose, and keeps those that are simplest to
// explain.
import ../chemistry/molecule { Molecule }
import ./account { Account }
import ./chains
import ./duplicates { are_duplicates }
import ./explain { explain }
import ./matching { Matching, Pair, could_be_one_compound }
import ./proposals { Skeletons }
import ./ring_rules { keeps_the_ring_rules }
import ./sides { Sides }
import ./verdict { Verdict }

// The matches that are equally good, and whether the search for them ran to its end.
pub data Best { accounts: List<Account>, cost: Int, is_exhaustive: Bool }

pub spec fn are_true_of(accounts: [Account], left: Molecule, right: Molecule) -> Bool {
  every account in accounts {
    account.matching.left == left
      and account.matching.right == right
      and keeps_the_ring_rules(account)
  }
}

// Whether the accounts are these molecules', and cost nothing if they show one compound.
pub spec fn is_judged_by_cost(sides: Sides, best: Best) -> Bool {
  are_true_of(best.accounts, sides.left, sides.right)
    and not best.accounts.is_empty()
    and best.cost >= 0
    and every account in best.accounts {
      account.matching.is_one_compound()
        == (best.cost == 0 and could_be_one_compound(sides.left, sides.right))
    }
}

// The standard forms settle the gist, so that no way of sketching can change it. But of two matches
// that symmetry makes alike, they may give the one whose bonds are drawn less alike. So the
// drawings get to choose among the matches that are as simple, and have that gist.
pub fn without_pins(sides: Sides) -> Best {
  claim is_judged_by_cost(sides, result)
  claim if are_duplicates(sides.left, sides.right, []) { result.cost == 0 }

  standard = on_standard_forms(sides)
  gist = Gist.among(standard.accounts)
  if drawn_most_alike(sides, standard) is some(drawn) and drawn.cost <= standard.cost {
    agreeing = drawn.only_with(gist)
    if not agreeing.accounts.is_empty() { return agreeing }
  }

  standard.only_with(gist)
}

// What all the matches that are offered have to agree on.
data Gist { verdict: Verdict, moved_groups: Int }

fn Gist.of(account: Account) -> Gist {
  Gist {
    verdict: verdict.of_match_alone(account),
    moved_groups: account.differences.count(it => it.description.kind == :moved),
  }
}

// The first match's verdict, with the most moved groups that any match with that verdict has.
fn Gist.among(accounts: [Account]) -> Gist {
  gists = accounts.map(Gist.of)
  gists.filter(it => it.verdict == gists[0].verdict).max_by(it => it.moved_groups)
    else panic("the first has that verdict")
}

fn Best.only_with(self, gist: Gist) -> Best {
  Best { ..self, accounts: @accounts.filter(account => Gist.of(account) == gist) }
}

// The simplest of the matches that symmetry makes of some others, going by the drawings.
fn drawn_most_alike(sides: Sides, others: Best) -> Best? {
  claim if result is some(it) { is_judged_by_cost(sides, it) }

  drawn = Skeletons { left: sides.left_nodes, right: sides.right_nodes }
  matches = others.accounts.map(account => account.matching.pairs())
  shared = sides.left.pieces_among(matches[0].map(pair => pair.left))
  pieces = drawn.pieces_like(matches.flatten(), shared.map(piece => piece.size).max() else 0)
  if pieces.is_empty() { return none }
  simplest_of(sides, matchings_of(sides, drawn.proposals(pieces)), others.is_exhaustive)
}

// The simplest matches between the standard forms, which know nothing of how the two were sketched.
fn on_standard_forms(sides: Sides) -> Best {
  claim is_judged_by_cost(sides, result)
  claim if are_duplicates(sides.left, sides.right, []) { result.cost == 0 }

  forms = Skeletons { left: sides.left_standard.nodes, right: sides.right_standard.nodes }
  found = forms.main_pieces([])
  connected = simplest_of(
    sides,
    with_any_duplicate(sides, proposals_of(sides, forms, found.pieces), []),
    found.is_exhaustive,
  )
  across = chains.pieces(forms.left, forms.right, [])
  if across.is_empty() { return connected }

  // A longer chain is what a chemist would see, even if another account is as simple.
  lengthened =
    simplest_of(sides, matchings_of(sides, proposals_of(sides, forms, across)), found.is_exhaustive)
  if lengthened.cost <= connected.cost { lengthened } else { connected }
}

// The matches that pieces of the standard forms lead to, as pairs of drawn atoms.
fn proposals_of(sides: Sides, forms: Skeletons, pieces: [List<Pair>]) -> List<List<Pair>> {
  (ours, theirs) = (sides.left_standard, sides.right_standard)
  forms.proposals(forms.one_of_each(pieces)).map(pairs => {
    pairs.map(pair => Pair { left: ours.atoms[pair.left], right: theirs.atoms[pair.right] })
  })
}

// The search grows out of the pins, and a pin on a counterion leads nowhere. So it also starts from
// what the pins leave of the matches that were best without them.
pub fn with_pins(sides: Sides, pins: [Pair], unpinned: [Account]) -> Best {
  claim is_judged_by_cost(sides, result)
  claim if are_duplicates(sides.left, sides.right, pins) { result.cost == 0 }

  pinned = Matching.of(sides.left, sides.right, pins).pairs()
  proof duplicates.holds_with_fewer_pins(sides.left, sides.right, pins, pinned)
  drawn = Skeletons { left: sides.left_nodes, right: sides.right_nodes }
  found = drawn.main_pieces(pinned)
  var proposed =
    drawn.proposals(found.pieces + chains.pieces(sides.left_nodes, sides.right_nodes, pinned))
  for account in unpinned {
    standing = left_standing(sides, account.matching.pairs(), pinned) else continue
    proposed.push_unique(drawn.with_ions(standing))
  }

  simplest_of(sides, with_any_duplicate(sides, proposed, pinned), found.is_exhaustive)
}

// The pins, and each whole piece of a match that doesn't clash with them. It's none if the largest
// piece does, since the pins then ask for another match.
fn left_standing(sides: Sides, pairs: List<Pair>, pins: List<Pair>) -> List<Pair>? {
  kept = Matching.of(sides.left, sides.right, pins + pairs).pairs()
  pieces = sides.left.pieces_among(pairs.map(pair => pair.left))
  standing = pieces.filter(piece => pairs.all(pair => kept.has(pair) or not piece.has(pair.left)))
  if not standing.has(try pieces.max_by(piece => piece.size)) { return none }
  kept.filter(pair => pins.has(pair) or standing.any(piece => piece.has(pair.left)))
}

fn simplest_of(sides: Sides, matchings: [Matching], is_exhaustive: Bool) -> Best {
  proved require every matching in matchings {
    matching.left == sides.left and matching.right == sides.right
  }

  claim is_judged_by_cost(sides, result)
  claim if matchings.any(matching => matching.is_one_compound()) { result.cost == 0 }

  accounts = matchings.map(matching => explain(matching, sides.left_nodes, sides.right_nodes))
  prove every at, account in accounts { account.matching == matchings[at] }
  simplest =
    accounts.min_by(account => cost_of(sides, account)) else panic("there's always a proposal")
  cost = cost_of(sides, simplest)
  size = simplest.matching.pairs().size
  ties = accounts.filter(
    account => cost_of(sides, account) == cost and account.matching.pairs().size == size
  )

  // Nothing can be better than a match that leaves nothing to explain.
  Best { accounts: ties, cost, is_exhaustive: is_exhaustive or cost == 0 }
}

// Makes the proposed matches. If the search has missed that the two are duplicates, adds that
// match.
fn with_any_duplicate(sides: Sides, proposed: [List<Pair>], pins: List<Pair>) -> List<Matching> {
  claim every matching in result {
    matching.left == sides.left and matching.right == sides.right
  }

  claim if are_duplicates(sides.left, sides.right, pins) { result.any(it => it.is_one_compound()) }

  var matchings = matchings_of(sides, proposed)
  if matchings.any(matching => matching.is_one_compound()) { return matchings }
  if duplicates.find(sides.left, sides.right, pins) is some(missed) { matchings.push(missed) }
  matchings
}

fn matchings_of(sides: Sides, proposed: [List<Pair>]) -> List<Matching> {
  proposed.map(pairs => Matching.of(sides.left, sides.right, pairs))
}

fn cost_of(sides: Sides, account: Account) -> Int {
  explain.cost(account, sides.left_nodes, sides.right_nodes)
}
