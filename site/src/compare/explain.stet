// Turns a matching into an account of the differences, and judges how simple that account is.
import ./account { Account, Difference, Description }
import ./alternation
import ./groups
import ./matching { Matching }
import ./overlay { Overlay }
import ./ring_rules { keeps_the_ring_rules }
import ./shifts
import ./skeleton { Node, describes }

pub fn explain(matching: Matching, left: [Node], right: [Node]) -> Account {
  proved require describes(left, matching.left) and describes(right, matching.right)
  claim result.matching == matching
  claim keeps_the_ring_rules(result)

  overlay = Overlay(matching, left, right)
  alternated = alternation.reconciled(overlay)
  changed = groups.descriptions(overlay)
  shifted = shifts.descriptions(overlay, changed, alternated)

  // A group is named without a charge that has only wandered onto it.
  recharges = shifted.flat_map(description => description.recharges)
  var descriptions = changed.map(group => {
    Description { ..group, recharges: recharges.filter(it => group.places.has(it.place)) }
  }) + shifted

  descriptions.sort_by(description => Int(description.kind))
  account = Account(matching, descriptions)
  proof ring_rules.rules_follow(account, descriptions, overlay, alternated)
  account
}

// The largest match isn't always the one that a chemist would choose. It may trace a chain round
// half of a ring, or call a moved group several changes. So accounts compete on this cost.
pub fn cost(account: Account, left: [Node], right: [Node]) -> Int {
  claim result >= 0
  claim if account.matching.is_one_compound() { result == 0 }
  claim if result == 0 { account.matching.keeps_all() }

  account.differences.sum(difference => cost_of(difference, left, right))
}

fn cost_of(difference: Difference, left: [Node], right: [Node]) -> Int {
  claim result >= 0
  claim if result == 0 { difference.counted.is_empty() }
  claim if difference.description.kind.is_only_drawing and difference.counted.is_empty() {
    result == 0
  }

  unpaired = difference.counted.filter(place => place.pair() is none)
  cut_rings = ring_bonds_cut(left, unpaired.filter_map(place => place.left))
    + ring_bonds_cut(right, unpaired.filter_map(place => place.right))
  match difference.description.kind {
    :moved | :reattached => 2 + 2 * cut_rings
    :replaced | :added | :removed | :other => 1 + unpaired.size + 2 * cut_rings
    // Of these, only a difference in hydrogens counts any places.
    :hydrogens | :charge | :bonds | :alternated | :charge_redrawn | :bonds_redrawn =>
      2 * difference.counted.size
  }
}

fn ring_bonds_cut(nodes: [Node], group: [Size]) -> Int {
  group.sum(atom => nodes[atom].links.count(link => link.is_in_ring and not group.has(link.atom)))
}
