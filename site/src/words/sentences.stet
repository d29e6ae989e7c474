// Puts a comparison into sentences. Each reads from the catalog's drawing to the register's.
import ../chemistry/formula
import ../chemistry/molecule { Molecule }
import ../compare/account { Account, Difference, Description }
import ../compare/charges { OwnCharges }
import ../compare/comparison { Comparison }
import ../compare/excerpt { Excerpt }
import ../compare/matching { Matching, Place, change }
import ../compare/verdict { Verdict }
import ./group_names { listed }

pub const form_unchecked =
  "3D form is unchecked: cis and trans, and mirror-image forms, aren't told apart."

pub const forced =
  "The pins force a poorer match. The differences are from that one, and the verdict from the best."

pub const stopped_early =
  "The search stopped early, so a larger shared skeleton may exist. Pin atoms to steer it."

pub fn from_another_match(alone: Verdict) -> Text {
  "The verdict comes from another match than the one shown, which by itself would give “{alone.title}”."
}

// What has to be said wherever the differences in one of a comparison's accounts are shown or kept.
pub fn cautions(comparison: Comparison, account: Account) -> List<Text> {
  var found = List<Text>()
  if comparison.is_forced { found.push(forced) }
  alone = verdict.of_match_alone(account)
  if alone != comparison.verdict { found.push(from_another_match(alone)) }
  if not comparison.is_exhaustive { found.push(stopped_early) }
  found
}

// The letter that marks a difference on the drawings: A to Z, and then A2 and so on.
pub fn letter(index: Size) -> Text {
  "{Char(u8('A') + u8(index % 26))}{if index < 26 { "" } else { "{index / 26 + 1}" }}"
}

// An atom's symbol and its number, as in N7. Matched atoms have the same number.
pub fn atom_name(matching: Matching, place: Place) -> Text {
  atom = match (place.left, place.right) {
    (some(left), _) => matching.left.atoms[left]
    (none, some(right)) => matching.right.atoms[right]
    (none, none) => panic("a place has an atom")
  }

  "{atom.element.symbol}{(matching.places.find(place) else panic("it's this matching's place")) + 1}"
}

fn atom_names(matching: Matching, places: [Place]) -> Text {
  listed(places.map(place => atom_name(matching, place)))
}

fn bond_names(matching: Matching, description: Description) -> Text {
  listed(description.bonds.map(((a, b)) => "{atom_name(matching, a)}–{atom_name(matching, b)}"))
}

pub fn reason(verdict: Verdict, matching: Matching) -> Text {
  match verdict {
    :faulty => "{faults(matching)} Mend that before you trust the comparison."
    :same => "Every atom has a partner with the same neighbors and the same hydrogens."
    :tautomers => "Both are {formula.of(matching.left)}. They may be tautomers, or a double bond may be misplaced."
    :salts => "The largest pieces are joined the same way, and differ at most by protons and where the hydrogens sit."
    :isomers => "Both are {formula.of(matching.left)}, but the atoms are joined differently."
    :related => "At least half of the larger molecule is found in the other."
    :distant => "Less than half of the larger molecule was found in the other."
  }
}

fn faults(matching: Matching) -> Text {
  left = matching.left.overbonded_atoms().map(atom => matching.places[atom])
  right =
    matching.right.overbonded_atoms().map(atom => matching.places[matching.place_of_right(atom)])
  var spots = List<Text>()
  if not left.is_empty() { spots.push("{atom_names(matching, left)} in the catalog") }
  if not right.is_empty() { spots.push("{atom_names(matching, right)} in the register") }
  "There are too many bonds at {spots.join(", and at ")}."
}

pub fn difference(matching: Matching, difference: Difference) -> Text {
  description = difference.description
  match description.kind {
    :moved | :reattached | :replaced | :added | :removed => group_change(matching, description)
    :hydrogens => hydrogen_change(matching, difference.counted)
    :charge if description.bonds.is_empty() =>
      "The charge differs at {recharged(matching, description)}."
    :charge => "The charge differs at {recharged(matching, description)}, and the bond order at {bond_names(matching, description)}."
    :charge_redrawn =>
      "The same total charge is drawn otherwise, at {recharged(matching, description)}."
    :alternated =>
      "Double bonds alternate the other way round {atom_names(matching, description.places)}."
    :bonds => "The bond order differs at {bond_names(matching, description)}."
    :bonds_redrawn =>
      "The same compound is drawn with other bond orders, at {bond_names(matching, description)}."
    :other => "The drawings also differ at {atom_names(matching, description.places)}."
  }
}

fn group_change(matching: Matching, description: Description) -> Text {
  anchors = description.places.filter(place => place.pair() is not none)
  lost = description.places.filter(place => place.right is none).filter_map(place => place.left)
  gained = description.places.filter(place => place.left is none).filter_map(place => place.right)

  // If one side has nothing to replace, it's the end of a branch that's replaced, anchor and all.
  tips =
    anchors.filter(_ => description.kind == :replaced and (lost.is_empty() or gained.is_empty()))
  own = OwnCharges.of(matching, description)
  before =
    group_names.of(matching.left, tips.filter_map(place => place.left) + lost, at => own.left[at])
  after = group_names.of(
    matching.right,
    tips.filter_map(place => place.right) + gained,
    at => own.right[at],
  )

  is_bridge = anchors.size == 2 and anchors.all(place => {
    (lost.is_empty() or carries(matching.left, place.left, lost))
      and (gained.is_empty() or carries(matching.right, place.right, gained))
  })

  preposition = if is_bridge { "between" } else { "at" }
  spot = if anchors.is_empty() { "" } else { " {preposition} {atom_names(matching, anchors)}" }
  match description.kind {
    :moved => {
      from = anchors.filter(place => carries(matching.left, place.left, lost))
      to = anchors.filter(place => not from.has(place))
      "{before} has moved from {atom_names(matching, from)} to {atom_names(matching, to)}."
    }
    :reattached => "{before} is attached{spot} by another of its atoms."
    :added => "The register adds {after}{spot}."
    :removed => "The register lacks {before}{spot}."
    _ if before == after => "The register has another arrangement of {before}{spot}."
    else => "The register has {after} in place of {before}{spot}."
  }
}

fn carries(molecule: Molecule, anchor: Size?, group: [Size]) -> Bool {
  molecule.links(anchor else return false).any(atom => group.has(atom))
}

fn hydrogen_change(matching: Matching, places: [Place]) -> Text {
  changes = places.map(place => (place, change(matching.left, matching.right, place, :hydrogen)))
  more = atom_names(matching, changes.filter(it => it.1 > 0).map(it => it.0))
  fewer = atom_names(matching, changes.filter(it => it.1 < 0).map(it => it.0))
  if changes.sum(it => it.1) == 0 { return "Hydrogen has moved from {fewer} to {more}." }
  if fewer.is_empty() { return "The register has more hydrogen at {more}." }
  if more.is_empty() { return "The register has less hydrogen at {fewer}." }
  "The register has more hydrogen at {more}, and less at {fewer}."
}

fn recharged(matching: Matching, description: Description) -> Text {
  atom_names(matching, matching.places.filter(place => {
    if description.recharge_at(place) != 0 { return true }
    if not description.places.has(place) { return false }
    pair = place.pair() else return true
    matching.left.atoms[pair.left].charge != matching.right.atoms[pair.right].charge
      or matching.left.ionic_charge(pair.left) != matching.right.ionic_charge(pair.right)
  }))
}

// The lines that are listed, and then how many aren't.
pub fn differences(account: Account, only_groups: Bool = false) -> List<Text> {
  excerpt = Excerpt.of(account, only_groups)
  var lines = excerpt.listed.map(at => difference(account.matching, account.differences[at]))
  if left_out(excerpt) is some(sentence) { lines.push(sentence) }
  lines
}

pub fn left_out(excerpt: Excerpt) -> Text? {
  if excerpt.left_out == 0 { return none }
  "{excerpt.left_out.with_noun("line", "lines")} left out."
}

pub fn shared_atoms(matching: Matching) -> Text {
  (left, right) = (matching.left.atoms.size, matching.right.atoms.size)
  "Shared skeleton: {matching.pairs().size.with_noun("atom", "atoms")}, of {left} and {right} drawn"
}
