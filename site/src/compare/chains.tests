import random
import ../chemistry/molecule { Atom, Molecule }
import ../chemistry/samples { sketched_afresh }
import ../chemistry/smiles
import ../words/sentences
import ./account { Account }
import ./matching { Pair }
import ./skeleton
import ./trials { compared, real_lines }

// The real lines, without the atoms at which they differ.
fn changes(account: Account) -> List<Text> {
  real_lines(account).map(difference => {
    sentences.difference(account.matching, difference)
      .replace("The register ", "")
      .cut_text(" between ").0
      .cut_text(" at ").0
  })
}

fn cyanine(vinyls: Int) -> Text {
  "CN1c2ccccc2C(C)(C)C1=C{"C=C".repeat(vinyls)}C1=[N+](C)c2ccccc2C1(C)C"
}

fn thiacyanine(vinyls: Int) -> Text {
  "CCN1c2ccccc2SC1=C{"C=C".repeat(vinyls)}C1=[N+](CC)c2ccccc2S1.[I-]"
}

fn stilbene(vinyls: Int) -> Text { "CN(C)c1ccc(cc1){"C=C".repeat(vinyls)}c1ccc(cc1)N(=O)=O" }

test "dyes whose chains differ in length share both of their ends" {
  (ours, theirs, shared, lines): (Text, Text, Int, List<Text>) = each(
    (
      cyanine(1) + ".[I-]",
      cyanine(2) + ".[O-]Cl(=O)(=O)=O",
      26,
      ["has C₃H₃ in place of CH", "has ClO₄⁻ in place of I⁻."],
    ),
    (cyanine(1) + ".[I-]", cyanine(3) + ".[I-]", 27, ["has C₅H₅ in place of CH"]),
    (thiacyanine(0), thiacyanine(2), 23, ["has C₅H₅ in place of CH"]),
    (
      thiacyanine(1),
      thiacyanine(2).replace("CCN1c2ccccc2", "CCN1c2cc(Cl)ccc2"),
      25,
      ["has C₃H₃ in place of CH", "adds Cl"],
    ),
    (stilbene(1), stilbene(2), 19, ["has C₃H₃ in place of CH"]),
  )

  (left, right) = (smiles.read(ours), smiles.read(theirs))
  comparison = compared(left, right)
  expect comparison.verdict == :related
  for account in comparison.accounts {
    expect account.matching.pairs().size == shared and changes(account) == lines
    expect sentences.cautions(comparison, account) == []
  }

  expect compared(right, left).accounts[0].matching.pairs().size == shared
}

// Each is written from the atom that a chain holds it by.
const ends: List<Text> = [
  "c1ccccc1",
  "C1CC1",
  "c1cccs1",
  "c1ccc(CC)cc1",
  "c1ccccc1C",
  "c1ccc(cc1)N(C)C",
  "c1ccc(cc1)[N+](=O)[O-]",
  "c1ccc(O)c(OC)c1",
  "c1cc[n+](C)cc1",
  "c1c(O)ccc2cc(ccc12)S(=O)(=O)O[Na]",
  "c1ccc(cc1)N=Nc1ccccc1",
  "c1ccc(cc1)C=Cc1ccc(cc1)N(c1ccccc1)c1ccccc1",
  "C1=[N+](CC)c2ccccc2S1",
  "C=C1N(CCCC)c2ccccc2C1(C)C",
  "C=C1C(=O)NC(=S)S1",
  "N1CCOCC1",
]

// Each begins with a one-letter atom.
const links: List<Text> = [
  "C", "C", "C=C", "C=C", "C=C", "C#C", "N=N", "C=N", "O", "N", "CCO",
  "C(=O)", "C(C)=C", "C(C#N)=C", "N(CC)", "C(C)(C)",
]

// A stretch that brings a ring with it may be told more simply, as one added group.
const forks: List<Text> = ["C(c1ccccc1)", "N(c1ccc(C)cc1)"]

// Two dyes, of which the second has some more links somewhere in one of its chains.
fn homologs(seed: Int, stretches: List<Text> = links + forks) -> (Molecule, Molecule) {
  var rng = random.new(seed)
  held = [0, 1].map(_ => ends[rng.below(ends.size)])
  any_link = links + forks
  short = List.filled_by(1 + rng.below(3), _ => any_link[rng.below(any_link.size)])
  added = List.filled_by(1 + rng.below(2), _ => stretches[rng.below(stretches.size)])
  at = rng.below(short.size + 1)
  dyes = [short, short[..at] + added + short[at..]].map(chain => {
    text = chain.join("")
    sketched_afresh(smiles.read("{text[..1]}({held[0]}){text[1..]}{held[1]}"), seed)
  })

  (dyes[0], dyes[1])
}

fn shares_every_ring(account: Account) -> Bool {
  nodes = skeleton.of(account.matching.left)
  account.matching.left.indexes().all(atom => {
    nodes[atom].ring_link_count() == 0 or account.matching.places[atom].right is not none
  })
}

// Matched atoms are bonded in both dyes or in neither, so one atom of the shorter chain has to go.
fn expect_all_but_one_stretch(short: Molecule, long: Molecule) {
  for account in compared(short, long).accounts {
    expect account.matching.pairs().size == short.atoms.size - 1 and shares_every_ring(account)
    expect real_lines(account).map(it => it.description.kind) == [:replaced]
  }
}

test "any two dyes that differ only in a chain's length share all but one stretch of it" (
  seed: u32,
) {
  set_time_limit(240s)
  (short, long) = homologs(seed, stretches: links)
  expect_all_but_one_stretch(short, long)
}

test "dyes share all but a stretch of chain even if their ends have too many branches to search" {
  set_time_limit(240s)
  end = "c1cc(N(CCCC)CCCC)cc(c1)N(CCCC)CCCO"
  dyes = ["C=C", "C=CC=C"].map(chain => smiles.read("C({end})({end}){chain}c1ccccc1"))
  expect_all_but_one_stretch(sketched_afresh(dyes[0], 1), sketched_afresh(dyes[1], 2))
}

// The dye with a chlorine on one of its rings, and a counterion.
fn varied(take dye: Molecule, edit rng: random.Rng) -> Molecule {
  nodes = skeleton.of(dye)
  spots = dye.indexes().filter(at => nodes[at].ring_link_count() > 0 and nodes[at].hydrogens > 0)
  if rng.choice(spots) is some(spot) {
    dye.set_bond(spot, dye.add_atom(Atom { element: :chlorine }), 1)
  }

  _ = dye.add_atom(Atom { element: if rng.chance(0.5) { :iodine } else { :bromine }, charge: -1 })
  dye
}

test "dyes with unequal chains share all rings, even if a group and an ion differ too" (seed: u32) {
  set_time_limit(240s)
  var rng = random.new(seed + 1)
  (short, long) = homologs(seed)
  left = if rng.chance(0.5) { varied(short, edit rng) } else { short }
  expect compared(left, varied(long, edit rng)).accounts.all(shares_every_ring)
}

test "a pin that's right about dyes with unequal chains forces no poorer match" (seed: u32) {
  set_time_limit(240s)
  var rng = random.new(seed + 1)
  (short, long) = homologs(seed)
  pin = rng.choice(compared(short, long).accounts[0].matching.pairs()) else panic("they share")
  expect not compared(short, long, pins: [pin]).is_forced
}

test "a pin that turns a symmetrical dye round, or chooses its gap, forces no poorer match" {
  (left, right) = (smiles.read(cyanine(1)), smiles.read(cyanine(2)))
  pin = each(
    Pair { left: 1, right: 18 },
    Pair { left: 14, right: 16 },
    Pair { left: 12, right: 12 },
  )
  pinned = compared(left, right, pins: [pin])
  expect not pinned.is_forced and pinned.accounts[0].matching.pairs().size == 26
}
