# Two Molecules Compared

A web page that matches two drawings of dye molecules atom by atom, and tells a different way of drawing from a moved, added or replaced group. It also matches a whole catalog against a whole register. It has no server, and keeps its work in the browser. It's written in Stet, whose pages are experimental and have been tried mostly in Chromium.

    stet run --watch    # serves it at http://127.0.0.1:8080, and needs Node 22.15 or later
    stet test           # the page's tests need Chromium
    stet test --scripts # also runs the longest lists through the built page
    stet prove
    python3 slow/stall.py    # checks that the page opens again after a stall

## Using it

1. **Sketch** the old catalog's molecule and the new register's, or enter each as SMILES, or try an example. Hydrogens are filled in for you.
2. **Compare.** The register's drawing turns to face the catalog's. The shared skeleton is washed in blue, matched atoms have the same number, and each difference has a letter and a line in the sum of atom counts. Turn on "Only groups" to leave out the lines about moved hydrogens, charges and double bonds.
3. **Pin** two atoms together, by choosing one on each sheet, to settle which of several equally good matches is meant.
4. **Record** the pair as duplicates, relatives or a drawing error. Records can be reopened, searched, and downloaded as CSV.

To find out which entries belong together, **bring in both lists** under "Whole lists", or try the example lists. Choose a row of the table to put its entries on the sheets.

Undo takes back any change to the pair, including opening another. Atoms are moved only with a pointer. Without one, enter molecules as SMILES, and pin with the arrow keys and Enter.

## The rules, and what's proved

The proofs are about what the page works out, and not about what it draws, or whether it finishes. A rule about what's listed means the full list, with "Only groups" off, unless it names the switch.

**Nothing proves that the match shown is the best there is.** Below, "best" and "poorer" compare only the matches that the search found. It can miss a better one without any caution. It may then say "little in common", or list changes that a chemist wouldn't. A pin in each half of the molecule can lead it to the better match.

- **Matched atoms are the same element, and are paired one to one.** This is proved of every match, pinned or not. So is that two matched atoms are bonded in both drawings or in neither, apart from bonds to sodium and potassium, and that a pair of atoms is refused only if it would break one of these rules.
- **Moving or mirroring a drawing never changes the verdict.** This is proved of moving an atom, and of shifting, turning or mirroring a drawing. That the Move tool and the Turn and Mirror buttons make just those changes is only tested.
- **Without pins, the verdict doesn't depend on the order in which you drew the atoms and bonds, or on how you alternated the rings,** even when the search stops early. This is proved of "Same compound", and only tested of the other verdicts.
- **Without pins, drawing either molecule another way, as the same compound, never changes the verdict, or how many groups have moved.** This is only tested, and has one exception, which is the first of the limits below.
- **Two dyes that differ only in the length of one chain between rings share all but one stretch of that chain.** This is only tested, as is that they share their rings when a group or the counterion differs too.
- **A pin never changes the verdict, except from "little" to "much in common".** This is proved, and so is that pins which force a poorer match don't even do that. That they do it just when they lead to a simpler match with much in common is only tested.
- **Swapping the two sides never changes the verdict,** with or without pins. This is proved. That the same matches are offered is only tested.
- **An atom carries the fewest hydrogens that bring it to one of its valences.** A metal carries none, and nor does an atom with too many bonds. This is proved against the table of valences in chemistry/element.stet, which is tested on known compounds.
- **An atom has too many bonds if it has more than any of its valences.** This is proved, apart from some exceptions for nitrogen, chlorine, bromine and iodine. It's proved that an uncharged nitrogen is an exception only with exactly five bonds, and then gains no hydrogen. That the exceptions are just the five-bonded nitrogens of the next section, and ions such as perchlorate and triiodide, is only tested.
- **The listed differences account exactly for the difference in atom counts.** This is proved for each element, hydrogen included. So is that every unmatched atom, and every atom whose hydrogens differ, belongs to a line, and that **a line marked "Only the drawing" changes no count.** Whether a group is called moved, added or replaced is only tested, as is each line's wording, and what it says of charges.
- **"Only groups" never leaves out a line for a group that's moved, reattached, added, removed or replaced, and the lines that remain still account exactly for the atom counts.** This is proved. So is which lines it leaves out, that the others keep their order, and that it leaves none out while it's off.
  - It's proved that a new record has every group's line, or every line with the switch off, and keeps its verdict, match, pins and cautions either way.
  - Only tested: that the page and the record show no other lines, the "left out" sentence, remembering the switch, and that "Charge" and "Bond order" lines are always left out.
- **"Same compound" is said just when the two are duplicates.** That is, their atoms can all be matched so that each keeps its hydrogens, the total charge is the same, and no atom has too many bonds. This is proved, whatever the pins, and so is that the two then have one formula.
- **"Same compound" has only lines marked "Only the drawing",** unless pins force a poorer match. This is proved, and so is that pins which are right about a duplicate never do. That any other verdict comes with a real line, unless an atom has too many bonds, is only tested.
- **A new record keeps its cautions:** that pins forced a poorer match, that its match would by itself give another verdict, or that the search stopped early. This is proved. That the search notices when it has stopped early is only tested.
- **A bond that only needs the rings alternated is never reported as a real difference.** This is proved of every match that's offered. Each matched bond that's drawn differently is marked either as alternated or as part of another line. No alternation makes one of the latter agree, unless it makes a further bond differ.
- **A real change of bond order is never listed as "Double bonds alternate".** This is checked on every call, by a check that's proved, and the comparison stops with an error if it fails. That it never fails is only tested.
  - For both of these rules, finding which bonds lie in a ring is only tested. So is that a line names as few bonds as it can, and none of a separate ring.
  - Neither rule covers charges. That a moved charge is marked "Only the drawing" just when it could be drawn the other way is only tested.
- **A reduced dye is never called a salt, as long as it has more atoms than any other piece of its drawing.** It's proved that "another salt or hydrate" is said only if a largest piece of each drawing has the same number of hydrogens minus charge. Finding those pieces, counting their hydrogens and charges, and telling whether they're joined the same way are only tested. If a counterion is as large as the dye, two unrelated dyes that share it can get that verdict.
- **"Hydrogen moved" and "Isomers" are said only of two drawings with one formula,** and two such drawings are never called "Different". This is proved.
- **The table pairs two entries just when the sheets call them "Same compound", "hydrogen moved", "another salt or hydrate" or "Isomers", and it gives the same verdict.** This is proved of the two molecules that were read from the lists. That choosing a row puts them on the sheets is only tested.
- **Every entry of both lists is in the table,** and has a row to itself only if it's in no pair. This is proved of the entries that were read from the lists. The order of the rows, a lone entry's finding, the counts, the decisions, the filters and the download are only tested.
- **A pair gets one record.** This is only tested, as is that two drawings count as one pair just when the rule below says so.
- **A note stays with its own pair.** It's proved that opening a pair changes no pair's note, apart from a wholly blank pair's, and that recording a pair takes its note and no other. Telling which pair is which, and that the page's buttons, Undo, tabs and reloads keep to this, are only tested.
- **Three-dimensional form is declared unchecked,** beside every verdict, above the table, in the list of records and in both downloads. This is only tested.

The rest is only tested too: reading SMILES and lists, the search for a shared skeleton, which verdict two different compounds get, the turn, the sketching tools, saving, and what the page shows.

## Where the brief was silent

- Drawings that differ only in where double bonds and charges sit are the same compound. That covers alternated rings, a charge that wanders, a five-bonded nitrogen drawn in place of charges, and a salt drawn with a bond to sodium or potassium. If a hydrogen has moved, they aren't the same, and get a verdict of their own.
  - Only the total charge is compared. So a donor and an acceptor are one substance, whether they're drawn neutral or as ions.
  - One compound may be drawn with other bond orders that no alternation leads to, as when benzothiadiazole's sulfur is given four bonds. Those bonds are listed as "Only the drawing", but aren't called alternated.
  - An uncharged nitrogen may have five bonds in two settings. It has a double bond to an uncharged oxygen that's bonded to nothing else, as in a nitro group or an N-oxide. Or it has just two neighbors, and one is an uncharged, triply bonded nitrogen that's bonded to nothing else, as in an azide or a diazo group. The difference from the charged form is "Only the drawing", even right beside a real change. SMILES may have such a nitrogen in an aromatic ring, as in `O=n1ccccc1`.
  - A bond to sodium or potassium always counts as a pair of ions, so how a salt is drawn makes no real line.
  - Between two different compounds, a charge that has moved is "Only the drawing" if one molecule can be drawn with the other's charges so that the bonds along the way agree. If a group blocks the way, the charge and those bonds are listed as a real difference. So is a charge that wanders onto a replaced atom, as between methylene blue and an oxazine, and sulfur that's drawn with four bonds in place of two.
  - A charge may also wander onto or off a group that's added, removed or moved, or the atom that carries it, and the group is then named as it would be without the wandering. No carbon is given a charge that neither drawing has, so a dye's cation and its carbinol do differ in charge.
  - The charge of an atom that carries a group that differs, as in an N-methyl ion, is part of that group's line, and has none of its own.
- To alternate a drawing is to shift its double bonds round a ring or fused rings, with every atom keeping its hydrogens and its charge. The rings may include atoms that have no partner. In whichever match is shown, the bonds that are drawn differently but agree once one drawing or both is alternated are listed and colored as "Only the drawing". The drawings themselves stay as they were drawn.
  - A difference that no alternation removes is still listed, without the bonds of a separate ring that's merely alternated. That aside, its line names as few bonds as it can.
  - Only bonds that are drawn differently are named. Moving a difference onto a bond that's drawn alike doesn't count as removing it, so a line may run round a ring that's fused to the real change.
  - A shift leaves each atom with as many bonds as it had, so sulfur doesn't change its valence. A triple bond in a ring can take part.
  - A hydrogen or a charge that differs in a ring has the same line whether or not the ring is alternated.
- "Same skeleton, another salt or hydrate" ranks after "hydrogen moved" and before "Isomers". It's given when the two drawings' largest connected pieces have the same elements joined the same way, whatever the bond orders, and the same number of hydrogens minus charge. If several pieces tie for largest, any one of them will do. So a dye may have gained or lost protons, but a reduced dye isn't a salt. Water is written H₂O.
- Those three verdicts and "Same compound" are settled on the two molecules alone, so it doesn't matter if the search for a match stops early. A match shows a salt by itself only if it pairs two such pieces whole.
- An atom with too many bonds is ringed in red, and that verdict comes before any other.
- Two compounds have "much in common" if at least half of the larger one's drawn atoms are matched, or are in a group that only moved.
- A group has moved if the same atoms, with the same hydrogens, hang the same way from another spot. Charges have no say. It's named without a charge that it has on one side only, and unless that has merely wandered, it's on a "Charge" line.
- The match that's shown is the simplest to explain of those that were found, which isn't always the largest. The verdict goes by the simplest match too, so fluorescein and curcumin have "little in common", though a match that cuts through rings covers just over half. A search keeps up to 24 equally good matches, and those that are offered agree on the verdict and on how many groups have moved.
- Chains between rings are also matched from both of their ends, if the longer has the shorter one's elements with a stretch put in. One atom of the shorter chain is then replaced, since matched atoms are bonded in both drawings or in neither. What hangs from that atom is still shared, as a ketone's oxygen is.
  - Such a match has to cover two thirds of the smaller dye, and is shown unless another is simpler. So a ring atom that's replaced as well, or a stretch that brings a ring with it, may be told another way.
  - Two rings that are bonded directly have no chain, so biphenyl and stilbene can't share both rings whole.
- The search has a limit on its steps, which large and unlike dyes can reach. The page then says so. Without pins, the search starts from the middle of each molecule, and stops at the same point however they were sketched. The searches for a standard form, for a duplicate, for alternations and for a charge's way have no limit, and a dense tangle of bonds that's like no dye, such as twelve atoms all bonded to one another, can stall them. A pair is only saved once it has been compared, so the page then opens again with its records, and without the last change.
- A pair is always searched from the smaller molecule's side, whichever sheet it's on.
- The match and its lines follow the pins. Pins that force a poorer match are pointed out, and so is a match that by itself would give another verdict: beside the verdict, in the record and in the CSV. Older records keep their text. That pins which agree with a best match never force a poorer one is only tested, unless the two are duplicates.
- The decision is the chemist's, but one that goes against the verdict is questioned first. A pair has one record, with the drawings, the pins, the differences and any cautions as they were when she last pressed a decision. When it's reopened, it may show another equally good match.
- A pair is the same pair while both names are unchanged, and each side is the "Same compound" as before. A drawing with too many bonds must have the same atoms, bonds and charges, in any order, so correcting it makes another pair. If older records belong to one pair, all are listed, and the newest counts: it's the one that's shown, and that a new decision replaces.
- A drawing has up to 80 atoms of C, N, O, S, P, F, Cl, Br, I, Na and K, each with a charge from −1 to +1. So metal complexes, isotopes and radicals can't be drawn. Cages and large rings from SMILES may need tidying by hand.
- From 360 pixels up, each number in the list of differences stands under its own element. If they don't all fit, the list scrolls sideways, and the page doesn't.
- Both downloads begin with a byte order mark.
- All of a browser's tabs share one pair and one list of records. Names and notes are saved as they're typed.
- A note that isn't recorded yet is there whenever its pair is opened again, and is in neither download. It follows the pair on the sheets through sketching and renaming, and so leaves the pair that it was.
  - If that leads to a pair that has a note or a record already, the field shows both notes, with a semicolon between. Typing there, or deciding, makes them one.
  - Undo takes back the typing of a note, unless a note has been recorded since. "New pair" never has a note.

## The rules for "Only groups"

- The switch is off at first. The browser remembers it for all pairs and tabs, and it isn't a step for Undo.
- While it's on, lines marked "Only the drawing", "Hydrogen", "Charge" or "Bond order" are left out, with their colors and letters on the drawings. The other lines keep their order and letters, and the page says how many were left out, if any were.
  - **The one exception is a "Hydrogen" line that changes the number of hydrogens,** as between indigo and its reduced form. It stays, since the brief has the listed differences account exactly for the difference in atom counts. A hydrogen that has only moved is left out.
- Pressing a decision records any cautions, the lines that are listed, and then that sentence. The switch by itself changes no record, and reopening a record doesn't change the switch. It changes nothing in the table of whole lists.

## The rules for whole lists

- A list is pasted, or chosen as a CSV file. Its first row that isn't blank has the headings Name and SMILES, in any order and case. Tabs separate the fields if that row has one, and otherwise commas. A row is blank if all its cells are. Every other row is an entry, and has its spreadsheet row number.
  - If a heading is repeated, its first column counts. Spaces around a name are dropped, and a quote in the middle of one is kept. A file that isn't UTF-8 is read as little-endian UTF-16 if it's marked so, and otherwise as Windows-1252. Semicolons don't separate fields.
- A list with a missing heading, an unclosed quote, no entries or over 1,000 is refused with the reason, and the earlier one stays. Lists are kept in the browser, for all tabs, and none can keep the page from opening.
  - Each tab matches the lists in a worker. Two lists of 1,000 dyes take one to three seconds. Cages that are like no dye can stall the matching, as they do the sheets. There's then no table, but the page works, and the list can be replaced or removed.
- The table has a row for each pair whose verdict is "Same compound", "hydrogen moved", "another salt or hydrate" or "Isomers", and a lone row for each entry that's in no such pair. Rows go by the catalog's order, then that order of verdicts, then the register's order, and the register's lone rows come last. Each catalog entry is counted once, under its first row's finding.
  - The search reads what the table shows. "Only undecided pairs" hides the lone rows too. A text of over 300 bytes is cut short in the table, but not in the download.
- Choosing a row opens its entries, or the pair's record if it has one. A row is chosen by its finding, so that column can't be hidden. As on the sheets, a record goes by both names and both compounds, so rows that repeat them share it. Sketching never changes a list, and changing a list never changes a record.
- The download has every row, whatever is filtered, with the SMILES as they were given. The one exception is a cell that a spreadsheet could run as a formula, such as `=C`, which gets an apostrophe in front.

## Limits

REVIEWS.md has inputs for most of these.

- A donor and an acceptor are the "Same compound" whether they're drawn neutral or as ions, but can get two verdicts against a third molecule. The rule that a reduced dye is never a salt wins, and goes by the charge that's drawn on the largest piece. So a quinone beside two sodium atoms is a salt of the quinone, and its dianion beside two sodium ions isn't.
- If both drawings have a wandering charge on a group that differs, the bonds between those groups are listed under "Bond order". Drawing either charge on the shared skeleton avoids that.
- A large group that has moved may be kept in the shared skeleton, with other changes listed around it.
- Tert-butyl replaced by phenyl is listed as several changes, and an acid group that has moved and become a salt as added and removed.
- A line can say "N and O in place of O and N" for another arrangement, and no line says that a ring has been left open.
- A hydrochloride that's written with `.Cl` and as ions is "hydrogen moved", not "Same compound".
- Crowded dyes such as bromothymol blue may be drawn with a group inside a ring. The benzene tool can leave a fused ring a double bond short, depending on the order of clicks.
- SMILES with `[H]` or `[Cl+3]` can't be read, and nor can a list in big-endian UTF-16. Ditto marks in a list are read as quotes, and can join two rows.

## The code

| In site/src | What's there |
|-|-|
| chemistry/ | Molecules, formulas, rings and SMILES |
| compare/ | The standard form, the searches for a match, for one across chains of unequal length, for a duplicate, for alternations and for moved charges, the matching, the account, its excerpt for "Only groups", and the verdict. A molecule's outline and its signature give the close verdicts without a match, and its identity is what records and notes are filed under. Most rules are claimed in comparison.stet, verdict.stet, account.stet, excerpt.stet and ring_rules.stet, and proofs/ has the lemmas |
| lists/ | Reading a list, matching two of them, and the table's lines. The rules are claimed in survey.stet |
| drawing/ | Coordinates: layout, the sketching tools, the turn, and a formula's lines |
| words/ | The sentences, and the names of groups |
| bench.stet, desk.stet, marks.stet, records.stet, examples.stet | The pair with its pins, the notes that aren't recorded yet, what's marked on the pair, what's recorded of it, and pairs and lists to try |
| app.stet, ui/ | The views and the state. No other file has any |

The page uses Stet's look, icons, tabs, dialogs, toasts, tooltips, shortcuts, undo, data tables, zoomable, and uploads' file button and drop zone. It leaves out zoomable and gestures on the sketching sheets, where a drag has to draw and not pan. It leaves out panes, since the two sheets have to stay the same size to be compared, and menus, since the examples are meant to be seen at once.
