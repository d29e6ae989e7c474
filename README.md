# Two Molecules Compared

A dye laboratory's old catalog and its new register may draw one compound in different ways. This web page matches two drawings atom by atom, and tells a different way of drawing from a group that was moved, added or replaced. It also matches a whole catalog against a whole register. It has no server, and keeps its work in the browser.

## Using it

### Start the page

The page is written in Stet, whose pages are experimental and have been tried mostly in Chromium. With Node 22.15 or later, run this and open http://127.0.0.1:8080.

    stet run --watch

### Compare a pair

1. Choose **Sketch**, and draw a molecule on each sheet. Hydrogens are filled in for you. You can also press **SMILES** under a sheet, so try `Oc1ccccc1Cl` for the catalog and `Oc1ccc(Cl)cc1` for the register.
2. Choose **Compare**. The register's drawing turns to face the catalog's. The shared skeleton is blue, matched atoms have the same number, and each difference has a letter and a line in the sum of atom counts. Here the verdict is "Isomers", and the line is "Cl has moved from C7 to C5."
3. If several matches are equally good, **pin** two atoms together by choosing one on each sheet. The arrow keys and Enter do that too, but only a pointer can move an atom.
4. Type a note if you like, and press **Duplicates**, **Relatives** or **Drawing error**. Records can be reopened, searched, and downloaded as CSV.

Turn on "Only groups" to list just the groups that differ. Undo takes back any change to the pair, including opening another. The page has example pairs and lists to try, too.

### Match two lists

Under "Whole lists", paste this as the old catalog:

    Name,SMILES
    Sudan I,Oc1ccc2ccccc2c1N=Nc1ccccc1
    Indigo,O=C1C(=C2Nc3ccccc3C2=O)Nc2ccccc21

Then paste this as the new register:

    Name,SMILES
    Solvent Yellow 14,c1ccccc1N=Nc1c(O)ccc2ccccc12

The table pairs Sudan I with Solvent Yellow 14 as "Same compound", and has Indigo alone as "No match". Choose a row's finding to put its entries on the sheets.

## What's proved, and what's only tested

### Proved

The proofs are about what the page works out, and not about what it draws or whether it finishes. They don't show that the match is the best there is, so "poorer" and "simpler" compare only the matches that were found. The *close* verdicts are "Same compound", "hydrogen moved", "another salt or hydrate" and "Isomers".

- **Atoms.** An atom carries the fewest hydrogens that bring it to a valence in the table of elements. A metal carries none, and nor does an atom with too many bonds. An atom has too many if it has more than any of its valences, apart from some exceptions for nitrogen, chlorine, bromine and iodine. An uncharged nitrogen is an exception only with exactly five bonds, and then gains no hydrogen.
- **Matches.** Matched atoms are the same element, and are paired one to one. Two of them are bonded in both drawings or in neither, apart from bonds to sodium and potassium. A pair of atoms is refused only if it would break one of these rules.
- **Counts.** The lines account exactly for the difference in each element's count, hydrogen included. Every unmatched atom belongs to a line, and so does every atom whose hydrogens differ. A line marked "Only the drawing" changes no count.
- **Duplicates.** "Same compound" is said just when all the atoms can be matched so that each keeps its hydrogens, the total charge is the same, and no atom has too many bonds. So the two have one formula, and neither the pins, the order of the atoms nor the way that rings are alternated has a say. Its lines are all "Only the drawing" unless pins force a poorer match, which pins that are right about a duplicate never do.
- **Other verdicts.** "Hydrogen moved" and "Isomers" are said only of two drawings with one formula, and two such drawings are never called "Different". "Another salt or hydrate" is said only if a largest piece of each drawing has the same number of hydrogens minus charge. So a reduced dye isn't called a salt, as long as it's larger than any other piece of its drawing.
- **What can't change a verdict.** Moving an atom, shifting, turning or mirroring a drawing, and swapping the two sides never change it. A pin can only raise "little in common" to "much", and pins that force a poorer match can't even do that.
- **Alternation.** Each matched bond that's drawn differently is marked either as alternated or as part of another line. No alternation makes one of the latter agree, unless it makes a further bond differ.
- **"Only groups".** While it's on, it leaves out just the "Only the drawing", "Hydrogen", "Charge" and "Bond order" lines that change no count, and so never a group's line. The others keep their order, and still account exactly for the counts. While it's off, it leaves out none.
- **Records.** A new record keeps its verdict, its match and its pins. It has every line, or at least every group's line with "Only groups" on. It has a caution if pins forced a poorer match, if its match would by itself give another verdict, or if the search stopped early.
- **Notes.** Opening a pair changes no pair's note, apart from a wholly blank pair's. Recording a pair hands over its own note, and changes no other.
- **Whole lists.** The table pairs two entries just when the sheets give their molecules a close verdict, and it gives the same one. Every entry that was read from a list is in the table, and has a row to itself only if it's in no pair.

### Checked on every call

A real change of bond order is never listed as "Double bonds alternate". A proved check sees to that, and stops the comparison with an error if it fails. That it never fails is only tested.

### Only tested

The proofs take these jobs on trust:

- They rely on the table of valences and its exceptions, and on finding which bonds lie in a ring.
- They rely on finding a drawing's largest pieces, counting their hydrogens and charges, and telling whether they're joined the same way.
- They rely on reading SMILES and lists, on telling which pair is which, and on the search noticing that it has stopped early.
- They rely on the page's tools, buttons, Undo, tabs and reloads to make just the changes that are meant, and on the page, its records and its downloads to show just what was worked out.

These promises have tests, but no proof:

- Three-dimensional form is declared unchecked beside every verdict, above the table, in the list of records and in both downloads.
- Without pins, drawing either molecule another way as the same compound changes neither the verdict nor how many groups have moved, even if the search stops early. The first limit below is the one exception.
- Swapping the sides offers the same matches. Pins that agree with a best match never force a poorer one, and they raise "little in common" to "much" just when they lead to a simpler match that has much in common.
- Any verdict but "Same compound" comes with a real line, unless an atom has too many bonds.

All else is only tested too. That includes the search for a match, what each line is called and says, and whatever the next section adds to the proved rules.

## The other rules

### Drawings

- A drawing has up to 80 atoms of C, N, O, S, P, F, Cl, Br, I, Na and K, each with a charge from −1 to +1. An atom with too many bonds is ringed in red.
- An uncharged nitrogen may have five bonds in two settings. In a nitro group or an N-oxide, even an aromatic one such as `O=n1ccccc1`, it has a double bond to an uncharged oxygen that's bonded to nothing else. In an azide or a diazo group it has just two neighbors, and one is an uncharged, triply bonded nitrogen that's bonded to nothing else. The only other exceptions to the valences are halogens in ions such as perchlorate and triiodide.
- A bond to sodium or potassium always counts as a pair of ions. Like a five-bonded nitrogen, it differs from the charged form as "Only the drawing", even right beside a real change.

### Verdicts

A pair gets the first of these that fits. The first five are settled on the two molecules alone, so it doesn't matter if the search stops early.

1. **"A drawing has too many bonds"** is said if any atom has too many.
2. **"Same compound"** is said of drawings that differ only in where double bonds and charges sit. Only the total charge is compared.
3. **"Same skeleton, hydrogen moved"** is said of two with one formula whose atoms are joined the same way.
4. **"Same skeleton, another salt or hydrate"** is said if their largest pieces have the same elements joined the same way, whatever the bond orders, and differ at most by protons and where the hydrogens sit. If several pieces tie for largest, any one will do. A match shows a salt by itself only if it pairs two such pieces whole.
5. **"Isomers"** is said of any other two with one formula.
6. **"Different, with much in common"** is said if, in the simplest match, at least half of the larger one's drawn atoms are matched or are in a group that only moved. Otherwise they have **"little in common"**.

### Matches and pins

- The match that's shown is the simplest to explain, which isn't always the largest. So fluorescein and curcumin have "little in common", though a match that cuts through rings covers just over half. Up to 24 equally good matches are offered, and they agree on the verdict and on how many groups have moved.
- The search goes from the smaller molecule's side, whichever sheet that's on. Without pins it starts from the middle of each molecule, and stops at the same point however they were sketched. If it runs out of steps, as large and unlike dyes can make it, the page says so.
- Two dyes that differ only in the length of one chain between rings share all but one stretch of it, and they share their rings even if a group or the counterion differs too. The longer chain must have the shorter one's elements with a stretch put in. One atom of the shorter chain is then replaced, but what hangs from it is still shared, as a ketone's oxygen is. Such a match has to cover two thirds of the smaller dye, and is shown unless another is simpler.
- The match and its lines follow the pins. Any caution is shown beside the verdict, and is kept in the record and its download.

### Groups and charges

- A group has moved if the same atoms, with the same hydrogens, hang the same way from another spot, whatever their charges. It's named without a charge that it has on one side only, and that charge gets a "Charge" line unless it has merely wandered.
- Between two different compounds, a charge that has moved is "Only the drawing" just when one molecule can be drawn with the other's charges so that the bonds along the way agree. If a group blocks the way, the charge and those bonds are a real difference. So is a charge that wanders onto a replaced atom, as between methylene blue and an oxazine.
- A charge may wander onto or off a group that's added, removed or moved, or the atom that carries it. The group is then named as it would be without the wandering. No carbon is given a charge that neither drawing has, so a dye's cation and its carbinol can differ in charge.
- The charge of an atom that carries a differing group, as in an N-methyl ion, is part of that group's line.
- Water is written H₂O. From a width of 360 pixels up, each number in the sum stands under its own element. If they don't all fit, the sum scrolls sideways, and the page doesn't.

### Alternation

To alternate a drawing is to shift its double bonds round a ring or fused rings, with every atom keeping its hydrogens, its charge and its number of bonds. The rings may include triple bonds, and atoms that have no partner. Bonds that are drawn differently, but agree once either drawing or both is alternated, are listed and colored as "Only the drawing". The drawings stay as they were drawn.

A difference that no alternation removes is real. Its line names no bond of a separate ring that's merely alternated, and otherwise as few as it can. Only bonds that are drawn differently are named, and moving a difference onto another bond doesn't remove it, so a line may run round a ring that's fused to the real change. A hydrogen or a charge that differs in a ring has the same line however the ring is alternated.

Giving sulfur four bonds in place of two isn't alternation. Within one compound, such as benzothiadiazole, bonds that no alternation explains are still "Only the drawing". Between two compounds they're a real difference.

### "Only groups"

This switch is off at first. The browser remembers it for all pairs and tabs, and neither Undo nor reopening a record changes it. A line that it leaves out loses its color and its letter on the drawings, the others keep their letters, and the page says how many were left out, if any were. "Charge" and "Bond order" lines are always left out, and so is a hydrogen that has only moved. The switch by itself changes no record, and nothing in the table of whole lists.

### Records and notes

- A pair is the same pair while both names are unchanged, and each side is the "Same compound" as before. A drawing with too many bonds must keep its atoms, bonds and charges, in any order, so correcting it makes another pair.
- A pair has one record. It keeps the drawings, the pins, any cautions, the listed lines and how many were left out, all as they were when a decision was last pressed. It may show another equally good match when it's reopened. If an older page left several records of one pair, all are listed, and the newest is the one that's shown and replaced.
- The decision is the chemist's, but one that goes against the verdict is questioned first.
- A note that isn't recorded yet is there whenever its pair is opened again, and is in neither download. It follows the pair on the sheets through sketching and renaming, and so leaves the pair that it was. If that leads to a pair that has a note already, the field shows both with a semicolon between, or one if they're alike. Typing there, or deciding, makes them one.
- Undo takes back the typing of a note, unless a note has been recorded since. "New pair" never has a note.
- All of a browser's tabs share one pair, the records and the lists. Names and notes are saved as they're typed. Both downloads begin with a byte order mark.

### Whole lists

- A list is pasted, or chosen as a CSV file. Its first row that isn't blank has the headings Name and SMILES, in any order and case, and if one is repeated its first column counts. Tabs separate the fields if that row has one, and otherwise commas do, but never semicolons. A file that isn't UTF-8 is read as little-endian UTF-16 if it's marked so, and otherwise as Windows-1252.
- Every later row is an entry, unless all its cells are blank, and has its spreadsheet row number. Spaces around a name are dropped, and a quote in the middle of one is kept.
- A list with a missing heading, an unclosed quote, no entries or over 1,000 is refused with the reason, and the earlier one stays. Each tab matches the lists in a worker, so no list can keep the page from opening. Two lists of 1,000 dyes take one to three seconds.
- Rows go by the catalog's order, then the order of verdicts above, then the register's order, and the register's lone rows come last. Each catalog entry is counted once, under its first row's finding.
- The search reads what the table shows, and "Only undecided pairs" hides the lone rows too. The table cuts short a text of over 300 bytes.
- Choosing a row opens its entries, or the pair's record if it has one, and rows that repeat a pair share its record. A row is chosen by its finding, so that column can't be hidden. Sketching never changes a list, and changing a list never changes a record.
- The download has every row in full, whatever is filtered, with the SMILES as they were given. But a cell that a spreadsheet could run as a formula, such as `=C`, gets an apostrophe in front.

## Limits

Where a pair is given, the catalog's molecule comes first.

### In the verdict

- A donor and an acceptor are the "Same compound" whether they're drawn neutral or as ions, but can get two verdicts against a third molecule. The rule on reduced dyes wins, and goes by the charge that's drawn on the largest piece. So a quinone beside two sodium atoms is a salt of the quinone, and its dianion beside two sodium ions isn't.
- A counterion that's as large as the dye counts as the skeleton. Methylene blue's dodecylbenzenesulfonate is "another salt or hydrate" of the same salt of its reduced form, and of chrysoidine's.
- A hydrochloride that's drawn in two ways is "hydrogen moved", and not "Same compound". Chrysoidine's is, as `Nc1ccc(N=Nc2ccccc2)c(N)c1.Cl` against `Nc1ccc(N=Nc2ccccc2)c([NH3+])c1.[Cl-]`.
- The search can miss a better match without any caution. It may then say "little in common", or list changes that a chemist wouldn't. A pin in each half of the molecule can lead it to the better match.

### In the lines

- If both drawings have a wandering charge on a group that differs, the bonds between are listed under "Bond order". Azure A, `CN(C)c1ccc2N=C3C=CC(=[NH2+])C=C3Sc2c1.[Cl-]`, gets such a line against `CN(C)c1ccc2N=C3C(=[NH2+])C=CC=C3Sc2c1.[Cl-]`. Drawing either charge on the shared skeleton avoids it.
- Tert-butyl replaced by phenyl is listed as three changes, as in `CN(C)c1ccc(cc1)N=Nc1ccc(cc1)C(C)(C)C` against `CN(C)c1ccc(cc1)N=Nc1ccc(cc1)c1ccccc1`.
- An acid group that has moved and become a salt is listed as added and removed, as between methyl red and its para isomer's sodium salt. A large group that has moved may be kept in the shared skeleton, with other changes listed around it.
- A line can say that groups replace themselves. The cis and trans perinones get "N and O in place of O and N".
- No line says that a ring has been left open. Sudan I against `Oc1ccc2ccccc2c1N=NC=CC=CC=C` only has "CH₂ in place of CH".
- Rings that are bonded directly have no chain, so biphenyl and stilbene can't share both rings whole. A longer chain may also be told another way if it brings a ring with it, or if a ring atom is replaced as well.
- "Only groups" keeps a "Hydrogen" line that changes the count, as between indigo and its reduced form, since the lines have to account exactly for the counts.

### In drawing and reading

- Metal complexes, isotopes and radicals can't be drawn. SMILES with hydrogens as atoms, such as `[H]N([H])c1ccccc1`, can't be read, and nor can a perchlorate spelled `[O-][Cl+3]([O-])([O-])[O-]`.
- Cages, large rings and crowded dyes from SMILES may need tidying by hand. Bromothymol blue can be drawn with an isopropyl inside a ring.
- The benzene tool can leave a fused ring a double bond short. Fusing two rings, and then one below and one above the bond that they share, gives pyrene's outline as C₁₆H₁₂.
- A list in big-endian UTF-16 is refused with a false reason, "Its first row has no heading “Name”."
- Ditto marks in a list are read as quotes. Two rows running that have just `"` in a cell become one entry, with no warning.
- The searches for a standard form, a duplicate, an alternation and a charge's way have no limit, so a tangle that's like no dye can stall them. Twelve atoms that are all bonded to one another do. A pair is only saved once it has been compared, so the page then opens again with its records, and without the last change. If a list stalls there's no table, but the page works, and the list can be replaced or removed.

## The code

| In site/src | What's there |
|-|-|
| chemistry/ | It has molecules, formulas, rings and SMILES. |
| compare/comparison.stet | It states the main claims. sides.stet picks the side to search from, best.stet chooses among matches, and verdict.stet judges. |
| compare/explain.stet | It turns a match into an account.stet of lines, by way of groups.stet, alternation.stet, shifts.stet and charges.stet. ring_rules.stet claims the rules on alternation, and excerpt.stet those on "Only groups". |
| compare/likeness.stet | It says how a standard form, an outline, a signature and an identity differ. |
| compare/proofs/ | It has the lemmas. |
| lists/ | It reads a list and matches two of them. survey.stet has the claims. |
| drawing/ | It has all that needs coordinates: the layout, the sketching tools and the turn. |
| words/ | It has the sentences and the names of groups. |
| bench.stet, desk.stet, records.stet | They have the rules for the open pair, for notes and for records. |
| marks.stet, examples.stet | They have what's marked on the drawings, and the pairs and lists to try. |
| app.stet, ui/ | They have all the views and the state. workbench.stet keeps the open pair, notes.stet the notes, steps.stet Undo, and display.stet the mode and the switch. |

The tests lie beside the code, and share the helpers in chemistry/dyes.tests, compare/trials.tests, ui/visits.tests and the two samples.tests. These commands check the project:

    stet prove
    stet test                # The page's tests need Chromium.
    stet test --scripts      # This also runs the longest lists through the built page.
    python3 slow/stall.py    # This checks that the page opens again after a stall.

The page uses Stet's look, icons, tabs, dialogs, toasts, tooltips, shortcuts, undo, data tables, zoomable, and uploads' file button and drop zone. It leaves out zoomable and gestures on the sketching sheets, where a drag has to draw and not pan. It leaves out panes, since the two sheets have to stay the same size, and menus, since the examples are meant to be seen at once.
