# Reviews

## 2027-01-09, at 8f044d2

**Tried.** With a scratch caller of the comparison: all 1,891 pairs of 62 real dyes, each again in other atom orders and with its rings and charges redrawn; 3,720 pairs made by adding, moving or replacing one group, or none; 1,312 sets of pins that agree with a best match; 32,000 pairs of odd molecules or dyes with random pins; and longer chains and inserted links. None panicked or took over 0.1 s natively, no verdict changed with the drawing, and no right pin was called forced. In Chromium, on the built page: notes, Undo, deleting and restoring, a second tab, both downloads, lists in three encodings and with odd quotes, the longest lists, "Only groups", and twelve elements at widths from 360 to 2,560 pixels. Each bug below was seen on the built page. The catalog's SMILES comes first.

### Bugs, worst first

1. **Dyes that differ only in the length of their chain can get "little in common", or changes that didn't happen, with no caution.**
   - Cy3 iodide, `CN1c2ccccc2C(C)(C)C1=CC=CC1=[N+](C)c2ccccc2C1(C)C.[I-]`, against Cy5 perchlorate, `CN1c2ccccc2C(C)(C)C1=CC=CC=CC1=[N+](C)c2ccccc2C1(C)C.[O-]Cl(=O)(=O)=O`.
     - Right: "much in common", with both ring systems shared. The dyes differ by one CH=CH, and SPEC.md asks for a large shared skeleton. With N pinned to N and N⁺ to N⁺, the page itself shares 26 atoms and says so.
     - Seen: "Different, with little in common", "Shared skeleton: 15 atoms, of 28 and 34 drawn", and "The register has C₁₃H₁₅N⁺ in place of C₁₁H₁₃N⁺ at C15." The search isn't said to have stopped early. This isn't README.md's case of a simpler match beating a larger one, since the page ranks the pinned match as simpler too.
   - With one counterion: `CCN1c2ccccc2SC1=CC1=[N+](CC)c2ccccc2S1.[I-]` against `CCN1c2ccccc2SC1=CC=CC=CC1=[N+](CC)c2ccccc2S1.[I-]` has "little in common" and 13 atoms shared. Those two pins give "much" and 23, of 24.
   - Cy3 iodide against Cy7 iodide, `CN1c2ccccc2C(C)(C)C1=CC=CC=CC=CC1=[N+](C)c2ccccc2C1(C)C.[I-]`, lists "2 × CH₃ has moved from C25 to C21." No methyl has moved. Those pins give the one right line, C₅H₅ in place of CH.
   - `CN(C)c1ccc(cc1)C=Cc1ccc(cc1)N(=O)=O` against `CN(C)c1ccc(cc1)C=CC=Cc1ccc(cc1)N(=O)=O` lists "The register lacks NO₂ at C15." Both have the same nitrophenyl.
2. **A note is lost when its pair is left and opened again.** Try the example lists, open Alizarin's "Same compound" row, and type a note without deciding. Open Alizarin's "Isomers" row, and then the first row again.
   - Right: the note is there. README.md says that notes are saved as they're typed, and that "a note stays with its pair until that's recorded".
   - Seen: the field is empty, with no warning. Choosing the row that's already open empties it too. Undo can go back to the note, but after a reload it's gone for good.
3. **A recorded note comes back, and is recorded for another pair.** Try "Added groups", type the note "jar 7", and press Next match, Relatives and then Undo. Enter `CCO` and `CCN` as SMILES, and press Relatives.
   - Right: the new pair has no note, by the same rule, and as happens without the Undo.
   - Seen: the field has "jar 7", and so do both records.
4. **Tert-butyl replaced by phenyl isn't called a replacement.** `CN(C)c1ccc(cc1)N=Nc1ccc(cc1)C(C)(C)C` against `CN(C)c1ccc(cc1)N=Nc1ccc(cc1)c1ccccc1`.
   - Right: one line, "The register has C₆H₅ in place of C(CH₃)₃ at C15.", as ethyl and isopropyl get. SPEC.md has the page tell a replaced group from an added one.
   - Seen: "The register adds C₃H₃ between C19 and C20.", "The register lacks CH₃ at C18." and "The bond order differs at C18–C20." Every equally good match is like that.
5. **A list in big-endian UTF-16 is refused, with a false reason.** Choose a file with the bytes FE FF, and then `Name,SMILES` and the row `Éosine,CCO` in UTF-16BE.
   - Right: one entry, as in little-endian. README.md says that a file is "read as UTF-16 if it's marked so".
   - Seen: "Its first row has no heading “Name”."

### For the owner to decide

These follow README.md's rules, but could hurt a user.

- **Should a large counterion count as the skeleton?** Methylene blue's dodecylbenzenesulfonate, `CN(C)c1ccc2nc3ccc(cc3[s+]c2c1)N(C)C.CCCCCCCCCCCCc1ccc(cc1)S(=O)(=O)[O-]`, is "Same skeleton, another salt or hydrate" of its reduced form, with `CN(C)c1ccc2Nc3ccc(cc3Sc2c1)[NH+](C)C` as the cation. It's also that of an unrelated dye, with `Nc1ccc(N=Nc2ccccc2)c([NH3+])c1`, on the sheets and in the table. README.md called it proved that a reduced dye is never called a salt, which holds only if the dye is the one largest piece.
- **Should ditto marks be read as quotes?** Paste a list with tabs, four entries and a third column, in which two rows running have just `"`. Those two become one, the page says "3 entries", and nothing warns of it. That's valid CSV, but an old catalog may well have ditto marks.
- **Should "Only groups" hide every "Hydrogen" line, as the ticket says?** Indigo against its reduced form keeps one. This is README.md's open question, and is still open.

## 2027-01-09, at 4f74db0

The code is as it was for the review above, whose bugs are still open and aren't repeated here.

**Tried.** With a scratch caller: about 80 pairs chosen by hand (ring closures, salts, N-oxides, vat dyes and missed bonds); 903 pairs of larger dyes, such as porphyrins and phthalocyanines; 2,430 pairs with a moved group, each with the charge drawn in two places; the layout of 125 SMILES; and the turn on 1,500 copies that were upside down, alternated or both. None panicked. In Chromium, on the built page: sketching with the mouse, changing a recorded pair and changing it back, replacing a list, the keyboard's Undo and pins, 80 atoms, the Finding filter, dark mode, long names at 360 pixels, 1,000 records with a reload and a download, and a search of a million rows, which took a second. Each bug below was seen on the built page. The catalog's SMILES comes first.

### Bugs, worst first

1. **Where a charge is drawn can change the verdict, and can turn a moved group into an added and a removed one.** SPEC.md has the page separate a way of drawing from a moved or added group. None of these has a caution.
   - Put `CCN(CC)c1ccc2nc3cc(N(CCCC)CCCC)cc(C)c3[s+]c2c1` in the register. Compare it with `CCN(CC)c1ccc2nc3ccc(N(CCCC)CCCC)cc3[o+]c2c1`, and then with `CCN(CC)c1ccc2N=C3C=CC(=[N+](CCCC)CCCC)C=C3Oc2c1`.
     - Right: one verdict for both, since the page itself calls those two "Same compound".
     - Seen: the first has "much in common", with a moved group, S⁺ for O⁺ and an added CH₃. The second has "little in common", and "The register has C₁₃H₈NS⁺ in place of C₁₂H₆NO between N3 and N15." The verdict changed in 8 of the 2,430 pairs.
   - Azure A, `CN(C)c1ccc2N=C3C=CC(=[NH2+])C=C3Sc2c1.[Cl-]`, against `CN(C)c1ccc2nc3cc(N)ccc3[s+]c2c1.[Cl-]`.
     - Right: "NH₂ has moved from C12 to C11.", as it says when azure A is `CN(C)c1ccc2nc3ccc(N)cc3[s+]c2c1.[Cl-]`.
     - Seen: "adds NH₂ at C11", "lacks NH₂⁺ at C12" and a "Charge" line.
   - `c1ccccc1N=[N+]([O-])c1ccc(Br)cc1` against `c1ccccc1[N+]([O-])=Nc1ccc(Br)cc1`.
     - Right: "O has moved from N8 to N7.", as it says when both are drawn with `N(=O)`. README.md calls that style only a way of drawing.
     - Seen: "adds O⁻ at N7" and "lacks O⁻ at N8".
2. **A pair loses sight of its record, and gets a second one, when a molecule is entered again unchanged.** On the opening pair, type the note "jar 7" and press Relatives. Under Sketch, erase the bond to one of alizarin's OH groups (O1–C2), and drag it back between the same two atoms.
   - Right: "Recorded as" Relatives, with the note. The names and the picture are just as they were, and README.md says that a pair "has one record, and is the same pair while its names and its molecules are unchanged".
   - Seen: "Record this pair as", with no note. Pressing Drawing error leaves two records of Alizarin / Quinizarin, with opposite decisions, in the list and in the download.
   - The table does it too. List Sudan I as `Oc1ccc2ccccc2c1N=Nc1ccccc1` in the catalog and `c1ccccc1N=Nc1c(O)ccc2ccccc12` in the register, and record the row as duplicates. Bring the register in again with the same name and the catalog's spelling. The row's Decision is now blank. A register that's exported again with its atoms in another order would look undecided.
3. **A charge that has only wandered is listed as a real difference.** Malachite green, `CN(C)c1ccc(cc1)[C+](c1ccccc1)c1ccc(cc1)N(C)C.[Cl-]`, against crystal violet, `CN(C)c1ccc(cc1)C(c1ccc(cc1)N(C)C)=C1C=CC(C=C1)=[N+](C)C.[Cl-]`.
   - Right: "The register adds N(CH₃)₂ at C14.", and the charge as "Only the drawing", which is what match 5 says. README.md gives that mark if one molecule can be drawn with the other's charges. No group blocks the way, and no atom is replaced.
   - Seen: "The register adds N(CH₃)₂⁺ at C14.", and "Charge. The charge differs at C10, and the bond order at C10–C11, C11–C12, C12–C13 and C13–C14." The two matches are called equally good.
4. **A typed note is thrown away if the pair turns out to have a record.** On the opening pair, type the note "first" and press Relatives. Change the catalog's name to "Alizarine", and type the note "second". Correct the name to "Alizarin", and press Relatives.
   - Right: "second" is kept, or she's asked. README.md says that "a note stays with its pair until that's recorded".
   - Seen: the field changes to "first" with no warning, and after a reload "second" is nowhere.
5. **A line can say that groups replace themselves.** The two perinones, `O=C1c2ccc3c4c(ccc(c24)-c2nc4ccccc4n12)C(=O)n1c-3nc2ccccc12` against `O=C1c2ccc3c4c(ccc(c24)-c2nc4ccccc4n12)-c1nc2ccccc2n1C3=O`.
   - Right: "The register has another arrangement of O and N at C22, C25 and C27.", which is what match 2 says.
   - Seen: "The register has N and O in place of O and N at C22, C25 and C27." Likewise `O=C1c2ccccc2Nc2cc3C(=O)c4ccccc4Nc3cc12` against `O=C1c2ccccc2Nc2cc3Nc4ccccc4C(=O)c3cc12` has "O, C₂H₂N and CH in place of O, CH and C₂H₂N".
6. **Bromothymol blue is drawn with a group inside a benzene ring.** Enter `CC1=C(C(=C(C=C1C2(C3=CC=CC=C3S(=O)(=O)O2)C4=CC(=C(C(=C4C)Br)O)C(C)C)C(C)C)O)Br`.
   - Right: a formula that can be read. README.md only warns of cages and large rings, and this has neither.
   - Seen: one isopropyl lies inside its own ring and crosses a bond of it, and a methyl crosses into the next ring. Bromocresol green, with Br for each isopropyl, has a Br in the middle of that ring. The comparison is right.

### For the owner to decide

These break no rule in README.md, but could hurt a user.

- **Is a hydrochloride one compound, however it's drawn?** Chrysoidine as `Nc1ccc(N=Nc2ccccc2)c(N)c1.Cl` and as `Nc1ccc(N=Nc2ccccc2)c([NH3+])c1.[Cl-]` is "Same skeleton, hydrogen moved", with "They may be tautomers, or a double bond may be misplaced." Both spellings are common, so these duplicates aren't counted under "Same compound".
- **Should a missed ring bond be named?** Sudan I against `Oc1ccc2ccccc2c1N=NC=CC=CC=C`, which lacks one bond of its phenyl, has only "The register has CH₂ in place of CH at C14 and C18." It's an easy slip of the pen, and no line says that a ring is open.
- **Should a group count as moved if it has also become a salt?** Methyl red, `CN(C)c1ccc(cc1)N=Nc1ccccc1C(=O)O`, against `CN(C)c1ccc(cc1)N=Nc1ccc(cc1)C(=O)[O-].[Na+]` has "adds CO₂⁻" and "lacks COOH".
- **Should the benzene tool redo the double bonds beside a new ring?** Place a ring, fuse a second to its right, and fuse one below and one above the bond that they share. That's pyrene's outline, but C₁₆H₁₂, and "Different" from pyrene. Another order of clicks gives C₁₆H₁₀.
- **Should SMILES with hydrogens as atoms be read?** `[H]N([H])c1ccc(cc1)N=Nc1ccccc1` is "Can't be read", so its duplicate in the other list has "No match". A perchlorate spelled `[O-][Cl+3]([O-])([O-])[O-]` can't be read either. Some programs export these forms.
