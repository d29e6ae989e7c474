# Reviews

## 2027-01-09, at 8f044d2

**Tried.** With a scratch caller of the comparison: all 1,891 pairs of 62 real dyes, each again in other atom orders and with its rings and charges redrawn; 3,720 pairs made by adding, moving or replacing one group, or none; 1,312 sets of pins that agree with a best match; 32,000 pairs of odd molecules or dyes with random pins; and longer chains and inserted links. None panicked or took over 0.1 s natively, no verdict changed with the drawing, and no right pin was called forced. In Chromium, on the built page: notes, Undo, deleting and restoring, a second tab, both downloads, lists in three encodings and with odd quotes, the longest lists, "Only groups", and twelve elements at widths from 360 to 2,560 pixels. Each bug below was seen on the built page. The catalog's SMILES comes first.

### Bugs, worst first

1. **Dyes that differ only in the length of their chain can get "little in common", or changes that didn't happen, with no caution.**
   - Cy3 iodide, `CN1c2ccccc2C(C)(C)C1=CC=CC1=[N+](C)c2ccccc2C1(C)C.[I-]`, against Cy5 perchlorate, `CN1c2ccccc2C(C)(C)C1=CC=CC=CC1=[N+](C)c2ccccc2C1(C)C.[O-]Cl(=O)(=O)=O`.
     - Right: "much in common", with both ring systems shared. The dyes differ by one CH=CH, and SPEC.md asks for a large shared skeleton. With N pinned to N and N⁺ to N⁺, the page itself shares 26 atoms and says so.
     - Seen: "Different, with little in common", "Shared skeleton: 15 atoms, of 28 and 34 drawn", and "The register has C₁₃H₁₅N⁺ in place of C₁₁H₁₃N⁺ at C15." The search isn't said to have stopped early. This isn't README.md's case of a simpler match beating a larger one, since the page ranks the pinned match as simpler too.
   - With one counterion: `CCN1c2ccccc2SC1=CC1=[N+](CC)c2ccccc2S1.[I-]` against `CCN1c2ccccc2SC1=CC=CC=CC1=[N+](CC)c2ccccc2S1.[I-]` has "little in common" and 13 atoms shared. Those two pins give "much" and 23, of 24.
   - Cy3 iodide against Cy7 iodide, `CN1c2ccccc2C(C)(C)C1=CC=CC=CC=CC1=[N+](C)c2ccccc2C1(C)C.[I-]`, lists "2 × CH₃ has moved from C25 to C21." No methyl has moved. Those pins give the one right line, C₅H₅ in place of CH.
   - `CN(C)c1ccc(cc1)C=Cc1ccc(cc1)N(=O)=O` against `CN(C)c1ccc(cc1)C=CC=Cc1ccc(cc1)N(=O)=O` lists "The register lacks NO₂ at C15." Both have the same nitrophenyl.
2. **A note is lost when its pair is left and opened again.** Try the example lists, open Alizarin's "Same compound" row, and type a note without deciding. Open Alizarin's "Isomers" row, and then the first row again.
   - Right: the note is there. README.md says that notes are saved as they're typed, and that "a note stays with its pair until that's recorded".
   - Seen: the field is empty, with no warning. Choosing the row that's already open empties it too. Undo can go back to the note, but after a reload it's gone for good.
3. **A recorded note comes back, and is recorded for another pair.** Try "Added groups", type the note "jar 7", and press Next match, Relatives and then Undo. Enter `CCO` and `CCN` as SMILES, and press Relatives.
   - Right: the new pair has no note, by the same rule, and as happens without the Undo.
   - Seen: the field has "jar 7", and so do both records.
4. **Tert-butyl replaced by phenyl isn't called a replacement.** `CN(C)c1ccc(cc1)N=Nc1ccc(cc1)C(C)(C)C` against `CN(C)c1ccc(cc1)N=Nc1ccc(cc1)c1ccccc1`.
   - Right: one line, "The register has C₆H₅ in place of C(CH₃)₃ at C15.", as ethyl and isopropyl get. SPEC.md has the page tell a replaced group from an added one.
   - Seen: "The register adds C₃H₃ between C19 and C20.", "The register lacks CH₃ at C18." and "The bond order differs at C18–C20." Every equally good match is like that.
5. **A list in big-endian UTF-16 is refused, with a false reason.** Choose a file with the bytes FE FF, and then `Name,SMILES` and the row `Éosine,CCO` in UTF-16BE.
   - Right: one entry, as in little-endian. README.md says that a file is "read as UTF-16 if it's marked so".
   - Seen: "Its first row has no heading “Name”."

### For the owner to decide

These follow README.md's rules, but could hurt a user.

- **Should a large counterion count as the skeleton?** Methylene blue's dodecylbenzenesulfonate, `CN(C)c1ccc2nc3ccc(cc3[s+]c2c1)N(C)C.CCCCCCCCCCCCc1ccc(cc1)S(=O)(=O)[O-]`, is "Same skeleton, another salt or hydrate" of its reduced form, with `CN(C)c1ccc2Nc3ccc(cc3Sc2c1)[NH+](C)C` as the cation. It's also that of an unrelated dye, with `Nc1ccc(N=Nc2ccccc2)c([NH3+])c1`, on the sheets and in the table. README.md called it proved that a reduced dye is never called a salt, which holds only if the dye is the one largest piece.
- **Should ditto marks be read as quotes?** Paste a list with tabs, four entries and a third column, in which two rows running have just `"`. Those two become one, the page says "3 entries", and nothing warns of it. That's valid CSV, but an old catalog may well have ditto marks.
- **Should "Only groups" hide every "Hydrogen" line, as the ticket says?** Indigo against its reduced form keeps one. This is README.md's open question, and is still open.
