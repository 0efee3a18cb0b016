# Reviews

## 2027-01-09, at 6089c24
One bug was found. Below, `1/1 ×4` stands for that call at four markers in a row.

### What was tried
- 4,664 random nurseries with blanks, swaps, strays and duplicates. Each first suggestion was applied
  by hand, and each sample was written into each of 7,154 blanks. All the totals were right, and
  every plant that was named fits, in the right order. There was no panic.
- 1,500 random follow-ups against a separate merge of the files. The tables were the same, and no
  finding's words doubted a verified sample.
- 3,000 simulated breeding programs with at most one planted mistake, which led to the bug.
- Files with CR LF, a BOM, quotes, tabs or semicolons; cut short, doubled, empty, in the wrong order,
  through a link or a pipe; the report as input; and the options at their limits.
- Up to 5,000 samples, with 15 to 1,000 markers, a reversed plate, shifted rows and all parents blank.

### Bug: one backcross line hides a mislabeled parent, and the breeder is blamed
    plant,parent1,parent2,selfings
    Elm,Amber,Birch,6
    Fern,Coral,Elm,
    Gale,Dune,Elm,
    Iris,Amber,Birch,
    Heath,Fern,Elm,6

    sample,m1,m2,m3,m4,m5,m6,m7,m8,m9,m10,m11,m12
    Amber,1/1,1/1,1/1,1/1,1/1,1/1,1/1,1/1,1/1,1/1,1/1,1/1
    Birch,2/2,2/2,2/2,2/2,2/2,2/2,2/2,2/2,2/2,2/2,2/2,2/2
    Coral,3/3,3/3,3/3,3/3,3/3,3/3,3/3,3/3,3/3,3/3,3/3,3/3
    Dune,4/4,4/4,4/4,4/4,4/4,4/4,4/4,4/4,4/4,4/4,4/4,4/4
    Elm,9/9,9/9,9/9,9/9,9/9,9/9,9/9,9/9,9/9,9/9,9/9,9/9
    Fern,3/1,3/1,3/1,3/1,3/1,3/1,3/2,3/2,3/2,3/2,3/2,3/2
    Gale,4/1,4/1,4/1,4/1,4/1,4/1,4/2,4/2,4/2,4/2,4/2,4/2
    Heath,1/1,1/1,1/1,1/1,3/3,3/3,3/3,3/3,2/2,2/2,2/2,2/2
    Iris,1/2,1/2,1/2,1/2,1/2,1/2,1/2,1/2,1/2,1/2,1/2,1/2

Every pedigree is true, and only Elm's sample is a stray. With its real calls, `1/1 ×6, 2/2 ×6`,
nothing conflicts.

**The right answer** is one finding: Elm's sample is mislabeled, so take a new one. It conflicts at
every marker with its parents and with two families, and shares no value with any plant, even Heath.
SPEC.md asks the program to tell that from a wrong parent by how the conflicts cluster. Without
Heath's pedigree row, it does.

**The program** gives three findings, all "Wrong parent", and never doubts Elm's sample:

    1. Wrong parent ... Replace Elm with Gale as a parent of Fern.
    2. Wrong parent ... Replace Elm with Iris as a parent of Gale.
    3. Wrong parent ... In conflict: Elm. ... Relatives confirm the samples. Ask the breeder.

The same report says that Heath "shows too little of Elm". The office would question three true
pedigrees, and might rewrite two. With random calls in this family, Elm was doubted in 1 of 300 runs
(20, 100 and 1,000 markers), and in all 300 without Heath.

NOTES.md does let such a line count where a sample is confirmed, but no owner would want this answer
from it. It also happens where the line has "reading errors": on 400 markers, one such line outweighed
a stray's own cross and six offspring, and all seven findings were "Wrong parent".

### For the owner to decide
Each of these was seen, and follows the rules as they're written.
1. **Should nearly empty samples outrank a well-read parent for a blank?** Elm (`1/2 ×200`) is from
   Amber (`1/1 ×200`) and a blank. The true Birch is `2/2 ×199, 3/3`. Three failed samples are
   `2/2 ×10` and otherwise missing. The line names those three, "among others", and not Birch.
2. **Should the order of the pedigree rows decide which of two plants is the parent?** This is the open
   question in NOTES.md. Elm (`1/2 ×12`) is from Amber (`1/1 ×12`) and a blank. Its offspring Fern
   (`2/3 ×12`) is from Coral (`3/3 ×12`) and a blank. With the older plant's row first, Fern is
   suggested as Elm's parent, and Fern's line reads as if nothing fits.
3. **Should a parent that's been replaced still bar a plant from a blank?** Elm (`1/2 ×6, 1/3 ×6`) is
   from Amber (`1/1 ×12`) and a blank. Fern (`2/3 ×12`) is declared as Birch (`2/2 ×12`) x Elm, and
   the report replaces Elm with Coral (`3/3 ×12`). Fern then fits Elm's blank, but isn't offered,
   though the ticket says to use the parents as the first suggestions leave them.
4. **Should a sample that the report calls mislabeled be suggested for a blank?** If only its own
   cross rejects it, it isn't "suspect". So one report said "Mislabeled sample ... take a new sample
   of Fern", and then "Suggested as the other parent: Fern." A duplicate of the plant's own sample is
   suggested too, with no word of the match.
5. **Should a true backcross line be told that "the cross may have failed"?** Heath above is, even
   with Elm's real calls, since its other parent, Fern, has every value of the inbred Elm.
6. **Should `--resample` accept the marker file itself?** On example/, that verifies all 14 samples.
   The exchange and the mislabeled sample become four findings of "Wrong parent ... Ask the breeder."
7. **Should the search give up when nearly everything conflicts?** With each sample's name one row
   off, on 100 markers, 1,000 samples took 10 s and 2,000 took 53 s, for hundreds of findings. 5,000
   had printed nothing when they were stopped after 8 minutes.
8. **Should `?` mean a blank parent?** The report's table writes a blank so. But in the pedigree file
   it's a plant's name, so the line says "? has no sample", and no parent is suggested.
