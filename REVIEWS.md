# Reviews

## 2027-01-09, at 6089c24
One bug was found. Below, `1/1 ×4` stands for that call at four markers in a row.

### What was tried
- 4,664 random nurseries with blanks, swaps, strays and duplicates. Each first suggestion was applied
  by hand, and each sample was written into each of 7,154 blanks. All the totals were right, and
  every plant that was named fits, in the right order. There was no panic.
- 1,500 random follow-ups against a separate merge of the files. The tables were the same, and no
  finding's words doubted a verified sample.
- 3,000 simulated breeding programs with at most one planted mistake, which led to the bug.
- Files with CR LF, a BOM, quotes, tabs or semicolons; cut short, doubled, empty, in the wrong order,
  through a link or a pipe; the report as input; and the options at their limits.
- Up to 5,000 samples, with 15 to 1,000 markers, a reversed plate, shifted rows and all parents blank.

### Bug: one backcross line hides a mislabeled parent, and the breeder is blamed
    plant,parent1,parent2,selfings
    Elm,Amber,Birch,6
    Fern,Coral,Elm,
    Gale,Dune,Elm,
    Iris,Amber,Birch,
    Heath,Fern,Elm,6

    sample,m1,m2,m3,m4,m5,m6,m7,m8,m9,m10,m11,m12
    Amber,1/1,1/1,1/1,1/1,1/1,1/1,1/1,1/1,1/1,1/1,1/1,1/1
    Birch,2/2,2/2,2/2,2/2,2/2,2/2,2/2,2/2,2/2,2/2,2/2,2/2
    Coral,3/3,3/3,3/3,3/3,3/3,3/3,3/3,3/3,3/3,3/3,3/3,3/3
    Dune,4/4,4/4,4/4,4/4,4/4,4/4,4/4,4/4,4/4,4/4,4/4,4/4
    Elm,9/9,9/9,9/9,9/9,9/9,9/9,9/9,9/9,9/9,9/9,9/9,9/9
    Fern,3/1,3/1,3/1,3/1,3/1,3/1,3/2,3/2,3/2,3/2,3/2,3/2
    Gale,4/1,4/1,4/1,4/1,4/1,4/1,4/2,4/2,4/2,4/2,4/2,4/2
    Heath,1/1,1/1,1/1,1/1,3/3,3/3,3/3,3/3,2/2,2/2,2/2,2/2
    Iris,1/2,1/2,1/2,1/2,1/2,1/2,1/2,1/2,1/2,1/2,1/2,1/2

Every pedigree is true, and only Elm's sample is a stray. With its real calls, `1/1 ×6, 2/2 ×6`,
nothing conflicts.

**The right answer** is one finding: Elm's sample is mislabeled, so take a new one. It conflicts at
every marker with its parents and with two families, and shares no value with any plant, even Heath.
SPEC.md asks the program to tell that from a wrong parent by how the conflicts cluster. Without
Heath's pedigree row, it does.

**The program** gives three findings, all "Wrong parent", and never doubts Elm's sample:

    1. Wrong parent ... Replace Elm with Gale as a parent of Fern.
    2. Wrong parent ... Replace Elm with Iris as a parent of Gale.
    3. Wrong parent ... In conflict: Elm. ... Relatives confirm the samples. Ask the breeder.

The same report says that Heath "shows too little of Elm". The office would question three true
pedigrees, and might rewrite two. With random calls in this family, Elm was doubted in 1 of 300 runs
(20, 100 and 1,000 markers), and in all 300 without Heath.

NOTES.md does let such a line count where a sample is confirmed, but no owner would want this answer
from it. It also happens where the line has "reading errors": on 400 markers, one such line outweighed
a stray's own cross and six offspring, and all seven findings were "Wrong parent".

### For the owner to decide
Each of these was seen, and follows the rules as they're written.
1. **Should nearly empty samples outrank a well-read parent for a blank?** Elm (`1/2 ×200`) is from
   Amber (`1/1 ×200`) and a blank. The true Birch is `2/2 ×199, 3/3`. Three failed samples are
   `2/2 ×10` and otherwise missing. The line names those three, "among others", and not Birch.
2. **Should the order of the pedigree rows decide which of two plants is the parent?** This is the open
   question in NOTES.md. Elm (`1/2 ×12`) is from Amber (`1/1 ×12`) and a blank. Its offspring Fern
   (`2/3 ×12`) is from Coral (`3/3 ×12`) and a blank. With the older plant's row first, Fern is
   suggested as Elm's parent, and Fern's line reads as if nothing fits.
3. **Should a parent that's been replaced still bar a plant from a blank?** Elm (`1/2 ×6, 1/3 ×6`) is
   from Amber (`1/1 ×12`) and a blank. Fern (`2/3 ×12`) is declared as Birch (`2/2 ×12`) x Elm, and
   the report replaces Elm with Coral (`3/3 ×12`). Fern then fits Elm's blank, but isn't offered,
   though the ticket says to use the parents as the first suggestions leave them.
4. **Should a sample that the report calls mislabeled be suggested for a blank?** If only its own
   cross rejects it, it isn't "suspect". So one report said "Mislabeled sample ... take a new sample
   of Fern", and then "Suggested as the other parent: Fern." A duplicate of the plant's own sample is
   suggested too, with no word of the match.
5. **Should a true backcross line be told that "the cross may have failed"?** Heath above is, even
   with Elm's real calls, since its other parent, Fern, has every value of the inbred Elm.
6. **Should `--resample` accept the marker file itself?** On example/, that verifies all 14 samples.
   The exchange and the mislabeled sample become four findings of "Wrong parent ... Ask the breeder."
7. **Should the search give up when nearly everything conflicts?** With each sample's name one row
   off, on 100 markers, 1,000 samples took 10 s and 2,000 took 53 s, for hundreds of findings. 5,000
   had printed nothing when they were stopped after 8 minutes.
8. **Should `?` mean a blank parent?** The report's table writes a blank so. But in the pedigree file
   it's a plant's name, so the line says "? has no sample", and no parent is suggested.

## 2027-01-09, a second review, at fe5fd3f
Four bugs were found. In each, every pedigree is true, one sample is wrong, and nothing conflicts
with that plant's real calls. Each input has 12 markers, and the default options. A pedigree is
written as its row of the file `plant,parent1,parent2,selfings`, and calls are written as above.

### What was tried
- 6,000 simulated programs with unsampled hybrids and parents, backcrosses, inbred lines, two or
  eight values a marker, and at most one swap, stray, duplicate tube or wrong parent.
- 2,000 more with up to four mistakes, under four settings. The order of the parents, the values and
  the marker columns changed no finding, and each pedigree in conflict was in just one. No panic.
- By hand: rings of three, a parent exchanged with its offspring, failed crosses, nearly empty
  samples, a misread parent, and other laboratories' codes for a missing call.
- One family of up to 2,000 selfed lines, and pedigrees with up to 12 unsampled generations.

### Bug 1: a duplicate of the other parent is called an exchange, and good samples are moved
    Elm,Amber,Birch,        Amber  1/2 ×12            Elm   1/3 ×6, 2/4 ×6
    Fern,Amber,Birch,       Birch  1/2 ×12            Fern  2/4 ×6, 1/3 ×6

Birch's tube was filled from Amber. Its real calls are `3/4 ×12`.

**The right answer** says that the samples of Amber and Birch match, and asks for new ones. That one
mistake explains every conflict. The report does say so for such a family of five.

**The program** gives two findings of "Exchanged samples", with no doubt and no word of the match:
exchange Elm with Amber (or Birch), and then Birch with Fern. Once the office has done that, the
report is all "consistent", though all four plants now have another's sample, and Elm and Fern are
identical. With one or two offspring and random calls, it said "Exchanged samples" and never
mentioned the match in all 1,200 runs (20, 100 and 1,000 markers). If the parents are inbred, it
does so for 5 and 20 offspring too. The smallest case is a hybrid `1/2 ×12` of two parents that both
read `1/1 ×12`.

### Bug 2: a parent's tube filled from its offspring is "confirmed" by that same offspring
    Elm,Amber,Birch,        Amber  1/3 ×12            Elm   1/3 ×12
    Fern,Amber,Coral,       Birch  3/3 ×12            Fern  2/4 ×6, 1/4 ×6
    Gale,Amber,Coral,       Coral  4/4 ×12            Gale  1/4 ×6, 2/4 ×6

Amber's tube was filled from Elm. Its real calls are `1/2 ×12`.

**The right answer** is the one given without Elm's pedigree row: "Wrong parent or mislabeled sample
... The sample of Amber matches Elm, and may be a duplicate." A sample always agrees with a copy of
itself, so Elm is no evidence for it.

**The program** says "Wrong parent ... The markers rule out Amber ... Ask the breeder", and doesn't
mention the match. With random calls and five plants in the second family, the match was mentioned
in 0 of 300 runs, and in all 300 without Elm's row. NOTES.md lets any family of offspring clear a
match, but here the only witness is the plant that was sampled twice.

### Bug 3: a selfed line that no sample could conflict with "confirms" a stray
    Elm,Amber,Birch,        Amber  A/A ×6, G/G ×6     Elm   G/G ×6, A/A ×6
    Iris,Amber,Birch,       Birch  A/A ×12            Iris  A/A ×6, A/G ×6
    Fern,Elm,Old Red,1                                Fern  A/G ×12

Old Red has no sample. Elm's sample is a stray, and its real calls are the same as Iris's.

**The right answer** is the one given without Fern's pedigree row: "Mislabeled sample ... take a new
sample of Elm." Both of its confirmed parents are ruled out. Fern shows nothing, since any sample of
As and Gs agrees with `A/G`, and a selfed line's other calls can't conflict with one parent.

**The program** says "Wrong parent ... Relatives confirm the samples. Ask the breeder." It did so in
all 200 runs with random calls of two values (100 and 1,000 markers), and doubted Elm in all 200
without Fern. This is close to the first review's bug, but needs no backcross, and no second parent.

### Bug 4: one chance fit lets sister lines be suggested as each other's parents
    Elm,Amber,Birch,6       Amber  2/2 ×8, 3/3 ×4     Elm   1/1 ×4, 2/2 ×8
    Fern,Amber,Birch,6      Birch  2/2 ×12            Fern  2/2 ×10, 1/1 ×2
    Gale,Amber,Birch,6      Coral  1/1 ×4, 4/4 ×8     Gale  2/2 ×4, 1/1 ×4, 2/2 ×2, 1/1 ×2

Amber's sample is a stray, and its real calls are `1/1 ×12`. No pedigree names Coral.

**The right answer** doesn't put Gale in Birch's place. NOTES.md says that an unconfirmed sample isn't
replaced by an offspring that rejects it too. Without Coral's sample, there's one finding for the
whole family: "No relative confirms Amber and Birch ... sample again."

**The program** replaces Amber with Coral for Elm, and then says "Wrong parent ... Replace Birch with
Gale as a parent of Fern." Its next finding has Gale in conflict with that same cross, and says "No
relative confirms Gale, Amber and Birch." It grows with the family. Take 100 lines, 20 other
varieties, 100 markers of two values and one stray parent: a sister line was suggested in 31 of 40
runs, and a run had ten "Wrong parent" findings on average. With 2,000 lines and 50 varieties there
were 185 findings, in 33 s. It didn't happen with 200 markers and up to 200 lines.

### For the owner to decide
1. **Should a misread parent be named under "the markers to read again"?** Amber is `9/9, 1/1 ×11`,
   Birch is `2/2 ×12`, and four offspring are `1/2 ×12`. The report lists m1 for each offspring, and
   never Amber. After two rereads of just what it asked for, the report is the same.
2. **Should a sample with one call at every marker confirm a pedigree?** Three failed samples that
   read `NaN/NaN`, `-9/-9`, `XX` or `--/--` throughout are "consistent" at 12 markers, with no warning,
   unless `--missing` names the code.
3. **Does a deep pedigree of unsampled ancestors need to be quick?** 1,150 samples with 200 markers
   of eight values and 20 strays took 194 s, where 12 generations of 100 plants, nearly all
   unsampled, lead back to 100 sampled founders. It took under a second without the strays, or
   without the founders' samples. One finding was over 100 lines long.
