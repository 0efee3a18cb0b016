# pedigree-check

A variety testing office gets family trees from plant breeders, and marker results from a
laboratory. This command checks the one against the other. Where they conflict, it tells a wrong
parent from a mislabeled sample or scattered reading errors. It also says which pedigrees lack
enough evidence.

## Running it
Build the command, and give it a file of pedigrees and a file of marker results.

    stet release -o out/pedigree-check
    out/pedigree-check example/pedigrees.csv example/markers.csv

That prints the following, and then a table of every pedigree (see example/report.txt).

    Checked 10 pedigrees against 14 samples and 30 markers.
      consistent           3
      reading errors       1
      in conflict          5
      not enough evidence  1

    Explanations (each assumes the first suggestion of those above it)
      1. Exchanged samples
         In conflict: Heath and Iris.
         Exchange the samples of Heath and Iris. Total conflicts fall from 103 to 57.
      2. Wrong parent
         In conflict: Jade.
         Replace Dune with Coral as a parent of Jade. Total conflicts fall from 57 to 45.
      3. Mislabeled sample
         In conflict: Kestrel and Lark.
         The sample of Kestrel conflicts with both its parents and its offspring.
         No relative confirms it, and no exchange explains it. Take a new sample.

    Scattered reading errors, and the markers to read again
      Moss: M04

    Not enough evidence
      Nettle: Old Red has no sample. It agrees with Amber at 29 markers.

The command exits with 0 if no pedigree is in conflict, 1 if one is, 2 for bad input, and 3 if the
report couldn't be written. It never changes a file.

| Option | Default | Meaning |
|-|-|-|
| `--error-rate PERCENT` | 1 | The share of markers that reading errors make conflict, on average |
| `--min-markers N` | 10 | How many markers have to agree to confirm a pedigree |
| `--missing CODE` | | Another way to write a missing value, such as `0` |
| `--without MARKER` | | A marker to leave out of every file |
| `--reread FILE` | | Further readings of the marker file's samples |
| `--resample FILE` | | Samples taken afresh from the plants |

The last four options can be repeated.

## The files
Both files are UTF-8 CSV with a header row, separated by commas, semicolons or tabs.

**The pedigree file** has a row for each plant, and these columns in any order. `selfings` is
optional, and so is a `notes` column.

    plant,parent1,parent2,selfings
    Ember,Amber,Birch,
    Gale,Amber,Birch,5
    Lark,Kestrel,Kestrel,

Name a parent twice if it was *selfed*, which means bred with itself, and leave an unknown one
blank. `selfings` counts the generations of selfing after the cross, so the F6 line Gale has 5. A
parent needs no row and no sample, since one without a sample is checked through its own parents.

**The marker file** has a row for each sample, under its plant's name, and a column for each marker.

    sample,M01,M02,M03
    Amber,C/C,G/T,152/156
    Birch,TC,-,156/160

Each cell is a *call*, which is two values with `/`, `|` or `:` between them, or two letters. A call
is missing if it, or either value, is blank, `-`, `.`, `?`, `N`, `NA` or `#N/A`.

## Words that are used here
- A cross has two **sides**, one for each parent. A side is the parent itself if that has a sample.
  Otherwise it's the nearest sampled ancestors, which *stand in* for the parent.
- A marker **agrees** if the sides could have given the plant its two values, and **conflicts** if
  they couldn't. A missing call does neither.
- A **family** is a set of full siblings. A plant's own cross counts as one of its families.
- A selfed line **shows** a parent if it has enough values that only that parent has.
- A **stray** is a sample that didn't come from the plant on its label.
- Two samples **match** if they differ by no more than reading errors, over most of the calls of
  either. One may then be a *duplicate*, whose tube was filled from the other's plant.
- A relative **confirms** a sample if their cross fits at enough markers, and could have told it
  from a stray. A relative **rejects** a sample if their cross has too many conflicts, and the other
  parent isn't alone at fault.
- A sample is **suspect** if two families reject it, and nothing confirms it.
- A sample is **verified** if a new sample of the same plant agrees with it.

## Reading the report
### Verdicts
Each pedigree gets one of four verdicts. The last two confirm it. Verdicts and reading errors are
for the data as given, without any suggestion.
- It is **in conflict** if it has more conflicts than the error rate explains. By default that is
  more than 1 in 20 markers, 4 in 100, or 19 in 1,000.
- Otherwise it has **not enough evidence** if too few markers agree with both parents. So has one
  where two or more sampled ancestors stand in for a parent, since nearly any sample would fit them.
  A side that traces to a single sampled plant is enough, as in a line selfed from an unsampled
  hybrid of two sampled plants. But a line selfed from two different plants has to show both, since
  one from a failed cross conflicts nowhere either.
- Otherwise it has **reading errors** if any marker conflicts.
- Otherwise it is **consistent**.

### Explanations
Each pedigree in conflict is in one explanation, which has one of these titles.
- **Exchanged samples** means that two samples fit each other's places.
- **Exchanged or mislabeled samples** means that one sample fits another's place, but that one's
  isn't shown to fit anywhere.
- **Wrong parent** means that another sampled plant fits as the parent, or that relatives confirm
  all the samples, or that they confirm the parents' and a whole family fails.
- **Mislabeled sample** means that the conflicts surround one sample, and no relative confirms it.
- **Wrong parent or mislabeled sample** means that the markers can't tell which.

One wrong sample can look like other mistakes, so these rules hold a sure answer back.
- If a parent that's ruled out or replaced matches another sample, and no family of its offspring
  confirms it, the report says that it may be a duplicate. The same goes for each parent of a cross
  that's ruled out only as a whole, if no suggestion explains it.
- If the two sides of a plant's cross are two plants whose samples match, the plant isn't exchanged
  with either. One parent's tube may have been filled from the other.
- An offspring doesn't confirm a parent whose sample matches its own.
- A line selfed from two different sides confirms a parent only if it shows that parent. If one side
  is unknown, the cross confirms no sample, not even the line's own.
- A cross that fits but doesn't confirm a sample counts neither for it nor against it.
- A parent whose sample is unconfirmed isn't replaced by an offspring that rejects it too. If a new
  parent repairs only some of the siblings that reject it, the title is "Wrong parent or mislabeled
  sample", and the report says that it may be a stray. Both are judged on the declared parents,
  after the exchanges above that explanation.

### Blank parents
If a plant has one blank parent, and it and its named parent both have samples, the other parent is
suggested under "Not enough evidence".

    Elm: one parent is unknown. It agrees with Amber at 12 markers. Suggested as the other parent: Dune, Coral and Birch.

Every other sampled plant is tried in the blank, even the named parent, with the samples and parents
as the first suggestion of every explanation leaves them. A suspect sample isn't offered, and nor is
the plant's own descendant. A plant fits if the pedigree would then be "consistent" or have "reading
errors". Those that leave the fewest conflicts come first, and ties go in the order of the samples.
Three are named at most, and if more fit, the sentence ends ", among others." If none fits, there's
no sentence. A suggestion for a blank changes no verdict, explanation or exit code.

### Unreliable markers
The report lists the markers that conflict in many families. If those that fail in most families
account for most of the pedigrees in conflict, the explanations begin by naming them. They still
count, so check again with `--without` before you act.

## Following a report up
Give the laboratory's later results along with its first. They have the marker file's form, with any
of its samples and markers, in any order.

    out/pedigree-check example/pedigrees.csv example/markers.csv \
      --without M30 --reread example/reread.csv --resample example/resample.csv

A new section follows the summary (see example/follow-up.txt), and the rest of the report treats the
resulting calls as the marker file.

    Follow-up
      Left out M30.
      Heath: a new sample differs at 24 of 28 markers, and replaces it.
      Iris: a new sample differs at 24 of 28 markers, and replaces it.
      Jade: a new sample agrees at 28 markers, and verifies it.
      Kestrel: a new sample differs at 26 of 28 markers, and replaces it.
      Moss: its readings disagree, so it has no call at M04.

    Explanations (each assumes the first suggestion of those above it)
      1. Wrong parent
         In conflict: Jade.
         Replace Dune with Coral as a parent of Jade. Total conflicts fall from 11 to 0.

The options apply in this order, wherever they're written.
1. `--without` treats a marker's column as absent from every file.
2. `--reread` adds readings. A plant's call is the one given by more than half of its readings that
   aren't missing, and is missing if there's none. So it takes two rereads to outvote a misreading.
3. `--resample` may also bring a plant's first sample. Each other row in turn is compared with the
   plant's calls so far, at the markers read in both.
   - If more differ than the error rate explains, it **replaces** the old sample.
   - Otherwise, if `--min-markers` agree, it **verifies** the sample, and adds further readings.
   - Otherwise it can't be compared, and replaces the old sample only if it has more calls.

Replacing drops any verification and all earlier readings, even where the new sample has no call.

A verified sample counts as confirmed. It's never exchanged, called mislabeled, a stray or a
duplicate, or asked for again, so its conflicts get another explanation. Its verdict is unchanged.

## Limits
**What markers can't tell**
- Markers can rule a parent out, but can't prove one. A close relative may fit too, most of all for
  a selfed line.
- If a plant has no sampled offspring, a stray from an untested half sibling looks just like a wrong
  parent. So can a parent's sample that came from a close relative, if it matches no other sample.
- A stray can fit a relative by chance, most of all with selfed lines or few markers. It then counts
  as confirmed, and a breeder may be blamed. Only a new sample settles it.
- Where a stray stands in for an unsampled parent, a sibling can be suggested in that parent's
  place.
- A selfed line's wrong parent can pass for reading errors, as with 18 conflicts in 907 markers. So
  set `--error-rate` to the laboratory's own rate.
- A misread parent shows only as reading errors in its offspring, so read the parents again too.
- A true backcross line, which comes from a hybrid and one of its own parents, can be told that its
  cross may have failed.
- The order of the rows settles ties, and so can decide which sample is blamed.

**Suggestions for a blank**
- A close relative, such as a sibling, can fit a blank too, and with few markers many plants will.
- A nearly empty, duplicate or mislabeled sample can be suggested.
- Of two plants that fit each other's blanks, only one names the other, and it may be the wrong way
  up.

**Files and follow-ups**
- `?` in the pedigree file is a name, and not a blank. In the marker file, a code such as `0` or
  `-9` is a value unless `--missing` gives it.
- A new sample from the same mislabeled plant verifies it too. Verifying rules out a mix-up of
  tubes, but not a wrong label in the field, which is then likely to be reported as a wrong parent.
- Giving the marker file as `--resample` verifies its samples against themselves.

**Time and memory,** on four cores
- 1,000 samples with 1,000 markers and 30 mistakes take about a second. 5,000 samples with 5,000
  markers and 150 mistakes take 30 to 60 seconds and 320 MB.
- A new sample of each of those 5,000 plants adds about 3 seconds and 450 MB.
- Blank parents add about a second if all of the 1,000 plants have one, and 100 seconds if all of
  the 5,000 do.
- Many mistakes in one family take longer: 96 swaps between two families of 200, with 1,000 markers,
  take about 5 seconds.
- A run can take many minutes where nearly everything conflicts, or through many unsampled
  generations.

## What's proved
The proofs start from the calls and the parents once the files are read, and end before the results
are put into the report. They cover the runs that finish: indexes and arithmetic are checked at run
time. After a follow-up, "the data as given" means the resulting calls.

**Verdicts**
- If every plant was bred as it's declared and read correctly, no marker conflicts, even after
  selfing or through ancestors that have no sample. Such a pedigree is "consistent" if enough
  markers were read in the plant and on both sides of its cross, each side is one sampled plant,
  and a line selfed from two plants shows both. Otherwise it lacks evidence.
- A plant is compared with each side of its cross, and with both. A marker counts as agreement or
  conflict in a comparison only if every plant in it was read there.
- A pedigree is "in conflict" exactly if one of those three comparisons has more conflicts than the
  allowance in NOTES.md.
- It is "consistent" or has "reading errors" only if the required number of markers were read in
  the plant and on both sides, and agree, and only if each side is one sampled plant. A parent that
  has a sample is its side of the cross.
- A line selfed from two different plants also has to show both, by the rule in NOTES.md. So one
  whose values could all have come from one of them is never confirmed.
- The order of a call's two values makes no difference to a comparison. The order of a cross's two
  sides makes none to its verdict or its numbers.

**Suggestions**

These say that a suggestion fits the markers, and not that it's the mistake that was really made.
- Each suggested swap lowers the total conflicts in the data as given, counted over every cross.
- No plant is exchanged with either side of its cross if those are two plants whose samples match,
  with or without the suggestions above it. Whether two samples match is only tested.
- Once the first suggestion of each explanation above it is accepted, every suggestion lowers that
  total by the amount that it gives, puts no other cross in conflict, and repairs at least one. A
  repaired cross is out of conflict, more than half of its conflicts have become agreements, and
  the required number of markers agree: with both sides, or with each one that alone was ruled out.
- A new parent's total is for just that change: the named plants keep their other parent and their
  selfings, and no other pedigree changes.
- The declared parents and all the suggested ones together make no plant its own ancestor. For a
  blank, that's checked as each plant is named, and the run would stop rather than print a loop.
- Each plant that's suggested for a blank fits by the same rules as a declared parent, beside the
  named parent and the selfings, once the first suggestion of every explanation is accepted.
- The search for a blank finds every plant that fits among those that it tries, and ranks them by
  their conflicts. That the report then names the best of them, in that order, is only tested.

**Follow-ups**
- A sample's call at each marker is the one that more than half of its readings give, leaving out
  those that are missing. It's missing only if there's no such call.
- A new sample verifies the old one, replaces it or isn't used exactly by the rules above, with the
  right counts. Only markers that were read in both count as a match or a difference.
- A new sample's calls are mixed with earlier ones only if it verifies them. One that replaces them
  leaves just its own calls, unverified, and one that isn't used changes nothing.
- The order of a reading's two values changes no vote, match or difference.
- No suggestion moves a verified sample, and no explanation counts one among its doubtful samples.
  That the report's wording keeps to this is only tested.

## What's only tested
- Reading the files is only tested, including which cells are missing. So are the exit code and the
  report's wording, including the reason that it gives for a lack of evidence.
- So are leaving markers out, matching a later file's rows and columns to the marker file's, passing
  the resulting calls and verified samples on, and the "Follow-up" section. Random follow-ups are
  compared with a plain merge of the files.
- It isn't proved that tracing past an unsampled parent finds its nearest sampled ancestors, and no
  others. The report's table is compared with a slow, plain model's on random breeding programs.
- It isn't proved that the search finds the right explanation, or any. The tests plant known
  mistakes in simulated breeding programs.
- What relatives say about a sample is only tested. So are each explanation's title, duplicates, and
  the rule that no suspect sample is offered as a parent.
- Unreliable markers, and which crosses may confirm a sample, are compared with the model's on
  random pedigrees.
- Random families with a stray parent test that an unconfirmed parent isn't replaced by an offspring
  that rejects it, and that it stays in doubt where only some siblings are repaired.
- Which lines get a suggestion for a blank, which plants are tried, and which fits are named in what
  order, are compared on random reports with the model, which writes each sample into each blank.
- Random tests check that the explanations stay the same if calls or parents are written in the
  other order, or if markers are added that are missing everywhere.

## Working on it
`stet prove` proves the claims, and `stet test --scripts` runs the tests. NOTES.md has the rules
that must always hold, and the finer ones that this page leaves out.

| Job | Modules in src/ |
|-|-|
| Reading the files | main, sheet, pedigree, ancestry, lab, readings, follow_up |
| Judging a cross | inheritance, breeding, tracing, evidence, standards, showing, verdicts, study |
| Judging a sample | standing, duplicates |
| Finding changes | fault, proposals, swaps, new_parents, search |
| Choosing what to suggest | advice, revision, doubts, clusters, blanks, misreadings |
| Wording the report | findings, wording, report |

A module's tests are in the .tests file beside it, and src/reports/ has whole reports by subject.
Tests grow their plants with nursery.tests, and load them with fixtures.tests. The slow models are
model.tests and merging.tests, which have to stay apart from the code that they check.
