# Notes

README.md explains the words that are used here. A *finding* is one numbered explanation of the
report.

## Rules that must always hold
1. A true offspring, read without errors, never conflicts with its parents, even after selfing.
2. A missing call or reading never counts as an agreement, a conflict, a vote, a match or a
   difference, and the order of its two values never matters.
3. Which parent is written first changes nothing but the table's "parents".
4. A pedigree is confirmed only if each side of its cross is one sampled plant, enough markers were
   read in the plant and on both sides, and a line selfed from two plants shows both.
5. A sample swap is suggested only if it reduces total conflicts across all affected relatives, both
   with and without the suggestions above it.
6. No plant is exchanged with a side of its cross if the two sides are plants whose samples match.
   That holds without the suggestions above the swap, with only their swaps, and with them all.
7. No suggestion makes a plant its own ancestor, whichever others are accepted with it.
8. No suggestion moves a verified sample, and no finding doubts it.
9. A new sample's calls are never mixed with earlier ones unless it verifies them.
10. A sample is never confirmed by an offspring that matches it, or by an offspring selfed from two
    different sides that doesn't show it.
11. A parent that has a sample, which no declared relative or new sample confirms, is never replaced
    by an offspring that rejects it.
12. Each plant that's suggested for a blank parent fits by the same rules as a declared parent, and
    suggesting it changes no verdict, explanation or exit code.

## Other rules

### Files
- Names and values are compared exactly, with their case, after spaces of any kind are trimmed. But
  README.md's codes for a missing value may be in either case, so `n` is never a value.
- A repeated plant, sample or marker is refused, and so are an unknown pedigree column, a name with
  a control character, and a pedigree that makes a plant its own ancestor.
- A sample that no pedigree names is listed, and can be a swap's partner or a new parent.

### Verdicts
- The allowance is the expected errors plus three standard deviations, and at least 1 unless the
  error rate is 0.
- The table's "agree" counts markers that agree with both parents. Its "conflict" counts those that
  conflict with either or both, even where the other parent's call is missing.
- A marker shows a line's parent if it agrees with both parents, and the line has a value there that
  only that parent has. Each parent needs more such markers than the allowance for the markers read
  in all three. Parents that fall short are named in the order of their samples.
- A pedigree that lacks evidence because ancestors stand in for a parent, or because a line doesn't
  show both parents, can count as repaired. It can also confirm the plant's own sample, and that of
  a parent that's alone on its side, so long as rule 10 allows.

### Suggestions
- Changes are ranked by the crosses that they repair, and then by the total conflicts left. Those
  that repair as many, and fit about as well, are all listed.
- A swap has to leave at least one of its two plants with a sample that no family rejects. It has to
  leave both so if a single unconfirmed sample would explain all the conflicts that it touches.
- A swapped sample fits its new place if no family rejects it there, and either a relative confirms
  it or the sample that it replaces was rejected.
- A new parent always has a sample, and replaces one declared parent, for one family at a time. A
  selfing is turned into a cross only if both of its new sides can be compared.
- A suspect isn't offered as a parent, and new parents are suggested around it only if each family
  that rejects it has one that fits.
- A parent that's replaced for only some of the siblings that reject it is doubted only if it has a
  sample. Siblings share both sides of their declared cross.

### Conflicts that no suggestion removes
- A suspect is named along with each other sample that all the same crosses reject, if that one is
  unconfirmed, or is unverified and rejected by more families. If those crosses all go back to one
  declared cross, the report allows for a wrong parent there too.
- The report says that relatives confirm a sample only if they do so without any suggested parent.
  With `--resample` it says "Relatives or new samples", even if no sample was verified.
- A whole family fails if two or more siblings rule out the same parents, and every other sibling is
  in conflict too, or shares fewer than `--min-markers` markers with each parent. So any sibling
  that fits keeps it from failing, even one whose cross confirms no sample.

### Duplicates
- A doubtful sample is reported as a possible duplicate of each plant, verified or not, whose sample
  has most of its calls and matches it. That finding's title is never "Wrong parent". A plant that
  the finding lists as in conflict counts only against a parent that's blamed.
- A finding blames each parent that it rules out, or that any of its suggestions replaces. It blames
  both if it has no suggestion and rules out only their cross. A blamed parent that would be called
  a duplicate is doubtful there, unless it's verified or a family of its declared offspring confirms
  it. Matches and offspring are judged after the swaps above that finding.

### Unreliable markers
- A marker is listed as unreliable if, leaving out the pedigrees in conflict, it conflicts in at
  least three families and a fifth of those that checked it. A family checked a marker if one of its
  plants conflicts there, or agrees with both sides. Each is listed once, in column order.
- A marker is failing if, counting the pedigrees in conflict too, it conflicts in at least three
  families and more than half of those that checked it. Failing markers are listed as unreliable,
  with those counts, and named before the explanations, if leaving them all out would take more than
  half of the pedigrees in conflict out of it, with `--min-markers` markers that agree with both
  sides.

### Follow-ups
- `--without` has to name a marker of the marker file, and may name it twice. The cells of that
  column aren't checked in any file, and a reread or resample file may be left with no marker.
- A reread or resample file is read as the marker file is: `--missing` applies, and a repeated
  sample or marker is refused. A file that's given twice counts twice.
- A name that only a resample file has is a first sample, even if no pedigree names it. A later
  resample file can verify or replace it, but a reread file can't name it.
- A new sample is compared with the calls that the majority gives, so a marker whose readings
  disagree is neither compared nor counted as a call.

### Blank parents
- A blank parent is suggested only if the named one has a sample of its own, even where a single
  sampled ancestor stands in for it.
- A sample is suspect or not as the first suggestion of every explanation leaves it, and the
  conflicts that rank the plants are those of the table's "conflict".
- A plant isn't offered for a blank, or counted in "among others", if it descends from the plant
  that has the blank, through declared parents, even replaced ones, or any finding's suggestions.
- The lines with a blank take three turns each, from the top, and each turn names one plant. A plant
  is passed over if it would close a loop with those named so far, but counts in "among others".
