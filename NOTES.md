# Notes

## Rules that must always hold
1. A true offspring, read without errors, never conflicts with its parents, even after selfing.
2. A missing marker never counts as agreement or conflict.
3. The order of a marker's two values doesn't matter.
4. A sample swap is suggested only if it reduces total conflicts across all affected relatives.
5. No suggestion makes a plant its own ancestor, whichever others are accepted with it.
6. A pedigree is confirmed only if each side of its cross is one sampled plant, enough markers were
   read in the plant and on both sides, and a line selfed from two plants shows both.
7. Which parent is written first changes nothing but the table's "parents".
8. No suggestion moves a verified sample, and no finding doubts it.
9. A new sample's calls are never mixed with earlier ones unless it verifies them.
10. A missing reading is never a vote, a match or a difference, and the order of a reading's two
    values doesn't matter.
11. Each plant that's suggested for a blank parent fits by the same rules as a declared parent.
12. Suggesting a blank parent changes no verdict, explanation or exit code.
13. No plant is exchanged with its parent when its two parents' samples match.
14. A sample is never confirmed by an offspring that matches it, or by an offspring selfed from two
    different sides that doesn't show it.
15. A parent that has a sample, which no declared relative or new sample confirms, is never replaced
    by an offspring that rejects it.

## Other rules
- Names and values are compared exactly, with their case, after spaces of any kind are trimmed. But
  README.md's codes for a missing value may be in either case, so `n` is never a value.
- 0 is a value unless `--missing 0` is given.
- A repeated plant, sample or marker is refused, and so are an unknown pedigree column, a name with
  a control character, and a pedigree that makes a plant its own ancestor.
- A sample that no pedigree names is listed, and can still be a swap's partner or a new parent.
- A plant is compared with each parent and with both, and any of the three can put it in conflict.
  The allowance is the expected errors plus three standard deviations, and at least 1 unless the
  error rate is 0.
- A conflict with one parent counts where the other is missing. Agreeing with one parent never
  confirms a pedigree.
- The table's "agree" counts markers that agree with both parents, and its "conflict" those that
  conflict with either or both. Verdicts and reading errors are for the data as given.
- A marker shows a line's parent if it agrees with both parents, and the line has a value there that
  only that parent has. Each parent needs more such markers than the allowance for the markers read
  in all three. Parents that fall short are named in the order of their samples.
- A pedigree that lacks evidence because ancestors stand in for a parent, or because a line doesn't
  show both parents, still counts where a cross is repaired. It can also confirm the plant's own
  sample, and that of a parent that's alone on its side, so long as rule 14 allows.
- A change repairs a cross only if most of its conflicts become agreements, not missing calls. No
  suggestion puts another cross in conflict.
- A selfing is turned into a cross only if both of its new sides can be compared.
- Changes are ranked by the crosses that they repair, and then by the total conflicts left. Those
  that repair as many, and fit about as well, are all listed.
- A swap has to help both with and without the suggestions above it, and has to leave at least one
  of its two plants with a sample that no family rejects. It has to leave both so if a single
  unconfirmed sample would explain all the conflicts that it touches.
- For rules 13 and 14, two samples match if either would be called a duplicate of the other.
- Rule 13 is about the two sides of the plant's cross. It holds without the suggestions above the
  swap, with only their swaps, and with them all.
- A swapped sample fits its new place if no family rejects it there, and either a relative confirms
  it or the sample that it replaces was rejected.
- A new parent always has a sample, and replaces one declared parent, for one family at a time.
- An offspring rejects a parent if its cross is in conflict, unless just the other side is ruled
  out.
- The doubt about a parent that's replaced for only some of the siblings that reject it is about a
  parent that has a sample. Siblings share both sides of their declared cross.
- An unverified sample that two families reject and none confirms is suspect. The plant's own cross
  counts as a family. A suspect isn't offered as a parent, and new parents are suggested around it
  only if each of those families has one that fits.
- A suspect is named along with each other sample that all the same crosses reject, if that one is
  unconfirmed, or is unverified and rejected by more families. If those crosses all go back to one
  declared cross, the report allows for a wrong parent there too.
- The report says that relatives confirm a sample only if they do so without any suggested parent.
  With `--resample` it says "Relatives or new samples", even if no sample was verified.
- A whole family fails if two or more siblings rule out the same parents, and every other sibling
  is in conflict too, or shares fewer than `--min-markers` markers with each parent. So a sibling
  that fits keeps it from failing, even one whose cross confirms no sample.
- A doubtful sample that matches another plant's is reported as a possible duplicate, and "Wrong
  parent" then becomes "Wrong parent or mislabeled sample". A match with a plant that the finding
  lists as in conflict counts only for a parent that the next rule covers.
- A parent that a finding rules out, or that any of its suggestions replaces, counts as unconfirmed
  there if its sample matches another plant's, unless it's verified or a family of its declared
  offspring confirms it. Both are judged after the swaps above that finding. This changes no
  suggestion. A finding that rules out a cross, but neither parent alone, treats each parent so.
  But if a new parent fits that cross, only the parent that it replaces is doubted for a match.
- A marker is listed as unreliable if, leaving out the pedigrees in conflict, it conflicts in at
  least three families and a fifth of those that checked it. A family checked a marker if one of
  its plants conflicts there, or agrees with both sides.
- A marker is failing if, counting the pedigrees in conflict too, it conflicts in at least three
  families and more than half of those that checked it. Failing markers are listed as unreliable,
  with those counts, if leaving them all out would take more than half of the pedigrees in conflict
  out of it, with `--min-markers` markers that agree with both sides. The explanations then begin
  by naming them.
- Each unreliable marker is listed once, in column order, and still counts.
- `--without` has to name a marker of the marker file, and may name it twice. The cells of that
  column aren't checked in any file, and a reread or resample file may be left with no marker.
- A reread or resample file is read as the marker file is: `--missing` applies, and a repeated
  sample or marker is refused. A file that's given twice counts twice.
- A name that only a resample file has is a first sample, even if no pedigree names it. A later
  resample file can verify or replace it, but a reread file can't name it.
- A new sample is compared with the calls that the majority gives, so a marker whose readings
  disagree is neither compared nor counted as a call. One that isn't used leaves a verification.
- An unverified sample that matches a verified one can still be called a duplicate of it.
- A blank parent is suggested only if the named one has a sample of its own, even where a single
  sampled ancestor stands in for it.
- For a blank parent, a sample is suspect or not as the first suggestion of every explanation leaves
  it, and the conflicts that rank the plants are those of the table's "conflict".
- A plant isn't offered for a blank, or counted in "among others", if it descends from the plant
  that has the blank, through declared parents, even replaced ones, or any explanation's suggestions.
- The lines with a blank take three turns each, from the top, and each turn names one plant. A plant
  is passed over if it would close a loop with those named so far, but counts in "among others".
