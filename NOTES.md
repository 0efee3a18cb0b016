# Notes

## Open questions
- SPEC.md gives no file formats. README.md describes the ones that were chosen.
- SPEC.md doesn't say how many conflicts are "scattered", or how much evidence is "enough". The
  defaults, an error rate of 1% and 10 markers, are guesses to check against the laboratory.

## Rules that must always hold
1. A true offspring, read without errors, never conflicts with its parents, even after selfing.
2. A missing marker never counts as agreement or conflict.
3. The order of a marker's two values doesn't matter.
4. A sample swap is suggested only if it reduces total conflicts across all affected relatives.
5. No suggestion makes a plant its own ancestor.
6. No pedigree is called consistent without enough markers read in the plant and both parents.
