# Notes

## Open questions
- **Is one file one household?** We assume so. Two files with the same bytes count as two
  households, since nameless forms can agree. So a stray copy counts too.
- **Do the answers themselves give a place away?** The spec speaks of paths and counts, so files are
  copied byte for byte. A form that names its district inside has to be cleaned beforehand.
- **How much can a researcher subtract?** We assume that they hold every release, and match files by
  their bytes. So one late, corrected or withdrawn questionnaire is a "smaller group" too, and hiding
  it can mean withholding others. Comparing counts alone would withhold less, and protect less.

## Rules that must always hold
1. Every released group holds at least the minimum number of households.
2. Each questionnaire appears exactly once, or is listed as withheld.
3. Nobody can isolate fewer households than the minimum by comparing releases.
4. A released path never names a tiny place, or a place that the household isn't in.
5. A released file's name, times and order say nothing about where it was filed.
6. A release appears whole or not at all, and never before its private records are saved.
7. The crews' tree is never changed, and the private records never land in a release.
