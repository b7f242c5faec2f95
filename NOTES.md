# Notes

## Open questions
The examples have a pool of 9, with 3 from A and 6 from B.

- **Should rule 10 hold even where a file wouldn't have been a newcomer?** Today it does, so README.md's
  rule 2 comes before pairing, and goes by every correction that was withheld and not just the last.
  Otherwise B's six, corrected beside their backups, could be released as six who once went missing
  from B. The price is that a re-saved form which takes a renamed form's name is withheld, and its own
  household counts as missing.
- **Should two households that are corrected to the same bytes be withheld?** If copies of B's six
  corrections are put at the paths of another district's six, they count as that district's corrections,
  against rule 10, and can give away A's 3. They look just like households that give the same answers,
  so they're released, with the warning about files that are in two folders.

## Rules that must always hold
1. Every released group holds at least the minimum number of households.
2. Each questionnaire appears exactly once, or is listed as withheld.
3. Nobody can isolate fewer households than the minimum by comparing releases. Researchers hold
   every release, and match files by their bytes.
4. A released path never names a tiny place, or a place that the household isn't in.
5. A released file's name, times and order say nothing about where it was filed, or about who
   was withheld.
6. A release appears whole or not at all, and never before its private records are saved.
7. The crews' tree is never changed, and the private records never land in a release.
8. Saving a district's forms again under new names never lets the counts of two releases reveal a
   group below the minimum, so long as the old files are removed before the next release.
9. A copy of an already released form never counts as a newcomer, or as another household's correction.
10. A released form that's corrected in place never counts as a second household, wherever its backups
    and copies are kept.
11. A released folder that has any files researchers haven't seen has at least today's minimum of them.

## Other rules
- These are listed as withheld, and never counted: symbolic links, special files, a second hard link
  to a file, empty files, hidden names, names that begin with `~$` or end in `~`, Thumbs.db and
  desktop.ini in any capitals, the backups that README.md names, and files that aren't directly in a
  district's folder.
- An unreadable folder or questionnaire stops the release, and so does a questionnaire that changes
  before it's copied. The tree is listed once, before any wait for another run, and files that arrive
  after that are left for the next release.
- A source with no questionnaires is refused. One with too few makes an empty release.
- The release folder must be new, and its parent must exist. The source, the release and the private
  folder can't be inside one another.
- Place names are compared exactly. A neighbor with no questionnaires is a warning in the report.
- A small group prefers a small partner, then one that's pooled at a higher level, then the smallest.
- A small group leaves its settlement or region only if no other group there can take it.
- A questionnaire that's refiled stays with its earlier group, whose folder moves up to cover it.
- Those who are withheld to hide an absence are picked at random, so a dry run may pick others. They
  stay withheld until the absent files are back as they were, or all of them have changed.
- A correction that was withheld is recognized by its bytes too, if nothing else matches its household.
  The latest comes first.
- A place's pools are numbered in the order of their first file names.
- If two released versions of one questionnaire are both in the tree, one is withheld.
- A lower minimum doesn't weaken what earlier households were promised. A higher one pools the
  unchanged groups that are below it, but can't make researchers forget them.
- A dry run doesn't check that the release folder can be made.
- `--first` is required when there's no ledger, and refused when there is. A ledger that's damaged,
  or older than a report beside it, is refused.
- Modification and access times are 2000-01-01T00:00:00Z. Linux can't set change or birth times, so
  files are written in the order of their new paths. Modes are 644 and 755, less the umask.
- A run that fails late may use up a release number, and leave a report with no release. One that's
  killed may leave a private `.partial-tree-of-NAME` folder, which the next run for that name removes.
- If a household's old version is removed and several of its withheld files are left, the one that
  replaced it is its correction. If that one has moved too, any of them may be.
- A withheld version's path is forgotten once a release finds its household, and nothing left over at
  that path. Its bytes are never forgotten.
