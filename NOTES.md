# Notes

## Open questions
- **Should a correction in place ever be doubted?** Forms that are re-saved under one another's names look
  just like forms that were corrected in place, so they're taken as that, and rule 8 can fail if some are
  withdrawn or listed at the same time. Doubting them would withhold ordinary corrections too, so it's a
  limit in README.md today.

## Rules that must always hold
1. Every released group holds at least the minimum number of households.
2. Each questionnaire appears exactly once, or is listed as withheld.
3. Nobody can isolate fewer households than the minimum by comparing releases. Researchers hold
   every release, and match files by their bytes.
4. A released path never names a tiny place, or a place that the household isn't in.
5. A released file's name, times and order say nothing about where it was filed, or about who
   was withheld.
6. A release appears whole or not at all, and never before its private records are saved.
7. The crews' tree is never changed, and the private records never land in a release.
8. Saving a district's forms again under new names never lets the counts of two releases reveal a
   group below the minimum, so long as the old files are removed before the next release. That holds
   even if earlier releases found some of its forms gone or listed.
9. A copy of an already released form never counts as a newcomer, or as another household's correction.
10. A released form that's corrected in place never counts as a second household, wherever its backups
    and copies are kept, except that a copy of the correction at another household's own path counts as
    that household's correction.
11. A released folder that has any files researchers haven't seen has at least today's minimum of them.
12. A stand-in has bytes that its own household released. It appears only while that household is found
    in the crews' tree, and never beside another version of it.
13. `--previous` never makes a release hold fewer households, and its folders are only read.
14. A release never has the answers of a household on its `--leave-out` list: not in the listed file, and
    not in a copy, another version or a stand-in that the tree or the ledger links to it.
15. A line of that list that's neither empty nor a questionnaire's path refuses the run, and nothing is
    recorded. The list applies to its own run only.
16. A questionnaire that's an unedited ledger or report, or has the bytes of one of the run's lists,
    refuses the run, and nothing is recorded.
17. A form that's renamed, found by a release, and then corrected in place counts once. It never brings a
    withdrawn household's answers back, and listing it keeps its own out.
18. A private folder from an earlier build keeps working.

## Other rules
- These are listed as withheld, and never counted: symbolic links, special files, a second hard link
  to a file, empty files, hidden names, names that begin with `~$` or end in `~`, Thumbs.db and
  desktop.ini in any capitals, the backups that README.md names, and files that aren't directly in a
  district's folder.
- An unreadable folder or questionnaire stops the release, and so does a questionnaire that changes
  before it's copied. The tree is listed once, before any wait for another run, and files that arrive
  after that are left for the next release.
- A ledger or a report is known by its beginning, so one that's only changed further on is refused too. One
  that's set aside, such as a backup, refuses nothing. If there are several, the message names one.
- A source with no questionnaires is refused. One with too few makes an empty release.
- The release folder must be new, and its parent must exist. The source, the release and the private
  folder can't be inside one another.
- Place names are compared exactly. A neighbor with no questionnaires is a warning in the report.
- A small group prefers a small partner, then one that's pooled at a higher level, then the smallest.
- A small group leaves its settlement or region only if no other group there can take it.
- A questionnaire that's refiled stays with its earlier group, whose folder moves up to cover it.
- An earlier group is shown safely if each version's share, and the share that's left out, is empty or
  reaches the minimum that applies to it today. A release takes a safe way with the most households, and
  of those, one with the fewest stand-ins.
- Among equal households, those who are withheld as cover or get a stand-in are picked at random, so a
  dry run may pick others. Cover comes from the version with the most households first.
- A household's newest version is the last to have been released for the first time. Only that one can
  stand in, and it can for a file that has gone back to an older version too.
- A household that was found by pairing gets no stand-in until a version of it has been released since.
  A ledger that can't say is taken to have paired each household with a withheld file that it never
  released. One with several releases and no trace of withheld files is taken to have paired them all.
- Links and special files in a `--previous` folder count as files that were never released. A file that's
  reached twice counts once. An unreadable file there stops the run, even if it wouldn't be used.
- The report lists a replaced correction under Withheld and its stand-in under Stand-ins, and neither
  under Released. Its warnings about identical files go by the stand-in's bytes.
- A correction that was withheld is recognized by its bytes too, if nothing else matches its household.
  The latest comes first.
- A place's pools are numbered in the order of their first file names.
- If two released versions of one questionnaire are both in the tree, one is withheld.
- A lower minimum doesn't weaken what earlier households were promised. A higher one pools the
  unchanged groups that are below it, but can't make researchers forget them.
- A dry run doesn't check that the release folder can be made.
- `--first` is required when there's no ledger, and refused when there is. A ledger that's damaged,
  or older than a report beside it, is refused.
- Modification and access times are 2000-01-01T00:00:00Z. Linux can't set change or birth times, so
  files are written in the order of their new paths. Modes are 644 and 755, less the umask.
- A run that fails late may use up a release number, and leave a report with no release. One that's
  killed may leave a private `.partial-tree-of-NAME` folder, which the next run for that name removes.
- If a household's old version is removed and several of its withheld files are left, the one that
  replaced it is its correction. If that one has moved too, any of them may be.
- A withheld version's path is forgotten once a release finds its household, and nothing left over at
  that path. Its bytes are never forgotten.
- A missing household loses a path once a release finds another's file there, but keeps its district. If it's
  then paired, the report gives its path as that district and a slash.
- Of a renamed form and its copies, one whose path has changed by a single name is taken first, and of
  equals, the first in byte order.
- A file with a listed one's bytes is paired as a listed one. If the list has changed and the district's
  paired households are all of one group, listed and unlisted files are paired together, in byte order.
- A listed file that's in doubt bars the households that know its path, or any bytes that it has had in doubt.
- A household that the list keeps out counts as missing from its group, in the report's Decisions too. The
  warning about versions that are in no `--previous` folder doesn't count a stand-in that the list bars.
- A listed file always gets the list's reason, even if it's a copy. An unlisted copy or second version keeps
  its own reason. Any other file that the list keeps out "may have the answers of a household that asked
  to be left out".
- The list's lines are compared with paths byte for byte, so they needn't be UTF-8, and a line of spaces is
  refused. If `--leave-out` is repeated, every list applies.
