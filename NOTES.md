# Notes

README.md defines the words that are used here, and gives the limits within which these rules hold.

## Rules that must always hold
1. Every released group holds at least the minimum number of households. If it has any files that researchers
   haven't seen, it has at least today's minimum of those.
2. Each questionnaire appears exactly once, or is listed as withheld.
3. Nobody can isolate fewer households than the minimum by comparing releases, whether they match files by their
   bytes or subtract counts. That holds when a district's forms are re-saved under new names and the old files
   are removed, even if earlier releases found some of its forms gone or listed.
4. A released household counts once, and as itself, when its form is copied, corrected in place, or renamed,
   found by a release and then corrected. That holds wherever its backups and copies are kept, except that a copy
   of a correction at another household's own path counts as that household's correction.
5. A released path never names a tiny place, or a place that the household isn't in.
6. A released file's name, times and order say nothing about where it was filed, or about who was withheld.
7. A stand-in has bytes that its own household released. It appears only while that household is found in the
   crews' tree, and never beside another version of it. `--previous` never makes a release hold fewer households.
8. A release never has the answers of a household on its `--leave-out` list: not in the listed file, and not in a
   copy, another version or a stand-in that the tree or the ledger links to it. A slip in the list refuses the run.
9. A release appears whole or not at all, and never before its private records are saved. A run that's refused
   records nothing.
10. The crews' tree and the `--previous` folders are only read.
11. The private records never land in a release. A questionnaire that's an unedited ledger or report, or has the
    bytes of one of the run's lists, refuses the run.

## Other rules

### Reading the tree
- These are listed as withheld, and never counted: symbolic links, special files, a second hard link to a file,
  empty files, hidden names, names that begin with `~$` or end in `~`, Thumbs.db and desktop.ini in any capitals,
  and files that aren't directly in a district's folder.
- An unreadable folder or questionnaire stops the release, and so does a questionnaire that changes before it's
  copied. The tree is listed once, before any wait for another run, and files that arrive after that are left for
  the next release.
- A ledger or a report that's set aside, as a backup is, refuses nothing. If several refuse the run, the message
  names one.
- A source with no questionnaires is refused. One with too few makes an empty release.
- Place names are compared exactly. A neighbor with no questionnaires is a warning in the report.

### Folders and runs
- The release folder must be new, and its parent must exist, though a dry run checks neither. The source, the
  release and the private folder can't be inside one another.
- `--first` is required when there's no ledger, and refused when there is. A ledger that's damaged, from a newer
  version or older than a report beside it is refused.
- An extension is one or more letters and digits.
- Modification and access times are 2000-01-01T00:00:00Z. Linux can't set change or birth times, so files are
  written in the order of their new paths. Modes are 644 and 755, less the umask.
- A run that fails late may use up a release number, and leave a report with no release. One that's killed may
  leave a private `.partial-tree-of-NAME` folder, which the next run for that name removes.

### Pooling
- A small group prefers a small partner, then one that's pooled at a higher level, then the smallest. It leaves its
  settlement or region only if no other group there can take it.
- A questionnaire that's refiled stays with its cohort, whose folder moves up to cover it.
- Among equal households, those who get a stand-in or are withheld to hide others are picked at random, so a dry
  run may pick differently. The withheld come from the version with the most households first.
- A place's pools are numbered in the order of their first file names.

### Recognizing
- If two released versions of one questionnaire are both in the tree, one is withheld.
- Of a renamed form and its copies, one whose path has changed by a single name is taken first, and of equals, the
  first in byte order.
- A correction that was withheld is recognized by its bytes too, if nothing else matches its household. The latest
  comes first.
- If a household's old version is removed and several of its rivals are left, the one that replaced it is its
  correction. If that one has moved too, any of them may be.
- A rival's path is forgotten once a release finds its household, and nothing left over at that path. Its bytes are
  never forgotten.
- A missing household loses a path once a release finds another's file there, but keeps its district. If it's then
  paired, the report gives its path as that district and a slash.
- A file with a listed one's bytes is paired as a listed one. If the list has changed and the district's paired
  households are all of one cohort, listed and unlisted files are paired together, in byte order.

### Stand-ins
- A household's newest version can stand in for a file that has gone back to an older version too.
- An older ledger with several releases and no trace of withheld files is taken to have paired every household.
- Links and special files in a `--previous` folder count as files that were never released. A file that's reached
  twice counts once. An unreadable file there stops the run, even if it wouldn't be used.
- The report lists a replaced correction under Withheld and its stand-in under Stand-ins, and neither under
  Released. Its warnings about identical files go by the stand-in's bytes.

### Lists
- The list's lines are compared with paths byte for byte, so they needn't be UTF-8, and a line of spaces is refused.
- A listed file that's in doubt keeps out the households that know its path, or any bytes that it has had in doubt.
- A household that the list keeps out counts as missing in the report's Decisions too. The warning about versions
  that are in no `--previous` folder doesn't count a stand-in that the list keeps out.
- A listed file always gets the list's reason, even if it's a copy. An unlisted copy or rival keeps its own reason.
  Any other file that the list keeps out "may have the answers of a household that asked to be left out".
