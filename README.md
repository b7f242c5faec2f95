# settlepool

Copies a census tree, `REGION/SETTLEMENT/DISTRICT/questionnaire`, for outside researchers. Folders
with too few households are pooled, files get random names and one time, and a private report
records every decision. A private ledger keeps later releases safe from subtraction. It runs on Linux.

## Try it

`stet build` writes the program to tmp/main.

    cd tmp && cp main settlepool
    file_forms() { mkdir -p "census/$1"; for n in $(seq "$2"); do echo "$n of $2" > "census/$1/$n.txt"; done; }
    file_forms 'Qikiqtaaluk/Iqaluit/Apex' 8
    file_forms 'Qikiqtaaluk/Grise Fiord/Shore' 3
    file_forms 'Qikiqtaaluk/Resolute/Bay' 4
    printf 'place,neighbor\nQikiqtaaluk/Grise Fiord,Qikiqtaaluk/Resolute\n' > neighbors.csv

    ./settlepool census spring --minimum 5 --neighbors neighbors.csv --private office --first

spring/ now has Qikiqtaaluk/Iqaluit/Apex with 8 files, and Qikiqtaaluk/pool-1 with 7.
office/report-1.txt says why, and what became of each file. To preview the next release, and make it:

    ./settlepool census autumn --minimum 5 --neighbors neighbors.csv --private office --dry-run
    ./settlepool census autumn --minimum 5 --neighbors neighbors.csv --private office --extension txt

Now correct a form. That would take all of Apex out with it, unless its old version stands in:

    echo corrected > census/Qikiqtaaluk/Iqaluit/Apex/1.txt
    ./settlepool census winter --minimum 5 --neighbors neighbors.csv --private office \
      --previous spring --previous autumn

This prints `Release 3: 15 households (1 stand-in) in 2 groups, 1 file withheld`.

If a household asks not to be shared, list its form:

    file_forms 'Qikiqtaaluk/Pangnirtung/Fiord' 6
    echo 'Qikiqtaaluk/Pangnirtung/Fiord/3.txt' > not-shared.txt
    ./settlepool census summer --minimum 5 --neighbors neighbors.csv --private office \
      --previous winter --leave-out not-shared.txt

This prints `Release 4: 20 households (1 stand-in) in 3 groups, 2 files withheld`. **The list has to be
given for every release.** It isn't remembered, so a form that's no longer listed can go out again.

**Use the same private folder for every release of a census, back it up, and never share it.** Each
release limits the later ones, even if it's never shared, so try `--dry-run` first and read its
warnings. A release that's recorded and then fails or is thrown away counts as seen too. So if it had a
group of 3 under a minimum of 3, those 3 can later go missing with no cover, even if researchers only
ever get releases with a higher minimum.

A row of the neighbor table names two regions, settlements or districts, and holds both ways. The
exit code is 0 on success, 2 if the command was refused, and 1 if a file couldn't be read or written. It's
also 1 if a release's summary can't be printed, and standard error then says that it was made and recorded.

## How it pools

One file is one household, except as below. Contents are copied byte for byte, so the office has to
clean any answers that name a place.

Files whose names end in .bak, .tmp, .old or .orig, in any capitals, are withheld as backups, even if
they're true forms. Places may have such names. If one of these files was once released as a household,
that household now counts as missing. **Other stray files, such as notes.txt, count as households,** and
removing them is the office's job.

The run is refused, even a dry run, if a questionnaire is one of the program's own ledgers or reports,
however old, or has the very bytes of one of the run's `--leave-out` lists. The message names the file, and
nothing is recorded. This has two limits:

- **Edited copies aren't recognized,** and nor is a list that the run wasn't given. A ledger or a report
  is known by its first lines, so any change to those hides it, even new line endings.
- **Nothing stops a private folder from being put inside an earlier release,** unless that release is
  given to `--previous`. Look through a release before you hand it over.

It works within each settlement, then each region, then the whole census. Small groups first join
their neighbors. Those that are left are lifted into one pool, and if that's still small, it joins
another group in the same place. A pool's path names only the place that all its members share.

Researchers can match files between releases by their bytes. So in a later release:

- An earlier pool stays together, unless each district's share of it reaches the minimum.
- New questionnaires are pooled among themselves, and withheld until there are enough. So a
  district's households may be in both its own folder and a pool.
- If a few of a group are withdrawn or corrected, they're left out along with enough others to hide them,
  unless the corrections have stand-ins. Each version's share of the group, and the share that's left
  out, is empty or reaches its minimum. Of the ways to do that, a release takes one with the most
  households, and of those, one with the fewest stand-ins.
- Bytes that researchers haven't seen get today's minimum. So if that's been raised, an old group below
  it is pooled while it's unchanged, and withheld once it changes. Even its true corrections then wait
  for a lower minimum, and aren't pooled with other changed or new forms. Their stand-ins can be pooled.

## Stand-ins

`--previous FOLDER` names an earlier release. It may be repeated, and works in dry runs. The folders are
only read, their files are known by their bytes, and links inside them aren't followed. The option is
refused with `--first`, or if a folder is, holds or is inside the source, the new release or the private
folder. The run stops and records nothing if a folder can't be read, or a stand-in changes before it's
copied.

A household's *newest version* is the last of its versions to have been released for the first time. If
its file now differs from that and has to wait, the newest version is taken from the folders and *stands
in* for it. Researchers see an unchanged form, placed by where the household is filed today. The
correction is listed as withheld, and goes out once enough have gathered. A missing household gets no
stand-in, since it may have withdrawn. Nor does one that was found by pairing (rule 3 below), until a
version of it has been released since.

The report's Stand-ins section gives each correction's path, the earlier file and its new path. One
warning counts the folders' files that were never released, which are ignored. Another counts the
households that were left out and would have been allowed a stand-in, but whose version was in none of
the folders.

Their limits:

- **Researchers get outdated answers without being told.**
- **An old version that must not go out again has to be taken out of the folders,** every copy of it.
- A latecomer at a withdrawn form's very path counts as its correction, and so gets a stand-in. So does
  any other file that's taken for the household without being paired, such as a latecomer that rule 2
  withheld while the form was still there. To withdraw a form for certain, take it out of the folders too.
- That a file was once paired isn't remembered. Say that a latecomer is paired with a removed form, which
  then returns and is released. If the form is now withdrawn for good, the latecomer counts as its
  correction, and the withdrawn form goes out again as a stand-in.
- Once a paired latecomer is released, it and the form that it was paired with are versions of one
  household, so the latecomer's answers can stand in for that form.
- A private folder from before this option can't say whether a withheld correction was paired, so it's
  assumed that it was. That household gets no stand-in until a version of it has been released.
- Reading the folders may move their access times, as any reading does.

## Leaving households out

`--leave-out LIST` names a text file with one questionnaire's path on each line, relative to the source.
Paths are compared exactly. Empty lines, repeated lines, Windows line endings and a byte order mark are
allowed. Any other line refuses the run, and the message gives the first one's number. That includes a
folder, and a file that's set aside, such as a backup. A list that can't be read stops the run. Nothing is
recorded in either case. If the option is repeated, every list applies.

Each listed file is withheld, and so is whatever else may have its household's answers:

- any file with the same bytes
- if it may be a released household's, by its bytes, its path or pairing, that household's other versions
  and their copies. So neither a backup nor a stand-in goes out in its place.

A listed household that was released before counts as missing, so others of its group are left out to
hide it. That may be the whole group.

The list's limits:

- **A version that can't be linked to the listed file has to be listed too.** That's one with other bytes,
  if the household was never released, if the listed file is in doubt, or if the limits below keep either
  file from being recognized.
  Where a listed form isn't recognized, take its old versions out of the `--previous` folders too.
- It goes by today's paths, so bring it up to date when forms are renamed. A path with a line break in
  it can't be listed.
- Doubt counts against sharing. Another household with the very same answers is left out too, and so is
  one that a listed latecomer was taken for, or is withheld beside under rule 2 below.
- Keep old lists out of the districts' folders, where they would count as households and be released.

## Re-saved and copied forms

The forms carry no serial number, so a released household is recognized by its file's bytes or its
path. A path belongs to the household that a release last found there. Equal corrections that have moved
are told apart by their districts and their names. Three rules cover the files that this leaves over, and
"Files in doubt" covers those that they can't settle:

1. **A file with the bytes of any released version of a form is withheld as a copy.** It counts toward
   no group, and is never paired. If it overwrote another household's file, that household is missing.
2. **A file that may be a second version from a counted household is withheld.** That's one at the last
   path of a household that another file was taken for, or with the bytes of a household's correction,
   whether that's in the tree or was withheld earlier. If a form is renamed beside its copies, either may be
   taken for it, and the others' paths count too. Such a file counts toward no group, and is never paired.
   The report's warning names the other file, and you should remove the outdated one. While the file
   keeps its path or its bytes, it's withheld from later releases too. Once the old version is
   removed, it's that household's correction.
3. **A district's other unrecognized files count as corrections of its missing households,** which are
   the released ones that were last found there. Those that were found most recently come first. Among
   them, listed files go to the ones that were listed then, and unlisted files to the others, as far as
   their numbers allow. They pair one for one, in byte order of path, and the report lists the run's pairs
   under Decisions. Only the rest are newcomers.

Their limits:

- A form that changes both its bytes and its district isn't recognized. Its household counts as
  missing, and its file as someone else's. So make a release between re-saving forms and renaming
  their place. It counts even if it withholds them.
- A true latecomer may be taken for a correction, and be withheld as one. If it's released as one and
  the missing form then returns, one of the two is withheld.
- Pairing goes by numbers, and may join the wrong two, even from different groups. The counts are then those
  that the old names would give, unless some left just as others came, or the list changed. That's safe
  against matching bytes, but not against a researcher who recognizes the same answers in other bytes.
- A new version that arrives under a new name beside its old one can't be told from a latecomer. It
  counts as another household, with no warning, **which can give a pool away, so remove the old files**
  before a release when you re-save. The same goes for a backup of a version that no release has found.
- A household's last path is that of the file that was last taken for it. That's the backup's, if a
  release found the form itself gone, empty or a second hard link, or was made beside a correction by a
  build without rule 2. A correction at the form's own path then has a new name, as above.
- Rule 2 also withholds a true latecomer that takes a renamed form's name, that has a correction's very
  bytes, or that was paired with a household whose form has since returned. It becomes that household's
  correction if the other file goes. To free it, change both its name and its bytes between two releases.
- A copy of a correction that's put at another household's own path counts as that one's correction,
  since households may give the same answers. So may copies of forms that were re-saved under new
  names since the last release: they're paired like any other files, and can crowd out true ones.
- A true latecomer or correction with the very same bytes as another's released form is withheld as a
  copy.
- A copy of a released form isn't recognized once its bytes change, unless rule 2 has withheld it, or a
  release has found it since the form was renamed. A form that's renamed while a copy takes its old name
  looks like that copy.
- Identical files that are first released together count as separate households, and so do copies
  that the ledger already holds. The report warns if a folder, or its newcomers, would be too few
  without the identical files.
- Researchers can match identical files in different folders, so **a folder that's filed twice can give
  a pool away.** Those files are released, since households may give the same answers. The report warns
  of each folder that would be below the minimum without them, and names one of the other folders. By
  then the release counts, unless it's a dry run. The warning compares only this release's folders, and
  counts a folder's old and new files together.

## Files in doubt

**If a file fits several households, the one that was found most recently wins. If that doesn't settle
it, the file is withheld as in doubt.** It's taken for nobody, so those households count as missing and get
no stand-in. The report gives the reason under Withheld, with a warning. That happens if:

- a district's unrecognized files are too few for households of several groups that went missing
  together, as when some forms are withdrawn or listed just as the rest are re-saved
- a waiting correction is renamed over the form of a household that goes at the same time
- equal corrections are renamed, and neither their districts nor their names tell them apart
- a file appears at the path of a household that was gone, just as others in its district go missing.

A file stays in doubt while it keeps its path or its bytes. It's never a newcomer, but one of the first
kind is paired once its district has enough files.

**What the office should do:** make a release between one kind of change and the next, and try `--dry-run`
first. To settle a doubt, put the file back at the path where its household was last found. If that's where
it is, replace it with the household's released version, make a release, and then correct it in place. The
earlier reports give both. To free a true latecomer, change its name and its bytes between two releases.

**The rule's limit** is a change that looks just like a simpler one, which raises no doubt:

- New bytes at a path that the last release found are that household's correction, so forms that are re-saved
  under one another's names are mixed up.
- Households with the very same answers are mixed up if one takes the other's name or district, or if those
  answers have been released and both are renamed.
- A file in doubt that's put at the wrong household's path may be taken for that one. And one that's taken out
  of the tree for a release is forgotten.

**A private folder from an earlier build** keeps working, under the same rule. It doesn't say when each
household was last found, who was listed, or where the copies were, so all count as found equally long ago.
So re-saved forms are in doubt if their district has lost or listed some, and had several groups. So is a
correction at a path that two households have had. Two things go unnoticed: forms that are re-saved under
the names of ones that had gone, and a correction of a form that was renamed beside its copy. **Make one
release with this build before you rename, re-save or correct anything,** which records what's needed.
Earlier mistakes aren't undone.

## What's checked

**Nothing proves that a file is taken for the right household.** Below, a household's file means the one
that the program took for it. Where that's wrong, every check can pass while a pool is given away, or a
listed or withdrawn household's answers go out. The limits above are such cases. Files count as having the
same bytes if their SHA-256 checksums are equal.

**Checked on every run.** An audit stops the run unless its plan keeps these rules. It's proved that
a plan which passes does keep them, and only tested that plans pass.

- Each questionnaire that the scan found is either released once or withheld.
- Each group holds today's minimum. So do its newcomers, and its files whose bytes have never been
  released, if it has any.
- No group is put under a tiny place, or one that a member isn't in.
- Groups have separate folders, and files have separate paths.
- Comparing releases sets apart no fewer households than the minimum that they were first released under.
  Two are set apart if a release has only one of them, or has them in different folders or versions. A raised
  minimum applies from then on, except that a group which was already smaller only has to stay whole.
- No file that's taken for a copy or a second version, or is in doubt, is released, unless the minimum is 1.
- A stand-in is its household's newest version, and is released in place of that household's file. A
  household that was paired gets none until a version of it has been released.
- No listed file is released or has a stand-in, and nothing is released with its bytes.
- If a listed file is a known version of a released household, none of its known versions is released. Those
  are the ones in the ledger, its file, and the files left over at its known paths. They don't include a file
  at its path that was taken for another household.

A copied file must also have the bytes that the scan found. The runtime lets the program write
only to the release and the private folder.

**Proved,** with where each proof stops:

- *The scan.* Each file that's found is either a questionnaire of the district that it's in, or set aside.
  That every file is found, which are set aside, and that the office's records are refused, is only tested.
- *The list.* It's refused just if a line is neither empty nor a questionnaire's path, and the first such
  line is named. Otherwise its paths are just its lines. Handling line endings and the byte order mark, and
  handing every list's paths on to the run, is only tested.
- *Names.* A fresh name is 16 random bytes and the extension. That the names have no say in who is
  withheld is only tested.
- *Recognizing.* No two files are taken for one household. A file is taken for one only if they share a
  district, or the ledger has the file's bytes or path for it. Of the three rules for re-saved and copied forms:
  1. A file with released bytes is taken for a household that released them, or else for a copy. This rule
     applies to no other file.
  2. A file is neither a newcomer nor paired if it's at a household's last path, or has a path or bytes that
     the ledger keeps as withheld for one. No newcomer has the bytes of a correction in the tree, or of a
     file that this rule withholds. That it withholds no others is only tested.
  3. A file is a newcomer only if its district has no missing household left. Who is paired with whom, and
     which files are in doubt, is only tested.
- *The ledger.* A release adds its households and their released bytes, and loses no earlier ones. Two
  households stay together just if they were together or are both newcomers, and the release shows them
  alike. No household's minimum is lowered. A stand-in is recorded as the version that it is, and its
  correction as withheld. A paired household stays marked until it's released, but what's assumed of an
  older ledger is only tested. The path and the bytes of each file that rule 2 withholds are recorded, but
  that they last beyond the next release is only tested. A household that's found again gets the release's
  number. A missing one loses each path where another is found again, and keeps those that have no file.
  Recording who was listed, and the files in doubt, is only tested.
- *Withholding.* In the numbers that are chosen for an earlier group, each version's share, and the share
  that's left out, is empty or reaches its minimum. That they release the most households, with the fewest
  stand-ins, is only tested, against a search of every way. So is counting and picking the households.
- *Writing.* The program asks for each released file or stand-in to be written once, at its planned path, and
  for no empty folder but an empty release's own. It asks in order of path, with the uniform modification
  time. That the disk then has this tree is only tested.
- *The order of a run.* A release takes the lock before it reads the ledger, and the audit goes by that
  ledger. The audited plan is recorded once its last file is copied, and no release succeeds without that.
  That the lock is held to the end, and the release appears only after it's recorded, is only tested. A dry
  run writes no file.

**Only tested,** besides those: which groups are pooled; pools' numbers; reading the `--previous`
folders, and that they never make a release smaller; the report, including its warnings and its list of
withheld files; saving and reading the ledger; times and modes on a real disk; and crashes, disk faults
and simultaneous runs. Generated releases are checked from their trees and reports alone.

That the ledger sees all that a researcher could is tested against two simulated ones, on generated
histories in which the minimum changes too. One follows bytes, and meets copies and identical files. The
other subtracts bare counts, in histories where no file can be taken for the wrong household. A third test
expects re-saved places to give the same counts under new names as under their old ones, also after
withdrawals and lists, and to count rightly or not at all if those come at the same time. A fourth corrects
forms in place, scatters their backups and copies, and expects each to count once. Both researchers and the
fourth test also meet stand-ins and lists, and that test expects none of a listed household's answers to go
out, whichever of its files is listed. A fifth renames, copies, corrects and withdraws forms, onto others'
names and to equal answers too, and expects none to be taken for another household's, within the limits
above.

A release of 340,000 households took 30 seconds and 1.2 GB of memory. The next, with every form re-saved,
took 33 seconds and 1.2 GB. One with 40,000 stand-ins took 38 seconds and 1.3 GB, and 44 seconds once every
region was renamed. One with 20,000 listed forms took 27 seconds and 1.1 GB, and one with every form corrected
beside its backup took 51 seconds and 1.8 GB.
