# settlepool

settlepool is a Linux program that copies a census for outside researchers without giving away its smallest places.
Crews file one form (a questionnaire) for each household, under `REGION/SETTLEMENT/DISTRICT`. The program pools the
districts that have too few households, and writes a *release* in which every file has a random name and the same
time. Each folder of a release is a *group*, and holds at least a minimum number of households.

The census office keeps a private folder. A *report* there records each release's decisions, and a *ledger* records
what researchers have seen, so that they can't find a small group by comparing releases.

## Making a release

Run these commands from the top of the project. They build the program, file a small census and release it.

    stet build
    demo=$(mktemp -d) && cp tmp/main "$demo/settlepool" && cd "$demo"
    file_forms() { mkdir -p "census/$1"; for n in $(seq "$2"); do echo "$1 $n" > "census/$1/$n.txt"; done; }
    file_forms 'Qikiqtaaluk/Iqaluit/Apex' 8
    file_forms 'Qikiqtaaluk/Grise Fiord/Shore' 3
    file_forms 'Qikiqtaaluk/Resolute/Bay' 4
    printf 'place,neighbor\nQikiqtaaluk/Grise Fiord,Qikiqtaaluk/Resolute\n' > neighbors.csv

    ./settlepool census spring --minimum 5 --neighbors neighbors.csv --private office --first

spring/ now has Qikiqtaaluk/Iqaluit/Apex with 8 files and Qikiqtaaluk/pool-1 with 7, and office/report-1.txt says
why. Only the first release takes `--first`. A row of the neighbor table names two regions, settlements or districts,
and holds both ways.

Now correct a form, preview the next release, and make it. Researchers could single out one changed form, so its old
version is taken from spring/ and *stands in* for it.

    echo corrected > census/Qikiqtaaluk/Iqaluit/Apex/1.txt
    ./settlepool census autumn --minimum 5 --neighbors neighbors.csv --private office --previous spring --dry-run
    ./settlepool census autumn --minimum 5 --neighbors neighbors.csv --private office --previous spring --extension txt

That prints `Release 2: 15 households (1 stand-in) in 2 groups, 1 file withheld`. If a household asks not to be shared,
put its form on a list.

    file_forms 'Qikiqtaaluk/Pangnirtung/Fiord' 6
    echo 'Qikiqtaaluk/Pangnirtung/Fiord/3.txt' > not-shared.txt
    ./settlepool census winter --minimum 5 --neighbors neighbors.csv --private office --previous autumn \
      --leave-out not-shared.txt

That prints `Release 3: 20 households (1 stand-in) in 3 groups, 2 files withheld`.

The exit code is 0 on success, 2 if the command was refused, and 1 if a file couldn't be read or written. It's also 1
if a release's summary can't be printed, and standard error then says that the release was made and recorded.

## What's proved and what's only tested

**Nothing proves that a file is taken for the right household.** Below, a household's file means the one that the
program took for it. Where that's wrong, every check can pass while a pool is given away, or a listed or withdrawn
household's answers go out. "Limits" gives the known cases, and the sections before it explain the words used here.
Files count as having the same bytes if their SHA-256 checksums are equal.

**These rules are checked on every run,** by an audit that stops the run if its plan breaks one. It's proved that a plan
which passes keeps them, and only tested that plans pass.

- Each form that was found is either released once or withheld.
- Each group holds today's minimum. So do its newcomers, and its files whose bytes have never been released, if it has
  any.
- No group is put under a tiny place, or under one that a member isn't in. No two groups share a folder, and no two
  files share a path.
- No cohort is smaller than the minimum that it was first released under. A raised minimum applies from then on,
  except that a cohort which was already smaller only has to stay whole.
- No copy, rival or file in doubt is released, unless the minimum is 1.
- A stand-in is its household's newest version, and replaces that household's file. A paired household gets none
  until a version of it has been released.
- No listed file is released or has a stand-in, and nothing is released with its bytes. If it's a known version of a
  released household, none of that household's known versions is released. Those are the ones in the ledger, its file,
  and the files at its known paths that were taken for nobody.

Each file is also checked against its checksum as it's copied, and the runtime lets the program write only to the
release and the private folder.

**These are proved,** as far as each item says.

- *The scan.* Each file that's found is either a form of the district that it's in, or is set aside. Finding every
  file, choosing which to set aside, and refusing the office's records are only tested.
- *The list.* It's refused just if a line is neither empty nor a form's path, and the first such line is named.
  Otherwise its paths are just its lines. Line endings, the byte order mark and passing every list on to the run are
  only tested.
- *Names.* A fresh name is 16 random bytes and the extension. That names have no say in who is withheld is only tested.
- *Recognizing.* No two files are taken for one household, and a file is taken for one only if they share a district or
  the ledger links them by bytes or path. A file with released bytes is taken for a household that released them or
  else for a copy, and no other file is a copy. A file that a household knows is neither paired nor a newcomer. No
  newcomer has the bytes of a correction or a rival in the tree, or is in a district with a missing household. That no
  file is a rival in vain, who is paired with whom, and which files are in doubt are only tested.
- *The ledger.* A release adds its households and their released bytes, and loses no earlier ones. Two households share
  a cohort just if the release shows them alike, and they shared one before or are both newcomers. No household's
  minimum is lowered. A stand-in is recorded as the version that it is, and its correction as withheld. A paired
  household stays marked until it's released, and each rival's path and bytes are recorded. A household that's found
  gets the release's number. A missing one loses each path where another is found again, and keeps those that have no
  file. That rivals last beyond the next release, what's assumed of an older ledger, and recording who was listed or
  in doubt are only tested.
- *Withholding.* In the numbers that are chosen for a cohort, each version's share, and the share that's left out, is
  empty or reaches its minimum. That they release the most households with the fewest stand-ins is only tested, and so
  is counting and picking the households.
- *Writing.* The program asks for each released file to be written once at its planned path, in order of path and with
  the uniform modification time. It asks for no empty folder but an empty release's own. That the disk then has this
  tree is only tested.
- *The order of a run.* A release takes the lock before it reads the ledger, and the audit goes by that ledger. The
  audited plan is recorded once its last file is copied, and no release succeeds without that. A dry run writes no
  file. That the lock is held to the end, and that the release appears only after it's recorded, is only tested.

**Everything else is only tested.** That includes which groups are pooled, the pools' numbers, reading the `--previous`
folders and that they never shrink a release, the report and its warnings, saving the ledger, times and modes, crashes,
disk faults and simultaneous runs. src/scenes runs the whole program on a simulated machine, and test/ runs it on a real
disk. src/simulations plays generated histories that stay within the limits below. Two researchers there try to isolate
a small group by bytes and by counts. Referees check that re-saved, corrected and renamed forms count once, and that a
listed household's answers stay out.

## Before each release

1. Use the same private folder for every release of a census. Back it up, and never share it. If an earlier build
   made it, make one release with this build before you rename, re-save or correct anything.
2. Make one kind of change between two releases. In particular, don't re-save forms while you rename their place, or
   while others are withdrawn or listed.
3. Clean any answers that name a place.
4. Clear the districts of all but forms. Remove notes, old lists, backups, and **the old files of re-saved forms.**
5. Bring the `--leave-out` list up to date with today's paths, and **give it to every release.** List a household's
   other versions too.
6. Take every copy of any version that must not go out again out of the `--previous` folders. That includes the
   versions of withdrawn and listed forms.
7. Try `--dry-run` first, and read its warnings.
8. Look through the finished release before you hand it over.

## How it pools

Each file in a district counts as one household's form. Files whose names end in .bak, .tmp, .old or .orig, in any
capitals, are *set aside* as backups, though places may have such names. NOTES.md lists the other files that are set
aside. The run is refused, even a dry run, if a form begins like one of the program's ledgers or reports, however old,
or has the very bytes of one of the run's lists. The message names the file.

The program works within each settlement, then each region, then the whole census. Small groups first join their
neighbors. Those that are left are lifted into one pool, and if that's still small, it joins another group in the same
place. A pool's path names only the place that all its members share.

Researchers can match files between releases by their bytes. A *cohort* is a set of households that every release has
shown alike: in the same folder and changed at the same time, or not at all. The report calls it an earlier group.
Later releases keep each cohort large enough in these ways:

- A cohort stays together, unless each district's share of it reaches the minimum.
- *Newcomers,* which have never been released, are pooled among themselves and withheld until there are enough. So a
  district's households may be in both its own folder and a pool.
- If a few of a cohort are missing or corrected, they're left out along with enough others to hide them, unless the
  corrections have stand-ins. Each version's share, and the share that's left out, is empty or reaches its minimum. Of
  the ways to do that, a release takes one with the most households, and then the fewest stand-ins.
- A lower minimum doesn't weaken what a cohort was promised. A cohort that's below a raised minimum is pooled while
  it's unchanged, and withheld once it changes, since bytes that researchers haven't seen get today's minimum. Its
  corrections then wait for a lower minimum, and aren't pooled with other changed or new forms, though their
  stand-ins can be.

## Recognizing households

The forms carry no serial number, so a released household is recognized by bytes and paths. A household *knows* the
paths where a release last found its form and its rivals, and the bytes that were withheld for it. It's *missing* if no
file is taken for it. The first of these rules that fits a file applies, unless the file is in doubt.

1. **A file with released bytes** is taken for the household that released them. Any further file with that household's
   released bytes is withheld as a *copy.* If a copy overwrote another household's form, that household is missing.
2. **A file that a missing household knows** is its *correction.* Equal corrections that have moved are told apart by
   their districts and their names.
3. **A file that a found household knows** is withheld as its *rival,* since it may be another version of the same form.
   So is a file with the bytes of its correction. If a form is renamed beside its copies, any of them may be taken for
   it, and it then knows the others' paths too. The report's warning names both files, so that you can remove the
   outdated one. A rival is withheld while it keeps its path or its bytes, and becomes the correction once the old
   version is removed.
4. **A district's other files are *paired* with its missing households,** and count as their corrections. The
   households that were found most recently come first. Among them, listed files go to those that were listed then,
   and unlisted files to the others, as far as their numbers allow. They pair one for one in byte order of path, and
   the report lists the pairs under Decisions.
5. **The rest are newcomers.**

## Files in doubt

If a file fits several households, the one that was found most recently wins. **If that doesn't settle it, the file is
withheld as in doubt,** with a warning in the report. It's taken for nobody, so those households count as missing. That
happens in four situations:

- A district's unrecognized files are too few for households of several cohorts that went missing together, as when
  some forms are withdrawn or listed just as the rest are re-saved.
- A withheld correction is renamed over the form of a household that goes at the same time.
- Equal corrections are renamed, and neither their districts nor their names tell them apart.
- A file appears at the path of a household that was gone, just as others in its district go missing.

A file stays in doubt while it keeps its path or its bytes. It's never a newcomer, but one of the first kind is paired
once its district has enough files.

To settle a doubt, put the file back at the path where its household was last found. If that's where it is, replace it
with the household's released version, make a release, and then correct it in place. The earlier reports give both the
path and the version. To free a *latecomer* (a new household's form) that's in doubt or a rival, change both its name
and its bytes between two releases.

## Stand-ins

A household's *newest version* is the last of its versions to have been released for the first time. If its file now
differs from that and has to wait, the newest version is taken from the `--previous` folders and stands in for it, placed
by where the household is filed today. The correction is listed as withheld, and goes out once enough have gathered. A
missing household gets no stand-in, since it may have withdrawn. Nor does a paired one, until a version of it has been
released since.

`--previous` may be repeated. The files in its folders are known by their bytes, and links there aren't followed. It's
refused with `--first`, or if a folder is, holds or is inside the source, the new release or the private folder. The run
stops and records nothing if a folder can't be read, or a stand-in changes before it's copied.

The report's Stand-ins section gives each correction's path, the earlier file and its new path. One warning counts the
folders' files that were never released, which are ignored. Another counts the households that were left out and would
have been allowed a stand-in, but whose version was in none of the folders.

## Leaving households out

`--leave-out` names a text file with one form's path on each line, relative to the source. If it's repeated, every list
applies. Paths are compared exactly, but empty lines, repeated lines, Windows line endings and a byte order mark are
allowed. Any other line refuses the run, even one that names a folder or a backup, and the message gives the first such
line's number. A list that can't be read stops the run, and nothing is recorded.

Each listed file is withheld, along with any file that has the same bytes. If it may be a released household's, by its
bytes, its path or pairing, that household's other versions and their copies are withheld too, and it gets no stand-in.
The household then counts as missing, so some or all of its cohort are left out to hide it.

## Limits

### What the program can't see

- Contents are copied byte for byte, so an answer that names a place goes out.
- **A stray file, such as notes.txt, counts as a household.** So does a list that the run wasn't given, and a ledger or
  report whose first lines have changed, even just in their line endings.
- A true form that's named like a backup is set aside. If it was once released, its household counts as missing.
- A private folder or a release can be made inside an earlier release that isn't given to `--previous`.
- A release that's reached through a link to a private folder that doesn't exist yet lands inside that folder.

### Changing the minimum

- Every recorded release counts as seen, even if it then fails or is thrown away. So if it had a group of 3 under a
  minimum of 3, those 3 can later go missing with nobody left out to hide them, even if researchers only ever get
  releases with a higher minimum.
- A pool that a raised minimum made can later split into its older, smaller cohorts.

### A household that counts twice

- **A new version that arrives under a new name beside its old one counts as another household,** with no warning, and
  can give a pool away. So does a backup of a version that no release has found.
- A household's last path is that of the file that was last taken for it. That's its backup's, if a release found the
  form itself gone, empty or a second hard link, or if a build that knew no rivals made a release beside the correction.
  A correction at the form's own path then has a new name.
- A form that changes both its bytes and its district between two releases counts as someone else's, and its household
  as missing. A release in between prevents that, even if it withholds the form.
- A copy isn't recognized once its bytes change, unless it has been withheld as a rival, or a release has found it since
  the form was renamed. A form that's renamed while a copy takes its old name looks like that copy.
- Identical files that are first released together count as separate households, and so do copies that the ledger
  already holds. The report warns if a group, or its newcomers, would be too few without them.
- **A folder that's filed twice can give a pool away,** since researchers can match identical files in different groups.
  The report warns of each group that would be too small without them, but the release is still made. The warning
  compares only that release's groups, and counts a group's old and new files together.

### A file that's taken for the wrong household

- A correction in place is never doubted: new bytes at a path that the last release found are that household's. So forms
  that are re-saved under one another's names are mixed up, and a copy of a correction at another household's own path
  counts as that one's correction.
- Pairing goes by numbers, and may join the wrong two, even from different cohorts. The counts are then those that the
  old names would give, unless some left just as others came, or the list changed. That's safe against matching bytes,
  but not against a researcher who recognizes the same answers in other bytes.
- Copies of forms that were re-saved under new names since the last release are paired like any other files, and can
  crowd out the true ones.
- A latecomer may be taken for a correction, and be withheld as one. If it's released as one, it and the missing form
  are versions of one household. If that form then returns, one of the two is withheld, and the latecomer's answers can
  stand in for it.
- A latecomer is a rival if it takes a renamed form's name, has a correction's very bytes, or was paired with a household
  whose form has since returned. It becomes that household's correction if the other file goes.
- A latecomer or a correction with the very bytes of another's released form is withheld as a copy.
- Households with the very same answers are mixed up if one takes the other's name or district, or if those answers have
  been released and both are renamed.
- If a pool's forms are backed up in one district's folder and corrected in place, the release puts them all under that
  folder's name. The report warns of each correction.
- A file in doubt that's put at the wrong household's path may be taken for that one. One that's taken out of the tree
  for a release is forgotten.

### Stand-ins and lists

- **Researchers get a stand-in's outdated answers without being told,** and any newest version in the `--previous`
  folders may go out again. Reading those folders may move their access times.
- A withdrawn form goes out as a stand-in if another file is taken for its household without being paired. That can be a
  latecomer at its very path, or one that was its rival. It can also be one that was once paired with it, since pairing
  is forgotten once the form has returned and been released.
- The list isn't remembered, so a form that's no longer listed can go out again. It goes by today's paths, and can't
  hold one with a line break.
- A listed household's other versions go out if nothing links them to the listed file. That can happen if the household
  was never released, if the listed file is in doubt, or if one of these limits keeps either file from being recognized.
- The list errs on the side of withholding. It also keeps out another household with the very same answers, and one that
  a listed latecomer was taken for or is a rival of.

### A private folder from an earlier build

Such a folder keeps working, but earlier mistakes aren't undone. Until a release with this build records the rest, it may
not say when each household was last found, who was listed or where the copies were.

- Its households count as found equally long ago. So re-saved forms are in doubt if their district had several cohorts,
  and has lost or listed some forms. So is a correction at a path that two households have had.
- Forms that are re-saved under the names of ones that had gone aren't noticed, and nor is a correction of a form that
  was renamed beside its copy.
- If it's from before `--previous`, each household with a withheld correction is assumed to have been paired.

## Time and memory

A release of 340,000 households took 30 seconds and 1.2 GB of memory. The next, with every form re-saved, took 33
seconds and 1.2 GB. One with 40,000 stand-ins took 38 seconds and 1.3 GB, and 44 seconds once every region was renamed.
One with 20,000 listed forms took 27 seconds and 1.1 GB, and one with every form corrected beside its backup took 51
seconds and 1.8 GB.
