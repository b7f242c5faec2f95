# settlepool

Copies a census tree, `REGION/SETTLEMENT/DISTRICT/questionnaire`, for outside researchers. Folders
with too few households are pooled, files get random names and one time, and a private report
records every decision. A private ledger keeps later releases safe from subtraction. It runs on Linux.

## Try it

`stet build` writes the program to tmp/main.

    cd tmp && cp main settlepool
    file_forms() { mkdir -p "census/$1"; for n in $(seq "$2"); do echo "$n of $2" > "census/$1/$n.txt"; done; }
    file_forms 'Qikiqtaaluk/Iqaluit/Apex' 8
    file_forms 'Qikiqtaaluk/Grise Fiord/Shore' 3
    file_forms 'Qikiqtaaluk/Resolute/Bay' 4
    printf 'place,neighbor\nQikiqtaaluk/Grise Fiord,Qikiqtaaluk/Resolute\n' > neighbors.csv

    ./settlepool census spring --minimum 5 --neighbors neighbors.csv --private office --first

spring/ now has Qikiqtaaluk/Iqaluit/Apex with 8 files, and Qikiqtaaluk/pool-1 with 7.
office/report-1.txt says why, and what became of each file. To preview the next release, and make it:

    ./settlepool census autumn --minimum 5 --neighbors neighbors.csv --private office --dry-run
    ./settlepool census autumn --minimum 5 --neighbors neighbors.csv --private office --extension txt

**Use the same private folder for every release of a census, back it up, and never share it.** Each
release limits the later ones, so try `--dry-run` first.

A row of the neighbor table names two regions, settlements or districts, and holds both ways. The
exit code is 0 on success, 2 if the command was refused, and 1 if a file couldn't be read or written.

## How it pools

One file is one household, except as below. Contents are copied byte for byte, so the office has to
clean any answers that name a place.

It works within each settlement, then each region, then the whole census. Small groups first join
their neighbors. Those that are left are lifted into one pool, and if that's still small, it joins
another group in the same place. A pool's path names only the place that all its members share.

Researchers can match files between releases by their bytes. So in a later release:

- An earlier pool stays together, unless each district's share of it reaches the minimum.
- New questionnaires are pooled among themselves, and withheld until there are enough. So a
  district's households may be in both its own folder and a pool.
- If a few of a group are withdrawn or corrected, they're left out along with enough others to hide them.

## Re-saved and copied forms

The forms carry no serial number, so a released household is recognized by its file's bytes or its
path. Two rules cover the files that this leaves over:

1. **A file with the bytes of any released version of a form is withheld as a copy.** It counts toward
   no group, and is never paired.
2. **A district's other unrecognized files count as corrections of its missing households,** which are
   the released ones that were last found there, however long ago. They pair one for one, both in byte
   order of path, and the report lists the run's pairs under Decisions. Only the rest are newcomers.

Their limits:

- A form that changes both its bytes and its district isn't recognized. Its household counts as
  missing, and its file as someone else's. So make a release between re-saving forms and renaming
  their place. It counts even if it withholds them.
- A true latecomer may be taken for a correction, and be withheld as one. If it's released as one and
  the missing form then returns, one of the two is withheld.
- A pair may join the wrong two, even from different groups. That's safe against matching bytes, but
  not against a researcher who recognizes the same answers in other bytes.
- A household isn't missing while its old bytes are still in the tree, even as a copy. Its new version
  then counts as another household, so remove the old files when you re-save.
- A true latecomer with the very same bytes as a released form is withheld as a copy.
- A copy isn't recognized once its bytes change. One that takes a released household's path counts as
  that household's correction.
- Identical files that are first released together count as separate households, and so do copies
  that the ledger already holds. The report warns if a folder, or its newcomers, would be too few
  without the identical files.

## What's checked

**Checked on every run.** An audit stops the run unless each questionnaire has exactly one fate, each
group holds the minimum, no folder names a tiny or a wrong place, and no set of households that the
ledger can tell apart is smaller than it was promised. It's proved that a plan which passes has those
properties. The runtime lets the program write only to the release and the private folder.

**Proved.** A dry run writes no file. Given how many of a group are present and absent, the number
withheld to hide the absent ones is the smallest that's safe. Counting them is only tested. A file
with the checksum of a form in the ledger is never taken for a newcomer, nor any other file for a copy.
That copies are then withheld, and never paired, is only tested.

**Only tested.** That plans pass the audit; that the scan finds every file; that the tree and the
report match the plan; names, times and modes; and crashes, disk faults and simultaneous runs. That
the ledger sees all that a researcher could is tested against a simulated one, on generated histories.
Pairing is tested on examples, and on histories of latecomers and re-saved places, where new names
must give the same counts as the old ones.

A release of 344,000 households took 29 seconds and 1 GB of memory, and the next, with every form
re-saved, took 32 seconds and 1.2 GB.
