# settlepool

Copies a census tree, `REGION/SETTLEMENT/DISTRICT/questionnaire`, for outside researchers. Folders
with too few households are pooled, files get random names and one time, and a private report
records every decision. A private ledger keeps later releases safe from subtraction. It runs on Linux.

## Try it

`stet build` writes the program to tmp/main.

    cd tmp && cp main settlepool
    file_forms() { mkdir -p "census/$1"; for n in $(seq "$2"); do echo "$n of $2" > "census/$1/$n.txt"; done; }
    file_forms 'Qikiqtaaluk/Iqaluit/Apex' 8
    file_forms 'Qikiqtaaluk/Grise Fiord/Shore' 3
    file_forms 'Qikiqtaaluk/Resolute/Bay' 4
    printf 'place,neighbor\nQikiqtaaluk/Grise Fiord,Qikiqtaaluk/Resolute\n' > neighbors.csv

    ./settlepool census spring --minimum 5 --neighbors neighbors.csv --private office --first

spring/ now has Qikiqtaaluk/Iqaluit/Apex with 8 files, and Qikiqtaaluk/pool-1 with 7.
office/report-1.txt says why, and what became of each file. To preview the next release, and make it:

    ./settlepool census autumn --minimum 5 --neighbors neighbors.csv --private office --dry-run
    ./settlepool census autumn --minimum 5 --neighbors neighbors.csv --private office --extension txt

**Use the same private folder for every release of a census, back it up, and never share it.** Each
release limits the later ones, so try `--dry-run` first.

A row of the neighbor table names two regions, settlements or districts, and holds both ways. The
exit code is 0 on success, 2 if the command was refused, and 1 if a file couldn't be read or written.

## How it pools

It works within each settlement, then each region, then the whole census. Small groups first join
their neighbors. Those that are left are lifted into one pool, and if that's still small, it joins
another group in the same place. A pool's path names only the place that all its members share.

Researchers can match files between releases by their bytes. So in a later release:

- An earlier pool stays together, unless each district's share of it reaches the minimum.
- New questionnaires are pooled among themselves, and withheld until there are enough. So a
  district's households may be in both its own folder and a pool.
- If a few of a group are withdrawn or corrected, they're left out along with enough others to hide them.

## What's checked

**Checked on every run.** An audit stops the run unless each questionnaire has exactly one fate, each
group holds the minimum, no folder names a tiny or a wrong place, and no set of households that the
ledger can tell apart is smaller than it was promised. It's proved that a plan which passes has those
properties. The runtime lets the program write only to the release and the private folder.

**Proved.** A dry run writes no file. Given how many of a group are present and absent, the number
withheld to hide the absent ones is the smallest that's safe. Counting them is only tested.

**Only tested.** That plans pass the audit; that the scan finds every file; that the tree and the
report match the plan; names, times and modes; and crashes, disk faults and simultaneous runs. That
the ledger sees all that a researcher could is tested against a simulated one, on generated histories.

A release of 343,000 households took 28 seconds and 1 GB of memory.
