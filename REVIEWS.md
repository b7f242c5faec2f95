# Reviews

The bugs below have since been fixed, except for the dangling link. Of the known gaps, the office's own
records are now refused.

## 2027-01-08, at 4e7d8a8: two bugs

I read the code, and tried the built program on: lists from pipes and links, and in other encodings; odd
file names and neighbor tables; folders inside one another and behind links; a ledger cut short; two runs
at once, a killed run, and forms changed during one; 100,000 households in 50,000 districts; and 40,000
identical forms. I also ran 1,500 random histories of up to seven releases, checking group sizes, each
file's fate, listed bytes and exit codes. None of that showed a bug. Both came from histories made by hand.

Below, the minimum is 5, the neighbor table has only its header, and all forms differ unless it says so.

### Bug 1: re-saving a district that has listed forms gives a tiny place away

1. Q/C/c has 01.txt to 10.txt, and Q/T/t has 2 forms. The list has Q/C/c/01.txt to 05.txt. Release 1 is
   Q/pool-1 with 7.
2. Save all ten of Q/C/c again, in new bytes, as 01.csv to 10.csv. Remove the old files, change the list to
   01.csv to 05.csv, and make release 2.

**Right:** an empty release, which is what the program makes if the re-saved forms keep their names.
SPEC.md says that a later release never splits a pool so that subtraction reveals a smaller group, and
rule 8 in NOTES.md promises that for just this kind of re-saving. No household came or went.

**Seen:** release 2 is Q/C/c with households 06 to 10, the pool's own five. 7 less 5 is the 2 of Q/T/t.
The exit code is 0, and there's no warning.

One listed form is enough to do another harm. Q/C/c has 1.txt to 9.txt, 1.txt is listed, and release 1 has
8. After the same re-saving, releases 2 and 3 are empty. Under the old names both have all 8.

### Bug 2: a form that took a withdrawn form's name is mistaken for it, and a listed household goes out

All files are in Q/C/c.

1. Release 1 has 01.txt to 08.txt. Then 09.txt to 13.txt arrive, and release 2 has 13.
2. Household 13 withdraws: remove 13.txt. Rename 08.txt to 13.txt. Release 3 has households 01 to 08, rightly.
3. Correct household 08's form in place, at 13.txt. Make release 4, with releases 2 and 3 as `--previous`.
4. Put household 08's old version beside it as `13 old.txt`. List Q/C/c/13.txt, and make release 5.

**Right:** release 4 has households 01 to 08, with a stand-in for 08. Release 3 found that household at
13.txt, and a form that's corrected in place never counts as a second household (rule 10). Household 13 is
gone, so it has no stand-in (rule 12). Release 5 has none of household 08's answers, since the ledger links
the listed path to it (rule 14, and "by its bytes, its path or pairing" in README.md). The program gets all
of this right if 08.txt is renamed to 14.txt instead.

**Seen:** release 4 has households 09 to 13, **with the withdrawn form as a stand-in,** and withholds 01 to
08. Release 5 has 01 to 08, **with the listed household's old answers.** Neither has a warning. README.md's
limit on "any other file that's taken for the household" may excuse the stand-in, but not the rest.

It needn't be two batches. With one release of 12, 12.txt moved over 03.txt, a release, and a correction
of 03.txt, the withdrawn form went out in 2 runs of 6.

### Known gaps, for the owner to decide

README.md or NOTES.md names each of these, and some have been settled before, so they aren't counted as
bugs. I saw each one, and none gave a warning unless it says so. "The pool" is Q/C/c's 5 with Q/T/t's 2.

Private records go out:

- Stray files count as households. A copy of the private folder at Q/C/office had **its ledger and its
  report released** once three newcomers arrived. So were a dry run's report and the `--leave-out` list
  itself, when kept in a district. And 4 forms with a notes.txt went out under their district's name.

A household that's listed, or has withdrawn, goes out:

- The list is forgotten for one release.
- The forms are renumbered, and the list's old path now names a neighbor's form, so it's accepted.
- 3.txt is listed before it's ever released, and an older version lies beside it as `3 old.txt`.
- A latecomer takes 8.txt, and household 8's correction is filed and listed as 9.txt. Its old version goes
  out as a stand-in. README.md says to act where a listed form isn't recognized, but the report doesn't say
  whether it was.
- A latecomer takes a withdrawn form's path, or was once paired with it. The withdrawn form stands in.

The pool is given away, as 7 less 5:

- Q/C/c is re-saved under new names, and the old files are kept.
- Its forms are renamed to `N old.txt` before one release, and their corrections are filed after it.
- It's re-saved and the district is renamed, with no release in between.
- Its settlement is filed twice. This one is warned of, but the release is made.
- It's re-saved under new names, and five latecomers sort first. The five that go out as newcomers are the
  pool's own, which a researcher who recognizes the answers can use.
- With 3 in Q/T/t, a first release at minimum 3 is thrown away. The next has a pool of 8. If the 3 are then
  removed or listed, the one after has Q/C/c with 5.

Identical answers:

- Three forms and two copies of one go out as a district of 5, with a warning.
- If 4 of 8 households gave the same answers, listing one of them empties the release.

## 2027-01-08, at 95ce0f3: three more bugs, and two small ones

I looked where the review above didn't. I ran 1,500 random histories of up to 14 releases, with a referee
who knows whose each file really is. They correct, revert, copy, rename, refile, withdraw and list forms.
35 failed, which led to bug 3, and none did once no form was renamed or refiled while it had a copy. Bugs 1
and 2 came from histories made by hand.

These showed no bug: odd place names, through the ledger and into a second release; file times far in the
past and future; folders 300 deep; a 4.3 GB form; limits on file size and open files; empty arguments, and
`..` in paths; a chain and a star of 20,000 neighbors, and 700 that are all neighbors; minimums from 1 to
the largest integer; and a group with 80 released versions. I didn't rerun the two bugs above. The code
hasn't changed since they were found.

Below, the minimum is 5, the neighbor table has only its header, and all forms differ unless it says so.

### Bug 1: re-saving a district that has lost households gives a tiny place away

1. Q/C/c has 01.txt to 10.txt, and Q/T/t has 2 forms. Release 1 is Q/pool-1 with 12.
2. Remove Q/C/c/01.txt to 05.txt. Release 2 is Q/pool-1 with 7, rightly.
3. Save 06.txt to 10.txt again, in new bytes, as 06.csv to 10.csv. Remove the old files, and make release 3.

**Right:** an empty release, which is what the program makes if the re-saved forms keep their names.
SPEC.md forbids the split, and rule 8 in NOTES.md rules it out for just this kind of re-saving.

**Seen:** release 3 is Q/C/c with households 06 to 10. **7 less 5 is the 2 of Q/T/t.** There's no warning,
and `--previous` makes no difference.

Unlike bug 1 above, this needs no list. README.md says that pairing may join the wrong two, but gives only a
researcher who recognizes the answers as the danger. Here the bare counts are enough.

### Bug 2: two districts' equal corrections are swapped by a renaming, and a withdrawn household goes out

Give each release all the earlier ones as `--previous`.

1. Q/C/c and Q/D/d each have 01.txt to 08.txt. Make release 1.
2. Correct Q/C/c/01.txt and Q/D/d/02.txt in place, both to `vacant`. Release 2 has both districts, with a
   stand-in in each, rightly.
3. Rename the region Q to N, and make release 3.
4. Remove N/C/c/01.txt, whose household withdraws, and make release 4.

**Right:** release 3 has N/C/c and N/D/d, since nobody changed district. Release 4 has only N/D/d's 8, since a
missing household gets no stand-in (rule 12). The office made a release between changing the bytes and
renaming the place, as README.md asks.

**Seen,** in 9 runs of 20: release 3 has N/pool-1 and N/pool-2, so both districts lose their names. Release 4
has N/C/c's 8 as a pool, **with the withdrawn household's answers as a stand-in,** and withholds all of N/D/d.
There's no warning. The other 11 runs were right. It happens as often if step 3 renames both settlements, or
just the two files within their districts.

### Bug 3: a form that's renamed beside a copy, and later corrected in place, counts twice or escapes the list

All files are in Q/C/c.

1. Release 1 has 01.txt to 12.txt.
2. Copy each to NN.copy.txt. Release 2 withholds the copies, rightly.
3. Rename each NN.txt to NN.csv, with the same bytes, and leave the copies. Make release 3.
4. Correct each NN.csv in place, and make release 4.

**Right:** 12 households, as in every run without the renaming. A form that's corrected in place never counts
as a second household, wherever its copies are kept (rule 10).

**Seen,** in 15 runs of 20: **Q/C/c has 17 to 21 households,** some in both versions. The report's warnings
number just the corrections that were withheld.

One form is enough to get past the list. Do steps 2 to 4 to 01.txt alone, and list Q/C/c/01.csv for release 4.
In 7 runs of 20 it has all 12, **with the listed household's old answers,** and no warning. The rest have 7,
without them, as does every run without the renaming.

README.md excuses a backup that's taken for its household "if a release found the form itself gone". Here
every release found the form, and release 3 saw it at 01.csv with its released bytes. If that limit is meant
to cover a renaming, it doesn't say so, and neither does rule 10.

### Two small bugs

- With no `office` yet, run `ln -s office lk`, and then a first release to `lk/out` with `--private office`.
  It should be refused, since the release and the private folder can't be inside one another (NOTES.md). It
  exits with 0, and the release is at office/out, beside the ledger.
- A release with `>/dev/full` is made and recorded, but exits with 101. README.md gives only 0, 1 and 2.

### Known gaps, for the owner to decide

- **A pool that a raised minimum made doesn't stay together.** Q/A/a and Q/B/b are released with 3 each at
  minimum 3, and then as a pool of 6 at minimum 5, with Q/A and Q/B as neighbors. Five forms arrive in Q/A/a
  and five in Q/B/z. Release 3 has Q/A/a and Q/B/pool-1, each with 3 of the pool's files, and no warning.
  NOTES.md says that researchers can't forget the groups of 3, but one who only got releases 2 and 3 learns
  them here. README.md says that an earlier pool stays together unless each district's share of it reaches
  the minimum.
- **A backup folder can name the release's folder.** Q/C/c's 5 and Q/T/t's 2 are pooled, backed up to Q/C/old,
  and corrected in place. Release 2 has all 7 under Q/C/old, so Q/T's two go out under a settlement that they
  aren't in (rule 4). The report warns of each correction, but the release is made.
