# Reviews

## 2027-01-08, at 4e7d8a8: two bugs

I read the code, and tried the built program on: lists from pipes and links, and in other encodings; odd
file names and neighbor tables; folders inside one another and behind links; a ledger cut short; two runs
at once, a killed run, and forms changed during one; 100,000 households in 50,000 districts; and 40,000
identical forms. I also ran 1,500 random histories of up to seven releases, checking group sizes, each
file's fate, listed bytes and exit codes. None of that showed a bug. Both came from histories made by hand.

Below, the minimum is 5, the neighbor table has only its header, and all forms differ unless it says so.

### Bug 1: re-saving a district that has listed forms gives a tiny place away

1. Q/C/c has 01.txt to 10.txt, and Q/T/t has 2 forms. The list has Q/C/c/01.txt to 05.txt. Release 1 is
   Q/pool-1 with 7.
2. Save all ten of Q/C/c again, in new bytes, as 01.csv to 10.csv. Remove the old files, change the list to
   01.csv to 05.csv, and make release 2.

**Right:** an empty release, which is what the program makes if the re-saved forms keep their names.
SPEC.md says that a later release never splits a pool so that subtraction reveals a smaller group, and
rule 8 in NOTES.md promises that for just this kind of re-saving. No household came or went.

**Seen:** release 2 is Q/C/c with households 06 to 10, the pool's own five. 7 less 5 is the 2 of Q/T/t.
The exit code is 0, and there's no warning.

One listed form is enough to do another harm. Q/C/c has 1.txt to 9.txt, 1.txt is listed, and release 1 has
8. After the same re-saving, releases 2 and 3 are empty. Under the old names both have all 8.

### Bug 2: a form that took a withdrawn form's name is mistaken for it, and a listed household goes out

All files are in Q/C/c.

1. Release 1 has 01.txt to 08.txt. Then 09.txt to 13.txt arrive, and release 2 has 13.
2. Household 13 withdraws: remove 13.txt. Rename 08.txt to 13.txt. Release 3 has households 01 to 08, rightly.
3. Correct household 08's form in place, at 13.txt. Make release 4, with releases 2 and 3 as `--previous`.
4. Put household 08's old version beside it as `13 old.txt`. List Q/C/c/13.txt, and make release 5.

**Right:** release 4 has households 01 to 08, with a stand-in for 08. Release 3 found that household at
13.txt, and a form that's corrected in place never counts as a second household (rule 10). Household 13 is
gone, so it has no stand-in (rule 12). Release 5 has none of household 08's answers, since the ledger links
the listed path to it (rule 14, and "by its bytes, its path or pairing" in README.md). The program gets all
of this right if 08.txt is renamed to 14.txt instead.

**Seen:** release 4 has households 09 to 13, **with the withdrawn form as a stand-in,** and withholds 01 to
08. Release 5 has 01 to 08, **with the listed household's old answers.** Neither has a warning. README.md's
limit on "any other file that's taken for the household" may excuse the stand-in, but not the rest.

It needn't be two batches. With one release of 12, 12.txt moved over 03.txt, a release, and a correction
of 03.txt, the withdrawn form went out in 2 runs of 6.

### Known gaps, for the owner to decide

README.md or NOTES.md names each of these, and some have been settled before, so they aren't counted as
bugs. I saw each one, and none gave a warning unless it says so. "The pool" is Q/C/c's 5 with Q/T/t's 2.

Private records go out:

- Stray files count as households. A copy of the private folder at Q/C/office had **its ledger and its
  report released** once three newcomers arrived. So were a dry run's report and the `--leave-out` list
  itself, when kept in a district. And 4 forms with a notes.txt went out under their district's name.

A household that's listed, or has withdrawn, goes out:

- The list is forgotten for one release.
- The forms are renumbered, and the list's old path now names a neighbor's form, so it's accepted.
- 3.txt is listed before it's ever released, and an older version lies beside it as `3 old.txt`.
- A latecomer takes 8.txt, and household 8's correction is filed and listed as 9.txt. Its old version goes
  out as a stand-in. README.md says to act where a listed form isn't recognized, but the report doesn't say
  whether it was.
- A latecomer takes a withdrawn form's path, or was once paired with it. The withdrawn form stands in.

The pool is given away, as 7 less 5:

- Q/C/c is re-saved under new names, and the old files are kept.
- Its forms are renamed to `N old.txt` before one release, and their corrections are filed after it.
- It's re-saved and the district is renamed, with no release in between.
- Its settlement is filed twice. This one is warned of, but the release is made.
- It's re-saved under new names, and five latecomers sort first. The five that go out as newcomers are the
  pool's own, which a researcher who recognizes the answers can use.
- With 3 in Q/T/t, a first release at minimum 3 is thrown away. The next has a pool of 8. If the 3 are then
  removed or listed, the one after has Q/C/c with 5.

Identical answers:

- Three forms and two copies of one go out as a district of 5, with a warning.
- If 4 of 8 households gave the same answers, listing one of them empties the release.
