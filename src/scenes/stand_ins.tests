// Released versions that stand in for corrections, given --previous.
import server/scenarios { run_command, write_file }
import ../plans { Reason }
import ./helpers {
  contents_of, correct_forms, file_forms, files_below, make_release, move_files, paths_in,
  remove_files, settings, with_districts, with_pool_of_nine, withheld_for,
}

with scenarios

// How many of a district's forms a release has in their first version, and how many corrected.
fn versions_in(release: Str, district: Str) -> (Int, Int) {
  forms = contents_of(release).filter(line => line.contains(": {district} "))
  corrections = forms.count(line => line.ends_with("corrected"))
  (forms.size - corrections, corrections)
}

test "old versions stand in until enough corrections have gathered" {
  with_districts([("Q/C/c", 12)], () => {
    _ = make_release(1)
    first = files_below("out1")
    correct_forms("Q/C/c", 2)
    summary = "12 households (2 stand-ins) in 1 group, 2 files withheld"
    expect run_command("census out2 {settings()} --previous out1 --dry-run").stdout
      .starts_with("Dry run: {summary}\n")

    second = make_release(2, previous: [1])
    expect second.summary() == "Release 2: {summary}"
    expect contents_of("out2") == contents_of("out1")
    expect second.section("Withheld") == withheld_for(:replaced, paths_in("Q/C/c", 1, 2))
    expect second.section("Warnings").is_empty()
    expect files_below("out1") == first

    correct_forms("Q/C/c", 5)
    third = make_release(3, previous: [2])
    expect third.summary() == "Release 3: 12 households in 1 group, 0 files withheld"
    expect third.groups == "Q/C/c=12" and versions_in("out3", "Q/C/c") == (7, 5)
  })
}

test "stand-ins hide the few forms that weren't corrected" {
  with_districts([("Q/C/c", 12)], () => {
    _ = make_release(1)
    correct_forms("Q/C/c", 9)
    second = make_release(2, previous: [1])
    expect second.summary() == "Release 2: 12 households (2 stand-ins) in 1 group, 2 files withheld"
    expect second.groups == "Q/C/c=12" and versions_in("out2", "Q/C/c") == (5, 7)
  })
}

test "a cohort shows the most households that it can, with the fewest stand-ins" {
  stand_ins = each(2, 0)
  with_districts([("Q/C/c", 20), ("Q/D/d", 15)], () => {
    _ = make_release(1)
    remove_files(paths_in("Q/C/c", 18, 20) + paths_in("Q/D/d", 13, 15))
    correct_forms("Q/C/c", 4)
    correct_forms("Q/D/d", 6)
    second = if stand_ins > 0 { make_release(2, previous: [1]) } else { make_release(2) }
    expect second.groups == "Q/C/c={13 + stand_ins} Q/D/d=10"
    expect second.report.count(Reason.replaced.text) == stand_ins
    expect versions_in("out2", "Q/C/c") == (13 + stand_ins, 0)
    expect versions_in("out2", "Q/D/d") == (5, 5)
    expect second.section("Warnings").is_empty()
  })
}

test "a latecomer that's paired doesn't bring a withdrawn form back" {
  with_districts([("Q/C/c", 12)], () => {
    _ = make_release(1)
    remove_files(["Q/C/c/01.txt"])
    file_forms("Q/C/c", 13, 13)
    for later in [make_release(2, previous: [1]), make_release(3, previous: [1, 2])] {
      expect later.groups == "Q/C/c=7"
      expect later.section("Withheld").size == 5 and later.section("Warnings").is_empty()
    }

    expect contents_of("out3") == contents_of("out2")
    expect not contents_of("out2").has("Q/C/c: Q/C/c 1")
  })
}

test "a pool that was withheld returns once it's given the release with its versions" {
  with_pool_of_nine(() => {
    correct_forms("Q/B/b", 6)
    expect make_release(2).groups == ""
    third = make_release(3, previous: [2])
    expect third.groups == ""
    expect third.section("Warnings")
      == ["Left out 6 households whose newest released version is in no --previous folder."]
    expect make_release(4, previous: [1]).section("Stand-ins").size == 6
    expect contents_of("out4") == contents_of("out1")
  })
}

test "stand-ins let a changed cohort below a raised minimum be pooled" {
  with_districts([("Q/A/a", 3), ("Q/B/b", 9)], () => {
    _ = make_release(1, minimum: 3)
    correct_forms("Q/A/a", 3)
    second = make_release(2, minimum: 8, previous: [1])
    expect second.groups == "Q/pool-1=12" and second.section("Stand-ins").size == 3
    expect files_below("out2").values().sorted() == files_below("out1").values().sorted()
  })
}

test "only the newest version stands in, where its household is filed today" {
  with_districts([("Q/C/c", 8)], () => {
    _ = make_release(1)
    correct_forms("Q/C/c", 8)
    _ = make_release(2, previous: [1])
    expect versions_in("out2", "Q/C/c") == (0, 8)
    corrections = files_below("out2").values().sorted()
    write_file("census/Q/C/c/01.txt", "corrected again")
    expect make_release(3, previous: [1]).groups == ""

    write_file("out2/notes.txt", "other bytes")
    fourth = make_release(4, previous: [2])
    expect fourth.groups == "Q/C/c=8" and fourth.section("Stand-ins").size == 1
    expect fourth.section("Warnings")
      == ["Ignored 1 file in the --previous folders, as never released."]
    expect files_below("out4").values().sorted() == corrections

    move_files(["Q/C/c/01.txt"], ["Q/D/d/01.txt"])
    expect make_release(5, previous: [4]).groups == "Q/pool-1=8"
    expect files_below("out5").values().sorted() == corrections
  })
}
