// These tests run the real main on a simulated machine.
import server/scenarios {
  CommandResult, HostProcess, main_host, power_loss, read_file, remove_file, run_command,
  start_command, write_file,
}
import ./plans { Reason }
import ./samples { Address, Few }
import ./scenes/helpers {
  answers_in, contents_of, copy_files, correct_forms, file_forms, files_below, folder_of, is_folder,
  make_release, move_files, paired, paths_in, refusal, release_with_all, remove_files, resave_files,
  run_without_trace, second_release, settings, small_census_contents, text_of, with_districts,
  with_pool_of_nine, with_small_census, with_two_cohorts, withheld_for,
}

test "the report records each decision, group and withheld file" with scenarios {
  with_small_census(() => {
    write_file("neighbors.csv", "place,neighbor\nN/Bay,N/Cape\nN/Bay,N/Twon\n")
    write_file("census/N/crew\nnotes", "not a form")
    file_forms("N/Town/West", 1, 1)
    for path in ["S/A/a/1", "S/A/a/2", "S/B/a/1"] { write_file("census/{path}", "the same") }

    printed = run_command("census out {settings(3)} --first --dry-run").stdout
    (head, some(released)) = printed.cut_text("\n\nReleased\n") else panic("a section is missing")
    expect released.lines().size == 10
    expect released.starts_with(`  "N/Bay/Shore/01.txt" -> "N/pool-1/`)
    expect head == """
      Dry run: 10 households in 3 groups, 1 file withheld
      Minimum: 3 households
      PRIVATE: this report undoes the pooling. Never share it with researchers.

      Warnings
        The neighbor table names "N/Twon", which has no questionnaires.
        "S/pool-1" is too small if its identical files are copies of one form.

      Decisions
        Lifted "N/Town/West" (1) to "N/Town", along with "N/Town/East" (3): no neighbor or small group was left there.
        Pooled "N/Bay/Shore" (1) with "N/Cape/Point" (2): "N/Bay" neighbors "N/Cape".
        Lifted "S/A/a" (2), "S/B/a" (1) into one pool in "S": none has a neighbor there.

      Groups
        "N/Town/pool-1": 4 households
          from "N/Town/East": 3
          from "N/Town/West": 1
        "N/pool-1": 3 households
          from "N/Bay/Shore": 1
          from "N/Cape/Point": 2
        "S/pool-1": 3 households
          from "S/A/a": 2
          from "S/B/a": 1

      Withheld
        "N/crew\\nnotes": it isn't directly in a district's folder
      """
  })
}

test "bad input is refused" with scenarios {
  with_small_census(() => {
    expect run_command(
      "census out --minimum 0 --neighbors neighbors.csv --private private --first"
    ).exit_code == 2
    expect run_command("nowhere out {settings(3)}")
      == CommandResult { exit_code: 1, stderr: "settlepool: \"nowhere\": no such file or folder\n" }
    expect run_command("census/N out {settings(3)}")
      == refusal(`"census/N" has no questionnaires in REGION/SETTLEMENT/DISTRICT`)

    write_file("neighbors.csv", "place,neighbor\nN,N\n")
    expect run_command("census out {settings(3)}")
      == refusal(`"neighbors.csv": overlapping places can't be neighbors: N and N`)
  })
}

test "a second release remembers the first" with scenarios {
  with_small_census(() => {
    expect run_command("census one {settings(3)} --first") == CommandResult {
      stdout: "Release 1: 6 households in 2 groups, 0 files withheld\nPrivate report: private/report-1.txt\n",
    }

    expect contents_of("one") == small_census_contents

    // Point could now stand alone, but that would expose Shore's one household.
    file_forms("N/Cape/Point", 3, 3)
    expect run_command("census two {settings(3)}").exit_code == 0
    expect contents_of("two") == small_census_contents
    second = text_of("private/report-2.txt")
    expect second.contains(`Kept the pool of "N/Bay/Shore" and 1 more (3) together`)
    expect second.contains("\nWithheld\n  \"N/Cape/Point/03.txt\": there are too few")
  })
}

test "the report explains what a later release splits or withholds" with scenarios {
  with_small_census(() => {
    file_forms("S/Inlet/All", 1, 6)
    _ = run_command("census one {settings(3)} --first")
    move_files(paths_in("S/Inlet/All", 1, 3), paths_in("S/Inlet/New", 1, 3))
    remove_files(["N/Town/East/01.txt"])
    file_forms("N/Town/West", 1, 2)

    printed = run_command("census two {settings(3)} --dry-run").stdout
    expect printed.contains("""
      Decisions
        Kept the pool of "N/Bay/Shore" and 1 more (3) together: a split would let subtraction reveal a small group.
        Withheld 2 from "N/Town/East" (2): with 1 missing and 0 changed, subtraction would reveal a small group.
        Split an earlier group into "S/Inlet/All" (3), "S/Inlet/New" (3): each part is large enough.
        Withheld "N/Town/West" (2): nobody was left to pool with.

      Groups
      """)
  })
}

test "there's no release without the right ledger" with scenarios {
  with_small_census(() => {
    expect_problem("", :missing)
    _ = run_command("census one {settings(3)} --first")
    expect_problem("--first", :started)

    backup = text_of("private/ledger.json")
    _ = run_command("census two {settings(3)}")
    write_file("private/ledger.json", backup)
    expect_problem("", :stale)
    write_file("private/ledger.json", backup.first_bytes(100))
    expect_problem("", :damaged)
    write_file("private/ledger.json", backup.replace(`"minimum":3`, `"minimum":4`))
    expect_problem("", :damaged)
    remove_file("private/ledger.json")
    expect_problem("--first", :stale)
  })
}

fn expect_problem(flags: Str, problem: LedgerProblem) {
  expect run_command("census out {settings(3)} {flags}") == refusal("private {problem.message}")
  expect contents_of("out").is_empty()
}

test "the three folders have to be apart, and a release replaces nothing" with scenarios {
  with_small_census(() => {
    (release, private) = each(
      ("census/out", "p"),
      ("out", "census/p"),
      ("out", "out/p"),
      ("p/out", "p"),
      ("out", "./out"),
    )
    ended = run_command(
      "census {release} --private {private} --minimum 3 --neighbors neighbors.csv --first"
    )
    expect ended.exit_code == 2 and ended.stderr.contains("may be inside the other")

    write_file("out/precious", "kept")
    expect run_command("census out {settings(3)} --first") == refusal(`"out" already exists`)
    expect read_file("out/precious") == "kept"
  })
}

test "releases that start together take turns at the ledger" with scenarios {
  with_small_census(() => {
    _ = run_command("census one {settings(3)} --first")
    runs = ["a", "b", "c"].map(name => start_command("census {name} {settings(3)}"))
    for process in runs { expect process.wait_for_exit(1m) == 0 }
    expect runs.map(process => "{process.stdout().first_bytes(9)}").sorted()
      == ["Release 2", "Release 3", "Release 4"]
  })
}

test "whatever fails, a release is whole and recorded, or isn't there" with scenarios {
  set_time_limit(120s)
  with_small_census(() => {
    _ = run_command("census one {settings(3)} --first")
    file_forms("S/Inlet/West", 1, 3)
    whole = small_census_contents + answers_in("S/Inlet/West", 1, 3)

    ended = simulate(() => run_command("census two {settings(3)}"))
    power_loss()

    is_published = is_folder("two")
    if ended.exit_code == 0 { expect is_published }
    if is_published {
      expect contents_of("two") == whole
      expect read_file("private/report-2.txt")?.count(" -> ") == whole.size
    }

    again = run_command("census three {settings(3)}")
    expect contents_of("three") == whole
    if is_published { expect again.stdout.starts_with("Release 3:") }
  })
}

test "files that Windows and Office leave behind aren't taken for households" with scenarios {
  leftover = each("Desktop.ini", "THUMBS.DB", "~$1.docx")
  with_small_census(() => {
    write_file("census/N/Cape/Point/{leftover}", "not a form")
    expect run_command("census one {settings(3)} --first").exit_code == 0
    expect contents_of("one") == small_census_contents
  })
}

test "a pool is withheld if re-saving one district would expose the other" with scenarios {
  second = second_release(
    [("Q/A/a", 3), ("Q/B/b", 6)],
    () => resave_files(paths_in("Q/B/b", 1, 6), paths_in("Q/B/b", 1, 6, ".csv")),
  )
  expect second.groups == ""
  expect second.section("Withheld")
    == withheld_for(:subtraction, paths_in("Q/A/a", 1, 3) + paths_in("Q/B/b", 1, 6, ".csv"))
  expect second.pairs()
    == paths_in("Q/B/b", 1, 6, "").map(stem => paired("{stem}.txt", "{stem}.csv"))
}

test "re-saved forms that were withheld are still known once their place is renamed"
    with scenarios {
  resaved = paths_in("Q/B/b", 1, 6, ".csv")
  with_pool_of_nine(() => {
    resave_files(paths_in("Q/B/b", 1, 6), resaved)
    _ = make_release(2)
    move_files(resaved, paths_in("Q/Renamed/b", 1, 6, ".csv"))
    expect run_command("census out3 {settings()}").stdout
      .starts_with("Release 3: 0 households in 0 groups, 9 files withheld")
  })
}

test "a pool that's re-saved whole stays as it was" with scenarios {
  second = second_release([("Q/A/a", 3), ("Q/B/b", 6)], () => {
    resave_files(paths_in("Q/A/a", 1, 3), paths_in("Q/A/a", 1, 3, ".csv"))
    resave_files(paths_in("Q/B/b", 1, 6), paths_in("Q/B/b", 1, 6, ".csv"))
  })

  expect second.groups == "Q/pool-1=9"
  expect second.section("Withheld").is_empty()
}

test "a latecomer can't hide among re-saved forms" with scenarios {
  second = second_release([("Q/C/c", 8)], () => {
    resave_files(paths_in("Q/C/c", 1, 8), paths_in("Q/C/c", 1, 8, ".csv"))
    write_file("census/Q/C/c/09.csv", "late")
  })

  expect second.groups == "Q/C/c=8"
  expect second.section("Withheld") == withheld_for(:too_few, ["Q/C/c/09.csv"])
}

test "newcomers aren't taken for a household that's missing elsewhere" with scenarios {
  second = second_release([("Q/C/c", 12)], () => {
    remove_files(["Q/C/c/01.txt"])
    file_forms("Q/D/d", 1, 5)
  })

  expect second.groups == "Q/C/c=7 Q/D/d=5"
  expect second.section("Withheld").size == 4
  expect second.pairs().is_empty()
}

test "a group that's withheld whole isn't reported as split" with scenarios {
  second = second_release([("Q/C/c", 8)], () => remove_files(["Q/C/c/01.txt"]))
  why = "with 1 missing and 0 changed, subtraction would reveal a small group"
  expect second.section("Decisions") == ["Withheld 7 from \"Q/C/c\" (7): {why}."]
}

test "the released names don't show that others were withheld to hide a withdrawal" with scenarios {
  with_districts([("Q/C/c", 121)], () => {
    _ = make_release(1, minimum: 60)
    remove_files(["Q/C/c/01.txt"])
    _ = make_release(2, minimum: 60)

    // A quarter of all names begin with c to f, so 61 fair ones lack them once in 40 million times.
    names = files_below("out2/Q/C/c").keys()
    expect names.size == 61
    expect names.any(name => name[0] >= 'c')
  })
}

test "copies of a pool's forms don't make a group with a latecomer" with scenarios {
  second = second_release([("Q/A/a", 3), ("Q/B/b", 4)], () => {
    copy_files(paths_in("Q/B/b", 1, 4), paths_in("Q/B/b", 1, 4, " - Copy.txt"))
    file_forms("Q/B/b", 5, 5)
  })

  expect second.groups == "Q/pool-1=7"
  expect second.section("Withheld")
    == withheld_for(:released_copy, paths_in("Q/B/b", 1, 4, " - Copy.txt"))
      + withheld_for(:too_few, ["Q/B/b/05.txt"])
}

test "copies don't join latecomers who are enough by themselves" with scenarios {
  second = second_release([("Q/C/c", 8)], () => {
    copy_files(paths_in("Q/C/c", 1, 4), paths_in("Q/C/c", 1, 4, " - Copy.txt"))
    file_forms("Q/C/c", 9, 13)
  })

  expect second.groups == "Q/C/c=13"
  expect second.section("Withheld")
    == withheld_for(:released_copy, paths_in("Q/C/c", 1, 4, " - Copy.txt"))
}

test "copies that overwrite another district's forms don't give a pool away" with scenarios {
  second = second_release([("Q/A/a", 3), ("Q/B/b", 6), ("R/C/c", 6)], () => {
    copy_files(paths_in("Q/B/b", 1, 6), paths_in("R/C/c", 1, 6))
  })

  expect second.groups == "Q/pool-1=9"
  expect second.section("Withheld") == withheld_for(:released_copy, paths_in("R/C/c", 1, 6))
}

test "there's a warning if newcomers are too few without their identical files" with scenarios {
  (identical, different) = each((5, 0), (2, 3), (2, 4), (0, 5), (0, 0))
  second = second_release([("Q/C/c", 8)], () => {
    for path in paths_in("Q/C/c", 1, identical, ".late") { write_file("census/{path}", "the same") }
    file_forms("Q/C/c", 9, 8 + different)
  })

  expect second.groups == "Q/C/c={8 + identical + different}"
  if identical > 0 and different < 4 {
    expect second.section("Warnings")
      == [`"Q/C/c" is too small if its identical files are copies of one form.`]
  } else {
    expect second.section("Warnings").is_empty()
  }
}

test "copies of re-saved forms are withheld while those are released" with scenarios {
  copies = List.filled_by(6, index => "Q/B/b/Copy of {index + 1}.csv")
  second = second_release([("Q/A/a", 3), ("Q/B/b", 6)], () => {
    resave_files(paths_in("Q/A/a", 1, 3), paths_in("Q/A/a", 1, 3, ".csv"))
    resave_files(paths_in("Q/B/b", 1, 6), paths_in("Q/B/b", 1, 6, ".csv"))
    copy_files(paths_in("Q/B/b", 1, 6, ".csv"), copies)
  })

  expect second.groups == "Q/pool-1=9"
  expect second.section("Withheld") == withheld_for(:rival, copies)
}

test "there's a warning if forms are corrected and their backups are left" with scenarios {
  second = second_release([("Q/A/a", 3), ("Q/B/b", 6)], () => {
    copy_files(paths_in("Q/B/b", 1, 6), paths_in("Q/B/b", 1, 6, " old.txt"))
    correct_forms("Q/B/b", 6)
  })

  expect second.groups == "Q/pool-1=9"
  advice = "If so, remove the outdated one."
  expect second.section("Warnings") == paths_in("Q/B/b", 1, 6, "").map(stem => {
    "\"{stem}.txt\" may be from the same household as \"{stem} old.txt\". {advice}"
  })
}

test "corrections are withheld while their old versions are in the tree" with scenarios {
  forms = paths_in("Q/B/b", 1, 6)
  backups = each(paths_in("Q/B/b", 1, 6, " old.txt"), paths_in("Q/B/old", 1, 6))
  last = each(3, 4)
  with_pool_of_nine(() => {
    copy_files(forms, backups)
    correct_forms("Q/B/b", 6)
    for number in 2..last {
      later = make_release(number)
      expect contents_of("out{number}") == contents_of("out1")
      expect later.section("Withheld") == withheld_for(:rival, forms)
    }

    remove_files(backups)
    tidied = make_release(last)
    expect tidied.groups == ""
    expect tidied.section("Withheld") == withheld_for(:subtraction, paths_in("Q/A/a", 1, 3) + forms)
    expect tidied.pairs().is_empty()
  })
}

test "re-saved forms are withheld once their old files are put back" with scenarios {
  with_pool_of_nine(() => {
    resave_files(paths_in("Q/B/b", 1, 6), paths_in("Q/B/b", 1, 6, ".csv"))
    expect make_release(2).groups == ""
    file_forms("Q/B/b", 1, 6)
    for number in 3..=4 {
      later = make_release(number)
      expect later.groups == "Q/pool-1=9"
      expect later.section("Withheld") == withheld_for(:rival, paths_in("Q/B/b", 1, 6, ".csv"))
    }
  })
}

test "copies of corrections don't make a group" with scenarios {
  with_pool_of_nine(() => {
    correct_forms("Q/B/b", 6)
    copy_files(paths_in("Q/B/b", 1, 6), paths_in("Q/B/b", 1, 6, " - Copy.txt"))
    second = make_release(2)
    expect second.groups == ""
    expect second.withheld_paths().size == 15
  })
}

test "a latecomer that takes a renamed form's name is withheld alone" with scenarios {
  second = second_release([("Q/C/c", 8)], () => {
    copy_files(["Q/C/c/08.txt"], ["Q/C/c/09.txt"])
    write_file("census/Q/C/c/08.txt", "late")
    file_forms("Q/C/c", 10, 14)
  })

  expect second.groups == "Q/C/c=13"
  expect second.section("Withheld") == withheld_for(:rival, ["Q/C/c/08.txt"])
}

test "backups don't make a tiny place look large enough" with scenarios {
  backups = ["1.txt.bak", "2.TMP", "3.Old", "3.txt.orig"].map(name => "Q/A/a/{name}")
  with_districts([("Q/A/a", 3), ("Q/C/c.old", 8)], () => {
    for path in backups { write_file("census/{path}", "an earlier version, {path}") }
    first = make_release(1)
    expect first.groups == "Q/pool-1=11"
    expect first.section("Withheld")
      == backups.map(path => "\"{path}\": it's hidden, a backup or a file manager's own")
  })
}

test "a group below a raised minimum is withheld once it changes, until that's lowered"
    with scenarios {
  (change, ending) = each(("corrected", ".txt"), ("replaced", ".csv"))
  with_districts([("Q/A/a", 3), ("Q/B/b", 9)], () => {
    expect make_release(1, minimum: 3).groups == "Q/A/a=3 Q/B/b=9"
    remove_files(paths_in("Q/A/a", 1, 3))
    changed = paths_in("Q/A/a", 1, 3, ending)
    for path in changed { write_file("census/{path}", "{change} {path}") }

    raised = make_release(2, minimum: 8)
    expect raised.groups == "Q/B/b=9"
    expect raised.section("Withheld") == withheld_for(:subtraction, changed)

    expect make_release(3, minimum: 3).groups == "Q/A/a=3 Q/B/b=9"
    expect contents_of("out3")[..3] == changed.map(path => "Q/A/a: {change} {path}")
  })
}

test "there's a warning if a folder that was filed twice gives a pool away" with scenarios {
  with_districts([("Q/A/a", 3), ("Q/B/b", 6), ("R/C/c", 8)], () => {
    copy_files(paths_in("Q/B/b", 1, 6), paths_in("R/C/c", 1, 6, " of B.txt"))
    first = make_release(1)
    expect first.groups == "Q/pool-1=9 R/C/c=14"
    expect first.section("Warnings") == [
      `"Q/pool-1" is too small without the files that are also in other folders, such as "R/C/c".`,
    ]
  })
}

// How many of a district's forms a release has in their first version, and how many corrected.
fn versions_in(release: Str, district: Str) -> (Int, Int) {
  forms = contents_of(release).filter(line => line.contains(": {district} "))
  corrections = forms.count(line => line.ends_with("corrected"))
  (forms.size - corrections, corrections)
}

test "old versions stand in until enough corrections have gathered" with scenarios {
  with_districts([("Q/C/c", 12)], () => {
    _ = make_release(1)
    first = files_below("out1")
    correct_forms("Q/C/c", 2)
    summary = "12 households (2 stand-ins) in 1 group, 2 files withheld"
    expect run_command("census out2 {settings()} --previous out1 --dry-run").stdout
      .starts_with("Dry run: {summary}\n")

    second = make_release(2, previous: [1])
    expect second.summary() == "Release 2: {summary}"
    expect contents_of("out2") == contents_of("out1")
    expect second.section("Withheld") == withheld_for(:replaced, paths_in("Q/C/c", 1, 2))
    expect second.section("Warnings").is_empty()
    expect files_below("out1") == first

    correct_forms("Q/C/c", 5)
    third = make_release(3, previous: [2])
    expect third.summary() == "Release 3: 12 households in 1 group, 0 files withheld"
    expect third.groups == "Q/C/c=12" and versions_in("out3", "Q/C/c") == (7, 5)
  })
}

test "stand-ins hide the few forms that weren't corrected" with scenarios {
  with_districts([("Q/C/c", 12)], () => {
    _ = make_release(1)
    correct_forms("Q/C/c", 9)
    second = make_release(2, previous: [1])
    expect second.summary() == "Release 2: 12 households (2 stand-ins) in 1 group, 2 files withheld"
    expect second.groups == "Q/C/c=12" and versions_in("out2", "Q/C/c") == (5, 7)
  })
}

test "a group shows the most households that it can, with the fewest stand-ins" with scenarios {
  stand_ins = each(2, 0)
  with_districts([("Q/C/c", 20), ("Q/D/d", 15)], () => {
    _ = make_release(1)
    remove_files(paths_in("Q/C/c", 18, 20) + paths_in("Q/D/d", 13, 15))
    correct_forms("Q/C/c", 4)
    correct_forms("Q/D/d", 6)
    second = if stand_ins > 0 { make_release(2, previous: [1]) } else { make_release(2) }
    expect second.groups == "Q/C/c={13 + stand_ins} Q/D/d=10"
    expect second.report.count(Reason.replaced.text) == stand_ins
    expect versions_in("out2", "Q/C/c") == (13 + stand_ins, 0)
    expect versions_in("out2", "Q/D/d") == (5, 5)
    expect second.section("Warnings").is_empty()
  })
}

test "a latecomer that's paired doesn't bring a withdrawn form back" with scenarios {
  with_districts([("Q/C/c", 12)], () => {
    _ = make_release(1)
    remove_files(["Q/C/c/01.txt"])
    file_forms("Q/C/c", 13, 13)
    for later in [make_release(2, previous: [1]), make_release(3, previous: [1, 2])] {
      expect later.groups == "Q/C/c=7"
      expect later.section("Withheld").size == 5 and later.section("Warnings").is_empty()
    }

    expect contents_of("out3") == contents_of("out2")
    expect not contents_of("out2").has("Q/C/c: Q/C/c 1")
  })
}

test "a pool that was withheld returns once it's given the release with its versions"
    with scenarios {
  with_pool_of_nine(() => {
    correct_forms("Q/B/b", 6)
    expect make_release(2).groups == ""
    third = make_release(3, previous: [2])
    expect third.groups == ""
    expect third.section("Warnings")
      == ["Left out 6 households whose newest released version is in no --previous folder."]
    expect make_release(4, previous: [1]).section("Stand-ins").size == 6
    expect contents_of("out4") == contents_of("out1")
  })
}

test "stand-ins let a changed group below a raised minimum be pooled" with scenarios {
  with_districts([("Q/A/a", 3), ("Q/B/b", 9)], () => {
    _ = make_release(1, minimum: 3)
    correct_forms("Q/A/a", 3)
    second = make_release(2, minimum: 8, previous: [1])
    expect second.groups == "Q/pool-1=12" and second.section("Stand-ins").size == 3
    expect files_below("out2").values().sorted() == files_below("out1").values().sorted()
  })
}

test "only the newest version stands in, where its household is filed today" with scenarios {
  with_districts([("Q/C/c", 8)], () => {
    _ = make_release(1)
    correct_forms("Q/C/c", 8)
    _ = make_release(2, previous: [1])
    expect versions_in("out2", "Q/C/c") == (0, 8)
    corrections = files_below("out2").values().sorted()
    write_file("census/Q/C/c/01.txt", "corrected again")
    expect make_release(3, previous: [1]).groups == ""

    write_file("out2/notes.txt", "other bytes")
    fourth = make_release(4, previous: [2])
    expect fourth.groups == "Q/C/c=8" and fourth.section("Stand-ins").size == 1
    expect fourth.section("Warnings")
      == ["Ignored 1 file in the --previous folders, as never released."]
    expect files_below("out4").values().sorted() == corrections

    move_files(["Q/C/c/01.txt"], ["Q/D/d/01.txt"])
    expect make_release(5, previous: [4]).groups == "Q/pool-1=8"
    expect files_below("out5").values().sorted() == corrections
  })
}

test "an earlier release has to be readable, and apart from the other folders" with scenarios {
  (arguments, exit_code) = each(
    ("out2 --previous census", 2),
    ("out2 --previous private", 2),
    ("out2 --previous .", 2),
    ("out2 --previous census/Q", 2),
    ("out2 --previous private/old", 2),
    ("out2 --previous out1 --previous out2", 2),
    ("out2 --previous out2/Q", 2),
    ("out1/Q/out2 --previous out1", 2),
    ("out2 --previous out1 --previous nowhere", 1),
    ("out2 --previous neighbors.csv", 1),
  )
  with_pool_of_nine(() => {
    expect run_without_trace("census {arguments} {settings()}{each("", " --dry-run")}").exit_code
      == exit_code
  })
}

test "whatever fails, a release has its stand-in and is recorded, or isn't there" with scenarios {
  set_time_limit(120s)
  with_small_census(() => {
    _ = run_command("census one {settings(3)} --first")
    correct_forms("N/Bay/Shore", 1)
    ended = simulate(() => run_command("census two {settings(3)} --previous one"))
    power_loss()

    is_published = is_folder("two")
    if ended.exit_code == 0 { expect is_published }
    if is_published {
      expect contents_of("two") == small_census_contents
      expect read_file("private/report-2.txt")?.contains("(1 stand-in)") == true
    }

    _ = run_command("census three {settings(3)} --previous one")
    expect contents_of("one") == small_census_contents
      and contents_of("three") == small_census_contents
  })
}

test "a first release has no earlier one" with scenarios {
  with_pool_of_nine(() => {
    expect run_without_trace(
      "census out2 --minimum 5 --neighbors neighbors.csv --private new --first --previous out1"
    ) == refusal("a first release has no --previous")
  })
}

const listed_reason = "it's on the --leave-out list"

test "listed forms are withheld, and the report says why" with scenarios {
  list =
    each("Q/C/c/01.txt\nQ/C/c/02.txt\n", "\u{FEFF}Q/C/c/01.txt\r\n\r\nQ/C/c/01.txt\r\nQ/C/c/02.txt")
  with_districts([("Q/C/c", 8)], () => {
    write_file("list.txt", list)
    summary = "6 households in 1 group, 2 files withheld"
    expect run_without_trace(
      "census out1 {settings()} --first --leave-out list.txt --dry-run"
    ).stdout.starts_with("Dry run: {summary}\n")

    first = make_release(1, list: list)
    expect first.summary() == "Release 1: {summary}"
    expect contents_of("out1") == answers_in("Q/C/c", 3, 8)
    expect first.section("Withheld")
      == ["\"Q/C/c/01.txt\": {listed_reason}", "\"Q/C/c/02.txt\": {listed_reason}"]
  })
}

test "an empty list changes nothing" with scenarios {
  with_districts([("Q/C/c", 8)], () => {
    expect make_release(1, list: "").section("Withheld").is_empty()
    expect contents_of("out1") == answers_in("Q/C/c", 1, 8)
  })
}

test "a list applies to its own run only" with scenarios {
  with_districts([("Q/C/c", 8), ("Q/D/d", 5)], () => {
    listed = paths_in("Q/D/d", 1, 5)
    first = make_release(1, list: listed.join("\n"))
    expect first.groups == "Q/C/c=8" and first.section("Withheld") == withheld_for(:listed, listed)

    second = make_release(2)
    expect second.groups == "Q/C/c=8 Q/D/d=5" and second.section("Withheld").is_empty()
  })
}

test "a listed latecomer is withheld alone" with scenarios {
  with_districts([("Q/C/c", 8)], () => {
    _ = make_release(1)
    file_forms("Q/C/c", 9, 14)
    expect make_release(2, list: "Q/C/c/09.txt\n").section("Withheld")
      == withheld_for(:listed, ["Q/C/c/09.txt"])
    expect contents_of("out2") == (answers_in("Q/C/c", 1, 8) + answers_in("Q/C/c", 10, 14)).sorted()
  })
}

test "a list leaves other households their stand-ins" with scenarios {
  with_districts([("Q/C/c", 12)], () => {
    _ = make_release(1)
    correct_forms("Q/C/c", 1)
    file_forms("Q/D/d", 1, 6)
    expect make_release(2, previous: [1], list: "Q/D/d/06.txt\n").summary()
      == "Release 2: 17 households (1 stand-in) in 2 groups, 2 files withheld"
    expect contents_of("out2") == answers_in("Q/C/c", 1, 12) + answers_in("Q/D/d", 1, 5)
  })
}

test "a release is empty if everyone is listed" with scenarios {
  with_districts([("Q/C/c", 8)], () => {
    expect make_release(1, list: paths_in("Q/C/c", 1, 8).join("\n")).summary()
      == "Release 1: 0 households in 0 groups, 8 files withheld"
    expect contents_of("out1").is_empty() and is_folder("out1")
  })
}

test "a slip in the list refuses the run, and names its line" with scenarios {
  slip = each("Q/C/c/99.txt", "q/c/c/01.txt", "./Q/C/c/01.txt", "Q/C/c", "Q/C/c/02.txt.bak")
  with_districts([("Q/C/c", 8)], () => {
    write_file("census/Q/C/c/02.txt.bak", "a backup")
    _ = make_release(1)
    write_file("list.txt", "\n{slip}\n")
    expect run_without_trace(
      "census out2 {settings()} --leave-out list.txt{each("", " --dry-run")}"
    ) == refusal(`"list.txt": line 2 isn't the path of a questionnaire in the source`)
  })
}

test "a list that can't be read stops the run" with scenarios {
  with_pool_of_nine(() => {
    expect run_without_trace("census out2 {settings()} --leave-out nowhere{each("", " --dry-run")}")
      == CommandResult { exit_code: 1, stderr: "settlepool: \"nowhere\": no such file or folder\n" }
  })
}

test "a second list adds to the first" with scenarios {
  with_districts([("Q/C/c", 8)], () => {
    write_file("one.txt", "Q/C/c/01.txt\n")
    write_file("two.txt", "Q/C/c/02.txt\n")
    lists = "--leave-out one.txt --leave-out two.txt"
    expect run_command("census out1 {settings()} --first {lists}").exit_code == 0
    expect contents_of("out1") == answers_in("Q/C/c", 3, 8)
  })
}

test "a listed correction's old answers go out neither as a stand-in nor as a backup"
    with scenarios {
  has_backup = each(false, true)
  with_districts([("Q/C/c", 12)], () => {
    _ = make_release(1)
    if has_backup { copy_files(["Q/C/c/01.txt"], ["Q/C/c/01 old.txt"]) }
    correct_forms("Q/C/c", 1)
    for number in 2..=3 {
      later = make_release(number, previous: [1], list: "Q/C/c/01.txt\n")
      expect later.groups == "Q/C/c=7" and later.report.count(listed_reason) == 1
      expect later.report.contains("\"Q/C/c/01 old.txt\": {Reason.barred.text}") == has_backup
      expect not contents_of("out{number}").has("Q/C/c: Q/C/c 1")
    }

    expect contents_of("out3") == contents_of("out2")
    _ = make_release(4, previous: [1])
    expect contents_of("out4") == contents_of("out1")
  })
}

test "the office's own records refuse the run if they're among the forms" with scenarios {
  with_districts([("Q/C/c", 12)], () => {
    _ = make_release(1)
    (ledger, first_report) = (text_of("private/ledger.json"), text_of("private/report-1.txt"))
    _ = make_release(2)
    dry_run = run_command("census out3 {settings()} --dry-run").stdout
    write_file("list.txt", "Q/C/c/02.txt\n")

    (path, bytes, what, options) = each(
      ("Q/C/office/ledger.json", ledger, "is a private ledger", ""),
      ("Q/C/office/report-1.txt", first_report, "is a private report", ""),
      ("Q/C/c/13.txt", ledger, "is a private ledger", ""),
      ("Q/C/c/preview.txt", dry_run, "is a private report", ""),
      ("Q/C/c/optout.txt", "Q/C/c/01.txt\n", is_a_list, "--leave-out census/Q/C/c/optout.txt"),
      ("Q/C/c/13.txt", "Q/C/c/02.txt\n", is_a_list, "--leave-out list.txt"),
    )
    write_file("census/{path}", bytes)
    expect run_without_trace("census out3 {settings()} {options}{each("", " --dry-run")}")
      == refusal("the source's {path} {what}, so move it out of the districts")
  })
}

const is_a_list = "has the bytes of a --leave-out list"

test "the office's records may be where they're no questionnaires" with scenarios {
  with_districts([("Q/C/c", 12)], () => {
    _ = make_release(1)
    write_file("census/optout.txt", "Q/C/c/01.txt\n")
    write_file("census/Q/C/c/ledger.bak", text_of("private/ledger.json"))
    write_file("census/Q/report-1.txt", text_of("private/report-1.txt"))
    expect run_command("census out2 {settings()} --leave-out census/optout.txt").stdout
      .starts_with("Release 2: 7 households in 1 group, 8 files withheld")
  })
}

// New names for these of Q/C/c's forms, which sort as the old ones do, or the other way.
fn new_names(first: Int, last: Int, is_reversed: Bool) -> List<Text> {
  names = paths_in("Q/C/c", first, last, ".csv")
  if is_reversed { names.reversed() } else { names }
}

test "re-saved forms aren't taken for households that were already gone" with scenarios {
  (households, tiny, expected) = each(
    (10, 2, ["Q/pool-1=12", "Q/pool-1=7", "", ""]),
    (20, 0, ["Q/C/c=20", "Q/C/c=15", "Q/C/c=15", "Q/C/c=15"]),
  )
  with_districts([("Q/C/c", households), ("Q/T/t", tiny)], () => {
    expect make_release(1).groups == expected[0]
    remove_files(paths_in("Q/C/c", 1, 5))
    expect make_release(2).groups == expected[1]
    resave_files(paths_in("Q/C/c", 6, households), new_names(6, households, each(false, true)))
    for number in 3..=4 { expect make_release(number).groups == expected[number - 1] }
  })
}

test "forms that are re-saved under the names of withdrawn ones aren't taken for those"
    with scenarios {
  with_districts([("Q/C/c", 10), ("Q/T/t", 2)], () => {
    _ = make_release(1)
    remove_files(paths_in("Q/C/c", 1, 5))
    expect make_release(2).groups == "Q/pool-1=7"
    resave_files(paths_in("Q/C/c", 6, 10), paths_in("Q/C/c", 1, 5))
    for number in 3..=4 { expect make_release(number).groups == "" }

    // Their released versions settle whose they are, and then they can be corrected in place.
    for at, path in paths_in("Q/C/c", 1, 5) { write_file("census/{path}", "Q/C/c {at + 6}") }

    expect make_release(5).groups == "Q/pool-1=7"
    for at, path in paths_in("Q/C/c", 1, 5) { write_file("census/{path}", "Q/C/c {at + 6}\r\n") }

    expect make_release(6, previous: [5]).section("Stand-ins").size == 5
    expect contents_of("out6") == contents_of("out2")
  })
}

test "re-saving a district that has listed forms doesn't give its pool away" with scenarios {
  (earlier, names) = (each(0, 1), new_names(1, 10, each(false, true)))
  with_districts([("Q/C/c", 10), ("Q/T/t", 2)], () => {
    if earlier == 1 { expect make_release(1).groups == "Q/pool-1=12" }
    expect make_release(earlier + 1, list: paths_in("Q/C/c", 1, 5).join("\n")).groups
      == "Q/pool-1=7"
    resave_files(paths_in("Q/C/c", 1, 10), names)
    expect make_release(earlier + 2, list: names[..5].join("\n")).groups == ""
  })
}

test "one listed form doesn't keep its re-saved district out" with scenarios {
  names = new_names(1, 9, each(false, true))
  with_districts([("Q/C/c", 9)], () => {
    expect make_release(1, list: "Q/C/c/01.txt").groups == "Q/C/c=8"
    resave_files(paths_in("Q/C/c", 1, 9), names)
    for number in 2..=3 {
      expect make_release(number, list: names[0]).groups == "Q/C/c=8"
      expect contents_of("out{number}") == answers_in("Q/C/c", 2, 9).map(line => "{line}\r\n")
    }
  })
}

// Takes out of the ledger what builds before `last_found` didn't record.
fn age_ledger() {
  var saved = text_of("private/ledger.json")
  for number in 0..10 { saved = saved.replace(`,"last_found":` + "{number}", "") }
  for field in [`"was_listed":true`, `"was_listed":false`, `"doubts":[]`] {
    saved = saved.replace(",{field}", "")
  }

  write_file("private/ledger.json", saved)
}

test "an older ledger, which can't say who was gone, doesn't give a re-saved pool away"
    with scenarios {
  with_districts([("Q/C/c", 10), ("Q/T/t", 2)], () => {
    _ = make_release(1)
    remove_files(paths_in("Q/C/c", 1, 5))
    expect make_release(2).groups == "Q/pool-1=7"
    age_ledger()
    resave_files(paths_in("Q/C/c", 6, 10), new_names(6, 10, each(false, true)))
    for number in 3..=4 { expect make_release(number).groups == "" }

    // Nor do they pass for newcomers once their settlement is renamed.
    move_files(paths_in("Q/C/c", 6, 10, ".csv"), paths_in("Q/New/c", 6, 10, ".csv"))
    expect make_release(5).groups == ""
  })
}

test "forms that are re-saved as others withdraw aren't taken for those" with scenarios {
  with_districts([("Q/T/t", 2)], () => {
    file_forms("Q/C/c", 6, 10)
    expect make_release(1).groups == "Q/pool-1=7"
    file_forms("Q/C/c", 1, 5)
    expect make_release(2).groups == "Q/C/c=5 Q/pool-1=7"
    remove_files(paths_in("Q/C/c", 1, 5))
    names = new_names(6, 10, each(false, true))
    resave_files(paths_in("Q/C/c", 6, 10), names)
    for number in 3..=4 {
      later = make_release(number)
      expect later.groups == ""
      expect later.section("Withheld")[..5]
        == withheld_for(:in_doubt, paths_in("Q/C/c", 6, 10, ".csv"))
      expect later.section("Warnings")
        == [`Withheld 5 files in doubt. See "Files in doubt" in README.md.`]
    }

    // Their old names settle it.
    move_files(names, paths_in("Q/C/c", 6, 10))
    resave_files(paths_in("Q/T/t", 1, 2), paths_in("Q/T/t", 1, 2, ".csv"))
    expect make_release(5).groups == "Q/pool-1=7"
  })
}

// Corrects household 08 at 13.txt, and then lists it beside its old version.
fn expect_eighth_at_thirteen(next: Int, is_recognized: Bool) {
  write_file("census/Q/C/c/13.txt", "corrected at 13.txt")
  corrected = release_with_all(next)
  if is_recognized {
    expect contents_of("out{next}") == answers_in("Q/C/c", 1, 8)
    expect corrected.section("Stand-ins").size == 1
  } else {
    expect corrected.groups == ""
  }

  write_file("census/Q/C/c/13 old.txt", "Q/C/c 8")
  expect release_with_all(next + 1, "Q/C/c/13.txt").groups == ""
}

test "a form that took a withdrawn form's name is still its own household's" with scenarios {
  with_two_cohorts(8, 13, () => {
    move_files(["Q/C/c/08.txt"], ["Q/C/c/13.txt"])
    _ = release_with_all(3)
    expect contents_of("out3") == answers_in("Q/C/c", 1, 8)

    // An older ledger has both households at that path, and can't say which came last.
    is_older = each(false, true)
    if is_older {
      age_ledger()
      write_file(
        "private/ledger.json",
        text_of("private/ledger.json").replace(`"path":"Q/C/c/"`, `"path":"Q/C/c/13.txt"`),
      )
    }

    expect_eighth_at_thirteen(4, is_recognized: not is_older)
  })
}

test "a waiting correction that takes a withdrawn form's name isn't taken for it" with scenarios {
  // If both happen at once, it could as well be household 08 that withdrew.
  is_gone_before = each(true, false)
  with_two_cohorts(8, 13, () => {
    write_file("census/Q/C/c/08.txt", "corrected")
    if is_gone_before { remove_files(["Q/C/c/13.txt"]) }
    _ = release_with_all(3)
    move_files(["Q/C/c/08.txt"], ["Q/C/c/13.txt"])
    _ = release_with_all(4)
    expect contents_of("out4") == if is_gone_before { answers_in("Q/C/c", 1, 8) } else { [] }
    expect_eighth_at_thirteen(5, is_recognized: is_gone_before)
  })
}

test "a renaming doesn't swap two equal corrections" with scenarios {
  // The districts' new paths, and the corrections' new names.
  (first, second, names) = each(
    ("N/C/c", "N/D/d", ["01.txt", "02.txt"]),
    ("Q/Y/c", "Q/X/d", ["01.txt", "02.txt"]),
    ("Q/C/c", "Q/D/d", ["b.txt", "a.txt"]),
    ("N/Y/y", "N/X/x", ["b.txt", "a.txt"]),
  )
  with_districts([("Q/C/c", 8), ("Q/D/d", 8)], () => {
    _ = make_release(1)
    for path in ["Q/C/c/01.txt", "Q/D/d/02.txt"] { write_file("census/{path}", "vacant") }
    expect release_with_all(2).groups == "Q/C/c=8 Q/D/d=8"

    if first != "Q/C/c" {
      move_files(paths_in("Q/C/c", 1, 8), paths_in(first, 1, 8))
      move_files(paths_in("Q/D/d", 1, 8), paths_in(second, 1, 8))
    }

    if names[0] != "01.txt" {
      move_files(
        ["{first}/01.txt", "{second}/02.txt"],
        ["{first}/{names[0]}", "{second}/{names[1]}"],
      )
    }

    third = release_with_all(3)
    expect third.groups == ["{first}=8", "{second}=8"].sorted().join(" ")
    expect third.section("Stand-ins").size == 2

    remove_files(["{first}/{names[0]}"])
    expect release_with_all(4).section("Stand-ins").size == 1
    expect contents_of("out4") == answers_in("Q/D/d", 1, 8).map(line => second + line[5..])
  })
}

test "equal corrections with the same names keep their households as their places are renamed"
    with scenarios {
  has_backups = each(false, true)
  with_districts([("Q/C/a", 8), ("Q/D/a", 8)], () => {
    _ = make_release(1)
    for district in ["Q/C/a", "Q/D/a"] {
      if has_backups {
        copy_files(paths_in(district, 1, 2), paths_in(district, 1, 2, " old"))
      }

      for path in paths_in(district, 1, 2) { write_file("census/{path}", "vacant") }
    }

    _ = release_with_all(2)
    paths = files_below("census").keys()
    move_files(paths, paths.map(path => path.replace("/C/", "/Y/").replace("/D/", "/X/")))
    expect release_with_all(3).groups == "Q/X/a=8 Q/Y/a=8"

    remove_files(files_below("census").keys().filter(path => path.ends_with(" old")))
    expect release_with_all(4).section("Stand-ins").size == 4
    remove_files(["Q/Y/a/01.txt"])
    expect release_with_all(5).groups == "Q/X/a=8"
  })
}

// Copies, renames and corrects the first of Q/C/c's 12 forms, with releases 1 to 3 in between.
fn with_forms_renamed_beside_copies(count: Int, scene: fn()) {
  with_districts([("Q/C/c", 12)], () => {
    _ = make_release(1)
    copy_files(paths_in("Q/C/c", 1, count), paths_in("Q/C/c", 1, count, each(".copy.txt", "copy")))
    _ = make_release(2)
    move_files(paths_in("Q/C/c", 1, count), paths_in("Q/C/c", 1, count, ".csv"))
    expect make_release(3).groups == "Q/C/c=12"
    for path in paths_in("Q/C/c", 1, count, ".csv") { write_file("census/{path}", "{path}, new") }
    scene()
  })
}

test "forms that are renamed beside their copies, and then corrected, count once" with scenarios {
  with_forms_renamed_beside_copies(12, () => {
    expect make_release(4).section("Withheld")
      == withheld_for(:rival, paths_in("Q/C/c", 1, 12, ".csv"))
    expect contents_of("out4") == answers_in("Q/C/c", 1, 12)
  })
}

test "listing a form that was renamed beside its copy keeps both versions out" with scenarios {
  with_forms_renamed_beside_copies(1, () => {
    expect make_release(4, list: "Q/C/c/01.csv").groups == "Q/C/c=7"
    expect contents_of("out4").all(line => answers_in("Q/C/c", 2, 12).has(line))
  })
}

fn name_of(path: Str) -> Text { path.cut_last('/').1 else path }

// Makes a release, and checks it from the two trees and the report alone.
fn expect_faithful_release(number: Int, minimum: Few, previous: [Int] = []) {
  filed = files_below("census")
  outcome = make_release(number, minimum, previous)
  expect files_below("census") == filed

  var expected = Map<Text, Text>()
  var listed = outcome.withheld_paths()
  for line in outcome.section("Released") {
    [_, source, _, target, _] = line.split('"').list() else panic("a line has two paths")
    listed.push(source)
    expect not expected.has(target)
    expected[target] = filed[source]
    expect source.starts_with(folder_of(target).cut_text("pool-").0)
  }

  for line in if outcome.summary().contains("stand-in") {
    outcome.section("Stand-ins")
  } else {
    []
  } {
    [_, source, _, earlier, _, target, _] =
      line.split('"').list() else panic("a line has three paths")
    expect outcome.withheld_paths().has(source) and not expected.has(target)
    expected[target] = text_of(earlier)
    expect source.starts_with(folder_of(target).cut_text("pool-").0)
  }

  expect listed.sorted() == filed.keys().sorted()
  expect files_below("out{number}") == expected

  groups = expected.keys().sorted().group_by(path => folder_of(path))
  for folder, paths in groups {
    expect paths.size >= minimum

    // A pool's number says no more than its files' names do.
    (home, some(digits)) = folder.cut_text("pool-") else continue
    pool = digits.to_int() else panic("a pool has a number")
    if pool > 1 {
      expect name_of(groups["{home}pool-{pool - 1}"][0]) < name_of(paths[0])
    }
  }
}

type Handful = Int where 1 <= it <= 4

test "every release on the disk agrees with its report, and keeps the rules" (
  districts: [(Address, Handful); 6],
  latecomers: (Address, Handful),
  withdrawn: u8,
  corrected: u8,
  copied: u8,
  minimums: [Few; 2],
  has_previous: Bool,
) with scenarios {
  set_time_limit(120s)
  with_districts([], () => {
    write_file("neighbors.csv", "place,neighbor\nnorth/bay,north/cape\n")
    write_file("census/north/notes", "not a form")
    for at, (address, count) in districts {
      file_forms("{address.place()}", 10 * at, 10 * at + count - 1)
    }

    expect_faithful_release(1, minimums[0])

    filed = files_below("census").entry_list()
    write_file("census/south/bay/east/copy", filed[copied % filed.size].value)
    write_file("census/{filed[corrected % filed.size].key}", "corrected")
    remove_file("census/{filed[withdrawn % filed.size].key}")
    file_forms("{latecomers.0.place()}", 100, 99 + latecomers.1)
    previous: List<Int> = if has_previous { [1] } else { [] }
    expect_faithful_release(2, minimums[1], previous)
  })
}

test "whatever the program writes for the office refuses the run as a form, and a quotation doesn't" (
  districts: [(Address, Handful); 3],
  minimums: [Few; 2],
  is_corrected: Bool,
  choice: u8,
  address: Address,
) with scenarios {
  set_time_limit(120s)
  with_districts([], () => {
    for at, (home, count) in districts {
      file_forms("{home.place()}", 10 * at, 10 * at + count - 1)
    }

    _ = make_release(1, minimums[0])
    var records = files_below("private").values()
    if is_corrected {
      write_file("census/{districts[0].0.place()}/00.txt", "corrected")
    }

    _ = make_release(2, 1000 * Int(choice > 200) + minimums[1], previous: [1])
    records += files_below("private").values()
    records.push(run_command("census out3 {settings()} --dry-run").stdout)

    (path, record) = ("{address.place()}/stray", records[choice % records.size])
    write_file("census/{path}", record)
    ended = run_command("census out3 {settings()}")
    expect ended.exit_code == 2 and ended.stderr.contains(path) and files_below("out3").is_empty()

    write_file("census/{path}", "We were shown this: {record}")
    expect run_command("census out3 {settings()}").exit_code == 0
  })
}
