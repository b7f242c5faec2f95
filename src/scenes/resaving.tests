// Forms that are saved again under new names, and are paired with their households.
import server/scenarios { CommandResult, run_command, write_file }
import ./helpers {
  age_ledger, answers_in, contents_of, file_forms, make_release, move_files, paired, paths_in,
  remove_files, resave_files, second_release, settings, text_of, with_districts, with_pool_of_nine,
  with_two_cohorts, withheld_for,
}

with scenarios

// New names for these of Q/C/c's forms, which sort as the old ones do, or the other way.
fn new_names(first: Int, last: Int, is_reversed: Bool) -> List<Text> {
  names = paths_in("Q/C/c", first, last, ".csv")
  if is_reversed { names.reversed() } else { names }
}

test "a pool is withheld if re-saving one district would expose the other" {
  second = second_release(
    [("Q/A/a", 3), ("Q/B/b", 6)],
    () => resave_files(paths_in("Q/B/b", 1, 6), paths_in("Q/B/b", 1, 6, ".csv")),
  )
  expect second.groups == ""
  expect second.section("Withheld")
    == withheld_for(:subtraction, paths_in("Q/A/a", 1, 3) + paths_in("Q/B/b", 1, 6, ".csv"))
  expect second.pairs()
    == paths_in("Q/B/b", 1, 6, "").map(stem => paired("{stem}.txt", "{stem}.csv"))
}

test "re-saved forms that were withheld are still known once their place is renamed" {
  resaved = paths_in("Q/B/b", 1, 6, ".csv")
  with_pool_of_nine(() => {
    resave_files(paths_in("Q/B/b", 1, 6), resaved)
    _ = make_release(2)
    move_files(resaved, paths_in("Q/Renamed/b", 1, 6, ".csv"))
    expect run_command("census out3 {settings()}").stdout
      .starts_with("Release 3: 0 households in 0 groups, 9 files withheld")
  })
}

test "a pool that's re-saved whole stays as it was" {
  second = second_release([("Q/A/a", 3), ("Q/B/b", 6)], () => {
    resave_files(paths_in("Q/A/a", 1, 3), paths_in("Q/A/a", 1, 3, ".csv"))
    resave_files(paths_in("Q/B/b", 1, 6), paths_in("Q/B/b", 1, 6, ".csv"))
  })

  expect second.groups == "Q/pool-1=9"
  expect second.section("Withheld").is_empty()
}

test "a latecomer can't hide among re-saved forms" {
  second = second_release([("Q/C/c", 8)], () => {
    resave_files(paths_in("Q/C/c", 1, 8), paths_in("Q/C/c", 1, 8, ".csv"))
    write_file("census/Q/C/c/09.csv", "late")
  })

  expect second.groups == "Q/C/c=8"
  expect second.section("Withheld") == withheld_for(:too_few, ["Q/C/c/09.csv"])
}

test "newcomers aren't taken for a household that's missing elsewhere" {
  second = second_release([("Q/C/c", 12)], () => {
    remove_files(["Q/C/c/01.txt"])
    file_forms("Q/D/d", 1, 5)
  })

  expect second.groups == "Q/C/c=7 Q/D/d=5"
  expect second.section("Withheld").size == 4
  expect second.pairs().is_empty()
}

test "re-saved forms aren't taken for households that were already gone" {
  (households, tiny, expected) = each(
    (10, 2, ["Q/pool-1=12", "Q/pool-1=7", "", ""]),
    (20, 0, ["Q/C/c=20", "Q/C/c=15", "Q/C/c=15", "Q/C/c=15"]),
  )
  with_districts([("Q/C/c", households), ("Q/T/t", tiny)], () => {
    expect make_release(1).groups == expected[0]
    remove_files(paths_in("Q/C/c", 1, 5))
    expect make_release(2).groups == expected[1]
    resave_files(paths_in("Q/C/c", 6, households), new_names(6, households, each(false, true)))
    for number in 3..=4 { expect make_release(number).groups == expected[number - 1] }
  })
}

test "forms that are re-saved under the names of withdrawn ones aren't taken for those" {
  with_districts([("Q/C/c", 10), ("Q/T/t", 2)], () => {
    _ = make_release(1)
    remove_files(paths_in("Q/C/c", 1, 5))
    expect make_release(2).groups == "Q/pool-1=7"
    resave_files(paths_in("Q/C/c", 6, 10), paths_in("Q/C/c", 1, 5))
    for number in 3..=4 { expect make_release(number).groups == "" }

    // Their released versions settle whose they are, and then they can be corrected in place.
    for at, path in paths_in("Q/C/c", 1, 5) { write_file("census/{path}", "Q/C/c {at + 6}") }

    expect make_release(5).groups == "Q/pool-1=7"
    for at, path in paths_in("Q/C/c", 1, 5) { write_file("census/{path}", "Q/C/c {at + 6}\r\n") }

    expect make_release(6, previous: [5]).section("Stand-ins").size == 5
    expect contents_of("out6") == contents_of("out2")
  })
}

test "forms that are re-saved as others withdraw aren't taken for those" {
  with_districts([("Q/T/t", 2)], () => {
    file_forms("Q/C/c", 6, 10)
    expect make_release(1).groups == "Q/pool-1=7"
    file_forms("Q/C/c", 1, 5)
    expect make_release(2).groups == "Q/C/c=5 Q/pool-1=7"
    remove_files(paths_in("Q/C/c", 1, 5))
    names = new_names(6, 10, each(false, true))
    resave_files(paths_in("Q/C/c", 6, 10), names)
    for number in 3..=4 {
      later = make_release(number)
      expect later.groups == ""
      expect later.section("Withheld")[..5]
        == withheld_for(:in_doubt, paths_in("Q/C/c", 6, 10, ".csv"))
      expect later.section("Warnings")
        == [`Withheld 5 files in doubt. See "Files in doubt" in README.md.`]
    }

    // Their old names settle it.
    move_files(names, paths_in("Q/C/c", 6, 10))
    resave_files(paths_in("Q/T/t", 1, 2), paths_in("Q/T/t", 1, 2, ".csv"))
    expect make_release(5).groups == "Q/pool-1=7"
  })
}

test "a latecomer is in doubt, with a warning, until each missing household has a file" {
  with_two_cohorts(10, 20, () => {
    remove_files(["Q/C/c/01.txt", "Q/C/c/11.txt"])
    file_forms("Q/C/c", 21, 21)
    expect run_command("census out3 {settings()} --dry-run").stderr == ""
    expect run_command("census out3 {settings()}") == CommandResult {
      stdout: "Release 3: 10 households in 1 group, 9 files withheld\nPrivate report: private/report-3.txt\n",
      stderr: "settlepool: read the report's 1 warning first\n",
    }

    expect text_of("private/report-3.txt").contains(withheld_for(:in_doubt, ["Q/C/c/21.txt"])[0])

    file_forms("Q/C/c", 22, 22)
    fourth = make_release(4)
    expect fourth.summary() == "Release 4: 10 households in 1 group, 10 files withheld"
    expect fourth.section("Warnings").is_empty()
    expect fourth.pairs()
      == [paired("Q/C/c/01.txt", "Q/C/c/21.txt"), paired("Q/C/c/11.txt", "Q/C/c/22.txt")]
  })
}

test "re-saving a district that has listed forms doesn't give its pool away" {
  (earlier, names) = (each(0, 1), new_names(1, 10, each(false, true)))
  with_districts([("Q/C/c", 10), ("Q/T/t", 2)], () => {
    if earlier == 1 { expect make_release(1).groups == "Q/pool-1=12" }
    expect make_release(earlier + 1, list: paths_in("Q/C/c", 1, 5).join("\n")).groups
      == "Q/pool-1=7"
    resave_files(paths_in("Q/C/c", 1, 10), names)
    expect make_release(earlier + 2, list: names[..5].join("\n")).groups == ""
  })
}

test "one listed form doesn't keep its re-saved district out" {
  names = new_names(1, 9, each(false, true))
  with_districts([("Q/C/c", 9)], () => {
    expect make_release(1, list: "Q/C/c/01.txt").groups == "Q/C/c=8"
    resave_files(paths_in("Q/C/c", 1, 9), names)
    for number in 2..=3 {
      expect make_release(number, list: names[0]).groups == "Q/C/c=8"
      expect contents_of("out{number}") == answers_in("Q/C/c", 2, 9).map(line => "{line}\r\n")
    }
  })
}

test "an older ledger, which can't say who was gone, doesn't give a re-saved pool away" {
  with_districts([("Q/C/c", 10), ("Q/T/t", 2)], () => {
    _ = make_release(1)
    remove_files(paths_in("Q/C/c", 1, 5))
    expect make_release(2).groups == "Q/pool-1=7"
    age_ledger()
    resave_files(paths_in("Q/C/c", 6, 10), new_names(6, 10, each(false, true)))
    for number in 3..=4 { expect make_release(number).groups == "" }

    // Nor do they pass for newcomers once their settlement is renamed.
    move_files(paths_in("Q/C/c", 6, 10, ".csv"), paths_in("Q/New/c", 6, 10, ".csv"))
    expect make_release(5).groups == ""
  })
}
