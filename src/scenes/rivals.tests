// New versions of a form that are in the tree beside another of its files.
import server/scenarios { write_file }
import ./helpers {
  answers_in, contents_of, copy_files, correct_forms, file_forms, make_release, move_files,
  paths_in, remove_files, resave_files, second_release, with_districts, with_pool_of_nine,
  withheld_for,
}

with scenarios

// Copies, renames and corrects the first of Q/C/c's 12 forms, with releases 1 to 3 in between.
fn with_forms_renamed_beside_copies(count: Int, scene: fn()) {
  with_districts([("Q/C/c", 12)], () => {
    _ = make_release(1)
    copy_files(paths_in("Q/C/c", 1, count), paths_in("Q/C/c", 1, count, each(".copy.txt", "copy")))
    _ = make_release(2)
    move_files(paths_in("Q/C/c", 1, count), paths_in("Q/C/c", 1, count, ".csv"))
    expect make_release(3).groups == "Q/C/c=12"
    for path in paths_in("Q/C/c", 1, count, ".csv") { write_file("census/{path}", "{path}, new") }
    scene()
  })
}

test "there's a warning if forms are corrected and their backups are left" {
  second = second_release([("Q/A/a", 3), ("Q/B/b", 6)], () => {
    copy_files(paths_in("Q/B/b", 1, 6), paths_in("Q/B/b", 1, 6, " old.txt"))
    correct_forms("Q/B/b", 6)
  })

  expect second.groups == "Q/pool-1=9"
  advice = "If so, remove the outdated one."
  expect second.section("Warnings") == paths_in("Q/B/b", 1, 6, "").map(stem => {
    "\"{stem}.txt\" may be from the same household as \"{stem} old.txt\". {advice}"
  })
}

test "corrections are withheld while their old versions are in the tree" {
  forms = paths_in("Q/B/b", 1, 6)
  backups = each(paths_in("Q/B/b", 1, 6, " old.txt"), paths_in("Q/B/old", 1, 6))
  last = each(3, 4)
  with_pool_of_nine(() => {
    copy_files(forms, backups)
    correct_forms("Q/B/b", 6)
    for number in 2..last {
      later = make_release(number)
      expect contents_of("out{number}") == contents_of("out1")
      expect later.section("Withheld") == withheld_for(:rival, forms)
    }

    remove_files(backups)
    tidied = make_release(last)
    expect tidied.groups == ""
    expect tidied.section("Withheld") == withheld_for(:subtraction, paths_in("Q/A/a", 1, 3) + forms)
    expect tidied.pairs().is_empty()
  })
}

test "re-saved forms are withheld once their old files are put back" {
  with_pool_of_nine(() => {
    resave_files(paths_in("Q/B/b", 1, 6), paths_in("Q/B/b", 1, 6, ".csv"))
    expect make_release(2).groups == ""
    file_forms("Q/B/b", 1, 6)
    for number in 3..=4 {
      later = make_release(number)
      expect later.groups == "Q/pool-1=9"
      expect later.section("Withheld") == withheld_for(:rival, paths_in("Q/B/b", 1, 6, ".csv"))
    }
  })
}

test "copies of re-saved forms are withheld while those are released" {
  copies = List.filled_by(6, index => "Q/B/b/Copy of {index + 1}.csv")
  second = second_release([("Q/A/a", 3), ("Q/B/b", 6)], () => {
    resave_files(paths_in("Q/A/a", 1, 3), paths_in("Q/A/a", 1, 3, ".csv"))
    resave_files(paths_in("Q/B/b", 1, 6), paths_in("Q/B/b", 1, 6, ".csv"))
    copy_files(paths_in("Q/B/b", 1, 6, ".csv"), copies)
  })

  expect second.groups == "Q/pool-1=9"
  expect second.section("Withheld") == withheld_for(:rival, copies)
}

test "copies of corrections don't make a group" {
  with_pool_of_nine(() => {
    correct_forms("Q/B/b", 6)
    copy_files(paths_in("Q/B/b", 1, 6), paths_in("Q/B/b", 1, 6, " - Copy.txt"))
    second = make_release(2)
    expect second.groups == ""
    expect second.withheld_paths().size == 15
  })
}

test "a latecomer that takes a renamed form's name is withheld alone" {
  second = second_release([("Q/C/c", 8)], () => {
    copy_files(["Q/C/c/08.txt"], ["Q/C/c/09.txt"])
    write_file("census/Q/C/c/08.txt", "late")
    file_forms("Q/C/c", 10, 14)
  })

  expect second.groups == "Q/C/c=13"
  expect second.section("Withheld") == withheld_for(:rival, ["Q/C/c/08.txt"])
}

test "forms that are renamed beside their copies, and then corrected, count once" {
  with_forms_renamed_beside_copies(12, () => {
    expect make_release(4).section("Withheld")
      == withheld_for(:rival, paths_in("Q/C/c", 1, 12, ".csv"))
    expect contents_of("out4") == answers_in("Q/C/c", 1, 12)
  })
}

test "listing a form that was renamed beside its copy keeps both versions out" {
  with_forms_renamed_beside_copies(1, () => {
    expect make_release(4, list: "Q/C/c/01.csv").groups == "Q/C/c=7"
    expect contents_of("out4").all(line => answers_in("Q/C/c", 2, 12).has(line))
  })
}
