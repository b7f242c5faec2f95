// Forms and corrections that are renamed, even onto the names that others have had.
import server/scenarios { write_file }
import ./helpers {
  age_ledger, answers_in, contents_of, copy_files, file_forms, files_below, make_release,
  move_files, paired, paths_in, release_with_all, remove_files, text_of, with_districts,
  with_two_cohorts, withheld_for,
}

with scenarios

// Corrects household 08 at 13.txt, and then lists it beside its old version.
fn expect_eighth_at_thirteen(next: Int, is_recognized: Bool) {
  write_file("census/Q/C/c/13.txt", "corrected at 13.txt")
  corrected = release_with_all(next)
  if is_recognized {
    expect contents_of("out{next}") == answers_in("Q/C/c", 1, 8)
    expect corrected.section("Stand-ins").size == 1
  } else {
    expect corrected.groups == ""
  }

  write_file("census/Q/C/c/13 old.txt", "Q/C/c 8")
  expect release_with_all(next + 1, "Q/C/c/13.txt").groups == ""
}

test "a form that took a withdrawn form's name is still its own household's" {
  with_two_cohorts(8, 13, () => {
    move_files(["Q/C/c/08.txt"], ["Q/C/c/13.txt"])
    _ = release_with_all(3)
    expect contents_of("out3") == answers_in("Q/C/c", 1, 8)

    // An older ledger has both households at that path, and can't say which came last.
    is_older = each(false, true)
    if is_older {
      age_ledger()
      write_file(
        "private/ledger.json",
        text_of("private/ledger.json").replace(`"path":"Q/C/c/"`, `"path":"Q/C/c/13.txt"`),
      )
    }

    expect_eighth_at_thirteen(4, is_recognized: not is_older)
  })
}

test "a waiting correction that takes a withdrawn form's name isn't taken for it" {
  // If both happen at once, it could as well be household 08 that withdrew.
  is_gone_before = each(true, false)
  with_two_cohorts(8, 13, () => {
    write_file("census/Q/C/c/08.txt", "corrected")
    if is_gone_before { remove_files(["Q/C/c/13.txt"]) }
    _ = release_with_all(3)
    move_files(["Q/C/c/08.txt"], ["Q/C/c/13.txt"])
    _ = release_with_all(4)
    expect contents_of("out4") == if is_gone_before { answers_in("Q/C/c", 1, 8) } else { [] }
    expect_eighth_at_thirteen(5, is_recognized: is_gone_before)
  })
}

test "a renaming doesn't swap two equal corrections" {
  // The districts' new paths, and the corrections' new names.
  (first, second, names) = each(
    ("N/C/c", "N/D/d", ["01.txt", "02.txt"]),
    ("Q/Y/c", "Q/X/d", ["01.txt", "02.txt"]),
    ("Q/C/c", "Q/D/d", ["b.txt", "a.txt"]),
    ("N/Y/y", "N/X/x", ["b.txt", "a.txt"]),
  )
  with_districts([("Q/C/c", 8), ("Q/D/d", 8)], () => {
    _ = make_release(1)
    for path in ["Q/C/c/01.txt", "Q/D/d/02.txt"] { write_file("census/{path}", "vacant") }
    expect release_with_all(2).groups == "Q/C/c=8 Q/D/d=8"

    if first != "Q/C/c" {
      move_files(paths_in("Q/C/c", 1, 8), paths_in(first, 1, 8))
      move_files(paths_in("Q/D/d", 1, 8), paths_in(second, 1, 8))
    }

    if names[0] != "01.txt" {
      move_files(
        ["{first}/01.txt", "{second}/02.txt"],
        ["{first}/{names[0]}", "{second}/{names[1]}"],
      )
    }

    third = release_with_all(3)
    expect third.groups == ["{first}=8", "{second}=8"].sorted().join(" ")
    expect third.section("Stand-ins").size == 2

    remove_files(["{first}/{names[0]}"])
    expect release_with_all(4).section("Stand-ins").size == 1
    expect contents_of("out4") == answers_in("Q/D/d", 1, 8).map(line => second + line[5..])
  })
}

test "equal corrections with the same names keep their households as their places are renamed" {
  has_backups = each(false, true)
  with_districts([("Q/C/a", 8), ("Q/D/a", 8)], () => {
    _ = make_release(1)
    for district in ["Q/C/a", "Q/D/a"] {
      if has_backups {
        copy_files(paths_in(district, 1, 2), paths_in(district, 1, 2, " old"))
      }

      for path in paths_in(district, 1, 2) { write_file("census/{path}", "vacant") }
    }

    _ = release_with_all(2)
    paths = files_below("census").keys()
    move_files(paths, paths.map(path => path.replace("/C/", "/Y/").replace("/D/", "/X/")))
    expect release_with_all(3).groups == "Q/X/a=8 Q/Y/a=8"

    remove_files(files_below("census").keys().filter(path => path.ends_with(" old")))
    expect release_with_all(4).section("Stand-ins").size == 4
    remove_files(["Q/Y/a/01.txt"])
    expect release_with_all(5).groups == "Q/X/a=8"
  })
}

test "a household that has lost its path is still paired in its district" {
  with_two_cohorts(8, 13, () => {
    move_files(["Q/C/c/08.txt"], ["Q/C/c/13.txt"])
    _ = make_release(3)
    file_forms("Q/C/c", 14, 14)
    fourth = make_release(4, previous: [2])
    expect fourth.summary() == "Release 4: 8 households in 1 group, 5 files withheld"
    expect fourth.pairs() == [paired("Q/C/c/", "Q/C/c/14.txt")]
  })
}

test "listing a file in doubt keeps out both households that it may be from" {
  is_listed = each(true, false)
  with_two_cohorts(10, 20, () => {
    write_file("census/Q/C/c/01.txt", "corrected")
    expect make_release(3, previous: [2]).summary()
      == "Release 3: 20 households (1 stand-in) in 1 group, 1 file withheld"

    move_files(["Q/C/c/01.txt"], ["Q/C/c/11.txt"])
    fourth = make_release(4, previous: [2])
    expect fourth.groups == "Q/C/c=10"
    expect fourth.section("Withheld").has(withheld_for(:in_doubt, ["Q/C/c/11.txt"])[0])

    write_file("census/Q/C/c/01 old.txt", "Q/C/c 1")
    write_file("census/Q/C/c/11 old.txt", "Q/C/c 11")
    if is_listed {
      expect make_release(5, previous: [2], list: "Q/C/c/11.txt").summary()
        == "Release 5: 10 households in 1 group, 11 files withheld"
      expect not contents_of("out5").any(line => line is "Q/C/c: Q/C/c 1" | "Q/C/c: Q/C/c 11")
    } else {
      expect make_release(5, previous: [2]).summary()
        == "Release 5: 20 households in 1 group, 1 file withheld"
    }
  })
}
