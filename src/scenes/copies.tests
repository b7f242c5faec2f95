// Copies of released forms, and households with identical answers.
import server/scenarios { write_file }
import ./helpers {
  copy_files, file_forms, make_release, paths_in, second_release, with_districts, withheld_for,
}

with scenarios

test "copies of a pool's forms don't make a group with a latecomer" {
  second = second_release([("Q/A/a", 3), ("Q/B/b", 4)], () => {
    copy_files(paths_in("Q/B/b", 1, 4), paths_in("Q/B/b", 1, 4, " - Copy.txt"))
    file_forms("Q/B/b", 5, 5)
  })

  expect second.groups == "Q/pool-1=7"
  expect second.section("Withheld")
    == withheld_for(:released_copy, paths_in("Q/B/b", 1, 4, " - Copy.txt"))
      + withheld_for(:too_few, ["Q/B/b/05.txt"])
}

test "copies don't join latecomers who are enough by themselves" {
  second = second_release([("Q/C/c", 8)], () => {
    copy_files(paths_in("Q/C/c", 1, 4), paths_in("Q/C/c", 1, 4, " - Copy.txt"))
    file_forms("Q/C/c", 9, 13)
  })

  expect second.groups == "Q/C/c=13"
  expect second.section("Withheld")
    == withheld_for(:released_copy, paths_in("Q/C/c", 1, 4, " - Copy.txt"))
}

test "copies that overwrite another district's forms don't give a pool away" {
  second = second_release([("Q/A/a", 3), ("Q/B/b", 6), ("R/C/c", 6)], () => {
    copy_files(paths_in("Q/B/b", 1, 6), paths_in("R/C/c", 1, 6))
  })

  expect second.groups == "Q/pool-1=9"
  expect second.section("Withheld") == withheld_for(:released_copy, paths_in("R/C/c", 1, 6))
}

test "there's a warning if newcomers are too few without their identical files" {
  (identical, different) = each((5, 0), (2, 3), (2, 4), (0, 5), (0, 0))
  second = second_release([("Q/C/c", 8)], () => {
    for path in paths_in("Q/C/c", 1, identical, ".late") { write_file("census/{path}", "the same") }
    file_forms("Q/C/c", 9, 8 + different)
  })

  expect second.groups == "Q/C/c={8 + identical + different}"
  if identical > 0 and different < 4 {
    expect second.section("Warnings")
      == [`"Q/C/c" is too small if its identical files are copies of one form.`]
  } else {
    expect second.section("Warnings").is_empty()
  }
}

test "there's a warning if a folder that was filed twice gives a pool away" {
  with_districts([("Q/A/a", 3), ("Q/B/b", 6), ("R/C/c", 8)], () => {
    copy_files(paths_in("Q/B/b", 1, 6), paths_in("R/C/c", 1, 6, " of B.txt"))
    first = make_release(1)
    expect first.groups == "Q/pool-1=9 R/C/c=14"
    expect first.section("Warnings") == [
      `"Q/pool-1" is too small without the files that are also in other folders, such as "R/C/c".`,
    ]
  })
}
