// Households that --leave-out keeps out of a release.
import server/scenarios { CommandResult, run_command, write_file }
import ../plans { Reason }
import ./helpers {
  answers_in, contents_of, copy_files, correct_forms, file_forms, is_folder, make_release, paths_in,
  refusal, run_without_trace, settings, with_districts, with_pool_of_nine, withheld_for,
}

with scenarios

const listed_reason = "it's on the --leave-out list"

test "listed forms are withheld, and the report says why" {
  list =
    each("Q/C/c/01.txt\nQ/C/c/02.txt\n", "\u{FEFF}Q/C/c/01.txt\r\n\r\nQ/C/c/01.txt\r\nQ/C/c/02.txt")
  with_districts([("Q/C/c", 8)], () => {
    write_file("list.txt", list)
    summary = "6 households in 1 group, 2 files withheld"
    expect run_without_trace(
      "census out1 {settings()} --first --leave-out list.txt --dry-run"
    ).stdout.starts_with("Dry run: {summary}\n")

    first = make_release(1, list: list)
    expect first.summary() == "Release 1: {summary}"
    expect contents_of("out1") == answers_in("Q/C/c", 3, 8)
    expect first.section("Withheld")
      == ["\"Q/C/c/01.txt\": {listed_reason}", "\"Q/C/c/02.txt\": {listed_reason}"]
  })
}

test "an empty list changes nothing" {
  with_districts([("Q/C/c", 8)], () => {
    expect make_release(1, list: "").section("Withheld").is_empty()
    expect contents_of("out1") == answers_in("Q/C/c", 1, 8)
  })
}

test "a list applies to its own run only" {
  with_districts([("Q/C/c", 8), ("Q/D/d", 5)], () => {
    listed = paths_in("Q/D/d", 1, 5)
    first = make_release(1, list: listed.join("\n"))
    expect first.groups == "Q/C/c=8" and first.section("Withheld") == withheld_for(:listed, listed)

    second = make_release(2)
    expect second.groups == "Q/C/c=8 Q/D/d=5" and second.section("Withheld").is_empty()
  })
}

test "a second list adds to the first" {
  with_districts([("Q/C/c", 8)], () => {
    write_file("one.txt", "Q/C/c/01.txt\n")
    write_file("two.txt", "Q/C/c/02.txt\n")
    lists = "--leave-out one.txt --leave-out two.txt"
    expect run_command("census out1 {settings()} --first {lists}").exit_code == 0
    expect contents_of("out1") == answers_in("Q/C/c", 3, 8)
  })
}

test "a listed latecomer is withheld alone" {
  with_districts([("Q/C/c", 8)], () => {
    _ = make_release(1)
    file_forms("Q/C/c", 9, 14)
    expect make_release(2, list: "Q/C/c/09.txt\n").section("Withheld")
      == withheld_for(:listed, ["Q/C/c/09.txt"])
    expect contents_of("out2") == (answers_in("Q/C/c", 1, 8) + answers_in("Q/C/c", 10, 14)).sorted()
  })
}

test "a list leaves other households their stand-ins" {
  with_districts([("Q/C/c", 12)], () => {
    _ = make_release(1)
    correct_forms("Q/C/c", 1)
    file_forms("Q/D/d", 1, 6)
    expect make_release(2, previous: [1], list: "Q/D/d/06.txt\n").summary()
      == "Release 2: 17 households (1 stand-in) in 2 groups, 2 files withheld"
    expect contents_of("out2") == answers_in("Q/C/c", 1, 12) + answers_in("Q/D/d", 1, 5)
  })
}

test "a release is empty if everyone is listed" {
  with_districts([("Q/C/c", 8)], () => {
    expect make_release(1, list: paths_in("Q/C/c", 1, 8).join("\n")).summary()
      == "Release 1: 0 households in 0 groups, 8 files withheld"
    expect contents_of("out1").is_empty() and is_folder("out1")
  })
}

test "a listed correction's old answers go out neither as a stand-in nor as a backup" {
  has_backup = each(false, true)
  with_districts([("Q/C/c", 12)], () => {
    _ = make_release(1)
    if has_backup { copy_files(["Q/C/c/01.txt"], ["Q/C/c/01 old.txt"]) }
    correct_forms("Q/C/c", 1)
    for number in 2..=3 {
      later = make_release(number, previous: [1], list: "Q/C/c/01.txt\n")
      expect later.groups == "Q/C/c=7" and later.report.count(listed_reason) == 1
      expect later.report.contains("\"Q/C/c/01 old.txt\": {Reason.barred.text}") == has_backup
      expect not contents_of("out{number}").has("Q/C/c: Q/C/c 1")
    }

    expect contents_of("out3") == contents_of("out2")
    _ = make_release(4, previous: [1])
    expect contents_of("out4") == contents_of("out1")
  })
}

test "a slip in the list refuses the run, and names its line" {
  slip = each("Q/C/c/99.txt", "q/c/c/01.txt", "./Q/C/c/01.txt", "Q/C/c", "Q/C/c/02.txt.bak")
  with_districts([("Q/C/c", 8)], () => {
    write_file("census/Q/C/c/02.txt.bak", "a backup")
    _ = make_release(1)
    write_file("list.txt", "\n{slip}\n")
    expect run_without_trace(
      "census out2 {settings()} --leave-out list.txt{each("", " --dry-run")}"
    ) == refusal(`"list.txt": line 2 isn't the path of a questionnaire in the source`)
  })
}

test "a list that can't be read stops the run" {
  with_pool_of_nine(() => {
    expect run_without_trace("census out2 {settings()} --leave-out nowhere{each("", " --dry-run")}")
      == CommandResult { exit_code: 1, stderr: "settlepool: \"nowhere\": no such file or folder\n" }
  })
}
