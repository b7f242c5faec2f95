// How later releases keep a cohort from being split.
import server/scenarios { CommandResult, run_command, write_file }
import ./helpers {
  contents_of, file_forms, files_below, make_release, paths_in, remove_files, settings,
  small_census_contents, text_of, with_districts, with_small_census, withheld_for,
}

with scenarios

test "a second release remembers the first" {
  with_small_census(() => {
    expect run_command("census one {settings(3)} --first") == CommandResult {
      stdout: "Release 1: 6 households in 2 groups, 0 files withheld\nPrivate report: private/report-1.txt\n",
    }

    expect contents_of("one") == small_census_contents

    // Point could now stand alone, but that would expose Shore's one household.
    file_forms("N/Cape/Point", 3, 3)
    expect run_command("census two {settings(3)}").exit_code == 0
    expect contents_of("two") == small_census_contents
    second = text_of("private/report-2.txt")
    expect second.contains(`Kept the pool of "N/Bay/Shore" and 1 more (3) together`)
    expect second.contains("\nWithheld\n  \"N/Cape/Point/03.txt\": there are too few")
  })
}

test "the released names don't show that others were withheld to hide a withdrawal" {
  with_districts([("Q/C/c", 121)], () => {
    _ = make_release(1, minimum: 60)
    remove_files(["Q/C/c/01.txt"])
    _ = make_release(2, minimum: 60)

    // A quarter of all names begin with c to f, so 61 fair ones lack them once in 40 million times.
    names = files_below("out2/Q/C/c").keys()
    expect names.size == 61
    expect names.any(name => name[0] >= 'c')
  })
}

test "a cohort below a raised minimum is withheld once it changes, until that's lowered" {
  (change, ending) = each(("corrected", ".txt"), ("replaced", ".csv"))
  with_districts([("Q/A/a", 3), ("Q/B/b", 9)], () => {
    expect make_release(1, minimum: 3).groups == "Q/A/a=3 Q/B/b=9"
    remove_files(paths_in("Q/A/a", 1, 3))
    changed = paths_in("Q/A/a", 1, 3, ending)
    for path in changed { write_file("census/{path}", "{change} {path}") }

    raised = make_release(2, minimum: 8)
    expect raised.groups == "Q/B/b=9"
    expect raised.section("Withheld") == withheld_for(:subtraction, changed)

    expect make_release(3, minimum: 3).groups == "Q/A/a=3 Q/B/b=9"
    expect contents_of("out3")[..3] == changed.map(path => "Q/A/a: {change} {path}")
  })
}
