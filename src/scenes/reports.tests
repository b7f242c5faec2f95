// What the private report says, and that it agrees with the release.
import server/scenarios { remove_file, run_command, write_file }
import ../samples { Address, Few, Handful }
import ./helpers {
  file_forms, files_below, folder_of, make_release, move_files, paths_in, remove_files,
  second_release, settings, text_of, with_districts, with_small_census,
}

with scenarios

fn name_of(path: Str) -> Text { path.cut_last('/').1 else path }

// Makes a release, and checks it from the two trees and the report alone.
fn expect_faithful_release(number: Int, minimum: Few, previous: [Int] = []) {
  filed = files_below("census")
  outcome = make_release(number, minimum, previous)
  expect files_below("census") == filed

  var expected = Map<Text, Text>()
  var listed = outcome.withheld_paths()
  for line in outcome.section("Released") {
    [_, source, _, target, _] = line.split('"').list() else panic("a line has two paths")
    listed.push(source)
    expect not expected.has(target)
    expected[target] = filed[source]
    expect source.starts_with(folder_of(target).cut_text("pool-").0)
  }

  for line in if outcome.summary().contains("stand-in") {
    outcome.section("Stand-ins")
  } else {
    []
  } {
    [_, source, _, earlier, _, target, _] =
      line.split('"').list() else panic("a line has three paths")
    expect outcome.withheld_paths().has(source) and not expected.has(target)
    expected[target] = text_of(earlier)
    expect source.starts_with(folder_of(target).cut_text("pool-").0)
  }

  expect listed.sorted() == filed.keys().sorted()
  expect files_below("out{number}") == expected

  groups = expected.keys().sorted().group_by(path => folder_of(path))
  for folder, paths in groups {
    expect paths.size >= minimum

    // A pool's number says no more than its files' names do.
    (home, some(digits)) = folder.cut_text("pool-") else continue
    pool = digits.to_int() else panic("a pool has a number")
    if pool > 1 {
      expect name_of(groups["{home}pool-{pool - 1}"][0]) < name_of(paths[0])
    }
  }
}

test "the report records each decision, group and withheld file" {
  with_small_census(() => {
    write_file("neighbors.csv", "place,neighbor\nN/Bay,N/Cape\nN/Bay,N/Twon\n")
    write_file("census/N/crew\nnotes", "not a form")
    file_forms("N/Town/West", 1, 1)
    for path in ["S/A/a/1", "S/A/a/2", "S/B/a/1"] { write_file("census/{path}", "the same") }

    printed = run_command("census out {settings(3)} --first --dry-run").stdout
    (head, some(released)) = printed.cut_text("\n\nReleased\n") else panic("a section is missing")
    expect released.lines().size == 10
    expect released.starts_with(`  "N/Bay/Shore/01.txt" -> "N/pool-1/`)
    expect head == """
      Dry run: 10 households in 3 groups, 1 file withheld
      Minimum: 3 households
      PRIVATE: this report undoes the pooling. Never share it with researchers.

      Warnings
        The neighbor table names "N/Twon", which has no questionnaires.
        "S/pool-1" is too small if its identical files are copies of one form.

      Decisions
        Lifted "N/Town/West" (1) to "N/Town", along with "N/Town/East" (3): no neighbor or small group was left there.
        Pooled "N/Bay/Shore" (1) with "N/Cape/Point" (2): "N/Bay" neighbors "N/Cape".
        Lifted "S/A/a" (2), "S/B/a" (1) into one pool in "S": none has a neighbor there.

      Groups
        "N/Town/pool-1": 4 households
          from "N/Town/East": 3
          from "N/Town/West": 1
        "N/pool-1": 3 households
          from "N/Bay/Shore": 1
          from "N/Cape/Point": 2
        "S/pool-1": 3 households
          from "S/A/a": 2
          from "S/B/a": 1

      Withheld
        "N/crew\\nnotes": it isn't directly in a district's folder
      """
  })
}

test "the report explains what a later release splits or withholds" {
  with_small_census(() => {
    file_forms("S/Inlet/All", 1, 6)
    _ = run_command("census one {settings(3)} --first")
    move_files(paths_in("S/Inlet/All", 1, 3), paths_in("S/Inlet/New", 1, 3))
    remove_files(["N/Town/East/01.txt"])
    file_forms("N/Town/West", 1, 2)

    printed = run_command("census two {settings(3)} --dry-run").stdout
    expect printed.contains("""
      Decisions
        Kept the pool of "N/Bay/Shore" and 1 more (3) together: a split would let subtraction reveal a small group.
        Withheld 2 from "N/Town/East" (2): with 1 missing and 0 changed, subtraction would reveal a small group.
        Split an earlier group into "S/Inlet/All" (3), "S/Inlet/New" (3): each part is large enough.
        Withheld "N/Town/West" (2): nobody was left to pool with.

      Groups
      """)
  })
}

test "a cohort that's withheld whole isn't reported as split" {
  second = second_release([("Q/C/c", 8)], () => remove_files(["Q/C/c/01.txt"]))
  why = "with 1 missing and 0 changed, subtraction would reveal a small group"
  expect second.section("Decisions") == ["Withheld 7 from \"Q/C/c\" (7): {why}."]
}

test "every release on the disk agrees with its report, and keeps the rules" (
  districts: [(Address, Handful); 6],
  latecomers: (Address, Handful),
  withdrawn: u8,
  corrected: u8,
  copied: u8,
  minimums: [Few; 2],
  has_previous: Bool,
) {
  set_time_limit(120s)
  with_districts([], () => {
    write_file("neighbors.csv", "place,neighbor\nnorth/bay,north/cape\n")
    write_file("census/north/notes", "not a form")
    for at, (address, count) in districts {
      file_forms("{address.place()}", 10 * at, 10 * at + count - 1)
    }

    expect_faithful_release(1, minimums[0])

    filed = files_below("census").entry_list()
    write_file("census/south/bay/east/copy", filed[copied % filed.size].value)
    write_file("census/{filed[corrected % filed.size].key}", "corrected")
    remove_file("census/{filed[withdrawn % filed.size].key}")
    file_forms("{latecomers.0.place()}", 100, 99 + latecomers.1)
    previous: List<Int> = if has_previous { [1] } else { [] }
    expect_faithful_release(2, minimums[1], previous)
  })
}
