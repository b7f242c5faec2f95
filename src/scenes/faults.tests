// Crashes, failing disks and simultaneous runs.
import server/scenarios { power_loss, read_file, run_command, start_command }
import ./helpers {
  answers_in, contents_of, correct_forms, file_forms, is_folder, settings, small_census_contents,
  with_small_census,
}

with scenarios

test "releases that start together take turns at the ledger" {
  with_small_census(() => {
    _ = run_command("census one {settings(3)} --first")
    runs = ["a", "b", "c"].map(name => start_command("census {name} {settings(3)}"))
    for process in runs { expect process.wait_for_exit(1m) == 0 }
    expect runs.map(process => "{process.stdout().first_bytes(9)}").sorted()
      == ["Release 2", "Release 3", "Release 4"]
  })
}

test "whatever fails, a release is whole and recorded, or isn't there" {
  set_time_limit(120s)
  with_small_census(() => {
    _ = run_command("census one {settings(3)} --first")
    file_forms("S/Inlet/West", 1, 3)
    whole = small_census_contents + answers_in("S/Inlet/West", 1, 3)

    ended = simulate(() => run_command("census two {settings(3)}"))
    power_loss()

    is_published = is_folder("two")
    if ended.exit_code == 0 { expect is_published }
    if is_published {
      expect contents_of("two") == whole
      expect read_file("private/report-2.txt")?.count(" -> ") == whole.size
    }

    again = run_command("census three {settings(3)}")
    expect contents_of("three") == whole
    if is_published { expect again.stdout.starts_with("Release 3:") }
  })
}

test "whatever fails, a release has its stand-in and is recorded, or isn't there" {
  set_time_limit(120s)
  with_small_census(() => {
    _ = run_command("census one {settings(3)} --first")
    correct_forms("N/Bay/Shore", 1)
    ended = simulate(() => run_command("census two {settings(3)} --previous one"))
    power_loss()

    is_published = is_folder("two")
    if ended.exit_code == 0 { expect is_published }
    if is_published {
      expect contents_of("two") == small_census_contents
      expect read_file("private/report-2.txt")?.contains("(1 stand-in)") == true
    }

    _ = run_command("census three {settings(3)} --previous one")
    expect contents_of("one") == small_census_contents
      and contents_of("three") == small_census_contents
  })
}
