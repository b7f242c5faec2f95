import system { FakeDisk }
import unix { FakeProcess }
import ./audit
import ./census
import ./ledgers { Ledger }
import ./planning
import ./renaming
import ./samples { neighbor_table }

with Fs, Disk, FileInfo, FileControl = FakeDisk.new(), Process = FakeProcess.new()

fn source() -> io.Folder { io.Folder.open_to_read("census") }

fn approved_release() -> Approved {
  Fs.files["census/N/A/a/1"] = "short".bytes
  Fs.files["census/N/A/b/1"] = "long".repeat(100_000).into_bytes()
  forms = renaming.rename(census.scan(source()).questionnaires, none)
  audit.approve(planning.plan(forms, Ledger(), 2, neighbor_table("")), forms, Ledger())
}

test "files are copied whole, and everything has the same time" {
  approved = approved_release()
  write(approved, source(), "release", () => { expect not io.exists("release") })

  for entry in approved.plan.entries {
    path = entry.released_path() else panic("it's released")
    expect Fs.files["release/{path}"] == Fs.files["census/{entry.form.original.path}"]
  }

  written = io.walk("release", _ => true)
  expect written.size == 5
  expect written.all(entry => "{entry.stat.modified.moment()}".starts_with("2000-01-01T00:00:00"))
  expect io.stat("release")?.modified == written[0].stat.modified
}

test "a file that changes after the scan stops the release" {
  approved = approved_release()
  Fs.files["census/N/A/a/1"] = "other".bytes
  expect write(approved, source(), "release", () => io.save("ledger", "")) fails io.Error {
    reason: :changed,
    ..,
  }

  expect io.list_names(".") == ["census"]
}

test "nothing is left if the records can't be saved" {
  approved = approved_release()
  expect write(approved, source(), "release", () => io.save("missing/ledger", "")) fails io.Error {
    reason: :missing,
    ..,
  }

  expect io.list_names(".") == ["census"]
}

test "nothing is left if the disk won't set a time" {
  approved = approved_release()
  FileControl.set_times_in.answer_next(:failed(each(:denied, :unsupported)))
  expect write(approved, source(), "release", () => {}) fails TimesNotSet {}
  expect io.list_names(".") == ["census"]
}
