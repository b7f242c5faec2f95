import system { FakeDisk }
import unix { FakeProcess }
import ./audit
import ./census
import ./ledgers { Ledger }
import ./planning
import ./previous
import ./renaming
import ./samples { neighbor_table }

with Fs, Disk, FileInfo, FileControl = FakeDisk.new(), Process = FakeProcess.new()

fn sources() -> Sources { Sources { census: io.Folder.open_to_read("census") } }

fn approved_release() -> Approved {
  Fs.files["census/N/A/a/1"] = "short".bytes
  Fs.files["census/N/A/b/1"] = "long".repeat(100_000).into_bytes()
  forms = renaming.rename(census.scan(sources().census).questionnaires, none)
  audit.approve(planning.plan(forms, Ledger(), 2, neighbor_table("")), forms, Ledger())
}

test "files are copied whole, and everything has the same time" {
  approved = approved_release()
  write(approved, sources(), "release", () => { expect not io.exists("release") })

  for entry in approved.plan.entries {
    path = entry.released_path() else panic("it's released")
    expect Fs.files["release/{path}"] == Fs.files["census/{entry.form.original.path}"]
  }

  written = io.walk("release", _ => true)
  expect written.size == 5
  expect written.all(entry => "{entry.stat.modified.moment()}".starts_with("2000-01-01T00:00:00"))
  expect io.stat("release")?.modified == written[0].stat.modified
}

test "a file that changes after the scan stops the release" {
  approved = approved_release()
  Fs.files["census/N/A/a/1"] = "other".bytes
  expect write(approved, sources(), "release", () => io.save("ledger", "")) fails io.Error {
    reason: :changed,
    ..,
  }

  expect io.list_names(".") == ["census"]
}

test "nothing is left if the records can't be saved" {
  approved = approved_release()
  expect write(approved, sources(), "release", () => io.save("missing/ledger", "")) fails io.Error {
    reason: :missing,
    ..,
  }

  expect io.list_names(".") == ["census"]
}

test "nothing is left if the disk won't set a time" {
  approved = approved_release()
  FileControl.set_times_in.answer_next(:failed(each(:denied, :unsupported)))
  expect write(approved, sources(), "release", () => {}) fails TimesNotSet {}
  expect io.list_names(".") == ["census"]
}

test "a stand-in that changes after the scan stops the release" {
  first = approved_release()
  write(first, sources(), "one", () => {})
  Fs.files["census/N/A/a/1"] = "corrected".bytes

  both = Sources {
    census: io.Folder.open_to_read("census"),
    previous: [io.Folder.open_to_read("one")],
  }

  forms = renaming.rename(census.scan(both.census).questionnaires, none)
  plan = planning.plan(forms, first.ledger, 2, neighbor_table(""), previous.scan(both.previous))
  [stand_in] = plan.entries.filter_map(entry => entry.stand_in) else panic("there's one")
  second = audit.approve(plan, forms, first.ledger)

  Fs.files[stand_in.name] = "other".bytes
  expect write(second, both, "two", () => io.save("ledger", "")) fails io.Error {
    reason: :changed,
    ..,
  }

  expect io.list_names(".") == ["census", "one"]
}
