// Files in the tree that aren't households' forms.
import server/scenarios { run_command, write_file }
import ../samples { Address, Few, Handful }
import ./helpers {
  contents_of, file_forms, files_below, make_release, refusal, run_without_trace, settings,
  small_census_contents, text_of, with_districts, with_small_census, withheld_for,
}

with scenarios

const is_a_list = "has the bytes of a --leave-out list"

test "files that Windows and Office leave behind aren't taken for households" {
  leftover = each("Desktop.ini", "THUMBS.DB", "~$1.docx")
  with_small_census(() => {
    write_file("census/N/Cape/Point/{leftover}", "not a form")
    expect run_command("census one {settings(3)} --first").exit_code == 0
    expect contents_of("one") == small_census_contents
  })
}

test "backups don't make a tiny place look large enough" {
  backups = ["1.txt.bak", "2.TMP", "3.Old", "3.txt.orig"].map(name => "Q/A/a/{name}")
  with_districts([("Q/A/a", 3), ("Q/C/c.old", 8)], () => {
    for path in backups { write_file("census/{path}", "an earlier version, {path}") }
    first = make_release(1)
    expect first.groups == "Q/pool-1=11"
    expect first.section("Withheld")
      == backups.map(path => "\"{path}\": it's hidden, a backup or a file manager's own")
  })
}

test "the office's own records refuse the run if they're among the forms" {
  with_districts([("Q/C/c", 12)], () => {
    _ = make_release(1)
    (ledger, first_report) = (text_of("private/ledger.json"), text_of("private/report-1.txt"))
    _ = make_release(2)
    dry_run = run_command("census out3 {settings()} --dry-run").stdout
    write_file("list.txt", "Q/C/c/02.txt\n")

    (path, bytes, what, options) = each(
      ("Q/C/office/ledger.json", ledger, "is a private ledger", ""),
      ("Q/C/office/report-1.txt", first_report, "is a private report", ""),
      ("Q/C/c/13.txt", ledger, "is a private ledger", ""),
      ("Q/C/c/preview.txt", dry_run, "is a private report", ""),
      ("Q/C/c/optout.txt", "Q/C/c/01.txt\n", is_a_list, "--leave-out census/Q/C/c/optout.txt"),
      ("Q/C/c/13.txt", "Q/C/c/02.txt\n", is_a_list, "--leave-out list.txt"),
    )
    write_file("census/{path}", bytes)
    expect run_without_trace("census out3 {settings()} {options}{each("", " --dry-run")}")
      == refusal("the source's {path} {what}, so move it out of the districts")
  })
}

test "the office's records may be where they're no questionnaires" {
  with_districts([("Q/C/c", 12)], () => {
    _ = make_release(1)
    write_file("census/optout.txt", "Q/C/c/01.txt\n")
    write_file("census/Q/C/c/ledger.bak", text_of("private/ledger.json"))
    write_file("census/Q/report-1.txt", text_of("private/report-1.txt"))
    expect run_command("census out2 {settings()} --leave-out census/optout.txt").stdout
      .starts_with("Release 2: 7 households in 1 group, 8 files withheld")
  })
}

test "a report is known by its first lines alone" {
  with_districts([("Q/C/c", 8)], () => {
    report = make_release(1).report
    write_file("census/Q/C/c/09.txt", report + "Checked by the office.\n")
    expect run_command("census out2 {settings()}")
      == refusal("the source's Q/C/c/09.txt is a private report, so move it out of the districts")

    write_file("census/Q/C/c/09.txt", report.replace("\n", "\r\n"))
    second = make_release(2)
    expect second.groups == "Q/C/c=8"
    expect second.section("Withheld") == withheld_for(:too_few, ["Q/C/c/09.txt"])
  })
}

test "whatever the program writes for the office refuses the run as a form, and a quotation doesn't" (
  districts: [(Address, Handful); 3],
  minimums: [Few; 2],
  is_corrected: Bool,
  choice: u8,
  address: Address,
) {
  set_time_limit(120s)
  with_districts([], () => {
    for at, (home, count) in districts {
      file_forms("{home.place()}", 10 * at, 10 * at + count - 1)
    }

    _ = make_release(1, minimums[0])
    var records = files_below("private").values()
    if is_corrected {
      write_file("census/{districts[0].0.place()}/00.txt", "corrected")
    }

    _ = make_release(2, 1000 * Int(choice > 200) + minimums[1], previous: [1])
    records += files_below("private").values()
    records.push(run_command("census out3 {settings()} --dry-run").stdout)

    (path, record) = ("{address.place()}/stray", records[choice % records.size])
    write_file("census/{path}", record)
    ended = run_command("census out3 {settings()}")
    expect ended.exit_code == 2 and ended.stderr.contains(path) and files_below("out3").is_empty()

    write_file("census/{path}", "We were shown this: {record}")
    expect run_command("census out3 {settings()}").exit_code == 0
  })
}
