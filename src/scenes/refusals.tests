// Commands that are refused, or that stop before anything is recorded.
import server/scenarios { CommandResult, read_file, remove_file, run_command, write_file }
import ../private_folder { LedgerProblem }
import ./helpers {
  contents_of, make_release, refusal, run_without_trace, settings, text_of, with_districts,
  with_pool_of_nine, with_small_census,
}

with scenarios

fn expect_problem(flags: Str, problem: LedgerProblem) {
  expect run_command("census out {settings(3)} {flags}") == refusal("private {problem.message}")
  expect contents_of("out").is_empty()
}

test "bad input is refused" {
  with_small_census(() => {
    expect run_command(
      "census out --minimum 0 --neighbors neighbors.csv --private private --first"
    ).exit_code == 2
    expect run_command("nowhere out {settings(3)}")
      == CommandResult { exit_code: 1, stderr: "settlepool: \"nowhere\": no such file or folder\n" }
    expect run_command("census/N out {settings(3)}")
      == refusal(`"census/N" has no questionnaires in REGION/SETTLEMENT/DISTRICT`)

    write_file("neighbors.csv", "place,neighbor\nN,N\n")
    expect run_command("census out {settings(3)}")
      == refusal(`"neighbors.csv": overlapping places can't be neighbors: N and N`)
  })
}

test "there's no release without the right ledger" {
  with_small_census(() => {
    expect_problem("", :missing)
    _ = run_command("census one {settings(3)} --first")
    expect_problem("--first", :started)

    backup = text_of("private/ledger.json")
    _ = run_command("census two {settings(3)}")
    write_file("private/ledger.json", backup)
    expect_problem("", :stale)
    write_file("private/ledger.json", backup.first_bytes(100))
    expect_problem("", :damaged)
    write_file("private/ledger.json", backup.replace(`"minimum":3`, `"minimum":4`))
    expect_problem("", :damaged)
    remove_file("private/ledger.json")
    expect_problem("--first", :stale)
  })
}

test "the three folders have to be apart, and a release replaces nothing" {
  with_small_census(() => {
    (release, private) = each(
      ("census/out", "p"),
      ("out", "census/p"),
      ("out", "out/p"),
      ("p/out", "p"),
      ("out", "./out"),
    )
    ended = run_command(
      "census {release} --private {private} --minimum 3 --neighbors neighbors.csv --first"
    )
    expect ended.exit_code == 2 and ended.stderr.contains("may be inside the other")

    write_file("out/precious", "kept")
    expect run_command("census out {settings(3)} --first") == refusal(`"out" already exists`)
    expect read_file("out/precious") == "kept"
  })
}

test "an earlier release has to be readable, and apart from the other folders" {
  (arguments, exit_code) = each(
    ("out2 --previous census", 2),
    ("out2 --previous private", 2),
    ("out2 --previous .", 2),
    ("out2 --previous census/Q", 2),
    ("out2 --previous private/old", 2),
    ("out2 --previous out1 --previous out2", 2),
    ("out2 --previous out2/Q", 2),
    ("out1/Q/out2 --previous out1", 2),
    ("out2 --previous out1 --previous nowhere", 1),
    ("out2 --previous neighbors.csv", 1),
  )
  with_pool_of_nine(() => {
    expect run_without_trace("census {arguments} {settings()}{each("", " --dry-run")}").exit_code
      == exit_code
  })
}

test "a first release has no earlier one" {
  with_pool_of_nine(() => {
    expect run_without_trace(
      "census out2 --minimum 5 --neighbors neighbors.csv --private new --first --previous out1"
    ) == refusal("a first release has no --previous")
  })
}

test "a run that's refused, can't start its release or is dry uses up no number" {
  with_districts([("Q/C/c", 8)], () => {
    _ = make_release(1)
    for extension in ["t.x", "''"] {
      ended = run_command("census out2 {settings()} --extension {extension}")
      expect ended.exit_code == 2 and ended.stderr.contains("must be letters and digits")
    }

    expect run_command("census nowhere/out2 {settings()}").exit_code == 1
    expect run_command("census out1 {settings()} --dry-run").exit_code == 0
    expect make_release(2).summary().starts_with("Release 2:")
  })
}

test "the ledger is saved just so, and one with a field from a newer version is refused" {
  with_districts([], () => {
    write_file("census/Q/C/c/01.txt", "abc")
    _ = make_release(1, minimum: 1)
    fields = `{"releases":1,"cohorts":[{"minimum":1,"households":[{"path":"Q/C/c/01.txt",`
      + `"digests":["ba7816bf8f01cfea414140de5dae2223b00361a396177a9cb410ff61f20015ad"],`
      + `"rival_paths":[],"rival_digests":[],"is_paired":false,"last_found":1,`
      + `"was_listed":false}]}],"doubts":[]`
    expect text_of("private/ledger.json") == fields + `}`

    write_file("private/ledger.json", fields + `,"later":1}`)
    ended = run_command("census out2 {settings(1)}")
    expect ended.exit_code == 2 and ended.stderr.contains("damaged or from a newer version")
  })
}
