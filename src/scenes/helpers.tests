// The tests in this folder run the real main on a simulated machine, with the crews' tree in
// census/ and the private folder in private/. These are the helpers that they share.
import server/scenarios {
  CommandResult, main_host, read_file, remove_file, run_command, write_file,
}
import ../main
import ../plans { Reason }

// Starts with this many forms in each district, and no neighbors.
pub fn with_districts(districts: [(Str, Int)], scene: fn()) {
  scenarios.run(main.main, autostart: false, () => {
    write_file("neighbors.csv", "place,neighbor\n")
    for (district, count) in districts { file_forms(district, 1, count) }
    scene()
  })
}

// At a minimum of 3, its release has `small_census_contents`.
pub fn with_small_census(scene: fn()) {
  with_districts([("N/Bay/Shore", 1), ("N/Cape/Point", 2), ("N/Town/East", 3)], () => {
    write_file("neighbors.csv", "place,neighbor\nN/Bay,N/Cape\n")
    scene()
  })
}

pub const small_census_contents: List<Text> = [
  "N/Town/East: N/Town/East 1",
  "N/Town/East: N/Town/East 2",
  "N/Town/East: N/Town/East 3",
  "N/pool-1: N/Bay/Shore 1",
  "N/pool-1: N/Cape/Point 1",
  "N/pool-1: N/Cape/Point 2",
]

// Release 1 has pooled Q/A/a's 3 forms with Q/B/b's 6.
pub fn with_pool_of_nine(scene: fn()) {
  with_districts([("Q/A/a", 3), ("Q/B/b", 6)], () => {
    expect make_release(1).groups == "Q/pool-1=9"
    scene()
  })
}

// Release 1 has Q/C/c's forms up to `first`, and release 2 has added the rest, up to `last`.
pub fn with_two_cohorts(first: Int, last: Int, scene: fn()) {
  with_districts([("Q/C/c", first)], () => {
    _ = make_release(1)
    file_forms("Q/C/c", first + 1, last)
    expect make_release(2).groups == "Q/C/c={last}"
    scene()
  })
}

// The names have two digits, so that they sort by number.
pub fn paths_in(district: Str, first: Int, last: Int, ending: Str = ".txt") -> List<Text> {
  List.filled_by(last - first + 1, index => "{district}/{(first + index).zero_pad(2)}{ending}")
}

// Every form has other answers, which say where it was filed.
pub fn file_forms(district: Str, first: Int, last: Int, remark: Str = "") {
  for at, path in paths_in(district, first, last) {
    write_file("census/{path}", "{district} {first + at}{remark}")
  }
}

// Corrects the district's first forms in place.
pub fn correct_forms(district: Str, count: Int) { file_forms(district, 1, count, ", corrected") }

pub fn remove_files(paths: [Text]) {
  for path in paths { remove_file("census/{path}") }
}

pub fn copy_files(sources: [Text], targets: [Text]) {
  for at, source in sources {
    write_file("census/{targets[at]}", text_of("census/{source}"))
  }
}

pub fn move_files(sources: [Text], targets: [Text]) {
  copy_files(sources, targets)
  remove_files(sources)
}

// The forms get new paths, and a line ending that changes their bytes.
pub fn resave_files(sources: [Text], targets: [Text]) {
  move_files(sources, targets)
  for path in targets {
    write_file("census/{path}", text_of("census/{path}") + "\r\n")
  }
}

// Takes out of the ledger what builds before `last_found` didn't record.
pub fn age_ledger() {
  var saved = text_of("private/ledger.json")
  for number in 0..10 { saved = saved.replace(`,"last_found":` + "{number}", "") }
  for field in [`"was_listed":true`, `"was_listed":false`, `"doubts":[]`] {
    saved = saved.replace(",{field}", "")
  }

  write_file("private/ledger.json", saved)
}

// The options that every run needs.
pub fn settings(minimum: Int = 5) -> Text {
  "--minimum {minimum} --neighbors neighbors.csv --private private"
}

// `groups` has each released folder, with its number of files.
pub data Outcome { groups: Text, report: Text }

// Release N goes in outN, and `previous` has the numbers of earlier ones.
pub fn make_release(
  number: Int,
  minimum: Int = 5,
  previous: [Int] = [],
  list: Str? = none,
) -> Outcome {
  var options = settings(minimum)
  for earlier in previous { options += " --previous out{earlier}" }
  if list is some(text) {
    write_file("list.txt", text)
    options += " --leave-out list.txt"
  }

  first = if number == 1 { " --first" } else { "" }
  expect run_command("census out{number} {options}{first}").exit_code == 0
  groups = contents_of("out{number}")
    .group_by(line => "{line.cut(':').0}")
    .map((folder, files) => "{folder}={files.size}")
    .join(" ")
  Outcome { groups, report: text_of("private/report-{number}.txt") }
}

// Gives the release all the earlier ones.
pub fn release_with_all(number: Int, list: Str? = none) -> Outcome {
  make_release(number, previous: List.filled_by(number - 1, index => index + 1), list: list)
}

// Releases districts of these sizes, lets `change` edit the tree, and releases it again.
pub fn second_release(districts: [(Str, Int)], change: fn()) -> Outcome {
  var outcome = Outcome { groups: "", report: "" }
  with_districts(districts, () => {
    _ = make_release(1)
    change()
    outcome = make_release(2)
  })

  outcome
}

// Runs a command, and expects that it changes no file and makes no folder.
pub fn run_without_trace(arguments: Str) -> CommandResult {
  before = main_host().edit_disk(disk => (copy disk.files, copy disk.folders))
  ended = run_command(arguments)
  expect main_host().edit_disk(disk => (disk.files, disk.folders) == before)
  ended
}

pub fn refusal(message: Str) -> CommandResult {
  CommandResult { exit_code: 2, stderr: "settlepool: {message}\n" }
}

pub fn Outcome.summary(self) -> Str { @report.cut('\n').0 }

pub fn Outcome.section(self, heading: Str) -> List<Text> {
  (_, some(rest)) = @report.cut_text("\n{heading}\n") else panic("a section is missing")
  rest.cut_text("\n\n").0.lines().map(line => "{line.trim()}").filter(line => line != "None.")
}

pub fn Outcome.pairs(self) -> List<Text> {
  @section("Decisions").filter(line => line.starts_with("Paired"))
}

pub fn Outcome.withheld_paths(self) -> List<Text> {
  @section("Withheld").map(line => "{line.split('"').list()[1]}")
}

// The lines that the report's Withheld section should have for these files.
pub fn withheld_for(reason: Reason, paths: [Text]) -> List<Text> {
  paths.map(path => "\"{path}\": {reason.text}")
}

// The line that the report should have for a pair.
pub fn paired(missing: Str, found: Str) -> Text {
  why = "the first is missing, so the second counts as its correction"
  "Paired \"{missing}\" with \"{found}\": {why}."
}

pub fn text_of(path: Str) -> Text { read_file("./{path}") else panic("the file is missing") }

pub fn is_folder(path: Str) -> Bool { main_host().edit_disk(disk => disk.is_folder(path)) }

pub fn folder_of(path: Str) -> Text { path.cut_last('/').0 }

// The bytes of each file below a folder, by its path from there.
pub fn files_below(top: Str) -> Map<Text, Text> {
  Map.of_pairs(main_host().edit_disk(disk => disk.files.filter_map((path, bytes) => {
    ("{try path.strip_prefix("{top}/")}", "{bytes.utf8_lossy()}")
  })))
}

// Lists each released file's folder and answers.
pub fn contents_of(release: Str) -> List<Text> {
  files_below(release).map((path, answers) => "{folder_of(path)}: {answers}").sorted()
}

// What `contents_of` gives for these forms, if they're released in their own district's folder.
pub fn answers_in(district: Str, first: Int, last: Int) -> List<Text> {
  List.filled_by(last - first + 1, index => "{district}: {district} {first + index}").sorted()
}
