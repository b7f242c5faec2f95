// settlepool: copies a census tree for researchers, pooling the places that are too small.
import cli
import codec
import error
import io
import sha256
import system
import ./audit { Approved }
import ./census { Census, MisplacedRecord }
import ./groups { Minimum }
import ./leave_out
import ./neighbors { Neighbors }
import ./planning
import ./previous { Previous }
import ./private_folder { LedgerProblem }
import ./release_tree { Sources, TimesNotSet }
import ./renaming { Extension }
import ./report

// Copies the questionnaires in SOURCE/REGION/SETTLEMENT/DISTRICT to the new folder RELEASE, pooling
// the folders that hold too few households.
data Options {
  source: cli.File,
  release: cli.File,
  minimum: Minimum,     // the fewest households that a group may hold
  neighbors: cli.File,  // a CSV table with the columns place and neighbor
  private: cli.File,    // the folder for the reports and the ledger, the same for every release
  first: Bool,          // start the ledger, as nothing has been released before
  // an earlier release, whose files may stand in for corrections that wait
  previous: List<cli.File>,
  // a file with the path of a questionnaire to withhold on each line, relative to SOURCE
  leave_out: List<cli.File>,
  extension: Extension?,  // end every fresh name with .EXT
  dry_run: Bool,          // print the private report, and write nothing
}

Options is cli.Cli {
  source as "SOURCE",
  release as "RELEASE",
  previous as "--previous FOLDER",
  leave_out as "--leave-out LIST",
  extension as "--extension EXT"
}

// The command can't be carried out as it was given.
data Refusal { message: LogLine }

// The release is there and counts, although the office couldn't be told.
data SummaryLost { release: Size, cause: io.Error }

type Input {
  sources: Sources,
  census: Census,
  previous: Previous,
  neighbors: Neighbors,
  listed: Set<Text>,
}

fn check_apart(first: Path, second: Path) {
  if io.is_within(first, second) or io.is_within(second, first) {
    fail Refusal { message: "neither of {first} and {second} may be inside the other" }
  }
}

fn check_previous(options: Options) {
  for folder in options.previous {
    if options.first {
      fail Refusal { message: "a first release has no --previous" }
    }

    check_apart(folder.path(), options.source.path())
    check_apart(folder.path(), options.release.path())
    check_apart(folder.path(), options.private.path())
  }
}

fn read_neighbors(path: Path) -> Neighbors {
  text = io.read_text(path)
  Neighbors.parse(text) catch e { fail Refusal { message: "{path}: {e}" } }
}

fn read_list(path: Path, found: Census) -> Set<Text> {
  list = io.read(path)
  digest = codec.hex(sha256.sha256(list))
  if found.questionnaires.first_where(form => form.digest == digest) is some(form) {
    fail MisplacedRecord { path: form.path, record: :list }
  }

  leave_out.parse(list, found.questionnaires) catch line {
    fail Refusal {
      message: "{path}: line {line.number} isn't the path of a questionnaire in the source",
    }
  }
}

fn read_input(options: Options) -> Input {
  neighbors = read_neighbors(options.neighbors.path())
  source = io.Folder.open_to_read(options.source.path())
  found = census.scan(source)
  if found.questionnaires.is_empty() {
    fail Refusal {
      message: "{options.source.path()} has no questionnaires in REGION/SETTLEMENT/DISTRICT",
    }
  }

  // If a second list replaced the first, the first's households would go out.
  var listed = Set<Text>()
  for list in options.leave_out { listed.add_all(read_list(list.path(), found)) }

  folders = options.previous.map(folder => io.Folder.open_to_read(folder.path()))
  earlier = previous.scan(folders)
  Input {
    sources: Sources { census: source, previous: folders },
    census: found,
    previous: earlier,
    neighbors,
    listed,
  }
}

fn plan_release(options: Options, input: Input) -> Approved {
  // Each questionnaire that the scan found has exactly one fate.
  claim if succeeds {
    is_permutation(
      result.plan.entries.map(entry => entry.form.original),
      input.census.questionnaires,
    )
  }

  // The audit goes by the minimum and the list that were given, and the ledger that was saved.
  claim if succeeds {
    result.plan.minimum == options.minimum and result.plan.listed == input.listed
  }

  claim before audit.approve(_, _, earlier) {
    last private_folder.load returned saved and earlier == saved
  }

  ledger = private_folder.load(options.private.path(), options.first)
  forms = renaming.rename(input.census.questionnaires, options.extension)
  plan =
    planning.plan(forms, ledger, options.minimum, input.neighbors, input.previous, input.listed)
  audit.approve(plan, forms, ledger) catch violation {
    panic("the plan failed its audit, so nothing was released: {violation.name}")
  }
}

fn preview(options: Options, input: Input) {
  approved = plan_release(options, input)
  io.write_stdout(report.render("Dry run", approved.plan, input.census.strays, input.neighbors))
}

fn publish(options: Options, input: Input) {
  // The ledger is read only after the lock is taken.
  claim before private_folder.load(_, _) { private_folder.lock returned _ }

  // The plan that's written and recorded is the one that the audit has just approved.
  claim before release_tree.items_of(entries) {
    last plan_release returned approved and entries == approved.plan.entries
  }

  claim before private_folder.record(_, recorded, _) {
    last plan_release returned approved and recorded == approved
  }

  // The records are saved once every file is copied, and no run succeeds without them.
  claim before private_folder.record(_, _, _) { last release_tree.Copier.step returned none }
  claim if succeeds { private_folder.record returned _ }

  (private, release) = (options.private.path(), options.release.path())
  _lock = private_folder.lock(private, options.first)
  if io.exists(release) { fail Refusal { message: "{release} already exists" } }

  approved = plan_release(options, input)
  title = "Release {approved.ledger.releases}"
  text = report.render(title, approved.plan, input.census.strays, input.neighbors)

  // A crash can leave the ledger with a release that nobody saw, which only matters for privacy if
  // the minimum is then raised (README.md). The other order could leave a release that later ones
  // don't guard against.
  release_tree.write(
    approved,
    input.sources,
    release,
    () => private_folder.record(private, approved, text),
  )

  number = approved.ledger.releases
  summary = report.summary(approved.plan, input.census.strays)
  pointer: LogLine = "Private report: {private_folder.report_path(private, number)}"
  var lost: io.Error? = none
  io.write_stdout("{title}: {summary}\n{pointer}\n") catch e { lost = e }

  warnings = report.warnings(approved.plan, input.neighbors).size
  if warnings > 0 {
    io.print_error(
      "settlepool: read the report's {warnings.with_noun("warning", "warnings")} first"
    )
  }

  if lost is some(cause) { fail SummaryLost { release: number, cause } }
}

fn run(options: Options) {
  // A dry run writes nothing.
  claim if options.dry_run { publish never called }
  claim never uses files except [files.read, publish]

  check_apart(options.source.path(), options.release.path())
  check_apart(options.source.path(), options.private.path())
  check_apart(options.release.path(), options.private.path())
  check_previous(options)

  input = read_input(options)
  if options.dry_run { preview(options, input) } else { publish(options, input) }
}

fn main() -> u8 {
  options = cli.read<Options>("settlepool") catch e { return cli.report(e) }
  run(options) catch failure {
    return match failure {
      Refusal(refusal) => io.report(2, "settlepool: {refusal.message}")
      MisplacedRecord(file) => io.report(
        2,
        "settlepool: the source's {file.path} {file.record.text}, so move it out of the districts",
      )
      LedgerProblem(problem) =>
        io.report(2, "settlepool: {options.private.path()} {problem.message}")
      TimesNotSet(_) =>
        io.report(1, "settlepool: the disk of {options.release.path()} won't set times")
      SummaryLost(lost) => io.report(
        1,
        "settlepool: release {lost.release} was made and recorded, but its summary was lost: {lost.cause}",
      )
      io.Error(e) => io.report(1, "settlepool: {e}")
      error.Error(e) => io.report(1, "settlepool: can't write the release: {e.detail()}")
    }
  }

  0
}
