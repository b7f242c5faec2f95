// settlepool: copies a census tree for researchers, pooling the places that are too small.
import cli
import io
import system
import ./audit
import ./census
import ./groups { Minimum }
import ./ledgers { Ledger }
import ./neighbors { Neighbors }
import ./planning
import ./renaming { Extension }
import ./report

// Shows how the questionnaires in SOURCE/REGION/SETTLEMENT/DISTRICT would be pooled.
data Options {
  source: cli.File,
  minimum: Minimum,       // the fewest households that a group may hold
  neighbors: cli.File,    // a CSV table with the columns place and neighbor
  extension: Extension?,  // end every fresh name with .EXT
}

Options is cli.Cli { source as "SOURCE", extension as "--extension EXT" }

// The command can't be carried out as it was given.
data Refusal { message: LogLine }

fn read_neighbors(path: Path) -> Neighbors {
  text = io.read_text(path)
  Neighbors.parse(text) catch e { fail Refusal { message: "{path}: {e}" } }
}

fn run(options: Options) {
  neighbors = read_neighbors(options.neighbors.path())
  source = io.Folder.open_to_read(options.source.path())
  found = census.scan(source)
  if found.questionnaires.is_empty() {
    fail Refusal {
      message: "{options.source.path()} has no questionnaires in REGION/SETTLEMENT/DISTRICT",
    }
  }

  forms = renaming.rename(found.questionnaires, options.extension)
  approved = audit.approve(
    planning.plan(forms, Ledger(), options.minimum, neighbors),
    forms,
    Ledger(),
  ) catch violation {
    panic("the plan failed its audit, so nothing was written: {violation.name}")
  }

  io.write_stdout(report.render("Dry run", approved.plan, found.strays, neighbors))
}

fn main() -> u8 {
  options = cli.read<Options>("settlepool") catch e { return cli.report(e) }
  run(options) catch failure {
    return match failure {
      Refusal(refusal) => io.report(2, "settlepool: {refusal.message}")
      io.Error(e) => io.report(1, "settlepool: {e}")
    }
  }

  0
}
