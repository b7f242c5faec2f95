// The office's own records: the ledger, and a report for each release. Only their owner can read
// them.
import io
import json
import ./audit { Approved }
import ./ledgers { Ledger }

// Carrying on without the right ledger would allow any subtraction, so each of these stops the run.
pub table LedgerProblem | message: LogLine {
  missing               | "has no ledger. If nothing has ever been released, add --first"
  started               | "already has a ledger, so leave out --first"
  damaged               | "has a ledger that's damaged or from a newer version. Restore its latest backup"
  stale                 | "has the report of a release that the ledger lacks. Restore the latest ledger"
}

fn ledger_path(folder: Path) -> Path { "{folder}/ledger.json" }

pub fn report_path(folder: Path, release: Size) -> Path { "{folder}/report-{release}.txt" }

fn report_number(name: Str) -> Int? { name.strip_prefix("report-")?.strip_suffix(".txt")?.to_int() }

// Waits for other runs. Two releases planned from the same ledger could be subtracted from each
// other.
pub fn lock(folder: Path, is_first: Bool) -> io.Lock {
  if is_first { io.make_private_folders(folder) }
  io.lock("{folder}/") catch io.Error { reason: :missing, .. } { fail LedgerProblem.missing }
}

pub fn load(folder: Path, is_first: Bool) -> Ledger uses files.read {
  // The reports are listed first, since a dry run takes no lock and a report is saved after its
  // ledger.
  names = io.list_names(folder) catch io.Error { reason: :missing, .. } { [] }
  saved = read_ledger(folder)
  releases = saved?.releases else 0
  if names.any(name => report_number(name) is some(number) and number > releases) {
    fail LedgerProblem.stale
  }

  if is_first {
    if saved is not none { fail LedgerProblem.started }
    return Ledger()
  }

  saved else fail LedgerProblem.missing
}

fn read_ledger(folder: Path) -> Ledger? {
  saved = io.read(ledger_path(folder)) catch io.Error { reason: :missing, .. } { return none }
  var ledger = json.decode_saved<Ledger>(saved) catch _ { fail LedgerProblem.damaged }
  if not ledger.keeps_promises() { fail LedgerProblem.damaged }
  ledger.assume_untraced_pairings(saved)
  ledger
}

// Both files are durable when this returns.
pub fn record(folder: Path, approved: Approved, report: Str) {
  io.save_private(ledger_path(folder), json.encode(approved.ledger))
  io.save_private(report_path(folder, approved.ledger.releases), report)
}
