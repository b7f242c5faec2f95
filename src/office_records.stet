// Knows the program's own ledgers and reports by how they begin, which every build has kept to.

pub table OfficeRecord | text: LogLine {
  ledger               | "is a private ledger"
  report               | "is a private report"
  list                 | "has the bytes of a --leave-out list"
}

// Either beginning fits in this many bytes, whatever its numbers.
pub const head_size = 512

const digits = ascii_set("0123456789")

pub fn recognize(head: [u8]) -> OfficeRecord? {
  if is_ledger(head) { :ledger } else if is_report(head) { :report } else { none }
}

// What follows `before`, a number and `after`, if the bytes begin with those.
fn past_number(bytes: [u8], before: Str, after: Str) -> [u8]? {
  rest = try bytes.strip_prefix(before)
  end = rest.skip(0, digits)
  if end == 0 { none } else { rest[end..].strip_prefix(after) }
}

fn is_ledger(head: [u8]) -> Bool {
  cohorts = past_number(head, `{"releases":`, `,"cohorts":[`) else return false
  cohorts == "]}"
    or cohorts.starts_with(`],"doubts":[`)
    or past_number(cohorts, `{"minimum":`, `,"households":[{"path":"`) is not none
}

fn is_report(head: [u8]) -> Bool {
  summary =
    past_number(head, "Release ", ": ") else head.strip_prefix("Dry run: ") else return false
  [_, minimum, notice, ..] = summary.split('\n').list() else return false
  minimum.starts_with("Minimum: ")
    and notice == "PRIVATE: this report undoes the pooling. Never share it with researchers."
}
