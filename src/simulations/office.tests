// Each test in this folder plays a generated history of releases, and has its own referee judge
// them. This is the plumbing that they share. It makes the releases, and judges nothing.
import ../audit
import ../census { Questionnaire }
import ../groups { Minimum }
import ../ledgers { Ledger }
import ../planning
import ../plans { Plan }
import ../previous { Previous }
import ../renaming { Form }
import ../samples { Border, folder_with, place, table_of }

// Which of the released files, taken in turn, a release is given by --previous.
pub type Kept = [Bool; 5]

pub const all_kept: Kept = [true; 5]
pub const none_kept: Kept = [false; 5]

pub data Office {
  minimum: Minimum,
  borders: List<Border> = [],
  kept: Kept = none_kept,
  ledger: Ledger = Ledger(),
  // The bytes that have been released, oldest first.
  released: Set<Text> = Set(),
}

pub fn Office.previous(self) -> Previous {
  var digests = List<Text>()
  for at, digest in @released.keys() {
    if @kept[at % @kept.size] { digests.push(digest) }
  }

  folder_with(digests)
}

// What a dry run would give.
pub fn Office.plan(self, forms: [Form], listed: Set<Text>, previous: Previous) -> Plan {
  planning.plan(forms, @ledger, @minimum, table_of(@borders), previous, listed)
}

// Plans a release, has the audit approve it, and records it.
pub fn Office.release(edit self, forms: [Form], listed: Set<Text>) -> Plan {
  approved = audit.approve(@plan(forms, listed, @previous()), forms, @ledger)
  @ledger = approved.ledger
  for entry in approved.plan.entries {
    if entry.fate is :released(_) { @released.add(entry.shown_digest()) }
  }

  approved.plan
}

pub fn district_of(path: Str) -> Text { path.cut_last('/').0 }

// The answers stand for their own checksum.
pub fn form_at(path: Str, answers: Str) -> Form {
  original = Questionnaire { path, district: place(district_of(path)), digest: answers }
  Form { original, fresh_name: path.replace("/", "-") }
}

// The positions of `count` neighboring items, out of `size`. They wrap around.
pub fn run_of(first: u8, count: Size, size: Size) -> List<Size> {
  List.filled_by(count, offset => (Int(first) + offset) % size)
}

// The items that generated numbers choose. Those wrap around too.
pub fn chosen<T: Copy>(choices: [u8?], items: [T]) -> List<T> {
  if items.is_empty() { return [] }
  choices.filter_map(choice => items[(try choice) % items.size])
}
