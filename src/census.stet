// Reads the crews' tree. It goes through an open folder, so it follows no link.
import codec
import io
import sha256
import ./office_records { OfficeRecord }
import ./places { Place, district_depth }

// One household's form.
pub data Questionnaire {
  // Relative to the top of the tree.
  path: Text,
  district: Place,
  // The SHA-256 of its bytes, in hex.
  digest: Text,
}

// Why an entry can't be counted as a household. Counting it could make a tiny group look large
// enough.
pub table Flaw | text: Str {
  not_regular  | "it's a symbolic link or a special file"
  clutter      | "it's hidden, a backup or a file manager's own"
  misfiled     | "it isn't directly in a district's folder"
  empty        | "it's empty"
  hard_link    | "it's a second name for a file that's already counted"
}

pub data Stray { path: Text, flaw: Flaw }

// One of the office's own records would count as a household, and undo the pooling if it went out.
pub data MisplacedRecord { path: Text, record: OfficeRecord }

// Everything in the tree but its folders.
pub data Census { questionnaires: List<Questionnaire> = [], strays: List<Stray> = [] }

// Windows ignores the case of its own names, and Office hides the ~$ file beside an open document.
fn is_clutter(name: Str) -> Bool {
  name.starts_with(".")
    or name.starts_with("~$")
    or name.ends_with("~")
    or name.equals_no_case_ascii("thumbs.db")
    or name.equals_no_case_ascii("desktop.ini")
}

// This is for files alone, since a place's name may end like this.
fn is_backup(path: Str) -> Bool {
  lower = path.lower_ascii()
  [".bak", ".tmp", ".old", ".orig"].any(ending => lower.ends_with(ending))
}

fn flaw_of(entry: io.Entry, is_counted: Bool) -> Flaw? {
  names = entry.name.split('/').list()
  if entry.stat.kind is not :file { return :not_regular }
  if names.any(name => is_clutter(name)) or is_backup(entry.name) { return :clutter }
  if names.size != district_depth + 1 { return :misfiled }
  if entry.stat.size == 0 { return :empty }
  if is_counted { return :hard_link }
  none
}

spec fn is_in_its_district(questionnaire: Questionnaire) -> Bool {
  questionnaire.district.names == questionnaire.path.cut_last('/').0.parts('/')
}

// A file's SHA-256 in hex, and enough of its first bytes to tell whether it's an office record.
pub data Contents { digest: Text, head: List<u8> }

// Reads a file that a walk of the folder listed.
pub fn read_contents(folder: io.Folder, entry: io.Entry) -> Contents {
  file = folder.open(entry.name)
  if file.stat() != entry.stat { fail file.error(:changed) }

  var hash = sha256.Sha256(), head = List<u8>()
  file.read_with(chunk => {
    hash.add(chunk)
    head.extend(chunk.first_items(office_records.head_size - head.size))
  })

  Contents { digest: codec.hex(hash.digest()), head }
}

fn read_questionnaire(source: io.Folder, entry: io.Entry) -> Questionnaire {
  claim if succeeds { result.path == entry.name and is_in_its_district(result) }

  district = Place.parse(entry.name.cut_last('/').0) else panic("it's in a district's folder")
  contents = read_contents(source, entry)
  if office_records.recognize(contents.head) is some(record) {
    fail MisplacedRecord { path: entry.name, record }
  }

  Questionnaire { path: entry.name, district, digest: contents.digest }
}

// Fails if anything can't be read. Skipping a folder would leave its questionnaires unlisted.
pub fn scan(source: io.Folder) -> Census uses files.read {
  classify(source, source.walk(enter: _ => true))
}

spec fn lists_each_once(census: Census, entries: [io.Entry]) -> Bool {
  every path: Text {
    census.questionnaires.count(found => found.path == path)
        + census.strays.count(stray => stray.path == path)
      == entries.count(entry => entry.stat.kind is not :folder and entry.name == path)
  }
}

fn classify(source: io.Folder, entries: [io.Entry]) -> Census {
  // Each file is either a questionnaire or a stray.
  claim if succeeds { lists_each_once(result, entries) }

  // A questionnaire's district is the folder that it's in.
  claim if succeeds {
    every found in result.questionnaires { is_in_its_district(found) }
  }

  var census = Census {}, counted = Set<(Int, Int)>()
  for at, entry in entries {
    invariant lists_each_once(census, entries[..at])

    if entry.stat.kind is :folder { continue }

    identity = (entry.stat.device, entry.stat.inode)
    if flaw_of(entry, counted.has(identity)) is some(flaw) {
      census.strays.push(Stray { path: entry.name, flaw })
    } else {
      counted.add(identity)
      census.questionnaires.push(read_questionnaire(source, entry))
    }
  }

  census
}
