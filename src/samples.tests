// Sample data that several modules' tests share.
import ./census { Questionnaire }
import ./groups { Minimum }
import ./ledgers { Ledger }
import ./neighbors { Neighbors }
import ./places { Place }
import ./plans { Destination, Entry, Plan }
import ./previous { EarlierFile, Previous }
import ./renaming { Form }

pub fn place(path: Str) -> Place {
  if path.is_empty() { return Place { names: [] } }
  Place.parse(path) else panic("a test names a valid place")
}

pub fn neighbor_table(rows: Str) -> Neighbors { Neighbors.parse("place,neighbor\n{rows}") }

// A map with few places, so that generated households often share one.
pub type Region = north | south
pub type Settlement = bay | cape | inlet
pub type District = east | west
pub data Address { region: Region, settlement: Settlement, district: District }

pub fn Address.place(self) -> Place {
  Place { names: [@region.name, @settlement.name, @district.name] }
}

pub type Depth = Int where 1 <= it <= 3
pub data Border { first: Address, first_depth: Depth, second: Address, second_depth: Depth }

// Leaves out the borders between a place and its own part, which the program refuses.
pub fn table_of(borders: [Border]) -> Neighbors {
  var rows = ""
  for border in borders {
    first = border.first.place().ancestor(border.first_depth)
    second = border.second.place().ancestor(border.second_depth)
    if not first.contains(second) and not second.contains(first) { rows += "{first},{second}\n" }
  }

  neighbor_table(rows)
}

pub type Few = Int where 1 <= it <= 8
pub type Handful = Int where 1 <= it <= 4

// One household's form. Its number stands for its file's name and for its answers.
pub fn form(district: Place, number: Int) -> Form {
  original = Questionnaire { path: "{district}/{number}", district, digest: "answers {number}" }
  Form { original, fresh_name: "fresh-{number}" }
}

pub fn filed(district: Str, first: Int, count: Size) -> List<Form> {
  List.filled_by(count, index => form(place(district), first + index))
}

pub fn corrected(forms: [Form]) -> List<Form> {
  var changed = copy forms
  for edit form in changed { form.original.digest += ", corrected" }
  changed
}

pub fn refiled(forms: [Form], district: Str) -> List<Form> {
  var moved = copy forms
  for edit form in moved {
    form.original.district = place(district)
    form.original.path = "{district}/{form.fresh_name}"
  }

  moved
}

pub fn paths_of(forms: [Form]) -> Set<Text> { Set.of(forms.map(form => form.original.path)) }

pub fn sent_to(home: Str, forms: [Form]) -> List<Entry> {
  forms.map(form => Entry { form, fate: :released(Destination { home: place(home), pool: none }) })
}

pub fn plan_of(take entries: List<Entry>, minimum: Minimum = 3) -> Plan {
  Plan { minimum, entries, decisions: [] }
}

// The ledger after a first release that has all these forms in one folder.
pub fn ledger_of(forms: [Form]) -> Ledger { Ledger().after(plan_of(sent_to("N", forms))) }

pub fn earlier_file(digest: Str) -> EarlierFile {
  EarlierFile { folder: 0, path: digest, name: "earlier/{digest}", digest }
}

// One earlier release, whose files have these checksums.
pub fn folder_with(digests: [Text]) -> Previous {
  var folder = Previous { folders: 1 }
  for digest in digests { folder.add(earlier_file(digest)) }
  folder
}
