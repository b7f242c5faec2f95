// The private report. Names are quoted as in JSON, so that none can pass for a line of its own.
import json
import ./census { Stray }
import ./groups { Decision, Label, Minimum }
import ./neighbors { Neighbors }
import ./places { Place }
import ./plans { Entry, Plan }

pub fn summary(plan: Plan, strays: [Stray]) -> Text {
  released = plan.entries.map(entry => entry.fate).filter(fate => fate is :released(_))
  group_count = Set.of(released).size.with_noun("group", "groups")
  withheld = plan.entries.count(entry => entry.withheld_for() is not none) + strays.size
  stand_ins = plan.entries.count(entry => entry.stand_in is not none)
  among = if stand_ins == 0 { "" } else { " ({stand_ins.with_noun("stand-in", "stand-ins")})" }
  "{households(released.size)}{among} in {group_count}, {files(withheld)} withheld"
}

pub fn render(title: Str, plan: Plan, strays: [Stray], neighbors: Neighbors) -> Text {
  entries = plan.entries.sorted_by(entry => entry.form.original.path[..])
  folders = by_folder(entries)

  var text = "{title}: {summary(plan, strays)}\nMinimum: {households(plan.minimum)}\n"
  text += "PRIVATE: this report undoes the pooling. Never share it with researchers.\n"
  text += section("Warnings", warnings(plan, neighbors))
  text += section("Decisions", plan.decisions.map(decision => describe_decision(decision)))
  text += section("Groups", folders.flat_map(folder => describe_folder(folder)))
  text += section("Withheld", withheld_lines(entries, strays))
  stand_ins = entries.filter_map(entry => describe_stand_in(entry))
  if not stand_ins.is_empty() { text += section("Stand-ins", stand_ins) }
  text += section("Released", released_lines(entries))
  text
}

// Signs of a mistake in the input, which only a person can judge.
pub fn warnings(plan: Plan, neighbors: Neighbors) -> List<Text> {
  districts = Set.of(plan.entries.map(entry => entry.form.original.district))
  inhabited = Set.of(districts.keys().flat_map(district => district.lineage()))
  var lines = neighbors.places()
    .filter(place => not inhabited.has(place))
    .map(place => "The neighbor table names {describe_place(place)}, which has no questionnaires.")

  if plan.ignored_files > 0 {
    lines.push("Ignored {files(plan.ignored_files)} in the --previous folders, as never released.")
  }

  if plan.lacking_stand_ins > 0 {
    lacking = households(plan.lacking_stand_ins)
    lines.push("Left out {lacking} whose newest released version is in no --previous folder.")
  }

  in_doubt = plan.entries.count(entry => entry.fate is :withheld(:in_doubt))
  if in_doubt > 0 {
    lines.push("Withheld {files(in_doubt)} in doubt. See \"Files in doubt\" in README.md.")
  }

  folders = by_folder(plan.entries)
  holders = holders_by_digest(folders)
  for at, folder in folders {
    path = json.quote(folder.path)
    if folder.depends_on_identical_files(plan.minimum) {
      lines.push("{path} is too small if its identical files are copies of one form.")
    }

    // Researchers can set apart the files that they find in two folders, and count the rest.
    elsewhere = folder.entries.filter_map(entry => holders[entry.shown_digest()].other_than(at))
    if folder.entries.size - elsewhere.size < plan.minimum and elsewhere.min() is some(other) {
      example = json.quote(folders[other].path)
      lines.push(
        "{path} is too small without the files that are also in other folders, such as {example}."
      )
    }
  }

  lines + plan.entries.filter_map(entry => describe_rival(entry)).sorted()
}

fn describe_rival(entry: Entry) -> Text? {
  (rival, taken) = (json.quote(entry.form.original.path), json.quote(try entry.rival_of))
  "{rival} may be from the same household as {taken}. If so, remove the outdated one."
}

data Folder { path: Text, entries: List<Entry> }

// Subtraction isolates a folder's newcomers, so they have to be enough by themselves.
fn Folder.depends_on_identical_files(self, minimum: Minimum) -> Bool {
  digests_of(@entries, _ => true).size < minimum
    or 0 < digests_of(@entries, entry => entry.is_newcomer).size < minimum
}

// The positions of the first and the last folder that have a file with certain bytes.
data Holders { first: Size, last: Size }

fn Holders.other_than(self, folder: Size) -> Size? {
  if @first != folder { @first } else if @last != folder { @last } else { none }
}

fn holders_by_digest(folders: [Folder]) -> Map<Text, Holders> {
  var holders = Map<Text, Holders>()
  for at, folder in folders {
    for entry in folder.entries {
      holders.get_or_insert(entry.shown_digest(), Holders { first: at, last: at }).last = at
    }
  }

  holders
}

fn digests_of(entries: [Entry], is_wanted: fn(Entry) -> Bool) -> Set<Text> {
  var digests = Set<Text>()
  for entry in entries {
    if is_wanted(entry) { digests.add(entry.shown_digest()) }
  }

  digests
}

fn by_folder(entries: [Entry]) -> List<Folder> {
  var folders = List<Folder>()
  for fate, members in entries.group_by(entry => entry.fate) {
    if fate is :released(destination) {
      folders.push(Folder { path: "{destination}", entries: members })
    }
  }

  folders.sort_by(folder => folder.path[..])
  folders
}

fn section(heading: Str, lines: [Text]) -> Text {
  var text = "\n{heading}\n"
  for line in lines { text += "  {line}\n" }
  if lines.is_empty() { text += "  None.\n" }
  text
}

fn households(count: Int) -> Text { count.with_noun("household", "households") }

fn files(count: Int) -> Text { count.with_noun("file", "files") }

fn describe_place(place: Place) -> Text {
  if place.names.is_empty() { "the top level" } else { json.quote("{place}") }
}

fn describe(label: Label) -> Text {
  district = describe_place(label.district)
  if label.other_districts == 0 { return "{district} ({label.households})" }
  "the pool of {district} and {label.other_districts} more ({label.households})"
}

fn describe_all(labels: [Label]) -> Text { labels.map(label => describe(label)).join(", ") }

fn describe_decision(decision: Decision) -> Text {
  (action, reason): (Text, Text) = match decision {
    :pooled(small, neighbor, (near, far)) => (
      "Pooled {describe(small)} with {describe(neighbor)}",
      "{describe_place(near)} neighbors {describe_place(far)}",
    )
    :lifted(small, place) => (
      "Lifted {describe_all(small)} into one pool in {describe_place(place)}",
      "none has a neighbor there",
    )
    :sheltered(small, host, place) => (
      "Lifted {describe(small)} to {describe_place(place)}, along with {describe(host)}",
      "no neighbor or small group was left there",
    )
    :stranded(small) => ("Withheld {describe(small)}", "nobody was left to pool with")
    :paired(missing, found) => (
      "Paired {json.quote(missing)} with {json.quote(found)}",
      "the first is missing, so the second counts as its correction",
    )
    :kept(pool) =>
      ("Kept {describe(pool)} together", "a split would let subtraction reveal a small group")
    :split(districts) =>
      ("Split an earlier group into {describe_all(districts)}", "each part is large enough")
    :shielded(present, withheld, missing, changed) => (
      "Withheld {withheld} from {describe(present)}",
      "with {missing} missing and {changed} changed, subtraction would reveal a small group",
    )
  }

  "{action}: {reason}."
}

fn describe_folder(folder: Folder) -> List<Text> {
  districts = folder.entries
    .group_by(entry => entry.form.original.district)
    .map((district, local) => "  from {describe_place(district)}: {local.size}")
  ["{json.quote(folder.path)}: {households(folder.entries.size)}"] + districts.sorted()
}

fn withheld_lines(entries: [Entry], strays: [Stray]) -> List<Text> {
  var lines = List<Text>()
  for entry in entries {
    if entry.withheld_for() is some(reason) {
      lines.push("{json.quote(entry.form.original.path)}: {reason.text}")
    }
  }

  lines + strays.map(stray => "{json.quote(stray.path)}: {stray.flaw.text}")
}

fn describe_stand_in(entry: Entry) -> Text? {
  (earlier, released_path) = (try entry.stand_in, try entry.released_path())
  "{json.quote(entry.form.original.path)}: {json.quote(earlier.name)} -> {json.quote(released_path)}"
}

fn released_lines(entries: [Entry]) -> List<Text> {
  entries.filter_map(entry => {
    if entry.stand_in is not none { return none }
    released_path = try entry.released_path()
    "{json.quote(entry.form.original.path)} -> {json.quote(released_path)}"
  })
}
