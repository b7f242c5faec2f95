// Plays a researcher who keeps every release. The researcher sees only folders and bytes, and knows
// nothing of the ledger or its cohorts.
import ./audit
import ./ledgers { Ledger }
import ./planning
import ./plans { Plan }
import ./renaming { Form }
import ./samples { Address, Border, Depth, Few, folder_with, form, table_of }

// What the researcher has seen of one file's bytes.
data Trail {
  // The minimum that it was first released under.
  promise: Few,
  // How many households may have these bytes.
  owners: Int,
  // By the number of the release, a folder for each file that had them.
  folders: Map<Size, List<Text>> = Map(),
}

fn Trail.folders_in(self, release: Size) -> [Text] { @folders.get(release) else [] }

// How many of these bytes' owners may have been wherever `other` was, in every release.
fn Trail.companions_of(self, other: Trail, releases: Size) -> Int {
  if @owners == 1 { return Int(@folders == other.folders) }

  // Identical files can't be followed one by one.
  var most = @owners
  for release in 1..=releases {
    shown = @folders_in(release)
    most = min(most, match other.folders_in(release).first() {
      some(folder) => shown.count(each => each == folder)
      none => @owners - shown.size
    })
  }

  most
}

type Researcher { releases: Size = 0, trails: Map<Text, Trail> = Map() }

fn Researcher.study(edit self, plan: Plan, owners_of: fn(Str) -> Int) {
  @releases += 1
  var files = List<(Text, Text)>()
  for entry in plan.entries {
    if entry.fate is :released(folder) { files.push((entry.shown_digest(), "{folder}")) }
  }

  // Whoever they're from, new bytes get today's minimum.
  unseen = files.filter(file => not @trails.has(file.0))
  for _, together in unseen.group_by(file => file.1) { expect together.size >= plan.minimum }

  for (bytes, folder) in files {
    fresh = Trail { promise: Few(plan.minimum), owners: owners_of(bytes) }
    @trails.get_or_insert(bytes, fresh).folders.get_or_insert(@releases, []).push(folder)
  }
}

// Files that were always in the same folders are on the same side of every sum, difference and
// intersection.
fn Researcher.expect_no_small_group(self) {
  trails = @trails.values()
  for trail in trails {
    if trail.owners > 1 { continue }
    expect trails.sum(other => other.companions_of(trail, @releases)) >= trail.promise
  }
}

type Change =
  | withdraw
  | restore
  | correct
  | undo_correction
  | refile(Address)
  | take_name_of(u8)
  | resave(shuffle: u8)

// A change affects a run of households that were filed one after another.
type Event =
  | arrive(Address, Few)
  | change(first: u8, count: Few, Change)
  | set_minimum(Few)
  | release

data Filed {
  address: Address,
  name_prefix: Text = "",
  file_number: Int,
  answers: Text,
  edits: Int = 0,
  is_present: Bool = true,
  // It's on every list, under whatever name it has by then.
  has_opted_out: Bool = false,
}

fn apply(edit census: List<Filed>, at: Size, change: Change) {
  match change {
    :withdraw => census[at].is_present = false
    :restore => census[at].is_present = true
    :correct => census[at].edits += 1
    :undo_correction => census[at].edits -= 1
    :refile(address) => census[at].address = address
    :take_name_of(choice) => {
      other = Int(choice) % census.size
      (census[at].file_number, census[other].file_number) =
        (census[other].file_number, census[at].file_number)
    }
    :resave(shuffle) => {
      // The new names needn't sort as the old ones did.
      census[at].name_prefix.insert(0, "{at * shuffle % 11}-")
      census[at].edits += 1
    }
  }
}

fn forms_of(census: [Filed]) -> List<Form> {
  var forms = List<Form>()
  for filed in census {
    var found = form(filed.address.place(), filed.file_number)
    found.original.path = found.original.district.path_of("{filed.name_prefix}{filed.file_number}")
    found.original.digest = "{filed.answers}, edit {filed.edits}"
    if filed.is_present { forms.push(found) }
  }

  forms
}

// A census, its ledger, and the researcher who gets its releases.
type History {
  minimum: Few,
  borders: List<Border> = [],
  census: List<Filed> = [],
  ledger: Ledger = Ledger(),
  researcher: Researcher = Researcher {},
  // Which of the released files, taken in turn, the next release is given by --previous.
  kept: [Bool; 5] = [false; 5],
  // Which forms are on the next release's list. The numbers wrap around.
  listed: List<u8> = [],
}

fn History.arrive(edit self, address: Address, count: Few) {
  for _ in 0..count {
    @census.push(Filed { address, file_number: @census.size, answers: "household {@census.size}" })
  }
}

fn households_in(plan: Plan) -> Int { plan.entries.count(entry => entry.fate is :released(_)) }

// Releases these forms, and expects that the researcher still can't isolate a small group.
fn History.release(edit self, forms: [Form]) -> Plan {
  // The table changes from one release to the next.
  neighbors = table_of(@borders.last_items(@borders.size / (@ledger.releases + 1)))
  var kept = List<Text>()
  for at, bytes in @researcher.trails.keys() {
    if @kept[at % 5] { kept.push(bytes) }
  }

  var asking = @listed.filter_map(choice => forms.get(choice % max(forms.size, 1))?.original)
  asking += forms_of(@census.filter(filed => filed.has_opted_out)).map(found => found.original)
  listed = Set.of(asking.map(original => original.path))
  plan = planning.plan(forms, @ledger, @minimum, neighbors, folder_with(kept), listed)
  if not kept.is_empty() {
    without = planning.plan(forms, @ledger, @minimum, neighbors, listed: listed)
    expect households_in(plan) >= households_in(without)
  }

  for entry in plan.entries {
    expect (entry.fate == :withheld(:listed)) == listed.has(entry.form.original.path)
    if entry.fate is :released(_) {
      expect asking.all(original => original.digest != entry.shown_digest())
    }
  }

  approved = audit.approve(plan, forms, @ledger)
  @ledger = approved.ledger
  @researcher.study(
    approved.plan,
    bytes => @census.count(filed => filed.answers == bytes.cut(',').0),
  )
  @researcher.expect_no_small_group()
  for decision in approved.plan.decisions {
    if decision is :split(parts) { expect parts.size >= 2 }
  }

  approved.plan
}

// There's a release after the first arrivals, and another after the last event.
fn History.play(edit self, first_arrivals: [(Address, Few)], later_events: [Event]) {
  for (address, count) in first_arrivals { @arrive(address, count) }
  _ = @release(forms_of(@census))
  for event in later_events {
    match event {
      :arrive(address, count) => @arrive(address, count)
      :change(first, count, change) => for offset in 0..count {
        apply(edit @census, (Int(first) + offset) % @census.size, change)
      }
      :set_minimum(minimum) => @minimum = minimum
      :release => _ = @release(forms_of(@census))
    }
  }

  _ = @release(forms_of(@census))
}

test "no history of releases lets a researcher isolate a small group" (
  first_arrivals: [(Address, Few); 5],
  later_events: List<Event>,
  borders: List<Border>,
  minimum: Few,
) {
  set_time_limit(120s)
  var history = History { minimum, borders }
  history.play(first_arrivals, later_events)
}

test "no series of minimums lets a researcher isolate a small group" (
  first_arrivals: [(Address, Few); 5],
  rounds: [(Few, [Event; 2]); 4],
  minimum: Few,
) {
  set_time_limit(120s)
  var history = History { minimum }
  history.play(first_arrivals, rounds.flat_map(((next, events)) => {
    [Event.set_minimum(next), events[0], events[1], :release]
  }))
}

test "identical files that are first released together don't let a researcher isolate others" (
  first_arrivals: [(Address, Few); 5],
  twins: [(u8, u8); 8],
  rounds: [[Event; 3]; 4],
  minimum: Few,
) {
  set_time_limit(120s)
  var history = History { minimum }
  for (address, count) in first_arrivals { history.arrive(address, count) }
  for (one, other) in twins {
    households = history.census.size
    history.census[one % households].answers = history.census[other % households].answers
  }

  history.play([], rounds.flat_map(events => [events[0], events[1], events[2], :release]))
}

// Gives the first household of each pair the second's answers.
fn History.make_twins(edit self, twins: [(u8, u8)?]) {
  for twin in twins {
    (one, other) = twin else continue
    households = @census.size
    @census[one % households].answers = @census[other % households].answers
  }
}

test "stand-ins never let a researcher isolate a small group, nor make a release smaller" (
  first_arrivals: [(Address, Few); 5],
  twins: [(u8, u8)?; 4],
  rounds: [(u8, Few, [Event; 2], [Bool; 5]?); 5],
  minimum: Few,
) {
  set_time_limit(120s)
  var history = History { minimum }
  for (address, count) in first_arrivals { history.arrive(address, count) }
  history.make_twins(twins)
  for (first, corrections, events, kept) in rounds {
    history.kept = kept else [true; 5]
    history.play([], [Event.change(first, corrections, :correct), events[0], events[1]])
  }
}

test "lists that come and go never let a researcher isolate a small group" (
  first_arrivals: [(Address, Few); 5],
  twins: [(u8, u8)?; 4],
  rounds: [([u8?; 3], [Event; 2], [Bool; 5]); 5],
  minimum: Few,
) {
  set_time_limit(120s)
  var history = History { minimum }
  for (address, count) in first_arrivals { history.arrive(address, count) }
  history.make_twins(twins)
  for (listed, events, kept) in rounds {
    (history.listed, history.kept) = (listed.filter_map(choice => choice), kept)
    history.play([], events)
  }
}

// Latecomers may arrive, all the forms in one place are saved again, and there's a release.
data Round { latecomers: (Address, Few)?, resaved: Address, depth: Depth, shuffle: u8 }

// Returns the place and the size of each released group.
fn History.play_round(edit self, round: Round, saving: Change) -> List<Text> {
  if round.latecomers is some((address, count)) { @arrive(address, count) }
  resaved = round.resaved.place().ancestor(round.depth)
  for at in 0..@census.size {
    if resaved.contains(@census[at].address.place()) { apply(edit @census, at, saving) }
  }

  // The forms' order decides which districts give cover, so it mustn't depend on who is who.
  @release(forms_of(@census).sorted_by(found => found.original.district.names)).entries
    .group_by(entry => entry.fate)
    .filter_map((fate, members) => {
      :released(folder) = fate else return none
      "{folder.home}={members.size}"
    })
    .sorted()
}

test "forms that are saved under new names give the counts that they would under their old ones" (
  first_arrivals: [(Address, Few); 5],
  rounds: [Round; 4],
  minimum: Few,
) {
  var renamed = History { minimum }
  renamed.play(first_arrivals, [])
  var in_place = copy renamed
  for round in rounds {
    expect renamed.play_round(round, :resave(round.shuffle)) == in_place.play_round(round, :correct)
  }
}

type Loss = withdraw | opt_out | opt_in

fn History.lose(edit self, first: u8, count: Few, loss: Loss) {
  for offset in 0..count {
    edit filed = @census[(Int(first) + offset) % @census.size]
    if loss is :withdraw {
      filed.is_present = false
    } else {
      filed.has_opted_out = loss is :opt_out
    }
  }
}

test "new names give the old names' counts, whoever earlier releases found gone or listed" (
  first_arrivals: [(Address, Few); 5],
  losses: [(u8, Few, Loss, (Address, Few)?); 3],
  rounds: [Round; 2],
  minimum: Few,
) {
  set_time_limit(120s)
  var renamed = History { minimum }
  for (address, count) in first_arrivals { renamed.arrive(address, count) }
  for (first, count, loss, latecomers) in losses {
    renamed.lose(first, count, loss)
    if latecomers is some((address, arriving)) { renamed.arrive(address, arriving) }
    renamed.play([], [])
  }

  var in_place = copy renamed
  for round in rounds {
    expect renamed.play_round(round, :resave(round.shuffle)) == in_place.play_round(round, :correct)
  }
}

// How many of each cohort are found and unlisted in the census as it is, if that's sure.
fn History.turnout(self) -> List<Int>? {
  listed =
    Set.of(forms_of(@census.filter(filed => filed.has_opted_out)).map(found => found.original.path))
  forms = forms_of(@census)
  var counts = List.filled(@ledger.cohorts.size, 0)
  for at, standing in @ledger.recognize(forms, listed) {
    :returning(sighting) = standing else return none
    counts[sighting.cohort] += Int(not listed.has(forms[at].original.path))
  }

  counts
}

test "forms that are re-saved just as others leave count in their own groups, or aren't counted" (
  batches: [(Address, Few); 4],
  earlier: (u8, Few)?,
  leaving: (u8, Few, Bool),
  shuffle: u8,
  is_older_ledger: Bool,
  closes_gaps: Bool,
) {
  var history = History { minimum: 1 }
  for batch in batches { history.play([batch], []) }
  if earlier is some((first, count)) { history.lose(first, count, :withdraw) }
  history.play([], [])
  for edit cohort in history.ledger.cohorts {
    for edit household in cohort.households {
      if is_older_ledger { household.last_found = 0 }
    }
  }

  // README.md says that an older ledger can't tell which names belong to forms that are gone.
  var gone =
    history.census.filter(filed => not filed.is_present and closes_gaps and not is_older_ledger)
  history.lose(leaving.0, leaving.1, if leaving.2 { :withdraw } else { :opt_out })
  truth = history.turnout() else panic("unchanged forms are recognized")
  for at in 0..history.census.size { apply(edit history.census, at, :resave(shuffle)) }
  for edit filed in history.census {
    if filed.is_present and gone.find_where(other => other.address == filed.address) is some(at) {
      (filed.name_prefix, filed.file_number) = ("", gone.remove(at).file_number)
    }
  }

  if history.turnout() is some(counts) { expect counts == truth }
}

// Copies of a run of released files, in any version, turn up in one district along with latecomers.
data Spill { first: u8, copies: Few, address: Address, latecomers: Few }

test "no copies of released forms let a researcher isolate a small group" (
  first_arrivals: [(Address, Few); 5],
  later_events: [Event; 8],
  spills: [Spill; 3],
  minimum: Few,
) {
  var history = History { minimum }, copies = List<Form>()
  history.play(first_arrivals, later_events)
  for spill in spills {
    released = history.researcher.trails.keys()
    for offset in 0..min(spill.copies, released.size) {
      var stray = form(spill.address.place(), -1 - copies.size)
      stray.original.digest = released[(spill.first + offset) % released.size]
      copies.push(stray)
    }

    history.arrive(spill.address, spill.latecomers)
    _ = history.release(copies + forms_of(history.census))
  }
}

test "no copies over other households' files let a researcher isolate a small group" (
  first_arrivals: [(Address, Few); 5],
  later_events: [Event; 8],
  overwrites: [(u8, u8, Few); 3],
  minimum: Few,
) {
  var history = History { minimum }
  history.play(first_arrivals, later_events)
  var forms = forms_of(history.census)
  for (source, target, count) in overwrites {
    released = history.researcher.trails.keys()
    for offset in 0..min(count, min(released.size, forms.size)) {
      forms[(Int(target) + offset) % forms.size].original.digest =
        released[(Int(source) + offset) % released.size]
    }

    _ = history.release(forms)
  }
}
