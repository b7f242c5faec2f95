// Plays a researcher who subtracts one release's counts from another's, whatever has happened to
// the files' bytes. A referee who knows the households says when that counts a real group.
import ../audit
import ../groups { Minimum }
import ../ledgers { Ledger }
import ../planning
import ../plans { Destination, Entry, Plan }
import ../renaming { Form }
import ../samples { Address, Border, Depth, Few, folder_with, form, table_of }

// How a release showed a household. `version` counts its different files that were released before.
data Shown { folder: Destination, version: Int? }

data Household {
  address: Address,
  file_name: Text,
  edits: Int = 0,
  is_present: Bool = true,
  released_edits: List<Int> = [],
  // It has an item for each release since the household's first.
  trail: List<Shown?> = [],
  promise: Int = 0,
}

fn Household.is_released(self) -> Bool { not @trail.is_empty() }

fn Household.form(self, number: Int) -> Form {
  var found = form(@address.place(), number)
  found.original.path = found.original.district.path_of(@file_name)
  found.original.digest += ", edit {@edits}"
  found
}

// The files in a folder, or all those under a place, in one release.
data Count { of: Text, households: Set<Int> }

type Office {
  minimum: Minimum,
  borders: List<Border>,
  census: List<Household> = [],
  ledger: Ledger = Ledger(),
  counts: List<Count> = [],
  uses_stand_ins: Bool = false,
  released: List<Text> = [],
  // The households that are on the next release's list. The numbers wrap around.
  listed: List<u8> = [],
}

// Each household's fresh name gives its number away, but only to the referee.
fn entry_of(plan: Plan, number: Int) -> Entry? {
  plan.entries.first_where(entry => entry.form.fresh_name == "fresh-{number}")
}

fn folder_of(plan: Plan, number: Int) -> Destination? {
  entry = try entry_of(plan, number)
  if entry.fate is :released(folder) { folder } else { none }
}

fn Office.release(edit self) {
  var forms = List<Form>(), listed = Set<Text>()
  for number, household in @census {
    if not household.is_present { continue }

    found = household.form(number)
    if @listed.any(choice => choice % @census.size == number) { listed.add(found.original.path) }
    forms.push(found)
  }

  plan = planning.plan(forms, @ledger, @minimum, table_of(@borders), folder_with(@released), listed)
  @ledger = audit.approve(plan, forms, @ledger).ledger
  for entry in plan.entries {
    if @uses_stand_ins and entry.fate is :released(_) { @released.push(entry.shown_digest()) }
  }

  @make_promises()
  @record_trails(plan)
  @subtract_counts(plan)

  // No other way of combining the counts can part those who were always shown alike.
  for household in @census {
    if household.is_released() { expect @alike(household) >= household.promise }
  }
}

fn Office.alike(self, household: Household) -> Int {
  @census.count(other => other.trail == household.trail)
}

// A higher minimum can't make researchers forget a smaller group, and a lower one undoes no
// promise.
fn Office.make_promises(edit self) {
  promises = @census.map(household => {
    if not household.is_released() {
      Int(@minimum)
    } else {
      max(household.promise, min(@minimum, @alike(household)))
    }
  })

  for number, promise in promises { @census[number].promise = promise }
}

fn Office.record_trails(edit self, plan: Plan) {
  for number, edit household in @census {
    if folder_of(plan, number) is some(folder) {
      var edits = household.edits
      if entry_of(plan, number)?.stand_in is some(file) {
        edits = household.released_edits.last() else panic("it has released a version")
        expect file.digest == Household { ..household, edits }.form(number).original.digest
      }

      household.trail.push(Shown { folder, version: household.released_edits.find(edits) })
      household.released_edits.push_unique(edits)
    } else if household.is_released() {
      household.trail.push(none)
    }
  }
}

fn Office.subtract_counts(edit self, plan: Plan) {
  var by_path = Map<Text, Set<Int>>()
  for number in 0..@census.size {
    folder = folder_of(plan, number) else continue
    for path in ["", "{folder}"] + folder.home.lineage().map(place => "{place}") {
      by_path.get_or_insert(path, Set()).add(number)
    }
  }

  latest = by_path.map((path, households) => Count { of: "{@ledger.releases}:{path}", households })
  @counts.extend(latest)
  for one in latest {
    for other in @counts {
      expect @leak(one, other) is none and @leak(other, one) is none
    }
  }
}

fn Office.leak(self, whole: Count, part: Count) -> Text? {
  if not whole.households.has_all(part.households) { return none }
  rest = whole.households.difference(part.households)
  if rest.all(number => rest.size >= @census[number].promise) { return none }
  "{whole.of} less {part.of} is {rest.size}"
}

type Change = withdraw | restore | correct | undo_correction | refile(Address)

type Step =
  | arrive(Address, Few)
  | change(first: u8, count: Few, Change)
  | resave(Address, Depth)
  | rename_district(from: Address, to: Address)
  | set_minimum(Few)

fn Household.apply(edit self, change: Change) {
  if not @is_present and change is not :restore { return }
  match change {
    :withdraw => @is_present = false
    :restore => @is_present = true
    :correct => @edits += 1
    :undo_correction => @edits -= 1
    :refile(address) => @address = address
  }
}

fn Office.lacks_a_household(self, address: Address) -> Bool {
  @census.any(other => other.address == address and other.is_released() and not other.is_present)
}

fn Office.take_step(edit self, step: Step) {
  match step {
    :arrive(address, count) => for _ in 0..count {
      @census.push(Household { address, file_name: "{@census.size}" })
    }
    :change(first, count, change) => for offset in 0..count {
      @census[(Int(first) + offset) % @census.size].apply(change)
    }
    :resave(address, depth) => for number in 0..@census.size {
      filed = copy @census[number]
      if filed.is_present
          and address.place().ancestor(depth).contains(filed.address.place())
          and not @lacks_a_household(filed.address) {
        // These names pair each file with its own household, so that the referee can follow it.
        // resaving_keeps_the_counts.tests shows that other names give the same counts.
        rank = if filed.is_released() { "early" } else { "late" }
        @census[number].file_name = "{@ledger.releases}-{rank}-{filed.file_name}"
        @census[number].edits += 1
      }
    }
    :rename_district(from, to) => for edit household in @census {
      if household.address == from { household.apply(:refile(to)) }
    }
    :set_minimum(minimum) => @minimum = minimum
  }
}

// The histories stay within the limits that README.md gives. There's a release after each step, so
// no form changes both its bytes and its district in between. And nothing is re-saved in a district
// that lacks a household, nor does a latecomer wait there, since the wrong two could be paired.
fn Office.play(edit self, first_arrivals: [(Address, Few)], steps: [Step]) {
  for (address, count) in first_arrivals { @take_step(:arrive(address, count)) }
  @release()
  for step in steps {
    before = copy @census
    @take_step(step)
    if @census.any(late => not late.is_released() and @lacks_a_household(late.address)) {
      @census = before
    }

    @release()
  }
}

test "no history of releases lets a researcher count a small group" (
  first_arrivals: [(Address, Few); 4],
  steps: [Step; 8],
  borders: List<Border>,
  minimum: Few,
) {
  set_time_limit(120s)
  var office = Office { minimum, borders }
  office.play(first_arrivals, steps)
}

test "no history of releases with stand-ins lets a researcher count a small group" (
  first_arrivals: [(Address, Few); 4],
  rounds: [(u8, Few, Step); 4],
  borders: List<Border>,
  minimum: Few,
) {
  set_time_limit(120s)
  var office = Office { minimum, borders, uses_stand_ins: true }
  office.play(first_arrivals, rounds.flat_map(((first, corrections, step)) => {
    [Step.change(first, corrections, :correct), step]
  }))
}

test "no history of releases with lists lets a researcher count a small group" (
  first_arrivals: [(Address, Few); 4],
  rounds: [([u8?; 3], Step); 4],
  borders: List<Border>,
  minimum: Few,
) {
  set_time_limit(120s)
  var office = Office { minimum, borders, uses_stand_ins: true }
  office.play(first_arrivals, [])
  for (listed, step) in rounds {
    office.listed = listed.filter_map(choice => choice)
    office.play([], [step])
  }
}
