// Plays a researcher who subtracts one release's counts from another's, whatever has happened to
// the files' bytes. A referee who knows the households says when that counts a real group.
import ../plans { Destination, Entry, Plan }
import ../renaming { Form }
import ../samples { Address, Border, Depth, Few, paths_of }
import ./office { Office, all_kept, chosen, form_at, run_of }

// How a release showed a household. `version` counts its different files that were released before.
data Shown { folder: Destination, version: Int? }

data Household {
  address: Address,
  file_name: Text,
  edits: Int = 0,
  is_present: Bool = true,
  released_edits: List<Int> = [],
  // It has an item for each release since the household's first.
  trail: List<Shown?> = [],
  promise: Int = 0,
}

fn Household.is_released(self) -> Bool { not @trail.is_empty() }

fn Household.form(self, number: Int) -> Form {
  form_at(@address.place().path_of(@file_name), "answers {number}, edit {@edits}")
}

// Only the referee knows where each released file was filed.
fn Household.entry_in(self, plan: Plan) -> Entry? {
  path = @address.place().path_of(@file_name)
  plan.entries.first_where(entry => entry.form.original.path == path)
}

fn Household.folder_in(self, plan: Plan) -> Destination? {
  entry = try @entry_in(plan)
  if entry.fate is :released(folder) { folder } else { none }
}

// The files in a folder, or all those under a place, in one release.
data Count { of: Text, households: Set<Int> }

type Referee {
  office: Office,
  census: List<Household> = [],
  counts: List<Count> = [],
  // The households that are on the next release's list.
  listed: List<u8?> = [],
}

fn Referee.release(edit self) {
  var forms = List<Form>()
  for number, household in @census {
    if household.is_present { forms.push(household.form(number)) }
  }

  asking = chosen(@listed, List.filled_by(@census.size, number => number))
    .filter(number => @census[number].is_present)
  plan = @office.release(forms, paths_of(asking.map(number => @census[number].form(number))))
  @make_promises()
  @record_trails(plan)
  @subtract_counts(plan)

  // No other way of combining the counts can part those who were always shown alike.
  for household in @census {
    if household.is_released() { expect @alike(household) >= household.promise }
  }
}

fn Referee.alike(self, household: Household) -> Int {
  @census.count(other => other.trail == household.trail)
}

// A higher minimum can't make researchers forget a smaller cohort, and a lower one undoes no
// promise.
fn Referee.make_promises(edit self) {
  promises = @census.map(household => {
    if not household.is_released() {
      Int(@office.minimum)
    } else {
      max(household.promise, min(@office.minimum, @alike(household)))
    }
  })

  for number, promise in promises { @census[number].promise = promise }
}

fn Referee.record_trails(edit self, plan: Plan) {
  for number, edit household in @census {
    if household.folder_in(plan) is some(folder) {
      var edits = household.edits
      if household.entry_in(plan)?.stand_in is some(file) {
        edits = household.released_edits.last() else panic("it has released a version")
        expect file.digest == Household { ..household, edits }.form(number).original.digest
      }

      household.trail.push(Shown { folder, version: household.released_edits.find(edits) })
      household.released_edits.push_unique(edits)
    } else if household.is_released() {
      household.trail.push(none)
    }
  }
}

fn Referee.subtract_counts(edit self, plan: Plan) {
  var by_path = Map<Text, Set<Int>>()
  for number, household in @census {
    folder = household.folder_in(plan) else continue
    for path in ["", "{folder}"] + folder.home.lineage().map(place => "{place}") {
      by_path.get_or_insert(path, Set()).add(number)
    }
  }

  latest =
    by_path.map((path, households) => Count { of: "{@office.ledger.releases}:{path}", households })
  @counts.extend(latest)
  for one in latest {
    for other in @counts {
      expect @leak(one, other) is none and @leak(other, one) is none
    }
  }
}

fn Referee.leak(self, whole: Count, part: Count) -> Text? {
  if not whole.households.has_all(part.households) { return none }
  rest = whole.households.difference(part.households)
  if rest.all(number => rest.size >= @census[number].promise) { return none }
  "{whole.of} less {part.of} is {rest.size}"
}

type Change = withdraw | restore | correct | undo_correction | refile(Address)

type Step =
  | arrive(Address, Few)
  | change(first: u8, count: Few, Change)
  | resave(Address, Depth)
  | rename_district(from: Address, to: Address)
  | set_minimum(Few)

fn Household.apply(edit self, change: Change) {
  if not @is_present and change is not :restore { return }
  match change {
    :withdraw => @is_present = false
    :restore => @is_present = true
    :correct => @edits += 1
    :undo_correction => @edits -= 1
    :refile(address) => @address = address
  }
}

fn Referee.lacks_a_household(self, address: Address) -> Bool {
  @census.any(other => other.address == address and other.is_released() and not other.is_present)
}

fn Referee.take_step(edit self, step: Step) {
  match step {
    :arrive(address, count) => for _ in 0..count {
      @census.push(Household { address, file_name: "{@census.size}" })
    }
    :change(first, count, change) => for number in run_of(first, count, @census.size) {
      @census[number].apply(change)
    }
    :resave(address, depth) => for number in 0..@census.size {
      filed = copy @census[number]
      if filed.is_present
          and address.place().ancestor(depth).contains(filed.address.place())
          and not @lacks_a_household(filed.address) {
        // These names pair each file with its own household, so that the referee can follow it.
        // resaving_keeps_the_counts.tests shows that other names give the same counts.
        rank = if filed.is_released() { "early" } else { "late" }
        @census[number].file_name = "{@office.ledger.releases}-{rank}-{filed.file_name}"
        @census[number].edits += 1
      }
    }
    :rename_district(from, to) => for edit household in @census {
      if household.address == from { household.apply(:refile(to)) }
    }
    :set_minimum(minimum) => @office.minimum = minimum
  }
}

// The histories stay within the limits that README.md gives. There's a release after each step, so
// no form changes both its bytes and its district in between. And nothing is re-saved in a district
// that lacks a household, nor does a latecomer wait there, since the wrong two could be paired.
fn Referee.play(edit self, first_arrivals: [(Address, Few)], steps: [Step]) {
  for (address, count) in first_arrivals { @take_step(:arrive(address, count)) }
  @release()
  for step in steps {
    before = copy @census
    @take_step(step)
    if @census.any(late => not late.is_released() and @lacks_a_household(late.address)) {
      @census = before
    }

    @release()
  }
}

test "no history of releases lets a researcher count a small group" (
  first_arrivals: [(Address, Few); 4],
  steps: [Step; 8],
  borders: List<Border>,
  minimum: Few,
) {
  set_time_limit(120s)
  var referee = Referee { office: Office { minimum, borders } }
  referee.play(first_arrivals, steps)
}

test "no history of releases with stand-ins lets a researcher count a small group" (
  first_arrivals: [(Address, Few); 4],
  rounds: [(u8, Few, Step); 4],
  borders: List<Border>,
  minimum: Few,
) {
  set_time_limit(120s)
  var referee = Referee { office: Office { minimum, borders, kept: all_kept } }
  referee.play(first_arrivals, rounds.flat_map(((first, corrections, step)) => {
    [Step.change(first, corrections, :correct), step]
  }))
}

test "no history of releases with lists lets a researcher count a small group" (
  first_arrivals: [(Address, Few); 4],
  rounds: [([u8?; 3], Step); 4],
  borders: List<Border>,
  minimum: Few,
) {
  set_time_limit(120s)
  var referee = Referee { office: Office { minimum, borders, kept: all_kept } }
  referee.play(first_arrivals, [])
  for (listed, step) in rounds {
    referee.listed = listed
    referee.play([], [step])
  }
}
