// Plays an office that corrects released forms in place, and scatters their backups and copies. A
// referee knows whose each file really is.
import ../ledgers { Standing }
import ../plans { Plan }
import ../renaming { Form }
import ../samples { Address, Few, paths_of }
import ./office { Kept, Office, all_kept, chosen, district_of, form_at, none_kept, run_of }

data File {
  address: Address,
  name: Int,
  // A latecomer's has none. The others were all in the first release.
  household: Int?,
  answers: Text,
  is_present: Bool = true,
  // The last release took it for a household.
  is_taken: Bool = false,
  // It was left over with bytes that weren't released, and has been left over in each release
  // since.
  is_uncounted: Bool = false,
}

fn File.form(self) -> Form { form_at("{@address.place()}/{@name}", @answers) }

type Change =
  | correct(backup: Address?, duplicate: Address?)
  | duplicate(Address)
  | move(Address)
  | remove
  | restore

// A change affects a run of files that were made one after another.
type Step = change(first: u8, count: Few, Change) | arrive(Address, Few) | set_minimum(Few)

type Referee {
  office: Office,
  files: List<File> = [],
  names_used: Int = 0,
  // The answers of the released files that the referee has gone through so far.
  released: Set<Text> = Set(),
  // The answers that each of the first households last had released for the first time.
  newest: Map<Int, Text> = Map(),
  // The first answers of the households that were paired, and haven't been released since.
  paired: Set<Text> = Set(),
}

fn first_answers(household: Int) -> Text { "household {household}" }

fn Referee.new_name(edit self) -> Int {
  @names_used += 1
  @names_used
}

fn Referee.add(edit self, address: Address, household: Int?, answers: Str) {
  name = @new_name()
  @files.push(File { address, name, household, answers })
}

fn Referee.apply(edit self, at: Size, change: Change) {
  file = copy @files[at]
  if file.household is none or file.is_present == (change is :restore) { return }
  match change {
    // README.md says that a copy of a released form isn't recognized once its bytes change.
    :correct(backup, duplicate) => if file.is_taken or file.is_uncounted {
      answers = "correction {@new_name()}"
      @files[at].answers = answers
      if backup is some(address) { @add(address, file.household, file.answers) }
      if duplicate is some(address) { @add(address, file.household, answers) }
    }
    :duplicate(address) => @add(address, file.household, file.answers)
    :move(address) => @files[at] = File { ..file, address, name: @new_name() }
    :remove => @files[at] = File { ..file, is_present: false, is_taken: false, is_uncounted: false }
    :restore => @files[at].is_present = true
  }
}

fn Referee.take_step(edit self, step: Step) {
  match step {
    :change(first, count, change) => {
      filed = @files.size
      for at in run_of(first, min(count, filed), filed) { @apply(at, change) }
    }
    :arrive(address, count) => for _ in 0..count { @add(address, none, "late {@files.size}") }
    :set_minimum(minimum) => @office.minimum = minimum
  }
}

// The first released answers of the household that a file was taken for.
fn Referee.taken_for(self, standing: Standing) -> Text? {
  :returning(sighting) = standing else return none
  @office.ledger.cohorts[sighting.cohort].households[sighting.position].digests[0]
}

// Each household that has any files counts once, as itself.
fn Referee.expect_each_counts_once(self, files: [File], standings: [Standing]) {
  found = standings.filter_map(standing => @taken_for(standing))
  for at, file in files {
    household = file.household else continue
    expect standings[at] is not :newcomer
    expect found.count(answers => answers == first_answers(household)) == 1
    if @taken_for(standings[at]) is some(answers) { expect answers == first_answers(household) }
  }
}

// A stand-in is its own household's newest version, and no household is in a release twice.
fn Referee.expect_true_stand_ins(edit self, files: [File], plan: Plan) {
  var shown = Set<Int>()
  for at, entry in plan.entries {
    household = files[at].household else continue
    if entry.fate is :withheld(_) { continue }

    expect not shown.has(household)
    shown.add(household)
    if entry.stand_in is some(file) {
      expect @newest.get(household) == file.digest
    } else if not @released.has(files[at].answers) {
      @newest[household] = files[at].answers
    }
  }
}

// Nothing of a listed household's goes out, whichever of its files is listed. Only a latecomer that
// was once taken for another household can have that one barred in vain.
fn expect_left_out(asking: [File], files: [File], plan: Plan) {
  lists_a_latecomer = asking.any(file => file.household is none)
  for at, entry in plan.entries {
    household = files[at].household
    if household is not none and asking.any(file => file.household == household) {
      expect entry.fate is :withheld(_)
    } else if household is not none and not lists_a_latecomer {
      expect entry.fate != :withheld(:barred)
    }
  }
}

// `choices` picks the files to list.
fn Referee.release(edit self, choices: [u8?] = []) {
  present = @files.filter(file => file.is_present)
  forms = present.map(file => file.form())
  asking = chosen(choices, present)
  listed = paths_of(asking.map(file => file.form()))
  standings = @office.ledger.recognize(forms, listed)
  taken_for = standings.map(standing => @taken_for(standing))
  if @office.ledger.releases > 0 { @expect_each_counts_once(present, standings) }

  lacking = @office.ledger.cohorts.map(cohort => {
    missing = cohort.households.filter(household => not taken_for.has(household.digests[0]))
    missing.map(household => district_of(household.path))
  })

  plan = @office.release(forms, listed)
  expect_left_out(asking, present, plan)
  @expect_true_stand_ins(present, plan)
  var at = 0
  for edit file in @files {
    if not file.is_present { continue }

    is_counted = standings[at] is :newcomer | :returning(_)
    is_released = plan.entries[at].fate is :released(_)
    expect is_counted or not is_released

    // A latecomer that's paired doesn't bring back a household that has withdrawn.
    if taken_for[at] is some(household) {
      if standings[at] is :returning(sighting) and sighting.is_paired { @paired.add(household) }
      if @paired.has(household) { expect plan.entries[at].stand_in is none }
      if is_released { _ = @paired.swap_remove(household) }
    }

    // A latecomer only goes uncounted if it was once taken for a missing household, or could be
    // taken for those of several cohorts.
    if file.household is none and not file.is_taken and not file.is_uncounted {
      district = "{file.address.place()}"
      expect is_counted
        or (standings[at] is :in_doubt and lacking.count(places => places.has(district)) > 1)
    }

    file.is_taken = standings[at] is :returning(_) or is_released
    file.is_uncounted = not is_counted and (file.is_uncounted or not @released.has(file.answers))
    if is_released { @released.add(plan.entries[at].shown_digest()) }
    at += 1
  }
}

fn Referee.after_first_release(arrivals: [(Address, Few)], minimum: Few, kept: Kept) -> Referee {
  households = arrivals.sum(arrival => arrival.1)
  var referee = Referee { office: Office { minimum: min(minimum, households), kept } }
  for (address, count) in arrivals {
    for _ in 0..count {
      referee.add(address, referee.files.size, first_answers(referee.files.size))
    }
  }

  referee.release()
  referee
}

test "a form that's corrected in place counts once, wherever its backups and copies are kept" (
  first_arrivals: [(Address, Few); 3],
  steps: [Step; 12],
  minimum: Few,
) {
  set_time_limit(120s)
  var referee = Referee.after_first_release(first_arrivals, minimum, each(none_kept, all_kept))
  for step in steps {
    referee.take_step(step)
    referee.release()
  }
}

test "listing any of a household's files keeps all its answers out" (
  first_arrivals: [(Address, Few); 3],
  rounds: [(Step, [u8?; 2]); 12],
  minimum: Few,
) {
  set_time_limit(120s)
  var referee = Referee.after_first_release(first_arrivals, minimum, all_kept)
  for (step, choices) in rounds {
    referee.take_step(step)
    referee.release(choices)
  }
}
