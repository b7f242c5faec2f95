// Plays an office that renames, copies, corrects and withdraws released forms, with a release after
// each step. A referee knows whose each file really is.
import ../ledgers { Standing }
import ../samples { Address, Depth, Few, place }
import ./office { Office, all_kept, district_of, form_at, run_of }

// A file that isn't its household's form is a backup or a copy.
data File { household: Size, path: Text, answers: Text, is_form: Bool = true }

type Change =
  | withdraw
  | correct(keeps_backup: Bool, is_vacant: Bool)
  | duplicate
  | discard_backups
  | rename
  | take_vacated_name(u8)
  // The other household withdraws.
  | overwrite(u8)

// A change affects a run of households that were filed one after another.
type Step = change(first: u8, count: Few, Change) | rename_place(u8, Depth)

// Several households may be corrected to these answers.
const vacant = "vacant"

type Referee {
  office: Office,
  files: List<File> = [],
  // Each household's answers so far. The first are its own.
  versions: List<List<Text>> = [],
  // The districts that each household's files have been in.
  homes: Map<Size, Set<Text>> = Map(),
  // Where the releases have found the files of households that have been vacant.
  vacant_paths: Set<Text> = Set(),
  vacated: List<Text> = [],
  serial: Int = 0,
  // The households whose files can't tell the program for certain whose they are.
  unsettled: Set<Size> = Set(),
}

fn Referee.fresh(edit self) -> Int {
  @serial += 1
  @serial
}

fn Referee.withdraw(edit self, household: Size) {
  @files.retain(file => file.household != household)
}

fn Referee.apply(edit self, household: Size, change: Change) {
  at = @files.find_where(file => file.household == household and file.is_form) else return
  form = copy @files[at]
  fresh_path = "{district_of(form.path)}/{@fresh()}"
  match change {
    :withdraw => @withdraw(household)
    :correct(keeps_backup, is_vacant) => {
      @files[at].answers = if is_vacant { vacant } else { "correction {@serial}" }
      @versions[household].push(@files[at].answers)
      if keeps_backup {
        @files.push(File { ..form, path: fresh_path, is_form: false })
      }
    }
    // A run's forms are in a random order, so a copy may come first.
    :duplicate => @files.insert(0, File { ..form, path: fresh_path, is_form: false })
    :discard_backups => @files.retain(file => file.household != household or file.is_form)
    :rename => @files[at].path = fresh_path
    :take_vacated_name(choice) => if not @vacated.is_empty() {
      path = @vacated.remove(choice % @vacated.size)
      if not @is_misleading(form, path) { @files[at].path = path }
    }
    :overwrite(choice) => {
      other = copy @files[choice % @files.size]
      if other.household == household or @is_misleading(form, other.path) { return }

      @files[at].path = other.path
      @withdraw(other.household)
      if form.answers != @versions[household][0] { @unsettled.add(household) }
    }
  }
}

fn Referee.has_been_vacant(self, household: Size) -> Bool { @versions[household].has(vacant) }

// README.md gives this limit. A vacant form that changes its district, or takes the name of another
// that's been vacant, may look just like that other one.
fn Referee.is_misleading(self, form: File, path: Str) -> Bool {
  @has_been_vacant(form.household)
    and (district_of(path) != district_of(form.path) or @vacant_paths.has(path))
}

// Nobody counts twice or as someone else, and only the unsettled may go unrecognized.
fn Referee.expect_recognized(self, standings: [Standing]) {
  var found = Set<Size>()
  for at, file in @files {
    expect standings[at] is not :newcomer
    :returning(sighting) = standings[at] else continue
    household = @office.ledger.cohorts[sighting.cohort].households[sighting.position]
    expect household.digests[0] == @versions[file.household][0] and not sighting.is_paired
    found.add(file.household)
  }

  expect @files.all(file => found.has(file.household) or @unsettled.has(file.household))
}

// `choice` picks a form to list.
fn Referee.release(edit self, choice: u8?) {
  forms = @files.map(file => form_at(file.path, file.answers))
  asking = @files.filter(file => file.is_form).get(choice else -1)
  var listed = Set<Text>()
  if asking is some(file) {
    listed.add(file.path)

    // README.md says to list the backups of a form in doubt too, if its answers are like another's.
    if @unsettled.has(file.household) and @has_been_vacant(file.household) {
      listed.extend(
        @files.filter(other => other.household == file.household).map(other => other.path)
      )
    }
  }

  if @office.ledger.releases > 0 { @expect_recognized(@office.ledger.recognize(forms, listed)) }

  plan = @office.release(forms, listed)
  for at, entry in plan.entries {
    if entry.fate is :withheld(_) { continue }

    household = @files[at].household
    expect @versions[household].has(entry.shown_digest()) and asking?.household != household
  }

  @vacant_paths.extend(
    @files.filter(file => @has_been_vacant(file.household)).map(file => file.path)
  )
  for file in @files {
    @homes.get_or_insert(file.household, Set()).add(district_of(file.path))
  }
}

// Gives a fresh name to a place that this file is in.
fn Referee.rename_place(edit self, path: Str, depth: Depth) {
  (home, name) = (place(district_of(path)), @fresh())
  (before, after) = ("{home.ancestor(depth)}/", home.ancestor(depth - 1).path_of("{name}/"))
  for edit file in @files {
    if file.path.strip_prefix(before) is some(rest) { file.path = after + rest }
  }
}

// A vacant form that's renamed can be told from the others if it's the only one in its district.
// So can one that keeps its own name, unless one of them has a backup. Neither can while another is
// in doubt.
fn Referee.unsettle_vacant(edit self, before: [File], step: Step) {
  has_backup = @files.any(file => @has_been_vacant(file.household) and not file.is_form)
  is_one_in_doubt = @office.ledger.doubts.any(doubt => doubt.digests.has(vacant))
  for file in @files {
    if not file.is_form
        or file.answers != vacant
        or before.any(
          earlier => earlier.household == file.household and earlier.path == file.path
        ) {
      continue
    }

    is_alone = @homes.count(
      (household, districts) => districts.has_any(@homes[file.household])
        and @has_been_vacant(household)
    ) == 1
    is_clear = match step {
      :rename_place(_, _) => is_alone or not has_backup
      :change(_, _, change) => is_alone and change is :rename
    }

    if is_one_in_doubt or not is_clear { @unsettled.add(file.household) }
  }
}

fn Referee.take_step(edit self, step: Step) {
  before = copy @files
  match step {
    :change(first, count, change) => {
      households = @versions.size
      for household in run_of(first, min(count, households), households) {
        @apply(household, change)
      }
    }
    :rename_place(choice, depth) => if not before.is_empty() {
      @rename_place(before[choice % before.size].path, depth)
    }
  }

  @unsettle_vacant(before, step)
  @vacated.extend(
    before.map(file => file.path).filter(path => @files.all(file => file.path != path))
  )
}

test "a renamed form stays its own household's, whichever name it takes" (
  arrivals: [(Address, Few); 3],
  rounds: [(Step, u8?); 10],
  minimum: Few,
) {
  set_time_limit(120s)
  households = arrivals.sum(arrival => arrival.1)
  var referee = Referee { office: Office { minimum: min(minimum, households), kept: all_kept } }
  for (address, count) in arrivals {
    for _ in 0..count {
      household = referee.versions.size
      path = "{address.place()}/{referee.files.count(file => file.path.starts_with("{address.place()}"))}.txt"
      referee.files.push(File { household, path, answers: "household {household}" })
      referee.versions.push(["household {household}"])
    }
  }

  referee.release(none)
  for (step, choice) in rounds {
    // README.md says that households with the very same released answers can't be told apart.
    if referee.office.released.has(vacant) { return }

    referee.take_step(step)
    referee.release(choice.map(number => number % 24))
  }
}
