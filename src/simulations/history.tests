// A census that changes between releases, all of which go to a researcher who matches their bytes.
import ../plans { Plan }
import ../previous { Previous }
import ../renaming { Form }
import ../samples { Address, Border, Few, paths_of }
import ./office { Office, chosen, form_at, run_of }
import ./researcher { Researcher }

pub type Change =
  | withdraw
  | restore
  | correct
  | undo_correction
  | refile(Address)
  | take_name_of(u8)
  | resave(shuffle: u8)

// A change affects a run of households that were filed one after another.
pub type Event =
  | arrive(Address, Few)
  | change(first: u8, count: Few, Change)
  | set_minimum(Few)
  | release

pub data Filed {
  address: Address,
  name_prefix: Text = "",
  file_number: Int,
  answers: Text,
  edits: Int = 0,
  is_present: Bool = true,
  // It's on every list, under whatever name it has by then.
  has_opted_out: Bool = false,
}

pub fn apply(edit census: List<Filed>, at: Size, change: Change) {
  match change {
    :withdraw => census[at].is_present = false
    :restore => census[at].is_present = true
    :correct => census[at].edits += 1
    :undo_correction => census[at].edits -= 1
    :refile(address) => census[at].address = address
    :take_name_of(choice) => {
      other = Int(choice) % census.size
      (census[at].file_number, census[other].file_number) =
        (census[other].file_number, census[at].file_number)
    }
    :resave(shuffle) => {
      // The new names needn't sort as the old ones did.
      census[at].name_prefix.insert(0, "{at * shuffle % 11}-")
      census[at].edits += 1
    }
  }
}

pub fn forms_of(census: [Filed]) -> List<Form> {
  census
    .filter(filed => filed.is_present)
    .map(
      filed => form_at(
        "{filed.address.place()}/{filed.name_prefix}{filed.file_number}",
        "{filed.answers}, edit {filed.edits}",
      )
    )
}

// A census, its office, and the researcher who gets its releases.
pub data History {
  office: Office,
  borders: List<Border> = [],
  census: List<Filed> = [],
  researcher: Researcher = Researcher {},
  // Which forms are on the next release's list.
  listed: List<u8?> = [],
}

pub fn History.new(minimum: Few, borders: [Border] = []) -> History {
  History { office: Office { minimum }, borders }
}

pub fn History.arrive(edit self, address: Address, count: Few) {
  for _ in 0..count {
    @census.push(Filed { address, file_number: @census.size, answers: "household {@census.size}" })
  }
}

// Gives the first household of each pair the second's answers.
pub fn History.make_twins(edit self, twins: [(u8, u8)?]) {
  for twin in twins {
    (one, other) = twin else continue
    households = @census.size
    @census[one % households].answers = @census[other % households].answers
  }
}

fn households_in(plan: Plan) -> Int { plan.entries.count(entry => entry.fate is :released(_)) }

// Releases these forms, and expects that the researcher still can't isolate a small group.
pub fn History.release(edit self, forms: [Form]) -> Plan {
  // The table changes from one release to the next.
  @office.borders = @borders.last_items(@borders.size / (@office.ledger.releases + 1))

  asking = chosen(@listed, forms) + forms_of(@census.filter(filed => filed.has_opted_out))
  listed = paths_of(asking)
  var without_stand_ins = 0
  if @office.kept.has(true) {
    without_stand_ins = households_in(@office.plan(forms, listed, Previous {}))
  }

  plan = @office.release(forms, listed)
  expect households_in(plan) >= without_stand_ins
  for entry in plan.entries {
    expect (entry.fate == :withheld(:listed)) == listed.has(entry.form.original.path)
    if entry.fate is :released(_) {
      expect asking.all(form => form.original.digest != entry.shown_digest())
    }
  }

  @researcher.study(plan, bytes => @census.count(filed => filed.answers == bytes.cut(',').0))
  @researcher.expect_no_small_group()
  for decision in plan.decisions {
    if decision is :split(parts) { expect parts.size >= 2 }
  }

  plan
}

// There's a release after the first arrivals, and another after the last event.
pub fn History.play(edit self, first_arrivals: [(Address, Few)], later_events: [Event]) {
  for (address, count) in first_arrivals { @arrive(address, count) }
  _ = @release(forms_of(@census))
  for event in later_events {
    match event {
      :arrive(address, count) => @arrive(address, count)
      :change(first, count, change) => for at in run_of(first, count, @census.size) {
        apply(edit @census, at, change)
      }
      :set_minimum(minimum) => @office.minimum = minimum
      :release => _ = @release(forms_of(@census))
    }
  }

  _ = @release(forms_of(@census))
}
