// Compares forms that are re-saved under new names with the same forms under their old ones.
import ../samples { Address, Depth, Few, paths_of }
import ./history { Change, History, apply, forms_of }
import ./office { run_of }

// Latecomers may arrive, all the forms in one place are saved again, and there's a release.
data Round { latecomers: (Address, Few)?, resaved: Address, depth: Depth, shuffle: u8 }

// Returns the place and the size of each released group.
fn History.play_round(edit self, round: Round, saving: Change) -> List<Text> {
  if round.latecomers is some((address, count)) { @arrive(address, count) }
  resaved = round.resaved.place().ancestor(round.depth)
  for at in 0..@census.size {
    if resaved.contains(@census[at].address.place()) { apply(edit @census, at, saving) }
  }

  // The forms' order decides which districts give cover, so it mustn't depend on who is who.
  @release(forms_of(@census).sorted_by(found => found.original.district.names)).entries
    .group_by(entry => entry.fate)
    .filter_map((fate, members) => {
      :released(folder) = fate else return none
      "{folder.home}={members.size}"
    })
    .sorted()
}

test "forms that are saved under new names give the counts that they would under their old ones" (
  first_arrivals: [(Address, Few); 5],
  rounds: [Round; 4],
  minimum: Few,
) {
  var renamed = History(minimum)
  renamed.play(first_arrivals, [])
  var in_place = copy renamed
  for round in rounds {
    expect renamed.play_round(round, :resave(round.shuffle)) == in_place.play_round(round, :correct)
  }
}

type Loss = withdraw | opt_out | opt_in

fn History.lose(edit self, first: u8, count: Few, loss: Loss) {
  for at in run_of(first, count, @census.size) {
    edit filed = @census[at]
    if loss is :withdraw {
      filed.is_present = false
    } else {
      filed.has_opted_out = loss is :opt_out
    }
  }
}

test "new names give the old names' counts, whoever earlier releases found gone or listed" (
  first_arrivals: [(Address, Few); 5],
  losses: [(u8, Few, Loss, (Address, Few)?); 3],
  rounds: [Round; 2],
  minimum: Few,
) {
  set_time_limit(120s)
  var renamed = History(minimum)
  for (address, count) in first_arrivals { renamed.arrive(address, count) }
  for (first, count, loss, latecomers) in losses {
    renamed.lose(first, count, loss)
    if latecomers is some((address, arriving)) { renamed.arrive(address, arriving) }
    renamed.play([], [])
  }

  var in_place = copy renamed
  for round in rounds {
    expect renamed.play_round(round, :resave(round.shuffle)) == in_place.play_round(round, :correct)
  }
}

// How many of each cohort are found and unlisted in the census as it is, if that's sure.
fn History.turnout(self) -> List<Int>? {
  listed = paths_of(forms_of(@census.filter(filed => filed.has_opted_out)))
  forms = forms_of(@census)
  var counts = List.filled(@office.ledger.cohorts.size, 0)
  for at, standing in @office.ledger.recognize(forms, listed) {
    :returning(sighting) = standing else return none
    counts[sighting.cohort] += Int(not listed.has(forms[at].original.path))
  }

  counts
}

test "forms that are re-saved just as others leave count in their own cohorts, or aren't counted" (
  batches: [(Address, Few); 4],
  earlier: (u8, Few)?,
  leaving: (u8, Few, Bool),
  shuffle: u8,
  is_older_ledger: Bool,
  closes_gaps: Bool,
) {
  var history = History(1)
  for batch in batches { history.play([batch], []) }
  if earlier is some((first, count)) { history.lose(first, count, :withdraw) }
  history.play([], [])
  for edit cohort in history.office.ledger.cohorts {
    for edit household in cohort.households {
      if is_older_ledger { household.last_found = 0 }
    }
  }

  // README.md says that an older ledger can't tell which names belong to forms that are gone.
  var gone =
    history.census.filter(filed => not filed.is_present and closes_gaps and not is_older_ledger)
  history.lose(leaving.0, leaving.1, if leaving.2 { :withdraw } else { :opt_out })
  truth = history.turnout() else panic("unchanged forms are recognized")
  for at in 0..history.census.size { apply(edit history.census, at, :resave(shuffle)) }
  for edit filed in history.census {
    if filed.is_present and gone.find_where(other => other.address == filed.address) is some(at) {
      (filed.name_prefix, filed.file_number) = ("", gone.remove(at).file_number)
    }
  }

  if history.turnout() is some(counts) { expect counts == truth }
}
