// Decides each questionnaire's fate. The audit checks the result before anything is written.
import ./carrying { Returning }
import ./groups { Decision, Group, Minimum }
import ./ledgers { Ledger, Standing }
import ./neighbors { Neighbors }
import ./places { Place, district_depth }
import ./plans { Destination, Entry, Plan, Reason }
import ./pooling
import ./previous { EarlierFile, Previous }
import ./renaming { Form }

pub fn plan(
  forms: [Form],
  ledger: Ledger,
  minimum: Minimum,
  neighbors: Neighbors,
  previous: Previous = Previous {},
  listed: Set<Text> = Set(),
) -> Plan uses nothing {
  claim result.minimum == minimum and result.listed == listed

  standings = ledger.recognize(forms, listed)
  rivals = ledger.rivals(forms, standings)
  barred = ledger.barred_digests(listed, forms, standings)
  var entries = List<Entry>(), decisions = pairs_made(forms, standings, ledger)
  var newcomers = List<Size>(), returning = List.filled(ledger.cohorts.size, List<Returning>())

  // Everyone starts out withheld, and stays so unless they end up in a group.
  for member, standing in standings {
    original = forms[member].original
    var rival_of: Text? = none
    var reason: Reason = match standing {
      // To researchers, a released household that's left out is missing, and it's hidden like one.
      :newcomer | :returning(_) if barred.has(original.digest) => :barred
      :newcomer => {
        newcomers.push(member)
        :too_few
      }
      :returning(sighting) => {
        has_stand_in = find_stand_in(standing, ledger, previous, barred) is not none
        returning[sighting.cohort].push(Returning {
          member,
          version: sighting.version,
          has_stand_in,
        })

        :subtraction
      }
      :copy_of_other_version => :copy_of_other_version
      :released_copy => :released_copy
      :in_doubt => :in_doubt
      :rival => {
        taken = rivals[member] else panic("a rival's household was found")
        rival_of = forms[taken].original.path
        :rival
      }
    }

    if listed.has(original.path) { reason = :listed }

    is_newcomer = standing is :newcomer
    entries.push(Entry { form: forms[member], fate: :withheld(reason), is_newcomer, rival_of })
  }

  var carried = List<Group>(), replaced = List<Size>()
  for number, cohort in ledger.cohorts {
    carried.append(
      carrying.carry(cohort, returning[number], forms, minimum, edit replaced, edit decisions)
    )
  }

  // Subtraction can't expose these, so only a lack of partners can still hold them back.
  for group in carried {
    for member in group.members { entries[member].fate = :withheld(:too_few) }
  }

  // Subtracting the earlier releases leaves just the newcomers, so they have to reach the minimum
  // by themselves.
  arrived = pooling.pool(groups.by_district(newcomers, forms), minimum, neighbors, edit decisions)

  // This gives each district's old and new households one folder, and pools the cohorts that are
  // below a raised minimum.
  released = pooling.pool(carried + arrived, minimum, neighbors, edit decisions)
  assign_folders(edit entries, released, forms)
  for member in replaced {
    if entries[member].fate is :released(_) {
      entries[member].stand_in = find_stand_in(standings[member], ledger, previous, barred)
    }
  }

  if previous.folders == 0 { return Plan { minimum, entries, decisions, listed } }

  ignored_files = previous.count_except(ledger.released_digests())
  lacking_stand_ins = count_lacking_stand_ins(entries, standings, ledger, previous, barred)
  Plan { minimum, entries, decisions, listed, ignored_files, lacking_stand_ins }
}

fn count_lacking_stand_ins(
  entries: [Entry],
  standings: [Standing],
  ledger: Ledger,
  previous: Previous,
  barred: Set<Text>,
) -> Size {
  var count = 0
  for member, entry in entries {
    if entry.fate is :withheld(_)
        and not barred.has(entry.form.original.digest)
        and stand_in_digest(standings[member], ledger, barred) is some(digest)
        and previous.find(digest) is none {
      count += 1
    }
  }

  count
}

// The checksum of the version that may stand in for a form, whether or not it's to be had.
fn stand_in_digest(standing: Standing, ledger: Ledger, barred: Set<Text>) -> Text? {
  :returning(sighting) = standing else return none
  digest = try ledger.stand_in_digest(sighting)
  if barred.has(digest) { none } else { digest }
}

fn find_stand_in(
  standing: Standing,
  ledger: Ledger,
  previous: Previous,
  barred: Set<Text>,
) -> Frozen<EarlierFile>? {
  previous.find(try stand_in_digest(standing, ledger, barred))
}

// They're in order of path, so that the forms' random order doesn't shuffle the report.
fn pairs_made(forms: [Form], standings: [Standing], ledger: Ledger) -> List<Decision> {
  var pairs = List<(Text, Text)>()
  for member, standing in standings {
    if standing is :returning(sighting) and sighting.is_paired {
      pairs.push((ledger.last_path(sighting), forms[member].original.path))
    }
  }

  pairs.sorted().map(((missing, found)) => Decision.paired(missing, found))
}

fn assign_folders(edit entries: List<Entry>, released: [Group], forms: [Form]) {
  // A real place may be called pool-1.
  taken = Set.of(released.flat_map(group => group.home.lineage()).map(place => "{place}"))
  var last_numbers = Map<Place, Int>()

  // Pools are numbered in the order of their first fresh names, which researchers can see anyway.
  // The places' order, or that of a pool's members, would hint at who is from where.
  for group in released.sorted_by(group => group.first_name(forms)) {
    var pool: Text? = none
    if group.home.names.size < district_depth {
      edit number = last_numbers.get_or_insert(group.home, 0)
      number += 1
      while taken.has(group.home.path_of("pool-{number}")) { number += 1 }
      pool = "pool-{number}"
    }

    for member in group.members {
      entries[member].fate = :released(Destination { home: group.home, pool })
    }
  }
}
