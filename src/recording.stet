// Adds a release to the ledger.
part of ledgers

// What one release shows of a household.
type View = absent | shown(folder: Destination, version: Size?)

// What researchers knew of a household before. They know a copy's bytes, so it stands alone.
type Past = in_cohort(Size) | unseen | copied(entry: Size)

// What researchers have seen of a household. Those with the same trail form a cohort.
pub data Trail { past: Past, view: View, promise: Minimum }

pub data Seen { household: Household, trail: Trail }

// The ledger once researchers have this release too. The audit decides whether that's acceptable.
pub fn Ledger.after(self, plan: Plan) -> Ledger {
  claim result.releases == @releases + 1

  // Nobody is lost or added, and households stay together just if nothing has set them apart.
  claim is_divided_by_trail(result.cohorts, @observe(plan))

  // The ledger forgets no released bytes, and has no others.
  claim every digest: Text {
    result.has_released(digest) == (@has_released(digest) or releases_bytes(plan, digest))
  }

  standings = @standings(plan)
  everyone = @follow(plan, standings)
  doubts = @doubts_after(plan.forms(), standings)
  later = Ledger { releases: @releases + 1, cohorts: divide(everyone), doubts }
  prove every digest: Text {
    later.has_released(digest) == (@has_released(digest) or releases_bytes(plan, digest))
  } by {
    // Each half is proved by itself, which keeps the search short.
    prove later.has_released(digest) == has_bytes(everyone, digest) by {
      dividing_keeps_bytes(later, everyone, digest)
    }

    prove has_bytes(everyone, digest)
        == (@has_released(digest) or releases_bytes(plan, digest)) by {
      observing_keeps_bytes(self, everyone, @slots(), plan, standings, digest)
    }
  }

  later
}

// The ledger gets each rival's path and bytes, so a file with either is no newcomer the next time.
pub proof fn rivals_are_remembered(earlier: Ledger, plan: Plan) {
  claim if earlier.after(plan) returns later and earlier.standings(plan) returns standings {
    every at, rival_of in earlier.rivals(plan.forms(), standings) {
      if rival_of is not none {
        any cohort in later.cohorts {
          any household in cohort.households { household.has_rival(plan.entries[at].form.original) }
        }
      }
    }
  }

  dividing_keeps_households(earlier.after(plan).cohorts, earlier.observe(plan))
}

spec fn releases_bytes(plan: Plan, digest: Str) -> Bool {
  any entry in plan.entries {
    entry.fate is :released(_) and entry.shown_digest() == digest
  }
}

// The cohort is all the households with this trail, and no others.
spec fn is_whole_trail(cohort: Cohort, trail: Trail, everyone: [Seen]) -> Bool {
  cohort.minimum == trail.promise
    and is_permutation(
      cohort.households,
      everyone.filter(seen => seen.trail == trail).map(seen => seen.household),
    )
}

spec fn is_divided_by_trail(cohorts: [Cohort], everyone: [Seen]) -> Bool {
  cohorts.sum(cohort => cohort.households.size) == everyone.size
    and (every seen in everyone {
      any cohort in cohorts { is_whole_trail(cohort, seen.trail, everyone) }
    })
    and (every cohort in cohorts {
      any seen in everyone { is_whole_trail(cohort, seen.trail, everyone) }
    })
}

fn divide(everyone: [Seen]) -> List<Cohort> {
  claim is_divided_by_trail(result, everyone)

  // The entries' random order mustn't break the next release's ties, or shuffle its report.
  sorted = everyone.sorted_by(seen => seen.household.path[..])
  by_trail = sorted.group_by(seen => seen.trail)
  cohorts = by_trail.map((trail, alike) => Cohort {
    minimum: trail.promise,
    households: alike.map(seen => seen.household),
  })

  spec groups = by_trail.entry_list()
  prove every number, group in groups { is_whole_trail(cohorts[number], group.key, everyone) } by {
    permutation_filter(sorted, everyone, seen => seen.trail == group.key)
    permutation_map(
      sorted.filter(seen => seen.trail == group.key),
      everyone.filter(seen => seen.trail == group.key),
      seen => seen.household,
    )
  }

  prove every group in groups {
    any seen in everyone { seen.trail == group.key }
  }

  prove every seen in everyone {
    any group in groups { seen.trail == group.key }
  }

  proof sum_by_groups(sorted, seen => seen.trail, by_trail, _ => 1)
  prove groups.sum(group => group.value.size) == everyone.size
  prove cohorts.sum(cohort => cohort.households.size) == groups.sum(group => group.value.size)
  cohorts
}

// The ledger's households, and then those that this release adds.
pub fn Ledger.observe(self, plan: Plan) -> List<Seen> {
  claim @is_observed(result, @slots(), plan, @standings(plan))
  claim has_rivals(result, plan, @rivals(plan.forms(), @standings(plan)))

  @follow(plan, @standings(plan))
}

fn Ledger.follow(self, plan: Plan, standings: [Standing]) -> List<Seen> {
  proved require @all_fit(plan.forms(), standings), is_one_to_one(standings)
  claim @is_observed(result, @slots(), plan, standings)
  claim has_rivals(result, plan, @rivals(plan.forms(), standings))

  @follow_known(plan, standings, @rivals(plan.forms(), standings))
    + follow_added(plan, standings, @releases + 1)
}

spec fn has_rivals(everyone: [Seen], plan: Plan, rivals: [Size?]) -> Bool {
  every at, entry in plan.entries {
    if rivals.get(at) is some(some(_)) {
      any seen in everyone { seen.household.has_rival(entry.form.original) }
    }
  }
}

spec fn Ledger.is_observed(
  self,
  everyone: [Seen],
  slots: [Slot],
  plan: Plan,
  standings: [Standing],
) -> Bool {
  added = positions_added(plan, standings, plan.entries.size)
  everyone.size == slots.size + added.size
    and (every rank, slot in slots { @is_followed(slot, everyone[rank], plan, standings) })
    and (every rank, at in added { is_added(at, everyone[slots.size + rank], plan, standings) })
}

// `seen` is the household `before`, once its form has met this fate.
spec fn is_updated(seen: Seen, before: Household, entry: Entry) -> Bool {
  (filed, shown) = (entry.form.original.digest, entry.shown_digest())
  is_waiting =
    not before.digests.has(filed) and (entry.fate is :withheld(_) or entry.stand_in is not none)
  seen.household.path == entry.form.original.path
    and seen.household.withheld_digest == (if is_waiting { some(filed) } else { none })
    and match entry.fate {
      :released(folder) => seen.trail.view == :shown(folder, before.digests.find(shown))
        and seen.household.digests
          == before.digests + if before.digests.has(shown) { [] } else { [shown] }
      :withheld(_) => seen.trail.view is :absent and seen.household.digests == before.digests
    }
}

spec fn has_file_at(path: Str, plan: Plan) -> Bool {
  any entry in plan.entries { entry.form.original.path == path }
}

spec fn has_household_at(path: Str, plan: Plan, standings: [Standing]) -> Bool {
  any at, entry in plan.entries {
    standings.get(at) is some(:returning(_)) and entry.form.original.path == path
  }
}

// A missing household is unchanged but for its paths. It loses those where another household was
// found, and keeps those where there's no file.
spec fn is_kept(after: Household, before: Household, plan: Plan, standings: [Standing]) -> Bool {
  after == Household { ..before, path: after.path, rival_paths: after.rival_paths }
    and ((after.path == before.path and not has_household_at(before.path, plan, standings))
      or (after.path == district_of(before.path) + "/" and has_file_at(before.path, plan)))
    and (every path in after.rival_paths {
      before.rival_paths.has(path) and not has_household_at(path, plan, standings)
    })
    and every path in before.rival_paths { after.rival_paths.has(path) or has_file_at(path, plan) }
}

// `seen` is the household in this slot. It's absent unless a form was taken for it.
spec fn Ledger.is_followed(
  self,
  slot: Slot,
  seen: Seen,
  plan: Plan,
  standings: [Standing],
) -> Bool {
  @has_slot(slot)
    and seen.trail.past == :in_cohort(slot.cohort)
    and seen.trail.promise == @cohorts[slot.cohort].smallest_part(plan.minimum)
    and (is_found(standings, slot)
      or (is_kept(seen.household, @household(slot), plan, standings)
        and seen.trail.view is :absent))
    and every at, entry in plan.entries {
      if standings.get(at) is some(:returning(sighting)) and sighting.slot() == slot {
        is_updated(seen, @household(slot), entry)
          and seen.household.last_found == @releases + 1
          and seen.household.is_paired == some(
            entry.fate is :withheld(_) and (sighting.is_paired or @household(slot).may_be_paired())
          )
      }
    }
}

// The entries before `end` that are released, and aren't from any of the ledger's households.
spec fn positions_added(plan: Plan, standings: [Standing], end: Int) -> [Int] {
  range_list(0, end).filter(at => {
    plan.entries.get(at)?.fate is some(:released(_))
      and standings.get(at) is not some(:returning(_))
  })
}

spec fn is_added(at: Int, seen: Seen, plan: Plan, standings: [Standing]) -> Bool {
  entry = plan.entries.get(at) else return false
  is_updated(seen, Household { path: "", digests: [] }, entry)
    and seen.trail.promise == plan.minimum
    and if standings.get(at) is some(:newcomer) {
      seen.trail.past is :unseen
    } else {
      seen.trail.past is :copied(position) and position == at
    }
}

fn Ledger.follow_known(self, plan: Plan, standings: [Standing], rivals: [Size?]) -> List<Seen> {
  proved require standings.size == plan.entries.size, is_one_to_one(standings)
  proved require rivals.size == standings.size
  proved require every rival_of in rivals {
    if rival_of is some(taken) { standings.get(taken) is some(:returning(_)) }
  }

  proved require @all_fit(plan.forms(), standings)
  claim result.size == @slots().size
  claim every rank, slot in @slots() { @is_followed(slot, result[rank], plan, standings) }
  claim has_rivals(result, plan, rivals)

  (matches, by_form) = (matches_in(standings), rivals_by_form(plan.forms(), rivals))
  occupied = occupied_paths(plan, standings, rivals)
  var known = List<Seen>()
  slots = @slots()
  for done, slot in slots {
    invariant known.size == done
    invariant every rank in 0..done { @is_followed(slots[rank], known[rank], plan, standings) }
    invariant every rank in 0..done {
      if matches.get(slots[rank]) is some((at, _)) {
        every rival in by_form.get(at) else [] { known[rank].household.has_rival(rival) }
      }
    }

    promise = @cohorts[slot.cohort].smallest_part(plan.minimum)
    trail = Trail { past: :in_cohort(slot.cohort), view: :absent, promise }
    var seen = Seen { household: @household(slot), trail }
    if matches.get(slot) is some((at, sighting)) {
      seen.household.is_paired = sighting.is_paired or seen.household.may_be_paired()
      seen.household.remember_rivals(plan.entries[at].form.original, by_form.get(at) else [])
      seen.update(plan.entries[at], @releases + 1)
    } else {
      seen.household.give_up(occupied)
    }

    known.push(seen)
  }

  known
}

// The paths that the ledger will keep for the households that this release finds again.
fn occupied_paths(plan: Plan, standings: [Standing], rivals: [Size?]) -> Set<Text> {
  proved require standings.size == plan.entries.size, rivals.size == standings.size
  claim every path: Text {
    if result.has(path) {
      has_file_at(path, plan)
    } else {
      not has_household_at(path, plan, standings)
    }
  }

  var paths = Set<Text>()
  for at, entry in plan.entries {
    if standings[at] is :returning(_) or rivals[at] is not none {
      paths.add(entry.form.original.path)
    }
  }

  paths
}

fn follow_added(plan: Plan, standings: [Standing], release: Size) -> List<Seen> {
  proved require standings.size == plan.entries.size
  claim result.size == positions_added(plan, standings, plan.entries.size).size
  claim every rank, at in positions_added(plan, standings, plan.entries.size) {
    is_added(at, result[rank], plan, standings)
  }

  var added = List<Seen>()
  for at, entry in plan.entries {
    invariant added.size == positions_added(plan, standings, at).size
    invariant every rank, earlier in positions_added(plan, standings, at) {
      is_added(earlier, added[rank], plan, standings)
    }

    if entry.fate is :withheld(_) or standings[at] is :returning(_) { continue }

    past: Past = if standings[at] is :newcomer { :unseen } else { :copied(at) }
    trail = Trail { past, view: :absent, promise: plan.minimum }
    var seen = Seen { household: Household { path: "", digests: [] }, trail }
    seen.update(entry, release)
    added.push(seen)
  }

  added
}

fn Seen.update(edit self, entry: Entry, release: Size) {
  proved require @trail.view is :absent
  claim is_updated(self, old @household, entry)
  claim @household.last_found == release
  claim @household.rival_paths == old @household.rival_paths
  claim @household.rival_digests == old @household.rival_digests
  claim @household.is_paired
    == if entry.fate is :released(_) { some(false) } else { old @household.is_paired }
  claim @trail.past == old @trail.past and @trail.promise == old @trail.promise

  original = entry.form.original
  @household.path = original.path
  @household.last_found = release
  @household.was_listed = entry.fate is :withheld(:listed | :barred)
  @household.withheld_digest = none
  if entry.withheld_for() is not none and not @household.digests.has(original.digest) {
    @household.withheld_digest = original.digest
  }

  if entry.fate is :released(folder) {
    version = @household.digests.find(entry.shown_digest())
    @trail.view = :shown(folder, version)
    @household.is_paired = false
    if version is none { @household.digests.push(entry.shown_digest()) }
  }
}
