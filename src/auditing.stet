// The audit's checks that depend on what the ledger holds.
part of ledgers

pub fn Ledger.keeps_promises(self) -> Bool {
  @cohorts.all(cohort => cohort.households.size >= cohort.minimum)
}

pub spec fn hides_everyone(everyone: [Seen]) -> Bool {
  every seen in everyone {
    everyone.count(other => other.trail == seen.trail) >= seen.trail.promise
  }
}

spec fn is_newcomer_in(plan: Plan, standings: [Standing], at: Int, folder: Destination) -> Bool {
  standings.get(at) is some(:newcomer) and plan.entries.get(at)?.fate == Fate.released(folder)
}

pub spec fn hides_newcomers(plan: Plan, standings: [Standing]) -> Bool {
  every folder: Destination {
    newcomers =
      range_list(0, plan.entries.size).count(at => is_newcomer_in(plan, standings, at, folder))
    newcomers == 0 or newcomers >= plan.minimum
  }
}

spec fn Ledger.unseen_in(self, entries: [Entry], fate: Fate) -> Int {
  entries.count(entry => entry.fate == fate and not @has_released(entry.shown_digest()))
}

pub spec fn Ledger.hides_unseen(self, plan: Plan) -> Bool {
  every folder: Destination {
    unseen = @unseen_in(plan.entries, :released(folder))
    unseen == 0 or unseen >= plan.minimum
  }
}

pub fn Ledger.are_unseen_hidden(self, plan: Plan) -> Bool {
  claim if result { @hides_unseen(plan) }

  released = @released_digests()
  var unseen = Map<Fate, Int>()
  for at, entry in plan.entries {
    invariant every fate: Fate {
      (unseen.get(fate) else 0) == @unseen_in(plan.entries[..at], fate)
    }

    if not released.has(entry.shown_digest()) { unseen.increment(entry.fate) }
  }

  unseen.all((fate, files) => fate is :withheld(_) or files >= plan.minimum)
}

pub spec fn withholds_copies(plan: Plan, standings: [Standing]) -> Bool {
  every at, entry in plan.entries {
    if standings.get(at) is some(:released_copy | :copy_of_other_version | :rival | :in_doubt) {
      entry.fate is :withheld(_)
    }
  }
}

// A form was taken for a household, which last released these bytes, and wasn't paired.
spec fn Ledger.may_stand_in(self, digest: Str, standing: Standing) -> Bool {
  standing is :returning(sighting)
    and @has_slot(sighting.slot())
    and @household(sighting.slot()).digests.last() == digest
    and not sighting.is_paired
    and not @household(sighting.slot()).may_be_paired()
}

pub spec fn Ledger.allows_stand_ins(self, plan: Plan, standings: [Standing]) -> Bool {
  every at, entry in plan.entries {
    if entry.stand_in is some(file) {
      entry.fate is :released(_)
        and standings.get(at) is some(standing)
        and @may_stand_in(file.digest, standing)
    }
  }
}

pub fn Ledger.are_stand_ins_allowed(self, plan: Plan) -> Bool {
  claim if result { @allows_stand_ins(plan, @standings(plan)) }

  if plan.entries.all(entry => entry.stand_in is none) { return true }

  standings = @standings(plan)
  for at, entry in plan.entries {
    file = entry.stand_in else continue
    :returning(sighting) = standings[at] else return false
    if entry.fate is :withheld(_) or @stand_in_digest(sighting) != file.digest { return false }
  }

  true
}

pub spec fn Ledger.leaves_out(
  self,
  listed: Set<Text>,
  plan: Plan,
  forms: [Form],
  standings: [Standing],
) -> Bool {
  every entry in plan.entries {
    if entry.fate is :released(_) {
      not @is_barred(entry.form.original.digest, listed, forms, standings)
        and not @is_barred(entry.shown_digest(), listed, forms, standings)
    }
  }
}

pub fn Ledger.are_listed_left_out(self, plan: Plan) -> Bool {
  claim result == @leaves_out(plan.listed, plan, plan.forms(), @standings(plan))

  if plan.listed.is_empty() { return true }

  barred = @barred_digests(plan.listed, plan.forms(), @standings(plan))
  plan.entries.all(entry => {
    entry.fate is :withheld(_)
      or not (barred.has(entry.form.original.digest) or barred.has(entry.shown_digest()))
  })
}
