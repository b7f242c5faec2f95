// Lemmas for the ledger's claims.
part of ledgers

spec fn has_bytes(everyone: [Seen], digest: Str) -> Bool {
  any seen in everyone { seen.household.digests.has(digest) }
}

proof fn dividing_keeps_bytes(later: Ledger, everyone: [Seen], digest: Str) {
  require is_divided_by_trail(later.cohorts, everyone)
  claim later.has_released(digest) == has_bytes(everyone, digest)

  prove every cohort in later.cohorts {
    every seen in everyone {
      if is_whole_trail(cohort, seen.trail, everyone) {
        cohort.households.has(seen.household) and every household in cohort.households {
          any other in everyone { other.household == household }
        }
      }
    }
  }
}

proof fn dividing_keeps_households(cohorts: [Cohort], everyone: [Seen]) {
  require is_divided_by_trail(cohorts, everyone)
  claim every seen in everyone {
    any cohort in cohorts { cohort.households.has(seen.household) }
  }
}

proof fn observing_keeps_bytes(
  earlier: Ledger,
  everyone: [Seen],
  slots: [Slot],
  plan: Plan,
  standings: [Standing],
  digest: Str,
) {
  require earlier.is_observed(everyone, slots, plan, standings)
  require every slot: Slot { slots.has(slot) == earlier.has_slot(slot) }
  require standings.size == plan.entries.size
  require every at, standing in standings {
    if standing is :returning(sighting) { earlier.fits(plan.entries[at].form.original, sighting) }
  }

  claim has_bytes(everyone, digest)
    == (earlier.has_released(digest) or releases_bytes(plan, digest))

  prove every number, cohort in earlier.cohorts {
    every position, household in cohort.households {
      if household.digests.has(digest) { has_bytes(everyone, digest) }
    }
  } by {
    prove slots.has(Slot { cohort: number, position })
  }

  prove every at, entry in plan.entries {
    if entry.fate is :released(_) and entry.shown_digest() == digest { has_bytes(everyone, digest) }
  } by {
    if standings[at] is :returning(sighting) { prove slots.has(sighting.slot()) }
  }
}

proof fn large_cohorts_hide_everyone(cohorts: [Cohort], everyone: [Seen]) {
  require is_divided_by_trail(cohorts, everyone)
  require every cohort in cohorts { cohort.households.size >= cohort.minimum }
  claim hides_everyone(everyone)

  prove every seen in everyone {
    every cohort in cohorts {
      if is_whole_trail(cohort, seen.trail, everyone) {
        cohort.households.size == everyone.count(other => other.trail == seen.trail)
      }
    }
  } by {
    permutation_size(
      cohort.households,
      everyone.filter(other => other.trail == seen.trail).map(other => other.household),
    )
  }
}

proof fn copies_stand_alone(
  earlier: Ledger,
  everyone: [Seen],
  slots: [Slot],
  plan: Plan,
  standings: [Standing],
) {
  require earlier.is_observed(everyone, slots, plan, standings), hides_everyone(everyone)
  claim if plan.minimum > 1 { withholds_copies(plan, standings) }

  added = positions_added(plan, standings, plan.entries.size)
  prove every rank, at in added { plan.minimum == 1 or standings.get(at) is some(:newcomer) } by {
    mine = slots.size + rank
    if standings.get(at) is not some(:newcomer) {
      prove every other, seen in everyone { other == mine or seen.trail != everyone[mine].trail }
    }
  }
}

proof fn newcomers_share_a_trail(
  earlier: Ledger,
  everyone: [Seen],
  slots: [Slot],
  plan: Plan,
  standings: [Standing],
  folder: Destination,
) {
  require earlier.is_observed(everyone, slots, plan, standings)
  claim everyone.count(
    seen => seen.trail == Trail { past: :unseen, view: :shown(folder, none), promise: plan.minimum }
  ) == range_list(0, plan.entries.size).count(at => is_newcomer_in(plan, standings, at, folder))

  trail = Trail { past: :unseen, view: :shown(folder, none), promise: plan.minimum }
  added = positions_added(plan, standings, plan.entries.size)
  new = everyone[slots.size..]
  prove every rank, at in added {
    (new[rank].trail == trail) == is_newcomer_in(plan, standings, at, folder)
  }

  prove new.count(seen => seen.trail == trail)
    == added.count(at => is_newcomer_in(plan, standings, at, folder))
}

pub proof fn promises_hide_everyone(earlier: Ledger, plan: Plan) {
  require earlier.after(plan).keeps_promises()
  claim hides_everyone(earlier.observe(plan))
  claim hides_newcomers(plan, earlier.standings(plan))
  claim if plan.minimum > 1 { withholds_copies(plan, earlier.standings(plan)) }

  (everyone, standings) = (earlier.observe(plan), earlier.standings(plan))
  large_cohorts_hide_everyone(earlier.after(plan).cohorts, everyone)
  copies_stand_alone(earlier, everyone, earlier.slots(), plan, standings)
  prove every folder: Destination {
    newcomers =
      range_list(0, plan.entries.size).count(at => is_newcomer_in(plan, standings, at, folder))
    newcomers == 0 or newcomers >= plan.minimum
  } by {
    newcomers_share_a_trail(earlier, everyone, earlier.slots(), plan, standings, folder)
  }
}
