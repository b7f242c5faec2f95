// Adds a release to the ledger.
part of ledgers

// What one release shows of a household.
type View = absent | shown(folder: Destination, version: Size?)

data Seen { household: Household, view: View = :absent }

// The ledger once researchers have this release too. The audit decides whether that's acceptable.
pub fn Ledger.after(self, plan: Plan) -> Ledger {
  standings = @recognize(plan.entries.map(entry => entry.form))
  var known = @cohorts.map(cohort => cohort.households.map(household => Seen { household }))
  var newcomers = Map<Destination, List<Household>>(), cohorts = List<Cohort>()
  for at, entry in plan.entries {
    original = entry.form.original
    if standings[at] is :returning(sighting) {
      edit found = known[sighting.cohort][sighting.position].household
      is_withheld = entry.fate is :withheld(_) and sighting.version is none
      found.path = original.path
      found.withheld_digest = if is_withheld { original.digest } else { none }
    }

    :released(folder) = entry.fate else continue
    household = Household { path: original.path, digests: [original.digest] }
    match standings[at] {
      :newcomer => newcomers.get_or_insert(folder, []).push(household)
      :second_version | :released_copy =>
        cohorts.push(Cohort { minimum: plan.minimum, households: [household] })
      :returning(sighting) => {
        edit seen = known[sighting.cohort][sighting.position]
        seen.household.digests.push_unique(original.digest)
        seen.view = :shown(folder, sighting.version)
      }
    }
  }

  for number, members in known {
    minimum = @cohorts[number].smallest_part(plan.minimum)
    for _, part in members.group_by(seen => seen.view) {
      cohorts.push(Cohort { minimum, households: part.map(seen => seen.household) })
    }
  }

  for _, households in newcomers { cohorts.push(Cohort { minimum: plan.minimum, households }) }

  // The entries' random order mustn't break the next release's ties, or shuffle its report.
  for edit cohort in cohorts { cohort.households.sort_by(household => household.path[..]) }
  cohorts.sort_by(cohort => cohort.households[0].path[..])
  Ledger { releases: @releases + 1, cohorts }
}
