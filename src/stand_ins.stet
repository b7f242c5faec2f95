// A *stand-in* is a household's newest released version, released again in place of a file that has
// to wait. Researchers have its bytes already, so they see an unchanged form.
part of ledgers

// The checksum of the version that may stand in for this household's file, if any may. A paired
// file may be a latecomer's, and then the household has withdrawn.
pub fn Ledger.stand_in_digest(self, sighting: Sighting) -> Text? {
  household = @household(sighting.slot())
  if sighting.is_paired or household.may_be_paired() { return none }
  if sighting.version == household.digests.size - 1 { return none }
  try household.digests.last()
}

// A form was taken for a household, which last released these bytes, and wasn't paired.
spec fn Ledger.may_stand_in(self, digest: Str, standing: Standing) -> Bool {
  standing is :returning(sighting)
    and @has_slot(sighting.slot())
    and @household(sighting.slot()).digests.last() == digest
    and not sighting.is_paired
    and not @household(sighting.slot()).may_be_paired()
}

pub spec fn Ledger.allows_stand_ins(self, plan: Plan, standings: [Standing]) -> Bool {
  every at, entry in plan.entries {
    if entry.stand_in is some(file) {
      entry.fate is :released(_)
        and standings.get(at) is some(standing)
        and @may_stand_in(file.digest, standing)
    }
  }
}

pub fn Ledger.are_stand_ins_allowed(self, plan: Plan) -> Bool {
  claim if result { @allows_stand_ins(plan, @standings(plan)) }

  if plan.entries.all(entry => entry.stand_in is none) { return true }

  standings = @standings(plan)
  for at, entry in plan.entries {
    file = entry.stand_in else continue
    :returning(sighting) = standings[at] else return false
    if entry.fate is :withheld(_) or @stand_in_digest(sighting) != file.digest { return false }
  }

  true
}
