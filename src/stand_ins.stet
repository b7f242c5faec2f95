// A *stand-in* is a household's newest released version, released again in place of a file that has
// to wait. Researchers have its bytes already, so they see an unchanged form.
part of ledgers

// The checksum of the version that may stand in for this household's file, if any may. A paired
// file may be a latecomer's, and then the household has withdrawn.
pub fn Ledger.stand_in_digest(self, sighting: Sighting) -> Text? {
  household = @household(sighting.slot())
  if sighting.is_paired or household.may_be_paired() { return none }
  if sighting.version == household.digests.size - 1 { return none }
  try household.digests.last()
}
