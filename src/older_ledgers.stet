// All that's assumed of a ledger that an earlier build saved. Each field that it lacks is read as
// its default, so it has no rivals, no files in doubt and nobody who was listed.
part of ledgers

// This is `last_found` if the ledger doesn't say. It's before any release, so such households count
// as found equally long ago, and as missing from the last release.
const undated = 0

// The builds that kept no dates didn't notice when a form was renamed beside its copy.
fn Household.is_assumed_renamed(self) -> Bool { @last_found == undated }

// Nor did they take a path from a missing household. If several have one, nothing says who was
// there last.
fn is_shared_path(holders: [Slot]) -> Bool { holders.size > 1 }

// This is for a ledger without `is_paired`. A file that was paired and not released left its
// checksum among the withheld ones, where it looks like any correction's.
fn Household.is_assumed_paired(self) -> Bool {
  @withheld_digest is not none or @rival_digests.any(digest => not @digests.has(digest))
}

// The first build that paired files didn't even leave that trace, so it may have paired anyone
// after its first release. `saved` is the JSON that this ledger was read from.
pub fn Ledger.assume_untraced_pairings(edit self, saved: [u8]) {
  if @releases <= 1 or traces_withheld_files(saved) { return }

  for edit cohort in @cohorts {
    for edit household in cohort.households { household.is_paired = true }
  }
}

// Only the JSON shows this, since a field that's absent is decoded like one that's empty.
fn traces_withheld_files(saved: [u8]) -> Bool {
  saved.contains(`"rival_paths":`) or saved.contains(`"withheld_digest":`)
}
