// What researchers have seen in all the releases so far.
//
// They can follow a questionnaire from one release to the next by its bytes. So they can tell two
// households apart if some release put them in different folders, had only one of them, or showed a
// change in only one. Households that they can't tell apart in those ways form a *cohort*. Whatever
// they get by adding, subtracting or intersecting released groups is made of whole cohorts, so it's
// enough that no cohort is small.
part recognizing, correcting, pairing, rivals, doubts, stand_ins, barring, recording
part auditing, proofs/ledgers

import json { Json }
import system
import ./census { Questionnaire }
import ./groups { Minimum }
import ./places { district_depth }
import ./plans { Destination, Entry, Fate, Plan }
import ./renaming { Form }

pub data Household {
  // Where its questionnaire was last found. Once another household's is found there, it's just the
  // district and a slash.
  path: Text,
  // One for each version of the questionnaire that has been released.
  digests: List<Text>,
  // That of the version that was last found, if it has never been released.
  withheld_digest: Text? = none,
  // Where its rivals were when it was last found. The first is the likeliest to be its correction.
  rival_paths: List<Text> = [],
  // Those of all the rivals that it has had, and of the versions that were withheld before the
  // last.
  rival_digests: List<Text> = [],
  // Whether it's been found by pairing, with no version released since. Older ledgers don't say.
  is_paired: Bool? = none,
  // The number of the last release that found it. It's 0 if an older ledger doesn't say.
  last_found: Size = 0,
  // Whether that release's list kept it out.
  was_listed: Bool = false,
}

// Where its form and its rivals were last found.
fn Household.paths(self) -> List<Text> { [@path] + @rival_paths }

// The checksums of all the files that have been withheld for it.
fn Household.withheld(self) -> List<Text> {
  if @withheld_digest is some(digest) { @rival_digests + [digest] } else { @rival_digests }
}

// The rivals' checksums are sorted, and there may be many.
fn Household.has_withheld(self, digest: Str) -> Bool {
  @withheld_digest == digest
    or @rival_digests.get(@rival_digests.partition_point(other => other < digest)) == digest
}

// A file that's paired and not released leaves its checksum among the withheld ones.
fn Household.may_be_paired(self) -> Bool {
  @is_paired
    else (@withheld_digest is not none or @rival_digests.any(digest => not @digests.has(digest)))
}

pub data Cohort {
  // What its households were promised. A later release with a lower minimum doesn't undo it.
  minimum: Minimum,
  households: List<Household>,
} where not households.is_empty()

pub data Ledger { releases: Size, cohorts: List<Cohort>, doubts: List<Doubt> = [] }
pub Ledger is Json { is_saved = true }

pub fn Ledger.new() -> Ledger { Ledger { releases: 0, cohorts: [] } }

pub fn Ledger.assume_all_paired(edit self) {
  for edit cohort in @cohorts {
    for edit household in cohort.households { household.is_paired = true }
  }
}

// The fewest households that a release with this minimum may set apart from the rest. A cohort
// that's below a raised minimum is known to researchers already, so it only has to stay whole.
pub fn Cohort.smallest_part(self, minimum: Minimum) -> Minimum {
  claim result >= @minimum
  claim result >= minimum or result >= @households.size

  max(@minimum, min(minimum, @households.size))
}

// Its households have always been shown alike, so they've released as many versions as each other.
pub fn Cohort.newest_version(self) -> Size? { Size.of(@households[0].digests.size - 1) }

// Where the ledger has a household.
data Slot { cohort: Size, position: Size }

fn Ledger.household(self, slot: Slot) -> read Household {
  @cohorts[slot.cohort].households[slot.position]
}

spec fn Ledger.has_slot(self, slot: Slot) -> Bool {
  slot.cohort < @cohorts.size and slot.position < @cohorts[slot.cohort].households.size
}

// Each household's slot, once.
fn Ledger.slots(self) -> List<Slot> {
  claim every slot: Slot { result.has(slot) == @has_slot(slot) }
  claim result.all_distinct(slot => slot)

  var slots = List<Slot>()
  for number, cohort in @cohorts {
    for position in 0..cohort.households.size {
      invariant every slot: Slot {
        slots.has(slot)
          == (@has_slot(slot)
            and (slot.cohort < number or (slot.cohort == number and slot.position < position)))
      }

      slots.push(Slot { cohort: number, position })
    }
  }

  slots
}

spec fn Ledger.has_released(self, digest: Str) -> Bool {
  any cohort in @cohorts {
    any household in cohort.households { household.digests.has(digest) }
  }
}

pub fn Ledger.released_digests(self) -> Set<Text> {
  claim every digest: Text { result.has(digest) == @has_released(digest) }

  var digests = Set<Text>()
  for cohort in @cohorts {
    for household in cohort.households { digests.extend(household.digests) }
  }

  digests
}
