// What researchers have seen in all the releases so far.
//
// They can follow a questionnaire from one release to the next by its bytes. So they can tell two
// households apart if some release put them in different folders, had only one of them, or showed a
// change in only one. Households that they can't tell apart in those ways form a *cohort*. Whatever
// they get by adding, subtracting or intersecting released groups is made of whole cohorts, so it's
// enough that no cohort is small.
part households, older_ledgers
part recognizing, recognition, matching
part copies, leads, weighing, correcting, rivals, pairing, doubts
part stand_ins, barring, recording, auditing, proofs/ledgers

import json { Json }
import system
import ./census { Questionnaire }
import ./groups { Minimum }
import ./places { district_depth }
import ./plans { Destination, Entry, Fate, Plan }
import ./renaming { Form }

pub data Cohort {
  // What its households were promised. A later release with a lower minimum doesn't undo it.
  minimum: Minimum,
  households: List<Household>,
} where not households.is_empty()

pub data Ledger { releases: Size, cohorts: List<Cohort>, doubts: List<Doubt> = [] }
pub Ledger is Json { is_saved = true }

pub fn Ledger.new() -> Ledger { Ledger { releases: 0, cohorts: [] } }

// The fewest households that a release with this minimum may set apart from the rest. A cohort
// that's below a raised minimum is known to researchers already, so it only has to stay whole.
pub fn Cohort.smallest_part(self, minimum: Minimum) -> Minimum {
  claim result >= @minimum
  claim result >= minimum or result >= @households.size

  max(@minimum, min(minimum, @households.size))
}

// Its households have always been shown alike, so they've released as many versions as each other.
pub fn Cohort.newest_version(self) -> Size? { Size.of(@households[0].digests.size - 1) }

// Where the ledger has a household.
data Slot { cohort: Size, position: Size }

fn Ledger.household(self, slot: Slot) -> read Household {
  @cohorts[slot.cohort].households[slot.position]
}

spec fn Ledger.has_slot(self, slot: Slot) -> Bool {
  slot.cohort < @cohorts.size and slot.position < @cohorts[slot.cohort].households.size
}

// Each household's slot, once.
fn Ledger.slots(self) -> List<Slot> {
  claim every slot: Slot { result.has(slot) == @has_slot(slot) }
  claim result.all_distinct(slot => slot)

  var slots = List<Slot>()
  for number, cohort in @cohorts {
    for position in 0..cohort.households.size {
      invariant every slot: Slot {
        slots.has(slot)
          == (@has_slot(slot)
            and (slot.cohort < number or (slot.cohort == number and slot.position < position)))
      }

      slots.push(Slot { cohort: number, position })
    }
  }

  slots
}

spec fn Ledger.has_released(self, digest: Str) -> Bool {
  any cohort in @cohorts {
    any household in cohort.households { household.digests.has(digest) }
  }
}

pub fn Ledger.released_digests(self) -> Set<Text> {
  claim every digest: Text { result.has(digest) == @has_released(digest) }

  var digests = Set<Text>()
  for cohort in @cohorts {
    for household in cohort.households { digests.extend(household.digests) }
  }

  digests
}
