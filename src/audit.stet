// Checks a plan against the rules, with no regard for how it was made. Only a plan that has passed
// can be written.
import ./layout
import ./ledgers { Ledger }
import ./plans { Entry, Fate, Plan }
import ./renaming { Form }

// A plan, and the ledger that has to be saved before anyone sees its release.
pub type Approved { pub readonly plan: Plan, pub readonly ledger: Ledger }
  // No cohort is smaller than its households were promised.
  claim every cohort in @ledger.cohorts { cohort.households.size >= cohort.minimum }
  // Every released group holds at least the minimum.
  claim every entry in @plan.entries {
    if entry.fate is :released(_) {
      @plan.entries.count(other => other.fate == entry.fate) >= @plan.minimum
    }
  }
  // No household is released under a place that it isn't in.
  claim every entry in @plan.entries {
    if entry.fate is :released(folder) { folder.home.contains(entry.form.original.district) }
  }
  // Different groups have different folders, and different files have different paths.
  claim layout.has_separate_folders(@plan.entries) and layout.has_separate_files(@plan.entries)

pub type Violation =
  | not_accounted_for
  | small_group
  | wrong_place
  | clashing_paths
  | small_cohort
  | few_unseen
  | wrong_stand_in
  | listed_answers

pub fn approve(take plan: Plan, forms: [Form], earlier: Ledger) -> Approved {
  // Each questionnaire has exactly one fate.
  claim if succeeds { result.plan.entries.map(entry => entry.form) == forms }

  // The ledger that's checked is the one that this plan leads to.
  claim if succeeds {
    result.plan == old plan and result.ledger == earlier.after(old plan)
  }

  // Whoever researchers can tell from the rest is among as many as they were promised.
  claim if succeeds { ledgers.hides_everyone(earlier.observe(old plan)) }

  // Subtracting the earlier releases leaves a folder's newcomers, so they reach the minimum alone.
  claim if succeeds {
    ledgers.hides_newcomers(old plan, earlier.standings(old plan))
  }

  // So do the files in a folder that researchers haven't seen, whoever they were taken for.
  claim if succeeds { earlier.hides_unseen(old plan) }

  // Researchers would know a copy's bytes, and could single it out. A rival would count twice, and
  // a file in doubt might.
  claim if succeeds and (old plan).minimum > 1 {
    ledgers.withholds_copies(old plan, earlier.standings(old plan))
  }

  // A stand-in is its own household's newest version, in place of the one form that was taken for
  // it.
  claim if succeeds {
    earlier.allows_stand_ins(old plan, earlier.standings(old plan))
  }

  // Nothing is released that may be from the same household as a listed file.
  claim if succeeds {
    earlier.leaves_out((old plan).listed, old plan, (old plan).forms(), earlier.standings(old plan))
  }

  // Whoever they're taken for, researchers get neither a listed file's bytes nor a stand-in for it.
  claim if succeeds {
    every asking in result.plan.entries {
      if result.plan.listed.has(asking.form.original.path) {
        asking.fate is :withheld(_) and every entry in result.plan.entries {
          if entry.fate is :released(_) { entry.shown_digest() != asking.form.original.digest }
        }
      }
    }
  }

  if plan.forms() != forms { fail Violation.not_accounted_for }
  if not earlier.are_stand_ins_allowed(plan) { fail Violation.wrong_stand_in }
  if not earlier.are_listed_left_out(plan) { fail Violation.listed_answers }

  sizes = tally(plan.entries)
  for entry in plan.entries {
    :released(folder) = entry.fate else continue
    if (sizes.get(entry.fate) else 0) < plan.minimum { fail Violation.small_group }
    if not folder.home.contains(entry.form.original.district) { fail Violation.wrong_place }
  }

  if not layout.are_folders_separate(plan.entries) or not layout.are_files_separate(plan.entries) {
    fail Violation.clashing_paths
  }

  ledger = earlier.after(plan)
  if not ledger.keeps_promises() { fail Violation.small_cohort }
  if not earlier.are_unseen_hidden(plan) { fail Violation.few_unseen }
  proof ledgers.promises_hide_everyone(earlier, plan)
  Approved { plan, ledger }
}

fn tally(entries: [Entry]) -> Map<Fate, Int> {
  claim every fate: Fate {
    (result.get(fate) else 0) == entries.count(entry => entry.fate == fate)
  }

  var sizes = Map<Fate, Int>()
  for entry in entries { sizes.increment(entry.fate) }
  sizes
}

// No path names a place where fewer than the minimum live.
pub proof fn no_tiny_place_is_named(approved: Approved, entry: Entry) {
  require approved.plan.entries.has(entry)
  claim if entry.fate is :released(folder) {
    approved.plan.entries.count(other => folder.home.contains(other.form.original.district))
      >= approved.plan.minimum
  }
}
