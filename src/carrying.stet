// Carries a cohort into a later release, so that no part of it can be singled out.
import ./groups { Decision, Group, Minimum }
import ./ledgers { Cohort }
import ./renaming { Form }

// One of a cohort's households that's still in the census.
pub data Returning { member: Size, version: Size? }

// How many of the `available` households have to be withheld too, to hide the `absent` ones.
fn cover_needed(available: Size, absent: Size, least: Minimum) -> Size {
  require available >= least
  claim result <= available
  claim is_safe_part(absent + result, least) and is_safe_part(available - result, least)

  // Nobody is withheld in vain.
  claim every fewer in 0..result {
    not is_safe_part(absent + fewer, least) or not is_safe_part(available - fewer, least)
  }

  if absent == 0 or absent >= least { return 0 }
  shortfall = least - absent
  if available - shortfall >= least { shortfall } else { available }
}

spec fn is_safe_part(households: Int, least: Int) -> Bool { households == 0 or households >= least }

// Returns the groups in which the cohort may appear. Whoever isn't in one has to be withheld.
pub fn carry(
  cohort: Cohort,
  returning: [Returning],
  forms: [Form],
  minimum: Minimum,
  edit decisions: List<Decision>,
) -> List<Group> {
  least = cohort.smallest_part(minimum)

  // Researchers can see whose files have changed, so each version is a part of its own. Bytes that
  // they haven't seen get today's minimum, even if the cohort is below it.
  var parts = List<List<Size>>()
  for version, alike in returning.group_by(household => household.version) {
    needed = if version is none { max(least, minimum) } else { least }
    if alike.size >= needed { parts.push(alike.map(household => household.member)) }
  }

  if parts.find_max_by(part => part.size) is some(largest) {
    absent = cohort.households.size - parts.sum(part => part.size)

    // The forms are in a secret order. If researchers could work out who is cover, it would hide
    // nobody.
    edit part = parts[largest]
    part.truncate(part.size - cover_needed(part.size, absent, least))
  }

  withheld = returning.size - parts.sum(part => part.size)
  if withheld > 0 {
    present = groups.merge(groups.by_district(returning.map(household => household.member), forms))
    missing = cohort.households.size - returning.size
    changed = returning.count(household => household.version is none)
    decisions.push(:shielded(present.label(), withheld, missing, changed))
  }

  parts.flat_map(part => divide(part, forms, least, edit decisions))
}

// A pool goes back to its districts only if each of them can stand alone.
fn divide(
  members: [Size],
  forms: [Form],
  least: Minimum,
  edit decisions: List<Decision>,
) -> List<Group> {
  districts = groups.by_district(members, forms)
  if districts.size <= 1 { return districts }

  if districts.any(district => district.is_small(least)) {
    pool = groups.merge(districts)
    decisions.push(:kept(pool.label()))
    return [pool]
  }

  decisions.push(:split(districts.map(district => district.label())))
  districts
}
