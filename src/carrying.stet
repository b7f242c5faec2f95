// Carries a cohort into a later release, so that no part of it can be singled out.
import ./groups { Decision, Group, Minimum }
import ./ledgers { Cohort }
import ./renaming { Form }
import ./showing { Choice, Share }

// One of a cohort's households that's still in the census.
pub data Returning { member: Size, version: Size?, has_stand_in: Bool }

// Returns the groups in which the cohort may appear. Whoever isn't in one has to be withheld.
// Those of their members who appear by a stand-in are added to `replaced`.
pub fn carry(
  cohort: Cohort,
  returning: [Returning],
  forms: [Form],
  minimum: Minimum,
  edit replaced: List<Size>,
  edit decisions: List<Decision>,
) -> List<Group> {
  least = cohort.smallest_part(minimum)

  // Researchers can see whose files have changed, so each version is a part of its own. Bytes that
  // they haven't seen get today's minimum, even if the cohort is below it.
  var by_version = returning.group_by(household => household.version)
  _ = by_version.get_or_insert(cohort.newest_version(), [])
  newest = by_version.keys().find(cohort.newest_version()) else panic("it has a share")
  shares = by_version.map((version, alike) => Share {
    households: alike.size,
    needed: if version is none { max(least, minimum) } else { least },
    replaceable: alike.count(household => household.has_stand_in),
  })

  // The forms are in a secret order. If researchers could work out who is cover, it would hide
  // nobody.
  way = Choice { shares, newest, size: cohort.households.size, least }.best_way()
  var parts = List.filled(way.size, List<Size>())
  for at, alike in by_version.values() {
    var left = copy way[at]
    for household in alike {
      if household.has_stand_in and left.replaced > 0 {
        left.replaced -= 1
        replaced.push(household.member)
        parts[newest].push(household.member)
      } else if left.own > 0 {
        left.own -= 1
        parts[at].push(household.member)
      }
    }
  }

  withheld = returning.size - parts.sum(part => part.size)
  if withheld > 0 {
    present = groups.merge(groups.by_district(returning.map(household => household.member), forms))
    missing = cohort.households.size - returning.size
    changed = returning.count(household => household.version is none)
    decisions.push(:shielded(present.label(), withheld, missing, changed))
  }

  parts.flat_map(part => divide(part, forms, least, edit decisions))
}

// A pool goes back to its districts only if each of them can stand alone.
fn divide(
  members: [Size],
  forms: [Form],
  least: Minimum,
  edit decisions: List<Decision>,
) -> List<Group> {
  districts = groups.by_district(members, forms)
  if districts.size <= 1 { return districts }

  if districts.any(district => district.is_small(least)) {
    pool = groups.merge(districts)
    decisions.push(:kept(pool.label()))
    return [pool]
  }

  decisions.push(:split(districts.map(district => district.label())))
  districts
}
