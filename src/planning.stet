// Decides each questionnaire's fate. The audit checks the result before anything is written.
import ./groups { Decision, Group, Minimum }
import ./neighbors { Neighbors }
import ./places { Place, district_depth }
import ./plans { Destination, Entry, Plan }
import ./pooling
import ./renaming { Form }

pub fn plan(forms: [Form], minimum: Minimum, neighbors: Neighbors) -> Plan uses nothing {
  var decisions = List<Decision>()
  var entries = forms.map(form => Entry { form, fate: :withheld(:too_few) })

  everyone = List.filled_by(forms.size, member => Size(member))
  released = pooling.pool(by_district(everyone, forms), minimum, neighbors, edit decisions)
  assign_folders(edit entries, released)
  Plan { minimum, entries, decisions }
}

// The groups are in order of their names, so that pooling breaks its ties the same way in every
// run.
fn by_district(members: [Size], forms: [Form]) -> List<Group> {
  members
    .group_by(member => forms[member].original.district)
    .map((district, local) => Group.in_district(district, local))
    .sorted_by(group => group.home.names)
}

fn assign_folders(edit entries: List<Entry>, released: [Group]) {
  // A real place may be called pool-1.
  taken = Set.of(released.flat_map(group => group.home.lineage()).map(place => "{place}"))
  var last_numbers = Map<Place, Int>()

  // Pools are numbered in the forms' random order. The places' order would hint at who is in which.
  for group in released.sorted_by(group => group.members[0]) {
    var pool: Text? = none
    if group.home.names.size < district_depth {
      edit number = last_numbers.get_or_insert(group.home, 0)
      number += 1
      while taken.has(group.home.path_of("pool-{number}")) { number += 1 }
      pool = "pool-{number}"
    }

    for member in group.members {
      entries[member].fate = :released(Destination { home: group.home, pool })
    }
  }
}
