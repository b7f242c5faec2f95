// Households that go into one folder together, and the decisions that brought them together.
import ./places { Place }
import ./renaming { Form }

// The fewest households that a released group may hold.
pub type Minimum = Int where it >= 1

pub data Group {
  // The smallest place that contains all of its districts.
  home: Place,
  districts: Set<Place>,
  // Positions in the census's list of questionnaires.
  members: List<Size>,
}

pub fn Group.in_district(district: Place, take members: List<Size>) -> Group {
  Group { home: district, districts: Set.of([district]), members }
}

// The groups are in order of their names, so that pooling breaks its ties the same way in every
// run.
pub fn by_district(members: [Size], forms: [Form]) -> List<Group> {
  members
    .group_by(member => forms[member].original.district)
    .map((district, local) => Group.in_district(district, local))
    .sorted_by(group => group.home.names)
}

pub fn Group.is_small(self, minimum: Minimum) -> Bool { @members.size < minimum }

// The first of its fresh names, whichever district that's from.
pub fn Group.first_name(self, forms: [Form]) -> Text {
  @members.map(member => forms[member].fresh_name).min() else panic("a group has a member")
}

pub fn Group.absorb(edit self, other: Group) {
  claim @members == old @members + other.members
  claim @home.contains(old @home) and @home.contains(other.home)

  @home = @home.shared_with(other.home)
  @districts.add_all(other.districts)
  @members.extend(other.members)
}

pub fn merge(groups: [Group]) -> Group {
  require not groups.is_empty()

  var merged = groups[0]
  for other in groups[1..] { merged.absorb(other) }
  merged
}

// Enough to recognize a group in the report. A pool goes by the district that it grew from.
pub data Label { district: Place, other_districts: Int, households: Int }

pub fn Group.label(self) -> Label {
  for district in @districts {
    return Label { district, other_districts: @districts.size - 1, households: @members.size }
  }

  panic("a group has a district")
}

pub type Decision =
  // A small group went to a neighbor, because the table has a row for these two places.
  | pooled(small: Label, neighbor: Label, row: (Place, Place))
  // Small groups with no neighbor in this place became one pool.
  | lifted(small: List<Label>, to: Place)
  // The last small group in this place went to one that was large enough.
  | sheltered(small: Label, host: Label, place: Place)
  // There was nobody left to pool with.
  | stranded(Label)
  // An unrecognized file was taken for a correction of one that's missing from its district.
  | paired(missing: Text, found: Text)
  // A cohort stays one pool, since a district's share of it is small.
  | kept(Label)
  // A cohort was divided into districts that are each large enough.
  | split(List<Label>)
  // Some of a cohort were withheld, to hide a few that are missing or have changed.
  | shielded(present: Label, withheld: Int, missing: Int, changed: Int)
