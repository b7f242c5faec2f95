// Merges small groups until each holds the minimum.
//
// Pooling works upward: within each district, each settlement, each region and then the whole
// census. A small group leaves a place only if it's all that the place has. Otherwise the place's
// known population, less what was released under its name, would count the few who left.
import graph { UnionFind }
import ./groups { Decision, Group, Minimum }
import ./neighbors { Neighbors }
import ./places { Place, district_depth }

// Returns the groups that can be released. If all the households together are too few, there are
// none.
pub fn pool(
  take unpooled: List<Group>,
  minimum: Minimum,
  neighbors: Neighbors,
  edit decisions: List<Decision>,
) -> List<Group> {
  claim every group in result { group.members.size >= minimum }

  var pooled = unpooled
  for depth in reverse 0..district_depth + 1 {
    by_place = pooled
      .filter(group => group.home.names.size >= depth)
      .group_by(group => group.home.ancestor(depth))
    pooled.retain(group => group.home.names.size < depth)

    for place, local in by_place {
      if depth == district_depth {
        pooled.push(groups.merge(local))  // A district has only one folder.
      } else {
        joined = join_neighbors(local, minimum, neighbors, edit decisions)
        pooled.append(lift(joined, place, minimum, edit decisions))
      }
    }
  }

  for group in pooled {
    if group.is_small(minimum) { decisions.push(:stranded(group.label())) }
  }

  pooled.filter(group => not group.is_small(minimum))
}

// Ranks a partner by how much detail researchers would lose. The best is one that needs pooling
// itself, then one that has lost its names already, and then the one with the fewest households.
fn cost_of_joining(partner: Group, minimum: Minimum) -> (Bool, Int, Int) {
  (not partner.is_small(minimum), partner.home.names.size, partner.members.size)
}

// The groups of one place, while neighbors are being joined.
type Neighborhood {
  // A group that's been absorbed keeps its slot, and `merges` leads from there to its pool's.
  slots: List<Group>,
  merges: UnionFind,
  // The slots that started with households in each place.
  occupants: Map<Place, List<Size>>,
}

data Partner { slot: Size, row: (Place, Place) }

fn places_reached(group: Group) -> Set<Place> {
  var reached = Set<Place>()
  for district in group.districts { reached.extend(district.lineage()) }
  reached
}

fn Neighborhood.new(take slots: List<Group>) -> Neighborhood {
  var occupants = Map<Place, List<Size>>()
  for slot, group in slots {
    for place in places_reached(group) { occupants.get_or_insert(place, []).push(slot) }
  }

  Neighborhood { slots, merges: UnionFind(), occupants }
}

fn Neighborhood.best_partner(
  edit self,
  slot: Size,
  minimum: Minimum,
  neighbors: Neighbors,
) -> Partner? {
  var partners = List<Partner>()
  for place in places_reached(@slots[slot]) {
    for neighbor in neighbors.beside(place) {
      occupants = @occupants.get(neighbor) else continue
      others = occupants.map(occupant => @merges.find(occupant)).filter(other => other != slot)
      best = others.min_by(other => cost_of_joining(@slots[other], minimum)) else continue
      partners.push(Partner { slot: best, row: (place, neighbor) })
    }
  }

  partners.min_by(partner => cost_of_joining(@slots[partner.slot], minimum))
}

// Returns the slot of the merged group.
fn Neighborhood.merge(edit self, first: Size, second: Size) -> Size {
  _ = @merges.union(first, second)
  kept = @merges.find(first)
  absorbed = if kept == first { second } else { first }
  @slots.edit_two(kept, absorbed, (edit pool, edit other) => pool.absorb(other))
  kept
}

// Pools small groups with their neighbors, the smallest first, until none that's small has one.
fn join_neighbors(
  local: [Group],
  minimum: Minimum,
  neighbors: Neighbors,
  edit decisions: List<Decision>,
) -> List<Group> {
  var area = Neighborhood(local), waiting = Heap<(Int, Size)>()
  for slot, group in local { waiting.push((group.members.size, slot), (a, b) => a < b) }

  while waiting.pop((a, b) => a < b) is some((households, slot)) and households < minimum {
    has_merged_since = area.merges.find(slot) != slot or area.slots[slot].members.size != households
    if has_merged_since { continue }

    partner = area.best_partner(slot, minimum, neighbors) else continue
    decisions.push(:pooled(area.slots[slot].label(), area.slots[partner.slot].label(), partner.row))
    merged = area.merge(slot, partner.slot)
    waiting.push((area.slots[merged].members.size, merged), (a, b) => a < b)
  }

  var joined = List<Group>()
  for slot, group in area.slots {
    if area.merges.find(slot) == slot { joined.push(group) }
  }

  joined
}

// Makes one pool of the groups in this place that are still small. If that's small too, it joins
// one of the place's other groups.
fn lift(
  local: [Group],
  place: Place,
  minimum: Minimum,
  edit decisions: List<Decision>,
) -> List<Group> {
  small = local.filter(group => group.is_small(minimum))
  var settled = local.filter(group => not group.is_small(minimum))
  if small.is_empty() { return settled }

  if small.size > 1 {
    decisions.push(:lifted(small.map(group => group.label()), place))
  }

  lifted = groups.merge(small)
  if lifted.is_small(minimum)
      and settled.find_min_by(group => cost_of_joining(group, minimum)) is some(host) {
    decisions.push(:sheltered(lifted.label(), settled[host].label(), place))
    settled[host].absorb(lifted)
  } else {
    settled.push(lifted)
  }

  settled
}
