import ./samples { Address, Border, Few, neighbor_table, place, table_of }

fn numbered_groups(sizes: [(Place, Int)]) -> List<Group> {
  var numbered = List<Group>(), next = 0
  for (district, size) in sizes {
    numbered.push(Group.in_district(district, List.filled_by(size, index => Size(next + index))))
    next += size
  }

  numbered
}

// Pools with a minimum of 5, and lists each group's home and size.
fn outcome(sizes: [(Str, Int)], rows: Str = "") -> Text {
  var decisions = List<Decision>()
  unpooled = numbered_groups(sizes.map(((path, size)) => (place(path), size)))
  pooled = pool(unpooled, 5, neighbor_table(rows), edit decisions)
  pooled.map(group => "{group.home}={group.members.size}").sorted().join(" ")
}

test "a district with exactly the minimum is left alone" {
  expect outcome([("N/A/a", 5), ("N/A/b", 6)], "N/A/a,N/A/b") == "N/A/a=5 N/A/b=6"
}

test "a small district joins its neighbor, even if a stranger is smaller" {
  expect outcome([("N/A/a", 4), ("N/A/b", 5), ("N/A/c", 9)], "N/A/c,N/A/a") == "N/A/b=5 N/A=13"
}

test "small neighbors pool with each other before they cost a large one its name" {
  rows = "N/A/a,N/A/big\nN/A/a,N/A/b\nN/A/b,N/A/c"
  expect outcome([("N/A/a", 1), ("N/A/b", 2), ("N/A/big", 5), ("N/A/c", 2)], rows)
    == "N/A/big=5 N/A=5"
}

test "two pairs of neighbors make two pools" {
  rows = "N/A,N/C\nN/B,N/D"
  expect outcome([("N/A/a", 3), ("N/B/a", 4), ("N/C/a", 2), ("N/D/a", 4)], rows) == "N=5 N=8"
}

test "two hamlets beside a town cost it only one district" {
  rows = "N/A,N/Town\nN/B,N/Town"
  expect outcome([("N/A/a", 2), ("N/B/a", 2), ("N/Town/a", 6), ("N/Town/b", 7)], rows)
    == "N/Town/b=7 N=10"
}

test "small groups with no neighbors are lifted only as far as they need" {
  expect outcome([("N/A/a", 3), ("N/A/b", 2), ("N/A/c", 9)]) == "N/A/c=9 N/A=5"
  expect outcome([("N/A/a", 3), ("N/A/b", 1), ("N/B/a", 1)]) == "N=5"
  expect outcome([("N/A/a", 3), ("S/A/a", 2)]) == "=5"
}

test "a small district stays in a large settlement, even with a neighbor outside" {
  expect outcome([("N/A/a", 2), ("N/A/b", 9), ("N/B/a", 5)], "N/A/a,N/B/a") == "N/A=11 N/B/a=5"
}

test "a census that's too small has no groups" {
  expect outcome([]) == ""
  expect outcome([("N/A/a", 2), ("S/A/a", 2)]) == ""
}

test "a place keeps its name for none of its households, or loses it for none or many" (
  sizes: List<(Address, Few)>,
  borders: List<Border>,
  minimum: Few,
) {
  var decisions = List<Decision>()
  unpooled = numbered_groups(sizes.map(((address, size)) => (address.place(), Int(size))))
  pooled = pool(unpooled, minimum, table_of(borders), edit decisions)

  everyone = unpooled.flat_map(group => group.members)
  if everyone.size < minimum {
    expect pooled.is_empty()
    return
  }

  expect pooled.flat_map(group => group.members).sorted() == everyone
  for area in unpooled.flat_map(group => group.home.lineage()) {
    living = unpooled.filter(group => area.contains(group.home)).sum(group => group.members.size)
    named = pooled.filter(group => area.contains(group.home)).sum(group => group.members.size)
    expect named == 0 or named == living or living - named >= minimum
  }
}
