// The geography: the whole census, its regions, their settlements and their districts.

// The number of names in a district's path.
pub const district_depth = 3

// A place's names, from its region down. The whole census has none.
pub data Place { names: List<Text> }

pub Place is Shown {
  fn text(self) -> Text { @names.join("/") }
}

// Reads REGION, REGION/SETTLEMENT or REGION/SETTLEMENT/DISTRICT.
pub fn Place.parse(path: Str) -> Place? {
  claim if result is some(place) { place.names == path.bytes.parts('/') }

  names: List<Text> = path.split('/').map(name => "{name}")
  if names.size > district_depth or names.any(name => name.is_empty()) { return none }
  Place { names }
}

// Whether `other` is this place or a part of it.
pub fn Place.contains(self, other: Place) -> Bool {
  claim result == @names.is_prefix_of(other.names)

  @names.size <= other.names.size and other.names[..@names.size] == @names
}

// The enclosing place that has `depth` names.
pub fn Place.ancestor(self, depth: Size) -> Place {
  require depth <= @names.size

  Place { names: @names[..depth] }
}

// This place and those that enclose it, from its region down.
pub fn Place.lineage(self) -> List<Place> {
  List.filled_by(@names.size, index => @ancestor(index + 1))
}

// The smallest place that contains both.
pub fn Place.shared_with(self, other: Place) -> Place {
  claim result.contains(self) and result.contains(other)

  var depth = 0
  while depth < min(@names.size, other.names.size) and @names[depth] == other.names[depth] {
    depth += 1
  }

  @ancestor(depth)
}

// The path of an entry in this place's folder.
pub fn Place.path_of(self, name: Str) -> Text {
  if @names.is_empty() { name } else { "{self}/{name}" }
}
