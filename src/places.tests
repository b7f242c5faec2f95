import ./samples { place }

expect Place.parse("North/Grise Fiord") == Place { names: ["North", "Grise Fiord"] }

test "a place has one to three names, and none is empty" {
  expect Place.parse(each("", "/a", "a/", "a//c", "a/b/c/d")) is none
}

test "places are compared by whole names, from the region down" {
  expect place("N/Bay").contains(place("N/Bay/East"))
  expect not place("N/Bay").contains(place("N/Bayside/East"))
  expect not place("N/Bay").contains(place("N"))
  expect place("N/Bay/East").shared_with(place("N/Cape/East")) == place("N")
  expect place("N/Bay/East").shared_with(place("S/Bay/East")) == place("")
}

expect place("N/Bay").lineage() == [place("N"), place("N/Bay")]
expect place("N/Bay").path_of("x") == "N/Bay/x"
expect place("").path_of("x") == "x"
