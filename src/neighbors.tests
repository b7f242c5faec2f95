import ./samples { place }

test "a row holds in both directions, at any level" {
  neighbors = Neighbors.parse("place,neighbor\r\nN/Bay,N/Cape\r\n\"S/Inlet, Old/East\",N/Bay\r\n")
  expect neighbors.beside(place("N/Bay")) == [place("N/Cape"), place("S/Inlet, Old/East")]
  expect neighbors.beside(place("N/Cape")) == [place("N/Bay")]
  expect neighbors.beside(place("N")).is_empty()
}

expect Neighbors.parse("place,neighbor\n").places().is_empty()
expect Neighbors.parse("place,neighbor\nN/Bay,N//x\n") fails InvalidRow.not_a_place("N//x")
expect Neighbors.parse("place,neighbor\nN/Bay,N\n") fails InvalidRow.overlapping("N/Bay", "N")

test "a table without its header is refused, so that its first row isn't lost" {
  expect Neighbors.parse(each("N/Bay,N/Cape\n", "N/Bay,N/Cape\nN/Bay,N/Inlet\n")) fails _
}
