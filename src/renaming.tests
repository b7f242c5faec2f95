import ./samples { filed }

test "names and their order are new each time, and nobody is lost" {
  originals = filed("N/A/a", 0, 30).map(form => form.original)
  first = rename(originals, "txt")
  second = rename(originals, none)

  expect first.all(form => form.fresh_name.size == 36 and form.fresh_name.ends_with(".txt"))
  expect second.all(
    form => not first.any(earlier => earlier.fresh_name.starts_with(form.fresh_name))
  )
  expect first.map(form => form.original) != second.map(form => form.original)
  expect originals.all(original => first.count(form => form.original == original) == 1)
}

test "every order comes up" {
  originals = filed("N/A/a", 0, 3).map(form => form.original)
  orders = List.filled_by(200, _ => rename(originals, none).map(form => form.original.path))
  expect Set.of(orders).size == 6
}
