import ./samples { Few, filed, neighbor_table, plan_of, sent_to }

type Shelf = north | south | west | withheld
type CommonAnswers = yes | no | blank

test "a warning names another folder just if matching bytes with the others leaves too few" (
  files: [(Shelf, CommonAnswers?); 14],
  minimum: Few,
) {
  var entries = List<Entry>()
  for (shelf, common) in files {
    var entry = sent_to(shelf.name, filed("{shelf.name}/A/a", entries.size, 1))[0]
    if common is some(answers) { entry.form.original.digest = answers.name }
    if shelf is :withheld { entry.fate = :withheld(:too_few) }
    entries.push(entry)
  }

  lines = warnings(plan_of(entries, minimum), neighbor_table(""))
  released = files.filter(((shelf, _)) => shelf is not :withheld)
  for shelf in Shelf.all {
    mine = released.filter(file => file.0 == shelf).map(file => file.1)
    matches = released.filter(((other, common)) => {
      other != shelf and common is not none and mine.has(common)
    })

    unmatched = mine.count(common => not matches.any(file => file.1 == common))
    named = lines.filter_map(line => {
      [_, folder, _, other, _] = line.split('"').list() else return none
      if folder == shelf.name { Shelf.from_name(other) } else { none }
    })

    expect named.size == Int(unmatched < min(mine.size, minimum))
    expect named.all(other => matches.any(file => file.0 == other))
  }
}
