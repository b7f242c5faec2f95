import ./ledgers { Ledger }
import ./planning
import ./samples {
  Few, corrected, earlier_file, filed, folder_with, neighbor_table, plan_of, sent_to,
}

type Shelf = north | south | west | withheld
type CommonAnswers = yes | no | blank

test "a warning names another folder just if matching bytes with the others leaves too few" (
  files: [(Shelf, CommonAnswers?); 14],
  minimum: Few,
) {
  var entries = List<Entry>()
  for (shelf, common) in files {
    var entry = sent_to(shelf.name, filed("{shelf.name}/A/a", entries.size, 1))[0]
    if common is some(answers) { entry.form.original.digest = answers.name }
    if shelf is :withheld { entry.fate = :withheld(:too_few) }
    entries.push(entry)
  }

  lines = warnings(plan_of(entries, minimum), neighbor_table(""))
  released = files.filter(((shelf, _)) => shelf is not :withheld)
  for shelf in Shelf.all {
    mine = released.filter(file => file.0 == shelf).map(file => file.1)
    matches = released.filter(((other, common)) => {
      other != shelf and common is not none and mine.has(common)
    })

    unmatched = mine.count(common => not matches.any(file => file.1 == common))
    named = lines.filter_map(line => {
      [_, folder, _, other, _] = line.split('"').list() else return none
      if folder == shelf.name { Shelf.from_name(other) } else { none }
    })

    expect named.size == Int(unmatched < min(mine.size, minimum))
    expect named.all(other => matches.any(file => file.0 == other))
  }
}

test "the report gives each stand-in, and counts what the earlier releases lack or shouldn't have" {
  (first, second) = (filed("N/A/a", 0, 3), filed("N/B/b", 3, 3))
  ledger = Ledger().after(plan_of(sent_to("N/A/a", first) + sent_to("N/B/b", second)))
  forms = corrected(first[..1]) + first[1..] + corrected(second[..1]) + second[1..]
  previous = folder_with(["answers 0", "notes", "notes", "answers 3, corrected"])
  plan = planning.plan(forms, ledger, 3, neighbor_table(""), previous)
  expect render("Dry run", plan, [], neighbor_table("")) == """
    Dry run: 3 households (1 stand-in) in 1 group, 4 files withheld
    Minimum: 3 households
    PRIVATE: this report undoes the pooling. Never share it with researchers.

    Warnings
      Ignored 3 files in the --previous folders, as never released.
      Left out 1 household whose newest released version is in no --previous folder.

    Decisions
      Withheld 3 from "N/B/b" (3): with 0 missing and 1 changed, subtraction would reveal a small group.

    Groups
      "N/A/a": 3 households
        from "N/A/a": 3

    Withheld
      "N/A/a/0": it has to wait, and its household's newest released version stands in for it
      "N/B/b/3": comparing releases would reveal a small group
      "N/B/b/4": comparing releases would reveal a small group
      "N/B/b/5": comparing releases would reveal a small group

    Stand-ins
      "N/A/a/0": "earlier/answers 0" -> "N/A/a/fresh-0"

    Released
      "N/A/a/1" -> "N/A/a/fresh-1"
      "N/A/a/2" -> "N/A/a/fresh-2"

    """
}

test "the warnings of identical files go by a stand-in's bytes, and not its correction's" {
  (twin, warning) = each((1, "if its identical files"), (3, "without the files that are also"))
  var entries = sent_to("N/A/a", filed("N/A/a", 0, 3)) + sent_to("N/B/b", filed("N/B/b", 3, 4))
  entries[0].stand_in = Frozen.of(earlier_file("answers {twin}"))
  [line] = warnings(plan_of(entries), neighbor_table("")) else panic("there's one warning")
  expect line.starts_with(`"N/A/a" is too small ` + warning)

  entries[0].stand_in = Frozen.of(earlier_file("answers 0"))
  entries[0].form.original.digest = "answers {twin}"
  expect warnings(plan_of(entries), neighbor_table("")).is_empty()
}
