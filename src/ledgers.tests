import ./plans { Entry }
import ./samples { corrected, filed, form, ledger_of, place, plan_of, refiled, sent_to }

// Records a release that has all these forms in one folder.
fn Ledger.releasing(self, forms: [Form]) -> Ledger { @after(plan_of(sent_to("N", forms))) }

// Records a release that has none of these forms.
fn Ledger.withholding(self, forms: [Form]) -> Ledger {
  @after(plan_of(forms.map(form => Entry { form, fate: :withheld(:subtraction) })))
}

// Each form's answers are its name.
fn named(district: Str, names: [Text]) -> List<Form> {
  names.map(name => {
    var found = form(place(district), 0)
    (found.original.path, found.original.digest) = ("{district}/{name}", name)
    found
  })
}

// For each form, where its household was last found, or else why it has none.
fn Ledger.taken_for(self, forms: [Form]) -> List<Text> {
  @recognize(forms).map(standing => {
    if standing is :returning(sighting) { "{@last_path(sighting)}" } else { "{standing}" }
  })
}

fn Ledger.sizes(self) -> List<Int> { @cohorts.map(cohort => Int(cohort.households.size)) }

test "a household is recognized after a move or a correction" {
  forms = filed("N/A/a", 0, 3)
  ledger = ledger_of(forms)
  later = forms[..1] + refiled(forms[1..2], "S/B/b") + corrected(forms[2..]) + filed("N/A/a", 9, 1)
  expect ledger.recognize(later) == [
    :returning(Sighting { cohort: 0, position: 0, version: 0 }),
    :returning(Sighting { cohort: 0, position: 1, version: 0 }),
    :returning(Sighting { cohort: 0, position: 2, version: none }),
    :newcomer,
  ]
}

test "a file with the same answers isn't taken for a household that's still there" {
  forms = filed("N/A/a", 0, 3)
  ledger = ledger_of(forms)
  standings = ledger.recognize(refiled(forms[..1], "S/B/b") + forms)
  expect standings[0] is :released_copy
  for at in 0..3 {
    expect standings[at + 1] is :returning(sighting) and sighting.position == at
  }
}

test "an old version is recognized too, but each household only once" {
  forms = filed("N/A/a", 0, 3)
  ledger = ledger_of(forms).releasing(corrected(forms))
  expect ledger.recognize(refiled(forms[..1], "N/B/a") + refiled(corrected(forms[..1]), "N/C/a"))
    == [:returning(Sighting { cohort: 0, position: 0, version: 0 }), :copy_of_other_version]
}

test "a cohort is divided by whatever researchers can see" {
  forms = filed("N/A/a", 0, 10)
  ledger = ledger_of(forms)
  expect ledger.after(plan_of(sent_to("N/A", refiled(forms, "N/A/b")))).sizes() == [10]
  expect ledger.after(plan_of(sent_to("N", forms[..6]) + sent_to("N/A", forms[6..]))).sizes()
    == [6, 4]
  expect ledger.releasing(forms[..9]).sizes() == [9, 1]
  expect ledger.releasing(forms[..8] + corrected(forms[8..])).sizes() == [8, 2]
  expect ledger.releasing(forms + filed("N/A/a", 10, 1)).sizes() == [10, 1]
}

test "a household that was never released isn't in the ledger" {
  held = filed("N/A/a", 0, 2).map(form => Entry { form, fate: :withheld(:too_few) })
  expect Ledger().after(plan_of(held)) == Ledger { releases: 1, cohorts: [] }
}

test "households that went missing together pair in byte order, if there's a file for each" {
  earlier = sent_to("N", named("N/A/a", ["10", "9"])) + sent_to("N/A", named("N/A/a", ["2"]))
  ledger = Ledger().after(plan_of(earlier))
  expect ledger.taken_for(named("N/A/a", ["b", "a9", "Z", "a10"]) + named("N/A/ab", ["0"]))
    == ["newcomer", "N/A/a/9", "N/A/a/10", "N/A/a/2", "newcomer"]
}

test "names that aren't UTF-8 pair in the order of their own bytes" {
  latin = system.decode_file_name([0xc9])
  ledger = ledger_of(named("N/A/a", ["ᐃ", "{latin}"]))
  expect ledger.taken_for(named("N/A/a", ["1", "2"])) == ["N/A/a/{latin}", "N/A/a/ᐃ"]
  expect ledger.taken_for(named("N/A/a", ["ᐃ.csv", "{latin}.csv"])) == ["N/A/a/ᐃ", "N/A/a/{latin}"]
}

test "only what no path or bytes can match is paired" {
  ledger = ledger_of(named("N/A/a", ["1", "2", "3"]))
  later = named("N/A/a", ["0"]) + named("S/B/b", ["1"]) + corrected(named("N/A/a", ["2"]))
  expect ledger.taken_for(later) == ["N/A/a/3", "N/A/a/1", "N/A/a/2"]
}

test "a household is paired where it was last found, however long ago" {
  ledger =
    ledger_of(named("N/A/a", ["1"])).releasing(named("N/B/b", ["1"])).releasing([]).releasing([])
  expect ledger.taken_for(named("N/A/a", ["2"]) + named("N/B/b", ["3"])) == ["newcomer", "N/B/b/1"]
}

test "a form that's re-saved as it's first listed keeps its place in the names' order" {
  ledger = ledger_of(named("N/A/a", ["1", "2", "3"]))
  standings = ledger.recognize(named("N/A/a", ["a", "b", "c"]), Set.of(["N/A/a/a"]))
  for at, standing in standings {
    expect standing is :returning(sighting) and sighting.position == at
  }
}

test "a copy is never paired with a missing household" {
  forms = named("N/A/a", ["1", "2"])
  ledger = ledger_of(forms)
  expect ledger.taken_for(forms[..1] + refiled(forms[..1], "N/A/a") + named("N/A/a", ["z"]))
    == ["N/A/a/1", "released_copy", "N/A/a/2"]
}

test "a copy of any released version is recognized" {
  forms = named("N/A/a", ["1"])
  ledger = ledger_of(forms).releasing(corrected(forms))
  for version in [forms, corrected(forms)] {
    expect ledger.taken_for(refiled(version, "S/B/b") + version) == ["released_copy", "N/A/a/1"]
  }
}

test "a form that's changed to another's released bytes is a copy" {
  var forms = named("N/A/a", ["1", "2"])
  ledger = ledger_of(forms)
  forms[1].original.digest = forms[0].original.digest
  expect ledger.taken_for(forms) == ["N/A/a/1", "released_copy"]
}

test "a withheld correction is recognized after it moves, and the latest comes first" {
  first = named("N/A/a", ["1"])
  (second, third) = (corrected(first), corrected(corrected(first)))
  var ledger = ledger_of(first)
  for forms in [second, third] { ledger = ledger.withholding(forms) }

  expect ledger.taken_for(refiled(third, "S/B/b")) == ["N/A/a/1"]
  expect ledger.taken_for(refiled(second, "S/B/b")) == ["N/A/a/1"]
  expect ledger.taken_for(refiled(second, "S/B/a") + refiled(third, "S/B/b"))
    == ["rival", "N/A/a/1"]
  expect ledger.taken_for(refiled(third, "S/B/b") + first) == ["rival", "N/A/a/1"]
}

test "a correction or its copy isn't paired with a household that's missing" {
  forms = named("N/A/a", ["1", "2"])
  ledger = ledger_of(forms)
  other = refiled(each(forms[..1], corrected(forms[..1])), "N/A/a")
  expect ledger.taken_for(corrected(forms[..1]) + other).sorted() == ["N/A/a/1", "rival"]
}

test "a rival isn't taken for a missing household that once had its path" {
  forms = named("N/A/a", ["1", "2"])
  (staying, missing) = each((0, 1), (1, 0))
  var renumbered: List<Form> = [forms[staying]]
  renumbered[0].original.path = forms[missing].original.path
  ledger = ledger_of(forms).withholding(renumbered)
  later = corrected(renumbered) + refiled(renumbered, "S/B/b")
  expect ledger.recognize(later)[0] is :rival
  expect ledger.withholding(later).recognize(later)[0] is :rival

  // Without its old version, it's a correction of the household whose file it replaced.
  expect ledger.withholding(later).taken_for(later[..1]) == [later[1].original.path]
}

test "waiting corrections that swap names stay their own households'" {
  forms = named("N/A/a", ["1", "2"])
  ledger = ledger_of(forms).withholding(corrected(forms))
  var swapped = corrected(forms)
  (swapped[0].original.path, swapped[1].original.path) = ("N/A/a/2", "N/A/a/1")
  expect ledger.taken_for(swapped) == ["N/A/a/1", "N/A/a/2"]
}

test "a form that's corrected to the bytes that another had is its own household's" {
  forms = named("N/A/a", ["1", "2"])
  waiting = corrected(forms[..1])
  ledger = ledger_of(forms).withholding(waiting + forms[1..])
  var second = copy forms[1..]
  second[0].original.digest = waiting[0].original.digest
  expect ledger.taken_for(each(waiting, corrected(waiting)) + second) == ["N/A/a/1", "N/A/a/2"]
  expect ledger.withholding(forms[1..]).taken_for(second) == ["N/A/a/2"]

  // If the other goes at the same time, its form may have been renamed over this one.
  expect ledger.taken_for(second) == ["in_doubt"]
}

test "equal corrections are in doubt if nothing tells them apart" {
  forms = named("N/A/a", ["1", "2"])
  var vacant = copy forms
  for edit form in vacant { form.original.digest = "vacant" }
  ledger = ledger_of(forms).withholding(vacant)

  var renamed = copy vacant
  for edit form in renamed { form.original.path += ".csv" }
  expect ledger.taken_for(renamed) == ["in_doubt", "in_doubt"]
  expect ledger.taken_for(renamed[..1] + vacant[1..]) == ["N/A/a/1", "N/A/a/2"]

  // Once the second has withdrawn, neither a copy nor a renaming brings it back.
  later = ledger.withholding(vacant[..1])
  expect later.taken_for(renamed[..1]) == ["N/A/a/1"]
  expect later.taken_for(vacant[..1] + renamed[..1]) == ["N/A/a/1", "in_doubt"]
  expect later.taken_for(vacant[1..]) == ["in_doubt"]
}

test "a correction beside its backup isn't taken for a withdrawn household that had its bytes" {
  forms = named("N/A/a", ["1", "2"])
  var vacant = copy forms
  for edit form in vacant { form.original.digest = "vacant" }
  ledger = ledger_of(forms).withholding(vacant[..1] + forms[1..]).withholding(forms[1..])
  expect ledger.taken_for(vacant[1..] + refiled(forms[1..], "N/A/a")) == ["rival", "N/A/a/2"]
}

test "a copy is only remembered if its form has moved, or an older ledger can't say" {
  forms = named("N/A/a", ["1"])
  var ledger = ledger_of(forms)
  spare = refiled(forms, "N/A/a")
  expect ledger.withholding(forms + spare).taken_for(forms + corrected(spare))[1] == "newcomer"

  ledger.cohorts[0].households[0].last_found = undated
  expect ledger.withholding(forms + spare).taken_for(forms + corrected(spare))[1] == "rival"
}

test "the forms' order doesn't choose between a renamed form and its copy" {
  forms = named("N/A/a", ["1"])
  ledger = ledger_of(forms)
  files = refiled(forms, "N/B/b") + refiled(forms, "N/C/c")
  expect ledger.taken_for(files.reversed()) == ledger.taken_for(files).reversed()
}

test "a household may come back corrected, unless its file is needed for one that's just gone" {
  forms = named("N/A/a", ["1", "2"])
  ledger = ledger_of(forms).withholding(forms[1..])
  back = corrected(forms[..1])
  expect ledger.taken_for(back + forms[1..]) == ["N/A/a/1", "N/A/a/2"]
  expect ledger.taken_for(back + named("N/A/a", ["3"])) == ["N/A/a/1", "N/A/a/2"]
  expect ledger.taken_for(back) == ["in_doubt"]
}

test "a file in doubt is settled by its household's path, and by no other's" {
  forms = named("N/A/a", ["1", "2", "3"])
  var waiting = corrected(forms[..1])
  var ledger = ledger_of(forms).withholding(waiting + forms[1..])
  waiting[0].original.path = "N/A/a/2"
  ledger = ledger.withholding(waiting + forms[2..])

  (path, expected) = each(("N/A/a/1", "N/A/a/1"), ("N/A/a/3", "in_doubt"), ("N/A/a/4", "in_doubt"))
  waiting[0].original.path = path
  expect ledger.taken_for(waiting) == [expected]
}

test "once the old version is removed, the file that replaced it comes before any copy" {
  forms = named("N/A/a", ["1"])
  (changed, copies) = (corrected(forms), refiled(corrected(forms), each("A/A/a", "S/B/b")))
  everything = copies + changed + refiled(forms, "N/A/old")
  ledger = ledger_of(forms).withholding(everything).withholding(everything)
  expect ledger.taken_for(copies + changed) == ["rival", "N/A/old/fresh-0"]
  expect ledger.taken_for(changed + copies) == ["N/A/old/fresh-0", "rival"]
}

test "a rival's path is free once a release has found nothing there, but its bytes stay known" {
  forms = named("N/A/a", ["1"])
  (changed, backup) = (corrected(forms), refiled(forms, "N/A/a"))
  ledger = ledger_of(forms).withholding(backup + changed)
  expect ledger.recognize(backup + corrected(changed))[1] is :rival
  expect ledger.withholding(backup).recognize(backup + corrected(changed))[1] is :newcomer
  expect ledger.withholding(backup).recognize(backup + changed)[1] is :rival
}

test "a ledger from before withheld corrections and rivals were kept is still read" {
  saved =
    `{"releases":1,"cohorts":[{"minimum":1,"households":[{"path":"N/A/a/1","digests":["1"]}]}]}`
  var expected = ledger_of(named("N/A/a", ["1"]))
  expected.cohorts[0].minimum = 1
  expected.cohorts[0].households[0].is_paired = none
  expected.cohorts[0].households[0].last_found = undated
  expect json.decode_saved<Ledger>(saved) == expected
}

fn Ledger.is_anyone_paired(self) -> Bool {
  @cohorts.any(cohort => cohort.households.any(household => household.may_be_paired()))
}

test "a pairing is remembered until a version of the household is released" {
  (form, late) = (named("N/A/a", ["1"]), named("N/A/a", ["2"]))
  first = ledger_of(form)
  expect not first.withholding(corrected(form)).is_anyone_paired()
  expect not first.releasing(late).is_anyone_paired()

  var ledger = first.withholding(late)
  for forms in [late, corrected(late), [], form, corrected(form)] {
    ledger = ledger.withholding(forms)
    expect ledger.is_anyone_paired()
  }

  expect not ledger.releasing(each(form, corrected(form))).is_anyone_paired()
}

test "an older ledger's withheld corrections are taken to have been paired" {
  (fields, is_paired) = each(
    (`"rival_digests":[]`, false),
    (`"rival_digests":["1"]`, false),
    (`"rival_digests":["2"]`, true),
    (`"withheld_digest":"2"`, true),
  )
  household = `{"path":"N/A/a/1","digests":["1"],` + fields + `}`
  ledger = json.decode_saved<Ledger>(
    `{"releases":2,"cohorts":[{"minimum":1,"households":[` + household + `]}]}`
  )
  expect ledger.is_anyone_paired() == is_paired
  expect ledger.withholding(corrected(named("N/A/a", ["1"]))).is_anyone_paired() == is_paired
}

fn Ledger.barred_by(self, listed: Form, forms: [Form]) -> List<Text> {
  @barred_digests(Set.of([listed.original.path]), forms, @recognize(forms)).keys().sorted()
}

test "a listed newcomer bars its own bytes alone" {
  (forms, late) = (named("N/A/a", ["1", "2"]), named("N/A/a", ["3", "4"]))
  expect ledger_of(forms).barred_by(late[0], forms + late) == ["3"]
}

test "any of a household's files bars all of them, and none of another's" {
  (form, other) = (named("N/A/a", ["1"]), named("N/A/a", ["2"]))
  ledger = ledger_of(form + other)
  files = corrected(form)
    + refiled(form, "N/A/old")
    + refiled(form, "S/B/copies")
    + refiled(corrected(form), "S/C/copies")
  expect ledger.barred_by(files[each(0..4)], files + other) == ["1", "1, corrected"]
}

test "a listed household's earlier versions are barred, whether or not they were released" {
  var form = named("N/A/a", ["1"])
  var ledger = Ledger()
  var versions: List<Text> = []
  for is_released in [true, true, false, false] {
    ledger = if is_released { ledger.releasing(form) } else { ledger.withholding(form) }
    versions.push(form[0].original.digest)
    form = corrected(form)
  }

  expect ledger.barred_by(form[0], form) == versions + [form[0].original.digest]
}

test "a file at a rival's path bars its household, even with new bytes" {
  form = named("N/A/a", ["1"])
  backup = refiled(form, "N/A/old")
  ledger = ledger_of(form).withholding(corrected(form) + backup)
  files = corrected(corrected(form)) + backup
  expect ledger.barred_by(files[each(0, 1)], files)
    == ["1", "1, corrected", "1, corrected, corrected"]
}

test "a form that has taken another's name bars only its own household" {
  forms = named("N/A/a", ["1", "2"])
  var swapped = copy forms
  (swapped[0].original.digest, swapped[1].original.digest) = ("2", "1")
  expect ledger_of(forms).barred_by(swapped[0], swapped) == ["2"]
}
