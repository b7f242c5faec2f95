import ./plans { Entry }
import ./samples { corrected, filed, form, place, plan_of, refiled, sent_to }

fn Ledger.sizes(self) -> List<Int> { @cohorts.map(cohort => Int(cohort.households.size)) }

test "a household is recognized after a move or a correction" {
  forms = filed("N/A/a", 0, 3)
  ledger = Ledger().after(plan_of(sent_to("N", forms)))
  later = forms[..1] + refiled(forms[1..2], "S/B/b") + corrected(forms[2..]) + filed("N/A/a", 9, 1)
  expect ledger.recognize(later) == [
    :returning(Sighting { cohort: 0, position: 0, version: 0 }),
    :returning(Sighting { cohort: 0, position: 1, version: 0 }),
    :returning(Sighting { cohort: 0, position: 2, version: none }),
    :newcomer,
  ]
}

test "a file with the same answers isn't taken for a household that's still there" {
  forms = filed("N/A/a", 0, 3)
  ledger = Ledger().after(plan_of(sent_to("N", forms)))
  standings = ledger.recognize(refiled(forms[..1], "S/B/b") + forms)
  expect standings[0] is :released_copy
  for at in 0..3 {
    expect standings[at + 1] is :returning(sighting) and sighting.position == at
  }
}

test "an old version is recognized too, but each household only once" {
  forms = filed("N/A/a", 0, 3)
  ledger =
    Ledger().after(plan_of(sent_to("N", forms))).after(plan_of(sent_to("N", corrected(forms))))
  expect ledger.recognize(refiled(forms[..1], "N/B/a") + refiled(corrected(forms[..1]), "N/C/a"))
    == [:returning(Sighting { cohort: 0, position: 0, version: 0 }), :second_version]
}

test "a cohort is divided by whatever researchers can see" {
  forms = filed("N/A/a", 0, 10)
  ledger = Ledger().after(plan_of(sent_to("N", forms)))
  expect ledger.after(plan_of(sent_to("N/A", refiled(forms, "N/A/b")))).sizes() == [10]
  expect ledger.after(plan_of(sent_to("N", forms[..6]) + sent_to("N/A", forms[6..]))).sizes()
    == [6, 4]
  expect ledger.after(plan_of(sent_to("N", forms[..9]))).sizes() == [9, 1]
  expect ledger.after(plan_of(sent_to("N", forms[..8] + corrected(forms[8..])))).sizes() == [8, 2]
  expect ledger.after(plan_of(sent_to("N", forms + filed("N/A/a", 10, 1)))).sizes() == [10, 1]
}

test "a household that was never released isn't in the ledger" {
  held = filed("N/A/a", 0, 2).map(form => Entry { form, fate: :withheld(:too_few) })
  expect Ledger().after(plan_of(held)) == Ledger { releases: 1, cohorts: [] }
}

// Each form's answers are its name.
fn named(district: Str, names: [Text]) -> List<Form> {
  names.map(name => {
    var found = form(place(district), 0)
    (found.original.path, found.original.digest) = ("{district}/{name}", name)
    found
  })
}

// For each form, where its household was last found, or else why it has none.
fn Ledger.taken_for(self, forms: [Form]) -> List<Text> {
  @recognize(forms).map(standing => {
    if standing is :returning(sighting) { "{@last_path(sighting)}" } else { "{standing}" }
  })
}

test "unrecognized files pair with the missing in byte order, whatever their cohorts" {
  earlier = sent_to("N", named("N/A/a", ["10", "9"])) + sent_to("N/A", named("N/A/a", ["2"]))
  ledger = Ledger().after(plan_of(earlier))
  expect ledger.taken_for(named("N/A/a", ["b", "a9", "Z", "a10"]) + named("N/A/ab", ["0"]))
    == ["newcomer", "N/A/a/9", "N/A/a/10", "N/A/a/2", "newcomer"]
}

test "names that aren't UTF-8 pair in the order of their own bytes" {
  latin = system.decode_file_name([0xc9])
  ledger = Ledger().after(plan_of(sent_to("N", named("N/A/a", ["ᐃ", "{latin}"]))))
  expect ledger.taken_for(named("N/A/a", ["1", "2"])) == ["N/A/a/{latin}", "N/A/a/ᐃ"]
  expect ledger.taken_for(named("N/A/a", ["ᐃ.csv", "{latin}.csv"])) == ["N/A/a/ᐃ", "N/A/a/{latin}"]
}

test "only what no path or bytes can match is paired" {
  ledger = Ledger().after(plan_of(sent_to("N", named("N/A/a", ["1", "2", "3"]))))
  later = named("N/A/a", ["0"]) + named("S/B/b", ["1"]) + corrected(named("N/A/a", ["2"]))
  expect ledger.taken_for(later) == ["N/A/a/3", "N/A/a/1", "N/A/a/2"]
}

test "a household is paired where it was last found, however long ago" {
  ledger = Ledger()
    .after(plan_of(sent_to("N", named("N/A/a", ["1"]))))
    .after(plan_of(sent_to("N", named("N/B/b", ["1"]))))
    .after(plan_of([]))
    .after(plan_of([]))
  expect ledger.taken_for(named("N/A/a", ["2"]) + named("N/B/b", ["3"])) == ["newcomer", "N/B/b/1"]
}

test "a copy is never paired with a missing household" {
  forms = named("N/A/a", ["1", "2"])
  ledger = Ledger().after(plan_of(sent_to("N", forms)))
  expect ledger.taken_for(forms[..1] + refiled(forms[..1], "N/A/a") + named("N/A/a", ["z"]))
    == ["N/A/a/1", "released_copy", "N/A/a/2"]
}

test "a copy of any released version is recognized" {
  forms = named("N/A/a", ["1"])
  ledger =
    Ledger().after(plan_of(sent_to("N", forms))).after(plan_of(sent_to("N", corrected(forms))))
  for version in [forms, corrected(forms)] {
    expect ledger.taken_for(refiled(version, "S/B/b") + version) == ["released_copy", "N/A/a/1"]
  }
}

test "a form that's changed to another's released bytes is a copy" {
  var forms = named("N/A/a", ["1", "2"])
  ledger = Ledger().after(plan_of(sent_to("N", forms)))
  forms[1].original.digest = forms[0].original.digest
  expect ledger.taken_for(forms) == ["N/A/a/1", "released_copy"]
}

test "a withheld correction is recognized after it moves, but only the latest" {
  first = named("N/A/a", ["1"])
  (second, third) = (corrected(first), corrected(corrected(first)))
  var ledger = Ledger().after(plan_of(sent_to("N", first)))
  for forms in [second, third] {
    ledger = ledger.after(plan_of([Entry { form: forms[0], fate: :withheld(:subtraction) }]))
  }

  expect ledger.taken_for(refiled(third, "S/B/b")) == ["N/A/a/1"]
  expect ledger.taken_for(refiled(second, "S/B/b")) == ["newcomer"]
  expect ledger.taken_for(refiled(third, "S/B/b") + first) == ["newcomer", "N/A/a/1"]
}

test "a ledger from before withheld corrections were kept is still read" {
  saved =
    `{"releases":1,"cohorts":[{"minimum":1,"households":[{"path":"N/A/a/1","digests":["1"]}]}]}`
  expect json.decode_saved<Ledger>(saved)
    == Ledger().after(plan_of(sent_to("N", named("N/A/a", ["1"])), 1))
}
