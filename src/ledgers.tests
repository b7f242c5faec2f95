import ./plans { Entry }
import ./samples { corrected, filed, plan_of, refiled, sent_to }

fn Ledger.sizes(self) -> List<Int> { @cohorts.map(cohort => Int(cohort.households.size)) }

test "a household is recognized after a move or a correction" {
  forms = filed("N/A/a", 0, 3)
  ledger = Ledger().after(plan_of(sent_to("N", forms)))
  later = forms[..1] + refiled(forms[1..2], "S/B/b") + corrected(forms[2..]) + filed("N/A/a", 9, 1)
  expect ledger.recognize(later) == [
    :returning(Sighting { cohort: 0, position: 0, version: 0 }),
    :returning(Sighting { cohort: 0, position: 1, version: 0 }),
    :returning(Sighting { cohort: 0, position: 2, version: none }),
    :newcomer,
  ]
}

test "a newcomer with the same answers isn't taken for a household that's still there" {
  forms = filed("N/A/a", 0, 3)
  ledger = Ledger().after(plan_of(sent_to("N", forms)))
  standings = ledger.recognize(refiled(forms[..1], "S/B/b") + forms)
  expect standings[0] is :newcomer
  for at in 0..3 {
    expect standings[at + 1] is :returning(sighting) and sighting.position == at
  }
}

test "an old version is recognized too, but each household only once" {
  forms = filed("N/A/a", 0, 3)
  ledger =
    Ledger().after(plan_of(sent_to("N", forms))).after(plan_of(sent_to("N", corrected(forms))))
  expect ledger.recognize(refiled(forms[..1], "N/B/a") + refiled(corrected(forms[..1]), "N/C/a"))
    == [:returning(Sighting { cohort: 0, position: 0, version: 0 }), :second_version]
}

test "a cohort is divided by whatever researchers can see" {
  forms = filed("N/A/a", 0, 10)
  ledger = Ledger().after(plan_of(sent_to("N", forms)))
  expect ledger.after(plan_of(sent_to("N/A", refiled(forms, "N/A/b")))).sizes() == [10]
  expect ledger.after(plan_of(sent_to("N", forms[..6]) + sent_to("N/A", forms[6..]))).sizes()
    == [6, 4]
  expect ledger.after(plan_of(sent_to("N", forms[..9]))).sizes() == [9, 1]
  expect ledger.after(plan_of(sent_to("N", forms[..8] + corrected(forms[8..])))).sizes() == [8, 2]
  expect ledger.after(plan_of(sent_to("N", forms + filed("N/A/a", 10, 1)))).sizes() == [10, 1]
}

test "a household that was never released isn't in the ledger" {
  held = filed("N/A/a", 0, 2).map(form => Entry { form, fate: :withheld(:too_few) })
  expect Ledger().after(plan_of(held)) == Ledger { releases: 1, cohorts: [] }
}
