import ./plans { Destination }
import ./samples { corrected, earlier_file, filed, ledger_of, place, plan_of, refiled, sent_to }

test "a plan that breaks a rule is refused" {
  (large, small) = (filed("N/A/a", 0, 3), filed("N/A/b", 10, 2))
  forms = large + small
  _ = approve(plan_of(sent_to("N/A", forms)), forms, Ledger())

  expect approve(
    plan_of(sent_to("N/A/a", large) + sent_to("N/A/b", small)),
    forms,
    Ledger(),
  ) fails :small_group
  expect approve(plan_of(sent_to("N/A/a", forms)), forms, Ledger()) fails :wrong_place
  expect approve(plan_of(sent_to("N/A", large)), forms, Ledger()) fails :not_accounted_for
  expect approve(
    plan_of(sent_to("N/A", large + large[..2])),
    forms,
    Ledger(),
  ) fails :not_accounted_for
}

test "a plan whose groups are large enough is refused if subtraction leaves a small one" {
  forms = filed("N/A/a", 0, 6)
  earlier = ledger_of(forms[..5])
  later = forms[..each(4, 6)]
  expect approve(plan_of(sent_to("N", later)), later, earlier) fails :small_cohort
}

test "a plan is refused if a folder's changed forms are below a raised minimum" {
  (small, large) = (filed("N/A/a", 0, 3), filed("N/B/b", 10, 9))
  earlier = Ledger().after(plan_of(sent_to("N/A/a", small) + sent_to("N/B/b", large)))
  expect approve(plan_of(sent_to("N", small + large), 8), small + large, earlier) succeeds

  later = corrected(small) + large
  expect approve(plan_of(sent_to("N", later), 8), later, earlier) fails :few_unseen
}

test "a plan that releases a copy among enough newcomers is refused" {
  forms = filed("N/A/a", 0, 3)
  earlier = ledger_of(forms)
  var copies = refiled(forms[..1], "N/A/a")
  copies[0].fresh_name = "fresh-copy"
  later = forms + copies + filed("N/A/a", 10, 3)
  expect approve(plan_of(sent_to("N", later)), later, earlier) fails :small_cohort
}

test "a plan that releases corrections beside their old versions is refused" {
  forms = filed("N/A/a", 0, 3)
  earlier = ledger_of(forms)
  var later = corrected(forms) + refiled(forms, "N/A/a")
  for at in 0..3 { later[at].fresh_name += "-corrected" }
  expect approve(plan_of(sent_to("N", later)), later, earlier) fails :small_cohort
}

test "a plan is refused if a pool's folder is a real place's too" {
  (pooled, real) = (filed("N/A/a", 0, 3), each("N/A/pool-1", "N/pool-1/a", "pool-1/A/a"))
  home = place(real.cut_text("pool-1").0.trim_suffix("/"))
  others = filed(real, 10, 3)
  (pool, is_free) = each(("pool-1", false), ("pool-", true), ("pool-10", true))
  entries = pooled.map(form => Entry { form, fate: :released(Destination { home, pool }) })
  plan = plan_of(entries + sent_to(real, others))
  if is_free {
    expect approve(plan, pooled + others, Ledger()) succeeds
  } else {
    expect approve(plan, pooled + others, Ledger()) fails :clashing_paths
  }
}

test "a plan is refused if a file would replace another, or be in a folder of its own" {
  var forms = filed("N/A/a", 0, 3)
  forms[2].fresh_name = each("fresh-0", "below/fresh-2")
  expect approve(plan_of(sent_to("N/A/a", forms)), forms, Ledger()) fails :clashing_paths
}

// Releases these forms in N, with a stand-in for the first.
fn approve_stand_in(digest: Str, forms: [Form], earlier: Ledger, listed: [Text] = []) -> Approved {
  var entries = sent_to("N", forms)
  entries[0].stand_in = Frozen.of(earlier_file(digest))
  approve(Plan { ..plan_of(entries), listed: Set.of(listed) }, forms, earlier)
}

test "a stand-in counts as unchanged, and its correction is remembered as withheld" {
  forms = filed("N/A/a", 0, 3)
  earlier = ledger_of(forms)
  var expected = Ledger { ..earlier, releases: 2 }
  for edit household in expected.cohorts[0].households { household.last_found = 2 }
  expected.cohorts[0].households[0].withheld_digest = "answers 0, corrected"
  expect approve_stand_in("answers 0", corrected(forms[..1]) + forms[1..], earlier).ledger
    == expected
}

test "a stand-in is refused unless it's its own household's newest version" {
  (first, second) = (filed("N/A/a", 0, 3), corrected(filed("N/A/a", 0, 3)))
  earlier = ledger_of(first).after(plan_of(sent_to("N", second)))
  later = each(corrected(second[..1]), first[..1]) + second[1..]
  expect approve_stand_in("answers 0, corrected", later, earlier) succeeds
  wrong = each("answers 0", "answers 1, corrected", "never released")
  expect approve_stand_in(wrong, later, earlier) fails :wrong_stand_in
}

test "a stand-in is refused for a file that's paired, unchanged, new or beside its old version" {
  forms = filed("N/A/a", 0, 3)
  earlier = ledger_of(forms)
  first = each(
    filed("N/A/a", 9, 1),
    forms[..1],
    filed("N/B/b", 9, 3),
    corrected(forms[..1]) + refiled(forms[..1], "N/A/a"),
  )
  expect approve_stand_in("answers 0", first + forms[1..], earlier) fails :wrong_stand_in
}

test "a plan is refused if it releases a listed form, or its backup" {
  forms = filed("N/A/a", 0, 3)
  earlier = ledger_of(forms)
  listed: Set<Text> = Set.of(["N/A/a/0"])
  expect approve(
    Plan { ..plan_of(sent_to("N", forms)), listed },
    forms,
    earlier,
  ) fails :listed_answers

  correction = Entry { form: corrected(forms)[0], fate: :withheld(:listed) }
  plan = plan_of([correction] + sent_to("N", refiled(forms[..1], "N/A/a") + forms[1..]))
  expect approve(plan, plan.forms(), earlier) succeeds
  expect approve(Plan { ..plan, listed }, plan.forms(), earlier) fails :listed_answers
}

test "a stand-in is refused for a listed form" {
  forms = filed("N/A/a", 0, 3)
  earlier = ledger_of(forms)
  later = corrected(forms[..1]) + forms[1..]
  expect approve_stand_in("answers 0", later, earlier, ["N/A/a/0"]) fails :listed_answers
}
