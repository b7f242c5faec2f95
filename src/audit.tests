import ./samples { filed, plan_of, refiled, sent_to }

test "a plan that breaks a rule is refused" {
  (large, small) = (filed("N/A/a", 0, 3), filed("N/A/b", 10, 2))
  forms = large + small
  _ = approve(plan_of(sent_to("N/A", forms)), forms, Ledger())

  expect approve(
    plan_of(sent_to("N/A/a", large) + sent_to("N/A/b", small)),
    forms,
    Ledger(),
  ) fails :small_group
  expect approve(plan_of(sent_to("N/A/a", forms)), forms, Ledger()) fails :wrong_place
  expect approve(plan_of(sent_to("N/A", large)), forms, Ledger()) fails :not_accounted_for
  expect approve(
    plan_of(sent_to("N/A", large + large[..2])),
    forms,
    Ledger(),
  ) fails :not_accounted_for
}

test "a plan whose groups are large enough is refused if subtraction leaves a small one" {
  forms = filed("N/A/a", 0, 6)
  earlier = Ledger().after(plan_of(sent_to("N", forms[..5])))
  later = forms[..each(4, 6)]
  expect approve(plan_of(sent_to("N", later)), later, earlier) fails :small_cohort
}

test "a plan that releases a copy among enough newcomers is refused" {
  forms = filed("N/A/a", 0, 3)
  earlier = Ledger().after(plan_of(sent_to("N", forms)))
  later = forms + refiled(forms[..1], "N/A/a") + filed("N/A/a", 10, 3)
  expect approve(plan_of(sent_to("N", later)), later, earlier) fails :small_cohort
}
