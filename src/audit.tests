import ./samples { filed, plan_of, sent_to }

test "a plan that breaks a rule is refused" {
  (large, small) = (filed("N/A/a", 0, 3), filed("N/A/b", 10, 2))
  forms = large + small
  _ = approve(plan_of(sent_to("N/A", forms)), forms)

  expect approve(
    plan_of(sent_to("N/A/a", large) + sent_to("N/A/b", small)),
    forms,
  ) fails :small_group
  expect approve(plan_of(sent_to("N/A/a", forms)), forms) fails :wrong_place
  expect approve(plan_of(sent_to("N/A", large)), forms) fails :not_accounted_for
  expect approve(plan_of(sent_to("N/A", large + large[..2])), forms) fails :not_accounted_for
}
