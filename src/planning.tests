import ./audit
import ./report
import ./samples {
  Address, Border, Few, corrected, filed, folder_with, form, neighbor_table, paths_of, refiled,
  table_of,
}

// Lists each folder and each reason for withholding, with its number of households.
fn Plan.outline(self) -> Text {
  @entries
    .group_by(entry => match entry.fate {
      :released(folder) => if entry.stand_in is none { "{folder}" } else { "{folder}(stand-ins)" }
      :withheld(reason) => "({reason.name})"
    })
    .map((name, entries) => "{name}={entries.size}")
    .sorted()
    .join(" ")
}

fn first_release(forms: [Form], rows: Str = "") -> Text {
  plan(forms, Ledger(), 5, neighbor_table(rows)).outline()
}

test "a pool's folder names only the place that its districts share" {
  forms = filed("N/A/a", 0, 5) + filed("N/B/a", 10, 3) + filed("N/C/a", 20, 3)
  expect first_release(forms) == "N/A/a=5 N/pool-1=6"
  expect first_release(filed("N/A/a", 0, 3) + filed("S/A/a", 10, 2)) == "pool-1=5"
  expect first_release(filed("N/A/a", 0, 4)) == "(too_few)=4"
}

test "a pool doesn't take a real place's name" {
  forms = filed("N/A/pool-1", 0, 5) + filed("N/A/a", 10, 3) + filed("N/A/b", 20, 3)
  expect first_release(forms) == "N/A/pool-1=5 N/A/pool-2=6"
}

test "pools are numbered by their first names, whatever the order of the forms or the places" {
  (early, late, expected) =
    each((10, 50, "N/pool-1=6 N/pool-2=8"), (50, 10, "N/pool-1=8 N/pool-2=6"))
  six = filed("N/A/a", early, 3) + filed("N/B/a", early + 10, 3)
  eight = filed("N/Y/a", late, 4) + filed("N/Z/a", late + 10, 4)
  expect first_release(each(six + eight, eight + six), "N/A,N/B\nN/Y,N/Z") == expected
}

// Researchers see each file's fresh name. If a pool's number followed the first name in one of its
// districts, they could tell that the names before that one are another's.
test "a pool's number doesn't show which of its districts a form is from" {
  (first, second) = each(("N/A/a", "N/B/a"), ("N/B/a", "N/A/a"))
  forms = filed(first, 0, 3) + filed("N/Y/a", 20, 4) + filed("N/Z/a", 30, 4) + filed(second, 40, 3)
  expect first_release(forms, "N/A,N/B\nN/Y,N/Z") == "N/pool-1=6 N/pool-2=8"
}

test "a first release passes the audit, and withholds nobody unless the census is too small" (
  addresses: List<Address>,
  borders: List<Border>,
  minimum: Few,
) {
  forms = List.filled_by(addresses.size, number => form(addresses[number].place(), number))
  approved = audit.approve(plan(forms, Ledger(), minimum, table_of(borders)), forms, Ledger())
  expect approved.plan.entries.all(entry => (entry.fate is :released(_)) == (forms.size >= minimum))
}

// Makes the next release, and returns its outline.
fn Ledger.release(
  edit self,
  forms: [Form],
  minimum: Minimum = 5,
  previous: Previous = Previous {},
  listed: [Form] = [],
) -> Text {
  planned = plan(forms, self, minimum, neighbor_table(""), previous, paths_of(listed))
  approved = audit.approve(planned, forms, self)
  self = approved.ledger
  approved.plan.outline()
}

test "a pool isn't split just because its districts have grown" {
  var ledger = Ledger()
  expect ledger.release(filed("N/A/a", 0, 3) + filed("N/B/a", 20, 3)) == "N/pool-1=6"
  expect ledger.release(filed("N/A/a", 0, 5) + filed("N/B/a", 20, 5)) == "(too_few)=4 N/pool-1=6"
  expect ledger.release(filed("N/A/a", 0, 8) + filed("N/B/a", 20, 8))
    == "N/A/a=5 N/B/a=5 N/pool-1=6"
}

test "latecomers wait until there are enough of them" {
  var ledger = Ledger()
  expect ledger.release(filed("N/A/a", 0, 9)) == "N/A/a=9"
  expect ledger.release(filed("N/A/a", 0, 13)) == "(too_few)=4 N/A/a=9"
  expect ledger.release(filed("N/A/a", 0, 14)) == "N/A/a=14"
  expect ledger.release(filed("N/A/a", 0, 16) + filed("N/B/a", 20, 3)) == "N/A/a=14 N/pool-1=5"
}

test "others are withheld to hide a withdrawal, and return when it does" {
  var ledger = Ledger()
  forms = filed("N/A/a", 0, 12)
  _ = ledger.release(forms)
  expect ledger.release(forms[1..]) == "(subtraction)=4 N/A/a=7"
  expect ledger.release(forms[1..].reversed()) == "(subtraction)=4 N/A/a=7"
  expect ledger.release(forms[2..]) == "(subtraction)=10"
  expect ledger.release(forms) == "N/A/a=12"
}

test "the forms' secret order alone decides who hides a withdrawal" {
  var ledger = Ledger()
  forms = filed("N/A/a", 10, 12)
  _ = ledger.release(forms)
  start = each(1..12)
  shuffled = forms[start..] + forms[1..start]
  entries = plan(shuffled, ledger, 5, neighbor_table("")).entries
  expect entries.filter(entry => entry.fate is :withheld(_)).map(entry => entry.form)
    == shuffled[7..]
}

test "a few corrections are withheld, and many are released" {
  var ledger = Ledger()
  forms = filed("N/A/a", 0, 12)
  _ = ledger.release(forms)
  (count, expected) = each(
    (1, "(subtraction)=5 N/A/a=7"),
    (5, "N/A/a=12"),
    (11, "(subtraction)=5 N/A/a=7"),
    (12, "N/A/a=12"),
  )
  expect ledger.release(corrected(forms[..count]) + forms[count..]) == expected
}

test "cover comes from several versions, or the smallest is dropped" {
  (missing, changed, unchanged, expected) = each(
    (3, 6, 6, "(subtraction)=2 N/A/a=10"),
    (1, 5, 7, "(subtraction)=5 N/A/a=7"),
    (1, 7, 5, "(subtraction)=5 N/A/a=7"),
  )
  var ledger = Ledger()
  forms = filed("N/A/a", 0, missing + changed + unchanged)
  _ = ledger.release(forms)
  expect ledger.release(corrected(forms[..changed]) + forms.last_items(unchanged)) == expected
}

test "a redrawn district is split only if both parts are large enough" {
  var ledger = Ledger()
  forms = filed("N/A/a", 0, 10)
  _ = ledger.release(forms)
  expect ledger.release(forms[..6] + refiled(forms[6..], "N/A/b")) == "N/A/pool-1=10"
  expect ledger.release(forms[..5] + refiled(forms[5..], "N/A/b")) == "N/A/a=5 N/A/b=5"
}

test "a higher minimum pools small cohorts, and a lower one splits no pool" {
  var ledger = Ledger()
  forms = filed("N/A/a", 0, 3) + filed("N/B/a", 10, 3) + filed("N/C/a", 20, 5)
  expect ledger.release(forms) == "N/C/a=5 N/pool-1=6"
  expect ledger.release(forms, 2) == "N/C/a=5 N/pool-1=6"
  expect ledger.release(forms, 8) == "N/pool-1=11"
  expect ledger.release(forms, Int.max_value()) == "(too_few)=11"
}

test "latecomers who are taken for a whole missing cohort get today's minimum" {
  var ledger = Ledger()
  others = filed("N/B/b", 10, 8)
  expect ledger.release(filed("N/A/a", 0, 3) + others, 3) == "N/A/a=3 N/B/b=8"
  expect ledger.release(filed("N/A/a", 3, 3) + others, 8) == "(subtraction)=3 N/B/b=8"
  expect ledger.release(filed("N/A/a", 0, 3) + others, 8) == "N/pool-1=11"
}

test "an old version that turns up beside its correction doesn't pass for a newcomer" {
  var ledger = Ledger()
  forms = filed("N/A/a", 0, 5)
  _ = ledger.release(forms)
  _ = ledger.release(corrected(forms))
  later = corrected(forms) + refiled(forms[..1], "N/B/a") + filed("N/B/a", 10, 4)
  expect ledger.release(later) == "(copy_of_other_version)=1 (too_few)=4 N/A/a=5"
}

test "renaming a settlement doesn't mix up households with the same answers" {
  var ledger = Ledger()
  for name in ["Old", "New"] {
    var forms = filed("N/{name}/a", 0, 5) + filed("N/{name}/b", 0, 6)
    for edit same in forms { same.original.digest = "the same answers" }
    expect ledger.release(forms) == "N/{name}/a=5 N/{name}/b=6"
  }
}

test "a pair is listed once, and is undone if the missing form is back before it's released" {
  var ledger = Ledger()
  forms = filed("N/A/a", 0, 8)
  _ = ledger.release(forms)
  later = forms[1..] + filed("N/A/a", 8, 1)
  pair = Decision.paired("N/A/a/0", "N/A/a/8")
  for is_new in [true, false] {
    expect plan(later, ledger, 5, neighbor_table("")).decisions.has(pair) == is_new
    expect ledger.release(later) == "(subtraction)=8"
  }

  expect ledger.release(forms[..1] + later) == "(rival)=1 N/A/a=8"
}

fn kept(forms: [Form]) -> Previous { folder_with(forms.map(form => form.original.digest)) }

test "cover returns once a correction has a stand-in" {
  var ledger = Ledger()
  forms = filed("N/A/a", 0, 12)
  _ = ledger.release(forms)
  later = corrected(forms[..1]) + forms[1..]
  expect ledger.release(later, previous: kept(forms[1..])) == "(subtraction)=5 N/A/a=7"
  expect ledger.release(later, previous: kept(forms)) == "N/A/a(stand-ins)=1 N/A/a=11"
}

test "the forms' secret order alone decides who gets a stand-in, among those who have one" {
  var ledger = Ledger()
  forms = filed("N/A/a", 0, 12)
  _ = ledger.release(forms)
  start = each(0..9)
  shuffled = corrected(forms[start..9] + forms[..start])
  entries = plan(shuffled + forms[9..], ledger, 5, neighbor_table(""), kept(forms[3..])).entries
  expect entries.filter(entry => entry.stand_in is not none).map(entry => entry.form)
    == shuffled.filter(form => not corrected(forms[..3]).has(form))[..2]
}

test "a form that goes back to an older version has its newest stand in" {
  var ledger = Ledger()
  forms = filed("N/A/a", 0, 8)
  for versions in [forms, corrected(forms), forms] { _ = ledger.release(versions) }
  previous = kept(forms + corrected(forms))
  expect ledger.release(forms[..1] + corrected(forms[1..]), 5, previous)
    == "N/A/a(stand-ins)=1 N/A/a=7"
  expect ledger.release(corrected(forms[..1]) + forms[1..], 5, previous)
    == "N/A/a(stand-ins)=7 N/A/a=1"
}

test "a copy of a replaced correction is a rival, and its backup takes the stand-in's place" {
  var ledger = Ledger()
  forms = filed("N/A/a", 0, 8)
  _ = ledger.release(forms)
  changed = corrected(forms[..1])
  _ = ledger.release(changed + forms[1..], 5, kept(forms))

  var stray = refiled(changed, "N/B/b")
  stray[0].fresh_name = "fresh-stray"
  expect ledger.release(corrected(changed) + stray + forms[1..], 5, kept(forms))
    == "(rival)=1 N/A/a(stand-ins)=1 N/A/a=7"
  expect ledger.release(changed + refiled(forms[..1], "N/A/a") + forms[1..], 5, kept(forms))
    == "(rival)=1 N/A/a=8"
}

test "a paired household gets a stand-in only once a version of it has been released" {
  var ledger = Ledger()
  (forms, resaved) = (filed("N/A/a", 0, 8), filed("N/A/a", 10, 8))
  _ = ledger.release(forms)
  previous = kept(forms + resaved)
  for first in [resaved[..1], resaved[..1], corrected(resaved[..1])] {
    expect ledger.release(first + forms[1..], 5, previous) == "(subtraction)=8"
  }

  expect ledger.release(resaved, 5, previous) == "N/A/a=8"
  expect ledger.release(corrected(resaved[..1]) + resaved[1..], 5, previous)
    == "N/A/a(stand-ins)=1 N/A/a=7"
}

// README.md gives this as a limit.
test "a latecomer that was once paired gets a stand-in if the form is released and withdrawn again" {
  var ledger = Ledger()
  (forms, late) = (filed("N/A/a", 0, 8), filed("N/A/a", 10, 1))
  _ = ledger.release(forms)
  expect ledger.release(late + forms[1..], 5, kept(forms)) == "(subtraction)=8"
  expect ledger.release(late + forms, 5, kept(forms)) == "(rival)=1 N/A/a=8"
  expect ledger.release(late + forms[1..], 5, kept(forms)) == "N/A/a(stand-ins)=1 N/A/a=7"
}

test "a cohort that's too small to be released has no stand-ins" {
  var ledger = Ledger()
  forms = filed("N/A/a", 0, 5)
  _ = ledger.release(forms)
  expect ledger.release(corrected(forms[..1]) + forms[1..], 6, kept(forms)) == "(too_few)=5"
}

test "listed newcomers count toward no group" {
  var ledger = Ledger()
  forms = filed("N/A/a", 0, 6) + filed("N/B/b", 10, 5)
  expect ledger.release(forms, listed: forms[..2]) == "(listed)=2 N/pool-1=9"
  expect ledger.release(forms) == "(too_few)=2 N/pool-1=9"
}

test "others are withheld to hide a listed household, and return when it does" {
  var ledger = Ledger()
  forms = filed("N/A/a", 0, 12)
  _ = ledger.release(forms)
  expect ledger.release(forms, listed: forms[..1]) == "(listed)=1 (subtraction)=4 N/A/a=7"
  expect ledger.release(forms) == "N/A/a=12"
}

test "a listed household gets no stand-in, and isn't said to lack one" {
  var ledger = Ledger()
  forms = filed("N/A/a", 0, 12)
  _ = ledger.release(forms)
  later = corrected(forms[..1]) + forms[1..]
  previous = kept(each(forms, forms[1..]))
  expect plan(
    later,
    ledger,
    5,
    neighbor_table(""),
    previous,
    paths_of(later[..1]),
  ).lacking_stand_ins == 0
  expect ledger.release(later, 5, previous, later[..1]) == "(listed)=1 (subtraction)=4 N/A/a=7"
  expect ledger.release(later, 5, kept(forms)) == "N/A/a(stand-ins)=1 N/A/a=11"
}

test "a listed form's backup or copy doesn't go out in its place, nor it in theirs" {
  var ledger = Ledger()
  forms = filed("N/A/a", 0, 12)
  _ = ledger.release(forms)
  (own, spare) = (forms[..1], refiled(forms[..1], "N/A/a"))
  (listed, unlisted, reason) = each(
    (corrected(own), spare, "(barred)=1 (listed)=1"),
    (spare, own, "(barred)=1 (listed)=1"),
    (corrected(spare), corrected(own), "(barred)=1 (listed)=1"),
    (spare, corrected(own), "(listed)=1 (rival)=1"),
    (own, spare, "(listed)=1 (released_copy)=1"),
  )
  expect ledger.release(listed + unlisted + forms[1..], 5, kept(forms), listed)
    == "{reason} (subtraction)=4 N/A/a=7"
}

test "a newcomer with a listed form's very bytes is withheld" {
  var ledger = Ledger()
  forms = filed("N/A/a", 0, 6)
  expect ledger.release(forms + refiled(forms[..1], "N/B/b"), listed: forms[..1])
    == "(barred)=1 (listed)=1 N/A/a=5"
}

test "a listed household's old answers don't stand in for another that gave the same" {
  var ledger = Ledger()
  var forms = filed("N/A/a", 0, 12)
  forms[1].original.digest = forms[0].original.digest
  _ = ledger.release(forms)
  later = corrected(filed("N/A/a", 0, 2)) + forms[2..]
  expect ledger.release(later, 5, kept(forms), later[..1]) == "(listed)=1 (subtraction)=4 N/A/a=7"
}

test "a listed form that's re-saved is still paired, so the others aren't taken for newcomers" {
  var ledger = Ledger()
  _ = ledger.release(filed("N/A/a", 0, 12))
  resaved = filed("N/A/a", 20, 12)
  expect ledger.release(resaved, listed: resaved[..1]) == "(listed)=1 (subtraction)=4 N/A/a=7"
  expect ledger.release(resaved) == "N/A/a=12"
}

test "a latecomer is in doubt until there's one for each household that left together" {
  var ledger = Ledger()
  (first, second, late) = (filed("N/A/a", 0, 5), filed("N/A/a", 10, 5), filed("N/A/a", 20, 15))
  for forms in [first, first + second] { _ = ledger.release(forms) }
  expect ledger.release(late[14..]) == "(in_doubt)=1"
  expect ledger.release(late[6..]) == "(in_doubt)=9"
  expect ledger.release(late) == "N/A/a=15"
}

test "files that were in doubt aren't newcomers once the old ones are put back" {
  var ledger = Ledger()
  (first, second, resaved) = (filed("N/A/a", 0, 5), filed("N/A/a", 10, 5), filed("N/A/a", 20, 5))
  for forms in [first, first + second, resaved] { _ = ledger.release(forms) }
  for forms in [resaved, corrected(resaved), refiled(corrected(resaved), "S/B/b")] {
    expect ledger.release(first + second + forms) == "(in_doubt)=5 N/A/a=10"
  }
}

type PlaceName = north | pool_1 | pool_2

fn PlaceName.spelled(self) -> Text { @name.replace("_", "-") }

test "a plan passes the audit, whichever places are named like pools" (
  districts: [([PlaceName; 3], Few); 6],
  minimum: Few,
) {
  var forms = List<Form>()
  for (names, count) in districts {
    forms += filed(names.map(name => name.spelled()).join("/"), forms.size, count)
  }

  expect audit.approve(plan(forms, Ledger(), minimum, neighbor_table("")), forms, Ledger()) succeeds
}

// Fair names begin with 7.5 on average. The mean of n strays 30/√n from that, which is 6.5 standard
// deviations, less than once in a billion times.
test "whoever is withheld, and why, the names that are released stay evenly spread" (
  households: [Few; 2],
  withdrawn: Few?,
  changed: Few?,
  is_duplicated: Bool,
  minimum: Few,
) {
  set_time_limit(120s)
  var ledger = Ledger()
  forms = filed("N/A/a", 0, 10 + households[0]) + filed("N/A/b", 20, households[1])
  _ = ledger.release(forms, minimum)

  var later: List<Form> = forms[withdrawn else 0..]
  corrections = min(changed else 0, later.size)
  later = corrected(later[..corrections]) + later[corrections..]
  if is_duplicated { later = refiled(later, "S/B/a") + refiled(later, "S/B/b") }

  var digits = List<Int>()
  for _ in 0..40 {
    renamed = renaming.rename(later.map(form => form.original), none)
    for entry in plan(renamed, ledger, minimum, neighbor_table("")).entries {
      if entry.fate is :released(_) {
        digits.push(entry.form.fresh_name[0].to_digit(16) else panic("a name is hex"))
      }
    }
  }

  expect (F64(digits.sum()) - 7.5 * F64(digits.size)).abs() <= 30.0 * F64(digits.size).sqrt()
}

type Accident = corrected_in_place | corrected_and_withheld | resaved_and_withheld

test "a new version whose old one is in the tree is withheld, with a warning that names both" (
  households: Few,
  affected: Few,
  accident: Accident,
  backups: Address,
  minimum: Few,
) {
  var ledger = Ledger()
  (changing, steady) = (filed("N/A/a", 0, affected), filed("N/A/b", 10, 8 + households))
  _ = ledger.release(changing + steady, minimum)

  var changed = corrected(changing)
  if accident is :resaved_and_withheld { changed = refiled(changed, "N/A/a") }
  if accident is not :corrected_in_place { _ = ledger.release(changed + steady, Int.max_value()) }

  latecomers = filed("N/A/b", 30, 2)
  later = changed + steady + latecomers + refiled(changing, "{backups.place()}")
  planned = plan(later, ledger, minimum, neighbor_table(""))
  warnings = report.warnings(planned, neighbor_table(""))
  expect warnings.size == affected
  for at, entry in planned.entries {
    expect (entry.fate == :withheld(:rival)) == (at < affected)
    expect entry.is_newcomer == latecomers.has(entry.form)
    if at < affected {
      (new, backup) = (entry.form.original.path, later[later.size - affected + at].original.path)
      expect warnings.any(line => line.starts_with("\"{new}\"") and line.contains("\"{backup}\""))
    }
  }
}
