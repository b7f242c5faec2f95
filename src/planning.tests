import ./audit
import ./samples { Address, Border, Few, filed, form, neighbor_table, table_of }

// Lists each folder and each reason for withholding, with its number of households.
fn Plan.outline(self) -> Text {
  @entries
    .group_by(entry => match entry.fate {
      :released(folder) => "{folder}"
      :withheld(reason) => "({reason.name})"
    })
    .map((name, entries) => "{name}={entries.size}")
    .sorted()
    .join(" ")
}

fn first_release(forms: [Form], rows: Str = "") -> Text {
  plan(forms, 5, neighbor_table(rows)).outline()
}

test "a pool's folder names only the place that its districts share" {
  forms = filed("N/A/a", 0, 5) + filed("N/B/a", 10, 3) + filed("N/C/a", 20, 3)
  expect first_release(forms) == "N/A/a=5 N/pool-1=6"
  expect first_release(filed("N/A/a", 0, 3) + filed("S/A/a", 10, 2)) == "pool-1=5"
  expect first_release(filed("N/A/a", 0, 4)) == "(too_few)=4"
}

test "a pool doesn't take a real place's name" {
  forms = filed("N/A/pool-1", 0, 5) + filed("N/A/a", 10, 3) + filed("N/A/b", 20, 3)
  expect first_release(forms) == "N/A/pool-1=5 N/A/pool-2=6"
}

test "pools are numbered by the order of the forms, and not of the places" {
  early = filed("N/A/a", 0, 3) + filed("N/B/a", 10, 3)
  late = filed("N/Y/a", 20, 4) + filed("N/Z/a", 30, 4)
  expect first_release(early + late, "N/A,N/B\nN/Y,N/Z") == "N/pool-1=6 N/pool-2=8"
  expect first_release(late + early, "N/A,N/B\nN/Y,N/Z") == "N/pool-1=8 N/pool-2=6"
}

test "a first release passes the audit, and withholds nobody unless the census is too small" (
  addresses: List<Address>,
  borders: List<Border>,
  minimum: Few,
) {
  forms = List.filled_by(addresses.size, number => form(addresses[number].place(), number))
  approved = audit.approve(plan(forms, minimum, table_of(borders)), forms)
  expect approved.plan.entries.all(entry => (entry.fate is :released(_)) == (forms.size >= minimum))
}
