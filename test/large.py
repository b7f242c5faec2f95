#!/usr/bin/env python3
"""Makes five releases of about 50,000 households, more than Canada's three territories have, and
checks the rules from the trees and the reports alone."""
import json
import os
import pathlib
import random

from releases import check_trails, files_in, release, write_form, write_neighbors

MINIMUM = 25
rng = random.Random(1)


def file_form(path):
    """Each form's answers are its own path, so that it can be followed."""
    write_form(path, path)


def account_for(number, *flags):
    """Makes a release, checks that each form is in it or is withheld, and returns the released
    forms' folders."""
    released = release(number, MINIMUM, *flags)
    report = pathlib.Path(f"private/report-{number}.txt").read_text()
    lines = report.split("\nWithheld\n")[1].split("\n\n")[0].splitlines()
    withheld = [json.JSONDecoder().raw_decode(line[2:])[0] for line in lines if line != "  None."]
    accounted_for = [form for _, form in released]
    accounted_for += [pathlib.Path("census", path).read_text() for path in withheld]
    assert sorted(accounted_for) == sorted(form for _, form in files_in("census"))
    return {form: folder for folder, form in released}


districts = [f"R{r}/S{s}/D{d}" for r in range(5) for s in range(100) for d in range(s % 12 + 1)]
forms = [f"{district}/{n}" for district in districts for n in range(rng.choice([1, 2, 3, 9, 65]))]
for form in forms:
    file_form(form)
write_neighbors(f"R{r}/S{s},R{r}/S{s + 1}" for r in range(5) for s in range(99))

first = account_for(1, "--first")
assert len(first) == len(forms)

for form in rng.sample(forms, 20):
    os.remove(f"census/{form}")
for n in range(2000):
    file_form(f"{rng.choice(districts)}/late-{n}")

second = account_for(2)
assert len(second) > len(forms) + 2000 - 20 * 2 * MINIMUM
check_trails([first, second], MINIMUM)

# One region saves all its forms again under new names, and another copies its released ones.
for path in list(pathlib.Path("census/R0").glob("*/*/*")):
    path.unlink()
    file_form(f"{path.relative_to('census')}.csv")
for form in second:
    if form.startswith("R1/"):
        write_form(f"{form} - Copy", form)

third = account_for(3)
assert len(files_in("release-3")) == len(third)
assert len(third) > len(second) - 20 * 2 * MINIMUM
check_trails([first, second, third], MINIMUM)

# A third region corrects its released forms in place, and keeps their backups through two releases.
for form in third:
    if form.startswith("R2/"):
        write_form(f"{form} old", form)
        write_form(form, f"{form}, corrected")

for number in [4, 5]:
    assert account_for(number).keys() == third.keys()
