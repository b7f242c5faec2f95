#!/usr/bin/env python3
"""Makes five releases of about 50,000 households, more than Canada's three territories have, and
checks the rules from the trees and the reports alone."""
import collections
import json
import os
import pathlib
import random
import subprocess

MINIMUM = 25
rng = random.Random(1)


def file_form(path):
    """Each form's answers are its own path, so that it can be followed."""
    target = pathlib.Path("census", path)
    target.parent.mkdir(parents=True, exist_ok=True)
    target.write_text(path)


def files_in(top):
    for folder, _, names in os.walk(top):
        for name in names:
            yield os.path.relpath(folder, top), pathlib.Path(folder, name).read_text()


def release(number, *flags):
    """Returns the folder that each released form is in."""
    subprocess.run(
        [os.environ["PROGRAM"], "census", f"release-{number}", "--minimum", str(MINIMUM),
         "--neighbors", "neighbors.csv", "--private", "private", *flags],
        check=True,
    )
    released = list(files_in(f"release-{number}"))
    assert min(collections.Counter(folder for folder, _ in released).values()) >= MINIMUM

    report = pathlib.Path(f"private/report-{number}.txt").read_text()
    lines = report.split("\nWithheld\n")[1].split("\n\n")[0].splitlines()
    withheld = [json.JSONDecoder().raw_decode(line[2:])[0] for line in lines if line != "  None."]
    accounted_for = [form for _, form in released]
    accounted_for += [pathlib.Path("census", path).read_text() for path in withheld]
    assert sorted(accounted_for) == sorted(form for _, form in files_in("census"))
    return {form: folder for folder, form in released}


districts = [f"R{r}/S{s}/D{d}" for r in range(5) for s in range(100) for d in range(s % 12 + 1)]
forms = [f"{district}/{n}" for district in districts for n in range(rng.choice([1, 2, 3, 9, 65]))]
for form in forms:
    file_form(form)
rows = [f"R{r}/S{s},R{r}/S{s + 1}\n" for r in range(5) for s in range(99)]
pathlib.Path("neighbors.csv").write_text("place,neighbor\n" + "".join(rows))

first = release(1, "--first")
assert len(first) == len(forms)

for form in rng.sample(forms, 20):
    os.remove(f"census/{form}")
for n in range(2000):
    file_form(f"{rng.choice(districts)}/late-{n}")

second = release(2)
assert len(second) > len(forms) + 2000 - 20 * 2 * MINIMUM
trails = collections.Counter((first.get(form), second.get(form)) for form in {*first, *second})
assert min(trails.values()) >= MINIMUM

# One region saves all its forms again under new names, and another copies its released ones.
for path in list(pathlib.Path("census/R0").glob("*/*/*")):
    path.unlink()
    file_form(f"{path.relative_to('census')}.csv")
for form in second:
    if form.startswith("R1/"):
        pathlib.Path(f"census/{form} - Copy").write_text(form)

third = release(3)
assert len(list(files_in("release-3"))) == len(third)
assert len(third) > len(second) - 20 * 2 * MINIMUM
releases = [first, second, third]
trails = collections.Counter(
    tuple(folders.get(form) for folders in releases) for form in {*first, *second, *third}
)
assert min(trails.values()) >= MINIMUM

# A third region corrects its released forms in place, and keeps their backups through two releases.
for form in third:
    if form.startswith("R2/"):
        pathlib.Path(f"census/{form} old").write_text(form)
        pathlib.Path(f"census/{form}").write_text(f"{form}, corrected")

for number in [4, 5]:
    assert release(number).keys() == third.keys()
