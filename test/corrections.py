#!/usr/bin/env python3
"""Takes about 10,000 households through four rounds of 50 corrections and 10 withdrawals, with
stand-ins, and then a round with a --leave-out list. It checks the rules from the trees alone."""
import os
import pathlib
import random

from releases import check_trails, release, run, write_form, write_neighbors

MINIMUM = 10
rng = random.Random(1)
history = []


def show(number, *flags):
    """Makes a release, and returns the folder and the version of each of its households."""
    shown = {}
    for folder, answers in release(number, MINIMUM, *flags):
        form, version = answers.split()
        assert form not in shown
        shown[form] = (folder, version)
    history.append(shown)
    check_trails(history, MINIMUM)
    return shown


def file_form(form, version):
    write_form(form, f"{form} {version}")
    filed[form] = str(version)


filed = {}
for district in [f"R{r}/S{s}/D{d}" for r in range(3) for s in range(40) for d in range(5)]:
    for n in range(rng.choice([2, 3, 9, 25, 45])):
        file_form(f"{district}/{n}", 0)
write_neighbors()

assert show(1, "--first").keys() == filed.keys()
newest = dict(filed)
for number in range(2, 6):
    for form in rng.sample(sorted(filed), 50):
        file_form(form, number)
    for form in rng.sample(sorted(filed), 10):
        os.remove(f"census/{form}")
        del filed[form]

    without = int(run(number, MINIMUM, "--dry-run").split()[2].replace(",", ""))
    shown = show(number, *[f"--previous=release-{earlier}" for earlier in range(1, number)])
    assert len(shown) >= without

    # Only withdrawals take others out with them.
    assert len(shown) >= len(newest) - (len(newest) - len(filed)) * (2 * MINIMUM - 1)
    for form, (_, version) in shown.items():
        assert form in filed and version in (filed[form], newest[form])
        newest[form] = version

# Of those who ask to be left out, some are corrected, and some of those have a backup.
asking = rng.sample(sorted(shown), 60)
for form in asking[:20]:
    write_form(f"{form} old", f"{form} {newest[form]}")
for form in asking[:40]:
    file_form(form, 6)
pathlib.Path("list.txt").write_text("\n".join(asking))

last = show(6, "--leave-out=list.txt", *[f"--previous=release-{n}" for n in range(1, 6)])
assert not last.keys() & set(asking)
assert len(last) >= len(shown) - len(asking) * (2 * MINIMUM - 1)
