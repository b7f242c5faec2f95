#!/usr/bin/env python3
"""Takes about 10,000 households through four rounds of 50 corrections and 10 withdrawals, with
stand-ins, and then a round with a --leave-out list. It checks the rules from the trees alone."""
import collections
import os
import pathlib
import random
import subprocess

MINIMUM = 10
rng = random.Random(1)


def run(number, *flags):
    return subprocess.run(
        [os.environ["PROGRAM"], "census", f"release-{number}", "--minimum", str(MINIMUM),
         "--neighbors", "neighbors.csv", "--private", "private", *flags],
        check=True, capture_output=True, text=True,
    ).stdout


def release(number, *flags):
    """Returns the folder and the version of each released household."""
    print(run(number, *flags).splitlines()[0])
    shown = {}
    for path in pathlib.Path(f"release-{number}").rglob("*"):
        if path.is_file():
            form, version = path.read_text().split()
            assert form not in shown
            shown[form] = (path.parent.relative_to(f"release-{number}"), version)
    assert min(collections.Counter(folder for folder, _ in shown.values()).values()) >= MINIMUM
    return shown


def check_trails(shown):
    releases.append(shown)
    trails = collections.Counter(tuple(each.get(form) for each in releases) for form in newest)
    assert min(trails.values()) >= MINIMUM


def file_form(form, version):
    target = pathlib.Path("census", form)
    target.parent.mkdir(parents=True, exist_ok=True)
    target.write_text(f"{form} {version}")
    filed[form] = str(version)


filed = {}
for district in [f"R{r}/S{s}/D{d}" for r in range(3) for s in range(40) for d in range(5)]:
    for n in range(rng.choice([2, 3, 9, 25, 45])):
        file_form(f"{district}/{n}", 0)
pathlib.Path("neighbors.csv").write_text("place,neighbor\n")

releases = [release(1, "--first")]
newest = dict(filed)
for number in range(2, 6):
    for form in rng.sample(sorted(filed), 50):
        file_form(form, number)
    for form in rng.sample(sorted(filed), 10):
        os.remove(f"census/{form}")
        del filed[form]

    without = int(run(number, "--dry-run").split()[2].replace(",", ""))
    shown = release(number, *[f"--previous=release-{earlier}" for earlier in range(1, number)])
    assert len(shown) >= without

    # Only withdrawals take others out with them.
    assert len(shown) >= len(newest) - (len(newest) - len(filed)) * (2 * MINIMUM - 1)
    for form, (_, version) in shown.items():
        assert form in filed and version in (filed[form], newest[form])
        newest[form] = version

    check_trails(shown)

# Of those who ask to be left out, some are corrected, and some of those have a backup.
asking = rng.sample(sorted(shown), 60)
for form in asking[:20]:
    pathlib.Path(f"census/{form} old").write_text(f"{form} {newest[form]}")
for form in asking[:40]:
    file_form(form, 6)
pathlib.Path("list.txt").write_text("\n".join(asking))

last = release(6, "--leave-out=list.txt", *[f"--previous=release-{n}" for n in range(1, 6)])
assert not last.keys() & set(asking)
assert len(last) >= len(shown) - len(asking) * (2 * MINIMUM - 1)
check_trails(last)
