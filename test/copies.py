#!/usr/bin/env python3
"""Renames a form beside 20,000 copies, and then changes them all. The household still counts once, and
the work mustn't grow with the square of its files."""
import os
import pathlib
import subprocess

district = pathlib.Path("census/Q/C/c")
district.mkdir(parents=True)
pathlib.Path("neighbors.csv").write_text("place,neighbor\n")
originals = [f"household {n}" for n in range(8)]
for answers in originals:
    (district / answers).write_text(answers)


def release(number, *flags):
    subprocess.run(
        [os.environ["PROGRAM"], "census", f"release-{number}", "--minimum", "5",
         "--neighbors", "neighbors.csv", "--private", "private", *flags],
        check=True, timeout=60,
    )
    assert sorted(path.read_text() for path in pathlib.Path(f"release-{number}/Q/C/c").iterdir()) == originals


release(1, "--first")
copies = [district / f"spare {n}" for n in range(20000)]
for path in copies:
    path.write_text(originals[0])
(district / originals[0]).rename(district / "renamed")
release(2)

for path in copies:
    path.write_text(path.name)
release(3)
release(4)
