#!/usr/bin/env python3
"""Renames a form beside 20,000 copies, and then changes them all. The household still counts once, and
the work mustn't grow with the square of its files."""
import pathlib

from releases import release, write_form, write_neighbors

originals = [f"household {n}" for n in range(8)]


def expect_originals(number, *flags):
    assert sorted(release(number, 5, *flags, timeout=60)) == [("Q/C/c", answers) for answers in originals]


write_neighbors()
for answers in originals:
    write_form(f"Q/C/c/{answers}", answers)
expect_originals(1, "--first")

district = pathlib.Path("census/Q/C/c")
copies = [district / f"spare {n}" for n in range(20000)]
for path in copies:
    path.write_text(originals[0])
(district / originals[0]).rename(district / "renamed")
expect_originals(2)

for path in copies:
    path.write_text(path.name)
expect_originals(3)
expect_originals(4)
