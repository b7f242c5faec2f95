"""What the scripts share. They keep the crews' tree in census/, and release N in release-N/."""
import collections
import os
import pathlib
import subprocess


def write_neighbors(rows=()):
    pathlib.Path("neighbors.csv").write_text("place,neighbor\n" + "".join(f"{row}\n" for row in rows))


def write_form(path, answers):
    target = pathlib.Path("census", path)
    target.parent.mkdir(parents=True, exist_ok=True)
    target.write_text(answers)


def files_in(top):
    """Returns the folder and the answers of each file in a tree."""
    return [
        (os.path.relpath(folder, top), pathlib.Path(folder, name).read_text())
        for folder, _, names in os.walk(top)
        for name in names
    ]


def run(number, minimum, *flags, timeout=None):
    """Runs the built program, and returns what it printed."""
    return subprocess.run(
        [os.environ["PROGRAM"], "census", f"release-{number}", "--minimum", str(minimum),
         "--neighbors", "neighbors.csv", "--private", "private", *flags],
        check=True, stdout=subprocess.PIPE, text=True, timeout=timeout,
    ).stdout


def release(number, minimum, *flags, timeout=None):
    """Makes a release, checks that each group holds the minimum, and returns its files."""
    print(run(number, minimum, *flags, timeout=timeout).splitlines()[0])
    files = files_in(f"release-{number}")
    assert min(collections.Counter(folder for folder, _ in files).values()) >= minimum
    return files


def check_trails(releases, minimum):
    """Each release maps its households to how it showed them. Those that were always shown alike
    have to reach the minimum."""
    households = set().union(*releases)
    trails = collections.Counter(tuple(shown.get(each) for shown in releases) for each in households)
    assert min(trails.values()) >= minimum
