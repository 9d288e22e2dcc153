#!/usr/bin/env python3
"""Plants mistakes one at a time in a copy of the project, and checks that each is caught.

    slow/plant_mistakes.py [WORD...]

With words, it plants only the mistakes that have one of them in their first line.

A mistake is a paragraph of a .mistakes file in this folder. Paths are from site/src.

    What goes wrong | the file to change | `prove`, or the tests that should fail
    - text that's in that file just once
    + what to put in its place
"""
import shutil
import subprocess
import sys
import tempfile
from pathlib import Path
from typing import NamedTuple

FOLDER = Path(__file__).resolve().parent


class Mistake(NamedTuple):
    title: str
    file: str
    catcher: str
    right: str
    wrong: str


def read_mistakes(words):
    for path in sorted(FOLDER.glob("*.mistakes")):
        for paragraph in path.read_text().strip().split("\n\n"):
            heading, right, wrong = paragraph.split("\n")
            if not words or any(word in heading for word in words):
                yield Mistake(*heading.split(" | "), right[2:], wrong[2:])


def passes(project, catcher):
    command = ["test", f"site/src/{catcher}"] if catcher.endswith(".tests") else [catcher]
    return subprocess.run(["stet", *command], cwd=project, capture_output=True).returncode == 0


def outcome_of(project, mistake):
    path = project / "site/src" / mistake.file
    source = path.read_text()
    if source.count(mistake.right) != 1:
        return "STALE"
    if not passes(project, mistake.catcher):
        return "FAILS ALREADY"

    path.write_text(source.replace(mistake.right, mistake.wrong))
    try:
        if not passes(project, "check"):
            return "DOESN'T COMPILE"
        return "MISSED" if passes(project, mistake.catcher) else "caught"
    finally:
        path.write_text(source)


def main():
    outcomes = []
    with tempfile.TemporaryDirectory() as folder:
        project = Path(folder) / "project"
        built = shutil.ignore_patterns(".git", "tmp", "out", "dist", "node_modules")
        shutil.copytree(FOLDER.parent, project, ignore=built)
        for mistake in read_mistakes(sys.argv[1:]):
            outcomes.append(outcome_of(project, mistake))
            print(f"{outcomes[-1]}: {mistake.title} ({mistake.catcher})", flush=True)

    print(f"{outcomes.count('caught')} of {len(outcomes)} were caught.")
    return 0 if set(outcomes) == {"caught"} else 1


if __name__ == "__main__":
    sys.exit(main())
