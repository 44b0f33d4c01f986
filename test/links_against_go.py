#!/usr/bin/env python3
"""Draws modules whose packages share files by links, and sees that `write` does no harm through them.

Afterwards Go has to compile the module, and each file outside the place has to read as it did. The files that
have nothing to do with a symbolic link have to be filled in, and what's left has to be reported.
"""
import os
import re
from pathlib import Path

from commands import findings_in, run, seeded, write_module

MODULES, FILES, LINKS = 24, 8, 4

PACKAGES = ["a", "a/inner", "b", "c"]
ENDINGS = [".go"] * 3 + ["_test.go", "_plan9.go"]

NO_PLACEHOLDER = "missingcase: no placeholder can be written for these:\n"


def link(rng, folder, target, at):
    """Makes one kind of link."""
    middle = Path(folder, f"link{rng.getrandbits(32)}")
    kind = rng.choice(["relative", "absolute", "by another link", "by a linked folder", "hard"])
    if kind == "hard":
        return at.hardlink_to(target.resolve())
    if kind == "by another link":
        middle.symlink_to(target.relative_to(folder))
        target = middle
    elif kind == "by a linked folder":
        middle.symlink_to(target.parent.relative_to(folder))
        target = middle / target.name
    at.symlink_to(target if kind == "absolute" else os.path.relpath(target, at.parent))


def draw_module(rng, folder):
    """Returns the paths of the files that have a switch, and those that miss a case in this build.

    Each package has its own number of members.
    """
    files = {f"{package}/kind.go": f"package p\ntype S int\nconst (A S = iota{'; B; C'[:rng.choice([0, 3, 6])]})\n" for package in PACKAGES}
    uses = [f"{rng.choice(PACKAGES)}/use{number}{rng.choice(ENDINGS)}" for number in range(FILES)]
    write_module(folder, files | dict.fromkeys(uses, "package p\nfunc _(s S) {\nswitch s {\ncase A:\n}\n}\n"))
    for number in range(LINKS):
        at = f"{rng.choice(PACKAGES)}/shared{number}{rng.choice(ENDINGS)}"
        link(rng, folder, folder / rng.choice(uses), folder / at)
        uses.append(at)
    has_more = {package for package in PACKAGES if "B" in files[f"{package}/kind.go"]}
    return uses, {path for path in uses if os.path.dirname(path) in has_more and not path.endswith("_plan9.go")}


def ask(*arguments, **expected):
    return run(os.environ["PROGRAM"], *arguments, **expected, seconds=60)


def main():
    rng = seeded()
    for number in range(MODULES):
        folder = Path(f"links{number}").resolve()
        (uses, forgetful), place = draw_module(rng, folder), rng.choice([".", ".", *PACKAGES])
        before = {path: (folder / path).read_text() for path in uses}
        targets = {(folder / path).resolve() for path in uses if (folder / path).is_symlink()}
        linked = {path for path in uses if (folder / path).resolve() in targets}
        missing = {path for path in forgetful if Path(path).is_relative_to(place)}
        report = ask("check", "--in", place, folder, exit_code=int(bool(missing)))
        paths = [found.path for found in findings_in(report)]
        assert set(paths) == missing, f"{folder.name}: {report}"

        left = "".join(line for path, line in zip(paths, report.splitlines(keepends=True)) if path in linked)
        warning = NO_PLACEHOLDER + left if left else ""
        patch = ask("diff", "--in", place, folder, exit_code=int(bool(missing)), stderr=warning)
        ask("write", "--in", place, folder, exit_code=int(bool(left)), stderr=warning)
        run("go", "vet", "./...", folder=folder)
        changed = {path for path in uses if (folder / path).read_text() != before[path]}
        assert place == "." or all(path.startswith(f"{place}/") for path in changed), f"{folder.name}: --in {place} changed {changed}"
        assert changed == missing - linked == set(re.findall(r"^\+\+\+ b/(.*)", patch, re.M)), f"{folder.name}: changed {changed}"


main()
