#!/usr/bin/env python3
"""Draws modules whose packages share files by links, and sees that `write` does no harm through them.

Afterwards Go has to compile the module, and each file outside the place has to read as it did. The files that
have nothing to do with a symbolic link have to be filled in, and what's left has to be reported.
"""
import os
import re
import subprocess
from pathlib import Path

from commands import run, seeded, write_module

MODULES, FILES, LINKS = 24, 8, 4

PACKAGES = ["a", "a/inner", "b", "c"]
ENDINGS = [".go"] * 3 + ["_test.go", "_plan9.go"]


def link(rng, folder, target, at):
    """Makes one kind of link."""
    middle = Path(folder, f"link{rng.getrandbits(32)}")
    kind = rng.choice(["relative", "absolute", "by another link", "by a linked folder", "hard"])
    if kind == "hard":
        return at.hardlink_to(target.resolve())
    if kind == "by another link":
        middle.symlink_to(target.relative_to(folder))
        target = middle
    elif kind == "by a linked folder":
        middle.symlink_to(target.parent.relative_to(folder))
        target = middle / target.name
    at.symlink_to(target if kind == "absolute" else os.path.relpath(target, at.parent))


def draw_module(rng, folder):
    """Returns the paths of the files that have a switch. Each package has its own number of members."""
    files = {f"{package}/kind.go": f"package p\ntype S int\nconst (A S = iota{'; B; C'[:rng.choice([0, 3, 6])]})\n" for package in PACKAGES}
    uses = [f"{rng.choice(PACKAGES)}/use{number}{rng.choice(ENDINGS)}" for number in range(FILES)]
    write_module(folder, files | dict.fromkeys(uses, "package p\nfunc _(s S) {\nswitch s {\ncase A:\n}\n}\n"))
    for number in range(LINKS):
        at = f"{rng.choice(PACKAGES)}/shared{number}{rng.choice(ENDINGS)}"
        link(rng, folder, folder / rng.choice(uses), folder / at)
        uses.append(at)
    return uses


def ask(*arguments):
    return subprocess.run([os.environ["PROGRAM"], *arguments], capture_output=True, text=True, timeout=60)


def reported_in(text):
    return set(re.findall(r"^(\S+\.go):\d+:\d+: switch on", text, re.M))


def main():
    rng = seeded()
    for number in range(MODULES):
        folder = Path(f"links{number}").resolve()
        uses, place = draw_module(rng, folder), rng.choice([".", ".", *PACKAGES])
        before = {path: (folder / path).read_text() for path in uses}
        targets = {(folder / path).resolve() for path in uses if (folder / path).is_symlink()}
        linked = {path for path in uses if (folder / path).resolve() in targets}
        missing = reported_in(ask("check", "--in", place, folder).stdout)

        shown, written = ask("diff", "--in", place, folder), ask("write", "--in", place, folder)
        run("go", "vet", "./...", folder=folder)
        changed = {path for path in uses if (folder / path).read_text() != before[path]}
        assert place == "." or all(path.startswith(f"{place}/") for path in changed), f"{folder.name}: --in {place} changed {changed}"
        assert changed == missing - linked == set(re.findall(r"^\+\+\+ b/(.*)", shown.stdout, re.M)), f"{folder.name}: changed {changed}"
        assert reported_in(written.stderr) == reported_in(shown.stderr) == missing & linked, f"{folder.name}: {written}"
        assert written.returncode == bool(missing & linked), f"{folder.name}: {written}"


main()
