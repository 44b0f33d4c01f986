#!/usr/bin/env python3
"""Draws modules whose switches nest and share lines, and runs $PROGRAM on a drawn place in each.

A plain model knows where each switch begins and what it's missing, and so which ones the place has.
"""
import os
import re
import shutil
from collections import Counter, namedtuple
from pathlib import Path

from commands import check, run, seeded, write_module

MODULES = 150

PROGRAM = os.environ["PROGRAM"]
MEMBERS = ["A", "B", "C"]
PATHS = ["a.go", "bill/a.go", "bill/a.go.go", "bill/a_test.go", "bill/tax/a.go", "billing/a.go", "tax/a.go"]
OTHERS = {"k/k.go": "package k\ntype K int\nconst (A K = iota; B; C)\n", "later/a.go": "//go:build later\n\npackage p\n"}

Switch = namedtuple("Switch", "path line column missing")


def draw_file(rng, path, switches):
    """Returns the file's text, and adds its switches to the list. Each is on a call, so none is an earlier check."""
    is_hidden = rng.random() < 0.5  # Then a placeholder needs a new import, which moves every switch.
    text = f'package p\nimport "sample/k"\nfunc _(get func() k.K{", k int" * is_hidden}) {{\n'

    def add_switches(depth):
        nonlocal text
        for _ in range(rng.randrange(4 - depth)):
            covered = [value for value in range(len(MEMBERS)) if rng.random() < 0.5]
            missing = [name for value, name in enumerate(MEMBERS) if value not in covered]
            switches.append(Switch(path, text.count("\n") + 1, len(text) - text.rfind("\n"), missing))
            text += "switch get() {" + rng.choice([" ", "\n"])
            for value in covered:
                text += f"case {value}: "
                add_switches(depth + 1)
            text += "}" + rng.choice(["; ", "\n"])

    add_switches(0)
    return text + "}\n"


def draw_place(rng, switches):
    """Returns the place, and the switches that it has, or None if nothing is checked there."""
    if switches and rng.random() < 0.6:
        path, line, column, _ = rng.choice(switches)
        numbers = [number + (rng.random() < 0.15) for number in rng.choice([[line], [line, column]])]
        inside = [s for s in switches if s.path == path and [s.line, s.column][: len(numbers)] == numbers]
        return ":".join(map(str, [path, *numbers])), inside or None

    place = rng.choice([*PATHS, *OTHERS, ".", "bil", "bill", "bill/", "bill/tax", "billing", "k", "later", "tax/"])
    files = [path for path in [*PATHS, "k/k.go"] if Path(path).is_relative_to(place)]
    return place, [s for s in switches if s.path in files] if files else None


def read_module():
    return {path: Path("drawn", path).read_text() for path in [*PATHS, *OTHERS]}


def try_module(rng):
    switches = []
    files = {**{path: draw_file(rng, path, switches) for path in PATHS}, **OTHERS}
    today = Counter((s.path, name) for s in switches for name in s.missing)
    record = +Counter({omission: count - rng.randrange(2) for omission, count in today.items() if rng.random() < 0.4})
    lines = "".join(f"{path}\t_\tk.K\t{name}\t{count}\n" for (path, name), count in record.items())
    shutil.rmtree("drawn", ignore_errors=True)
    write_module("drawn", {**files, "missingcase.accepted": lines})

    place, inside = draw_place(rng, switches)
    place, is_all = rng.choice(["", "./"]) + place, rng.random() < 0.3
    options = ["--in", place, *["--all"] * is_all, "drawn"]
    if inside is None:
        for command in ["check", "diff", "write"]:
            assert run(PROGRAM, command, *options, exit_code=2, stderr=f"missingcase: nothing is checked in {place}\n") == ""
        assert read_module() == files
        return

    due = [(s, [name for name in s.missing if s in inside and (is_all or record[s.path, name] < today[s.path, name])]) for s in switches]
    report = "".join(f"{s.path}:{s.line}:{s.column}: switch on k.K is missing {', '.join(names)}\n" for s, names in due if names)
    assert run(PROGRAM, "check", *options, exit_code=int(bool(report)), stderr="") == report, place

    added = Counter(s.path for s, names in due for _ in names)
    patch = run(PROGRAM, "diff", *options, exit_code=int(bool(report)), stderr="")
    assert re.findall(r"^\+\+\+ b/(.*)", patch, re.M) == list(added) and patch.count("TODO") == added.total(), place
    summary = "".join(f"{path}: added {count} case{'s' * (count > 1)}\n" for path, count in added.items())
    assert run(PROGRAM, "write", *options, stderr="") == summary, place
    assert [path for path, text in read_module().items() if text != files[path]] == list(added), place

    # A new member has every switch reported, in order, so this shows which ones gained the cases.
    write_module("drawn", {"k/k.go": OTHERS["k/k.go"] + "const New K = 9\n"})
    left = [found.members for found in check("drawn", "--all", exit_code=int(bool(switches)))]
    assert left == [[name for name in s.missing if name not in names] + ["New"] for s, names in due], place


rng = seeded()
for _ in range(MODULES):
    try_module(rng)
