#!/usr/bin/env python3
"""Draws sets whose names are spread over limited files, and has $PROGRAM write their placeholders for Linux.

Go then has to compile the module for other builds too. And each switch has to get every member that has a
name in an unlimited file, or in one that's limited as its own is, by the first such name.
"""
import os
import re
from pathlib import Path

from commands import check, fill, run, seeded, write_module

SETS, MEMBERS = 6, 12

# Each row has the ways to write one limit, as a file's name and its first lines. The first is no limit.
LIMITS = [
    [
        ("F.go", ""),
        ("F_unix.go", ""),
        ("linux_F.go", ""),
        ("F.x_linux.go", ""),
        ("F.go", "/*\n//go:build linux\n*/\n\n"),
        ("F.go", "/* first */\n\n// +build linux\n\n"),
        ("F.go", "// +build linux\n"),
        ("F.go", "//line other_linux.go:1\n"),
    ],
    [("F_linux.go", ""), ("F_linux.pb.go", ""), ("F_amd64_linux.go", ""), ("F_linux.go", "//line other.go:1\n")],
    [("F_amd64.go", ""), ("F_linux_x_amd64.go", "")],
    [("F_linux_amd64.go", "")],
    [("F.go", "//go:build linux\n\n"), ("F.go", "/* first */\n//go:build linux\n"), ("F.go", "// +build linux\n\n")],
    [("F.go", "//go:build !windows\n\n")],
    [("F.go", "//go:build pro\n\n")],
    [("F_linux.go", "//go:build pro\n\n")],
    [("F.go", "//go:build pro && unix\n\n"), ("F.go", "//go:build (pro&&unix)\r\n"), ("F.go", "// +build pro\n// +build unix\n\n")],
]

# The first is the one that's checked, and has all the files.
BUILDS = [("linux", "amd64", "pro"), ("linux", "amd64", ""), ("linux", "arm64", "pro"), ("windows", "amd64", "pro")]

# A set T, a switch on it, and a member's declarations with the case that each allows. VALUE is a number.
CONSTANTS = ("type T int", "x", [[("const NAME T = VALUE", "PKG.NAME")] * n for n in (1, 2, 3)])
TYPES = (
    "type T interface{ seal() }; type Box[E any] struct{}; func (Box[E]) seal() {}; var Full T = Box[int]{}",
    "x.(type)",
    [
        [("type NAME struct{}; func (NAME) seal() {}", "PKG.NAME")],
        [("type NAME struct{}; func (*NAME) seal() {}", "*PKG.NAME")],
        [("type NAME int; var _ = []T{Box[[]NAME]{}}", "PKG.Box[[]PKG.NAME]")],
    ],
)


class Module:
    def __init__(self, rng):
        self.rng, self.files = rng, {}
        self.expected = {}  # the cases that can be written, and how many can't, by the switch's file

    def add_file(self, folder, limit, code):
        name, header = self.rng.choice(LIMITS[limit])
        path = f"{folder}/{name.replace('F', f'f{len(self.files)}')}"
        self.files[path] = f"{header}package {Path(folder).name}\n{code}\n"
        return path

    def add_member(self, folder, value, declarations):
        """Returns each name's limit and case, in the order of their files."""
        names = []
        for declaration, case in declarations:
            name, limit = f"M{len(self.files)}", self.rng.choice([0, 0, *range(len(LIMITS))])
            path = self.add_file(folder, limit, fill(declaration, NAME=name, VALUE=str(value)))
            names.append((path, limit, fill(case, NAME=name)))
        return [(limit, case) for _, limit, case in sorted(names)]

    def add_set(self, folder, kind):
        declaration, subject, shapes = kind
        self.add_file(folder, 0, declaration)
        members = [self.add_member(folder, value, self.rng.choice(shapes)) for value in range(MEMBERS)]
        members += [[(0, "PKG.Box[int]")]] * (kind is TYPES)
        for own in [0, 0, *range(len(LIMITS))]:
            allowed = [[case for limit, case in names if limit in (0, own)] for names in members]
            for package, imports, prefix in [(folder, "", ""), (f"{folder}/use", f'import "sample/{folder}"', "set.")]:
                path = self.add_file(package, own, f"{imports}\nfunc _(x {prefix}T) {{\nswitch {subject} {{\n}}\n}}")
                self.expected[path] = sorted(cases[0].replace("PKG.", prefix) for cases in allowed if cases), allowed.count([])


def main():
    module = Module(seeded())
    for number in range(SETS):
        module.add_set(f"n{number}/set", [CONSTANTS, TYPES][number % 2])
    write_module("limited", module.files)

    os.environ["GOOS"], os.environ["GOARCH"], tags = BUILDS[0]
    run(os.environ["PROGRAM"], "write", "limited", "--tags", tags, exit_code=1)
    remaining = {found.path: len(found.members) for found in check("limited", "--tags", tags)}
    for path, expected in module.expected.items():
        got = sorted(re.findall(r"^case (.*):", Path("limited", path).read_text(), re.M)), remaining.get(path, 0)
        assert got == expected, f"{path}: expected {expected}, but got {got}"

    for system, architecture, tags in BUILDS:
        os.environ.update(GOOS=system, GOARCH=architecture)
        run("go", "build", "-tags", tags, "./...", folder="limited")


main()
