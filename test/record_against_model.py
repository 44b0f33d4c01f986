#!/usr/bin/env python3
"""Draws edits to a module, and runs one of $PROGRAM's commands after each, in one of two builds.

The report, the record and the summaries have to match a plain model's, which knows what each switch is missing.
"""
import os
from collections import Counter
from pathlib import Path

from commands import check, names_of, run, seeded, write_module

STEPS = 150

FILES = {"a.go": "", "b_test.go": "", "excused.go": "", "pro.go": "//go:build pro\n\n"}
SETS = {"K": ["A", "B", "C", "D"], "L": ["X", "Y", "Z"]}
FUNCTIONS = {"init": "func init() {", "_": "var _ = func() {", "T._": "func (*T) _() {"}  # Each may be repeated.
RECORD = Path("drawn/missingcase.accepted")


class Module:
    def __init__(self, rng):
        self.rng, self.switches = rng, []
        self.values = {name: at for names in SETS.values() for at, name in enumerate(names[:2])}
        for _ in range(12):
            self.add_switch()

    def names_of(self, group):
        return [name for name in SETS[group] if name in self.values]

    def add_switch(self):
        rng, group = self.rng, self.rng.choice(list(SETS))
        cases = [name for name in self.names_of(group) if rng.random() < 0.4]
        self.switches.append((rng.choice(list(FILES)), rng.choice(list(FUNCTIONS)), group, cases, rng.random() < 0.3))

    def edit(self):
        rng, kind = self.rng, self.rng.randrange(6)
        if kind == 0:
            self.add_switch()
        elif kind == 1 and self.switches:
            self.switches.pop()
        elif kind == 2:  # This adds or renumbers a constant, perhaps to another's value.
            self.values[rng.choice(rng.choice(list(SETS.values())))] = rng.randrange(4)
        elif kind == 3:
            rng.shuffle(self.switches)

    def write(self, tags):
        """Returns each checked switch's position, the first fields of its lines, and its missing members' names."""
        constants = "".join(f"const {name} {group} = {self.values[name]}\n" for group in SETS for name in self.names_of(group))
        files = {"sets.go": f"package m\ntype ( K int; L int; T int )\n{constants}", "missingcase.policy": "allow default in excused.go"}
        found = []
        for path, function, group, cases, has_default in sorted(self.switches, key=lambda switch: switch[0]):
            covered = {self.values[name] for name in cases}
            body = "".join(f"case {value}: ; " for value in covered) + "default:" * has_default
            files[path] = files.get(path, f"{FILES[path]}package m\n") + f"{FUNCTIONS[function]}\nswitch {group}(0) {{ {body} }}}}\n"
            members = {}
            for name in self.names_of(group):
                members.setdefault(self.values[name], []).append(name)
            if (path != "pro.go" or tags) and not (path == "excused.go" and has_default):
                missing = [names for value, names in members.items() if value not in covered]
                found.append((f"{path}:{len(files[path].splitlines())}:1", (path, function, group), missing))
        for path in FILES:
            Path("drawn", path).unlink(missing_ok=True)
        write_module("drawn", files)
        return found


def pruned(record, today, tags):
    is_unchecked = lambda path: path == "pro.go" and not tags and Path("drawn", path).exists()
    return +Counter({line: count if is_unchecked(line[0]) else min(count, today[line]) for line, count in record.items()})


def expect_check(found, record, today, tags):
    """Returns the findings."""
    expected = []
    for position, fields, missing in found:
        left = [name for names in missing if any(record[*fields, name] < today[*fields, name] for name in names) for name in names]
        expected += [(position, left)] * bool(left)
    stale = len(record - pruned(record, today, tags))
    note = f"missingcase: prune would change {stale} of the accepted lines\n" * bool(stale)
    findings = check("drawn", *tags, exit_code=int(bool(expected)), stderr=note)
    got = [(f"{it.path}:{it.line}:{it.column}", [name for member in it.members for name in names_of(member)]) for it in findings]
    assert got == expected, f"expected {expected}, but got {got}"
    return findings


def main():
    rng = seeded()
    module, record = Module(rng), Counter()
    for _ in range(STEPS):
        module.edit()
        tags = rng.choice([[], ["--tags", "pro"]])
        found = module.write(tags)
        today = Counter((*fields, name) for _, fields, missing in found for names in missing for name in names)
        findings, before = expect_check(found, record, today, tags), record
        command = rng.choice(["accept", "prune", None, None])
        if not command:
            continue

        record = before | today if command == "accept" else pruned(before, today, tags)
        lines, counts = len(record.keys() ^ before.keys()), sum(record[line] != before[line] for line in record.keys() & before.keys())
        summary = f"added {lines}, raised {counts}" if command == "accept" else f"removed {lines}, lowered {counts}"
        assert run(os.environ["PROGRAM"], command, "drawn", *tags, stderr="") == f"missingcase.accepted: {summary}\n"
        saved = RECORD.read_text() if RECORD.exists() else ""
        assert saved == "".join("\t".join([*line, f"{count}\n"]) for line, count in sorted(record.items())), saved
        assert expect_check(found, record, today, tags) == ([] if command == "accept" else findings)


main()
