#!/usr/bin/env python3
"""Compares the built program, $PROGRAM, with what random Go functions really do when they're run.

The closed sets are random too. Each function is run for every member and every outcome of its coin
tosses, with a probe before each switch. A member that meets a switch with no case for it has to be
reported. In a function that has no loop and changes nothing, no other member may be. Then the
placeholders are written and compiled.
"""
import os
import re
import shutil
from collections import defaultdict
from pathlib import Path

import drawn_sets
from commands import check, names_of, run, seeded, write_module

FUNCTIONS_PER_SET = 60

RUNS = """package runs

import "fmt"

// The choices of the current run, which TryAll counts through like an odometer.
var choices, limits []int
var made int

func Choose(n int) int {
	if made == 12 { panic("long enough") }
	if made == len(choices) { choices, limits = append(choices, 0), append(limits, n) }
	made++
	return choices[made-1]
}

type Meeting struct{ Set, Line, Member int }

var Met = map[Meeting]bool{}
var Functions []func()

func TryAll() {
	for _, f := range Functions {
		for more := true; more; more = len(choices) > 0 {
			made = 0
			func() { defer func() { recover() }(); f() }()
			for len(choices) > 0 {
				last := len(choices) - 1
				if choices[last]++; choices[last] < limits[last] { break }
				choices, limits = choices[:last], limits[:last]
			}
		}
	}
	for m := range Met { fmt.Println(m.Set, m.Line, m.Member) }
}
"""

# This goes beside each set's declarations.
HELPERS = """
type Holder struct{ S T }
type Anything = any

func Coin() bool { return runs.Choose(2) == 1 }
func Fresh() T { return all[runs.Choose(len(all))] }
func Probe(line int, value T) { runs.Met[runs.Meeting{number, line, slices.Index(all, value)}] = true }
"""


class Source:
    """Writes one set's functions twice, with the same line numbers: as they are, and with probes."""

    def __init__(self, rng, number, closed_set):
        self.rng, self.number, self.set, self.on_types = rng, number, closed_set, closed_set.is_types
        self.plain, self.probed = [], []
        self.covered = {}  # the members that have a case, by the switch's line
        self.exact = set()  # the lines of the switches in simple functions
        self.add(f'package use; import (. "sample/set{number}"; "sample/runs")')
        self.add("func init() { runs.Functions = append(runs.Functions,")
        for _ in range(FUNCTIONS_PER_SET):
            self.function()
        self.add(")}")

    def files(self, lines):
        declarations = [
            'package set; import ("slices"; "sample/runs")',
            f"const number = {self.number}",
            f"var all = []T{{{', '.join(self.set.members.values())}}}",
            *self.set.declarations,
            HELPERS,
        ]
        return {
            f"set{self.number}/set.go": "\n".join(declarations),
            f"use{self.number}/functions.go": "\n".join(lines) + "\n",
        }

    def add(self, line, probe=""):
        self.plain.append(line)
        self.probed.append(probe + line)

    def function(self):
        self.is_simple = self.rng.random() < 0.4
        setup, self.subject, changes = self.rng.choice([
            ("v := Fresh()", "v", []),
            ("v := Holder{S: Fresh()}", "v.S", ["v = Holder{Fresh()}"]),
        ] + [
            ("v := Fresh(); p := &v; _ = p", "v", ["*p = Fresh()"]),
            ("v := Fresh(); set := func() { v = Fresh() }; _ = set", "v", ["set()"]),
            ("v := &Holder{S: Fresh()}; w := v; _ = w", "v.S", ["w.S = Fresh()"]),
        ] * (not self.is_simple))
        self.changes = [f"{self.subject} = Fresh()", *changes]
        self.add(f"func() {{ {setup}")
        if not self.is_simple:
            self.add("top: if Coin() { goto top }")
        self.block(3, [])
        self.switch(0, [])
        self.add("},")

    def any_case(self):
        spellings, _ = self.rng.choice(self.set.cases)
        return self.rng.choice(spellings)

    def condition(self, depth, extra=()):
        if depth and self.rng.random() < 0.4:
            left, right = self.condition(depth - 1, extra), self.condition(depth - 1, extra)
            return self.rng.choice([f"({left} && {right})", f"({left} || {right})", f"!({left})"])
        tests = ["Coin()", *extra]
        if not self.on_types:
            operator = self.rng.choice(self.set.operators)
            constant = self.any_case()
            tests += [f"{self.subject} {operator} {constant}", f"{constant} {operator} {self.subject}"]
        return self.rng.choice(tests)

    def block(self, depth, jumps):
        for _ in range(self.rng.randrange(4) if depth else 0):
            kinds = [self.branch, self.branch, self.switch]
            self.rng.choice(kinds if self.is_simple else kinds + [self.loop, self.change])(depth - 1, jumps)

    def body(self, depth, jumps):
        self.block(depth, jumps)
        if self.rng.random() < 0.5:
            leave = ["return", 'panic("no")', *jumps]
            self.add(self.rng.choice(leave if self.is_simple else leave + ["if Coin() { goto top }"]))

    def branch(self, depth, jumps):
        if self.on_types:
            assertion = f"_, ok := {self.subject}.({self.any_case()})"
            join = self.rng.choice(["ok &&", "ok ||", "!ok &&", "!ok ||"])
            self.add(f"if {assertion}; {join} {self.condition(1, ['ok', '!ok'])} {{")
        else:
            self.add(f"if {self.condition(2)} {{")
        self.body(depth, jumps)
        if self.rng.random() < 0.3:
            self.add("} else {")
            self.body(depth, jumps)
        self.add("}")

    def loop(self, depth, jumps):
        self.add(self.rng.choice([f"for Coin() && {self.condition(1)} {{", "for range 2 {"]))
        self.body(depth, ["break", "continue"])
        self.add("}")

    def change(self, depth, jumps):
        self.add(self.rng.choice(self.changes))

    def switch_form(self, cases):
        """Returns what follows `switch`, the ways to write a case there, and the ways to join two."""
        subject = self.subject
        if self.on_types:
            box = self.rng.choice(["", "", "", "any", "interface{}", "(Anything)"])
            return f"{box}({subject}).(type)" if box else f"{subject}.(type)", ["{}"], [", "]
        plain = (subject, ["{}"], [", "])
        converted = (f"{self.set.basic}({subject})", [self.set.basic + "({})"], [", "])
        no_tag = ("", [subject + " == {}", "{} == " + subject, f"(({subject}) == ({{}}))"], [", ", " || "])
        return self.rng.choice([plain, plain, converted] + [no_tag] * 2 * bool(cases))

    def switch(self, depth, jumps):
        line = len(self.plain) + 1
        cases = self.rng.sample(self.set.cases, self.rng.randrange(3))
        self.covered[line] = set().union(*(members for _, members in cases))
        if self.is_simple:
            self.exact.add(line)
        tag, forms, joins = self.switch_form(cases)
        self.add(f"switch {tag} {{", f"Probe({line}, {self.subject}); ")
        tests = [self.rng.choice(forms).format(self.rng.choice(spellings)) for spellings, _ in cases]
        if tests and self.rng.random() < 0.3:
            tests = [self.rng.choice(joins).join(tests)]
        clauses = [f"case {test}:" for test in tests]
        clauses += ["default:"] * (self.rng.random() < 0.3)
        self.rng.shuffle(clauses)
        for clause in clauses:
            self.add(clause)
            self.body(depth, jumps + ["break"])
            if not self.on_types and clause != clauses[-1] and self.rng.random() < 0.2:
                self.add("fallthrough")
        self.add("}")


def write_modules(sources):
    imports = "".join(f'import _ "sample/use{source.number}"\n' for source in sources)
    shared = {
        "main.go": f'package main\n{imports}import "sample/runs"\nfunc main() {{ runs.TryAll() }}\n',
        "runs/runs.go": RUNS,
    }
    for source in sources:
        write_module("plain", shared | source.files(source.plain))
        write_module("probed", shared | source.files(source.probed))


def compare_with_runs(sources):
    met, reported = defaultdict(set), defaultdict(set)
    for meeting in run("go", "run", ".", folder="probed").splitlines():
        number, line, member = map(int, meeting.split())
        met[number, line].add(list(sources[number].set.members)[member])

    for found in check("plain"):
        reported[found.path, found.line] = {names_of(member)[0] for member in found.members}

    mistakes = []
    for source in sources:
        path = f"use{source.number}/functions.go"
        for line, covered in source.covered.items():
            unhandled, asked_for = met[source.number, line] - covered, reported[path, line]
            most = unhandled if line in source.exact else set(source.set.members) - covered
            if not unhandled <= asked_for <= most:
                mistakes.append(f"{path}:{line}: runs gave {unhandled}, and the report {asked_for}")
    assert not mistakes, "\n".join(mistakes)
    switches, exact = sum(len(s.covered) for s in sources), sum(len(s.exact) for s in sources)
    print(f"compared {switches} switches, {exact} of them exactly")


def read_functions(folder):
    return [line for path in sorted(Path(folder).glob("*/functions.go")) for line in path.read_text().splitlines()]


def look_for_repeats(source):
    """The compiler allows a repeat in a switch with no tag, or on a bool. This needs gofmt's indents."""
    covered, handled = iter(source.covered.values()), {}
    text = Path(f"plain/use{source.number}/functions.go").read_text()
    for indent, case in re.findall(r'^(\t*)(?:switch |(case .*):\n\t*panic\("TODO)', text, re.M):
        if case:
            member = re.search(r"\*?M\d", case)[0]
            assert member not in handled[indent], f"use{source.number}: {case} is a repeat"
            handled[indent].add(member)
        else:
            handled[indent] = set(next(covered))


def try_placeholders(program, sources):
    run("gofmt", "-w", "plain")
    before = read_functions("plain")
    shutil.copytree("plain", "patched")
    Path("cases.diff").write_text(run(program, "diff", "plain", exit_code=1))
    run("git", "init", "-q", folder="patched")
    run("git", "apply", "../cases.diff", folder="patched")
    run(program, "write", "plain")

    assert read_functions("plain") == read_functions("patched"), "diff and write disagree"
    after = iter(read_functions("plain"))
    assert all(line in after for line in before), "a line was lost"
    assert run(program, "check", "plain") == run("gofmt", "-l", "plain") == ""
    run("go", "build", "-o", os.devnull, folder="plain")
    for source in sources:
        look_for_repeats(source)


def main():
    rng = seeded()
    sources = [Source(rng, number, closed_set) for number, closed_set in enumerate(drawn_sets.draw(rng))]
    write_modules(sources)
    compare_with_runs(sources)
    try_placeholders(os.environ["PROGRAM"], sources)


main()
