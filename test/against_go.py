#!/usr/bin/env python3
"""Compares the built program, $PROGRAM, with what random Go functions really do when they're run.

Each function is run for every member and every outcome of its coin tosses, with a probe before each
switch. A member that meets a switch with no case for it has to be reported. In a function that has no
loop and changes nothing, no other member may be. Then the placeholders are written and compiled.
"""
import os
import random
import re
import shutil
import subprocess
import sys
from pathlib import Path

FUNCTIONS = 600

PRELUDE = """package main

import "fmt"

type Status int

const (A Status = iota; B; C; D; Bee = B)

type Shape interface{ shape() }
type Round interface{ Shape; round() }
type (Circle struct{}; Oval struct{}; Ring = Circle)

func (Circle) shape() {}
func (Circle) round() {}
func (*Oval) shape() {}

var statuses = []Status{A, B, C, D}
var shapes = []Shape{Circle{}, &Circle{}, &Oval{}}

type Holder struct{ s Status; x Shape }

// The choices of the current run, which main counts through like an odometer.
var choices, limits []int
var made int

func choose(n int) int {
	if made == 12 { panic("long enough") }
	if made == len(choices) { choices, limits = append(choices, 0), append(limits, n) }
	made++
	return choices[made-1]
}

func coin() bool { return choose(2) == 1 }
func status() Status { return statuses[choose(len(statuses))] }
func shape() Shape { return shapes[choose(len(shapes))] }

var met = map[string]bool{}

func probe(line int, value any) {
	name := fmt.Sprintf("%T", value)
	if s, isStatus := value.(Status); isStatus { name = "ABCD"[s:s+1] }
	met[fmt.Sprint(line, " ", name)] = true
}

func main() {
	for _, f := range functions {
		for more := true; more; more = len(choices) > 0 {
			made = 0
			func() { defer func() { recover() }(); f() }()
			for len(choices) > 0 {
				last := len(choices) - 1
				if choices[last]++; choices[last] < limits[last] { break }
				choices, limits = choices[:last], limits[:last]
			}
		}
	}
	for meeting := range met { fmt.Println(meeting) }
}
"""

# What may be written in a case, and the members that it matches.
CONSTANTS = {"A": {"A"}, "Bee": {"B"}, "2": {"C"}, "D": {"D"}}
TYPES = {"Ring": {"Circle"}, "*Circle": {"*Circle"}, "*Oval": {"*Oval"}, "Round": {"Circle", "*Circle"}}


class Source:
    """Writes the functions twice, with the same line numbers: as they are, and with probes."""

    def __init__(self, rng):
        self.rng = rng
        self.plain, self.probed = ["package main"], ["package main"]
        self.covered = {}  # the members that have a case, by the switch's line
        self.exact = set()  # the lines of the switches in simple functions

    def add(self, line, probe=""):
        self.plain.append(line)
        self.probed.append(probe + line)

    def function(self, name):
        self.is_simple, self.on_types = self.rng.random() < 0.4, self.rng.random() < 0.4
        field, self.fresh = ("x", "shape()") if self.on_types else ("s", "status()")
        setup, self.subject, changes = self.rng.choice([
            ("v := {fresh}", "v", []),
            ("v := Holder{{{field}: {fresh}}}", "v.{field}", ["v = Holder{{status(), shape()}}"]),
        ] + [
            ("v := {fresh}; p := &v; _ = p", "v", ["*p = {fresh}"]),
            ("v := {fresh}; set := func() {{ v = {fresh} }}; _ = set", "v", ["set()"]),
            ("v := &Holder{{{field}: {fresh}}}; w := v; _ = w", "v.{field}", ["w.{field} = {fresh}"]),
        ] * (not self.is_simple))
        fill = lambda text: text.format(field=field, fresh=self.fresh)
        self.subject = fill(self.subject)
        self.changes = [f"{self.subject} = {self.fresh}"] + [fill(change) for change in changes]
        self.add(f"func {name}() {{ {fill(setup)}")
        if not self.is_simple:
            self.add("top: if coin() { goto top }")
        self.block(3, [])
        self.switch(0, [])
        self.add("}")

    def condition(self, depth, extra=()):
        if depth and self.rng.random() < 0.4:
            left, right = self.condition(depth - 1, extra), self.condition(depth - 1, extra)
            return self.rng.choice([f"({left} && {right})", f"({left} || {right})", f"!({left})"])
        tests = ["coin()", *extra]
        if not self.on_types:
            operator = self.rng.choice(["==", "==", "!=", "<", ">="])
            constant = self.rng.choice(list(CONSTANTS))
            tests += [f"{self.subject} {operator} {constant}", f"{constant} {operator} {self.subject}"]
        return self.rng.choice(tests)

    def block(self, depth, jumps):
        for _ in range(self.rng.randrange(4) if depth else 0):
            kinds = [self.branch, self.branch, self.switch]
            self.rng.choice(kinds if self.is_simple else kinds + [self.loop, self.change])(depth - 1, jumps)

    def body(self, depth, jumps):
        self.block(depth, jumps)
        if self.rng.random() < 0.5:
            leave = ["return", 'panic("no")', *jumps]
            self.add(self.rng.choice(leave if self.is_simple else leave + ["if coin() { goto top }"]))

    def branch(self, depth, jumps):
        if self.on_types:
            assertion = f"_, ok := {self.subject}.({self.rng.choice(list(TYPES))})"
            join = self.rng.choice(["ok &&", "ok ||", "!ok &&", "!ok ||"])
            self.add(f"if {assertion}; {join} {self.condition(1, ['ok', '!ok'])} {{")
        else:
            self.add(f"if {self.condition(2)} {{")
        self.body(depth, jumps)
        if self.rng.random() < 0.3:
            self.add("} else {")
            self.body(depth, jumps)
        self.add("}")

    def loop(self, depth, jumps):
        self.add(self.rng.choice([f"for coin() && {self.condition(1)} {{", "for range 2 {"]))
        self.body(depth, ["break", "continue"])
        self.add("}")

    def change(self, depth, jumps):
        self.add(self.rng.choice(self.changes))

    def switch(self, depth, jumps):
        line, table = len(self.plain) + 1, TYPES if self.on_types else CONSTANTS
        cases = self.rng.sample(list(table), self.rng.randrange(3))
        self.covered[line] = set().union(*(table[case] for case in cases))
        if self.is_simple:
            self.exact.add(line)
        self.add(f"switch {self.subject}{'.(type)' * self.on_types} {{", f"probe({line}, {self.subject}); ")
        clauses = [f"case {case}:" for case in cases] + ["default:"] * (self.rng.random() < 0.3)
        self.rng.shuffle(clauses)
        for clause in clauses:
            self.add(clause)
            self.body(depth, jumps + ["break"])
            if not self.on_types and clause != clauses[-1] and self.rng.random() < 0.2:
                self.add("fallthrough")
        self.add("}")


def run(*command, folder=".", exit_code=0):
    ran = subprocess.run(command, cwd=folder, capture_output=True, text=True, timeout=300)
    assert ran.returncode == exit_code, f"{command} exited with {ran.returncode}: {ran.stdout}{ran.stderr}"
    return ran.stdout


def write_module(folder, lines):
    folder.mkdir()
    (folder / "go.mod").write_text("module sample\n\ngo 1.24\n")
    (folder / "main.go").write_text(PRELUDE)
    (folder / "functions.go").write_text("\n".join(lines) + "\n")


def compare_with_runs(program, source):
    write_module(Path("probed"), source.probed)
    unhandled = {line: set() for line in source.covered}
    for meeting in run("go", "run", ".", folder="probed").splitlines():
        line, member = meeting.replace("main.", "").split()
        unhandled[int(line)] |= {member} - source.covered[int(line)]

    reported = {line: set() for line in source.covered}
    report = re.sub(r" \(.*?\)", "", run(program, "check", "plain", exit_code=1))
    for line, members in re.findall(r"^functions.go:(\d+):.* is missing (.*)$", report, re.M):
        reported[int(line)] = set(members.split(", "))

    for line in source.covered:
        context = f"line {line}: runs gave {unhandled[line]}, and the report {reported[line]}"
        assert unhandled[line] <= reported[line] and not reported[line] & source.covered[line], context
        assert line not in source.exact or unhandled[line] == reported[line], context
    print(f"compared {len(source.covered)} switches, {len(source.exact)} of them exactly")


def try_placeholders(program):
    functions = Path("plain/functions.go")
    run("gofmt", "-w", "plain")
    before = functions.read_text().splitlines()
    shutil.copytree("plain", "patched")
    Path("cases.diff").write_text(run(program, "diff", "plain", exit_code=1))
    run("git", "init", "-q", folder="patched")
    run("git", "apply", "../cases.diff", folder="patched")
    run(program, "write", "plain")

    assert functions.read_text() == Path("patched/functions.go").read_text(), "diff and write disagree"
    after = iter(functions.read_text().splitlines())
    assert all(line in after for line in before), "a line was lost"
    assert run(program, "check", "plain") == run("gofmt", "-l", "plain") == ""
    run("go", "build", "-o", os.devnull, folder="plain")


def main():
    source = Source(random.Random(int(sys.argv[1]) if len(sys.argv) > 1 else 1))
    names = [f"f{number}" for number in range(FUNCTIONS)]
    for name in names:
        source.function(name)
    source.add(f"var functions = []func(){{{', '.join(names)}}}")
    write_module(Path("plain"), source.plain)
    compare_with_runs(os.environ["PROGRAM"], source)
    try_placeholders(os.environ["PROGRAM"])


main()
