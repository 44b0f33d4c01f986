#!/usr/bin/env python3
"""Draws ways to put a T or a *T in a sealed interface, and sees that $PROGRAM notices each.

Each drawn program has types of its own, so that no other's stores can speak for them. It stores one
member plainly and another in the drawn way, and has a case for the first. Running it shows what gets
to the switch, and the report has to ask for just that.
"""
import os
import re
from pathlib import Path

from commands import fill, run, seeded, write_module

PROGRAMS = 600

HEADER = """package main

import ("errors"; "fmt"; "reflect"; "runtime")

var _, _ = errors.As, reflect.Int

func main() {}
func Ready[E any](value E) chan E { c := make(chan E, 1); c <- value; close(c); return c }
func met(x any) { _, _, line, _ := runtime.Caller(1); fmt.Printf("%d %T\\n", line, x) }
"""

METHODS = ["wide#() {}", "narrow#() {}", "other#() {}", "fault#() {}", "Error() string { return `` }"]

# Each program puts its number in the place of #. Nothing stores a *Bystander#, though it would fit.
DECLARATIONS = [
    "type Wide# interface{ wide#() }",
    "type Narrow# interface{ Wide#; narrow#() }",
    "type Other# interface{ other#() }",
    "type Fault# interface{ error; fault#() }",
    "type M# struct{}",
    "type Bystander# struct{}",
    "var _ = &Bystander#{}",
    *(f"func ({name}#) {method}" for name in ["M", "Bystander"] for method in METHODS),
]
SEALED = ["Wide#", "Narrow#", "Other#", "Fault#"]
OPEN = ["any", "error"]

# The type that's stored plainly, and the one that's stored in the drawn way.
FORMS = [("M#", "*M#"), ("*M#", "M#")]

# Each gets a VALUE, whose type is X, into the variable out, whose type is the interface TO.
CONVERSIONS = [
    "out = VALUE",
    "_, (out) = 0, VALUE",
    "out = TO(VALUE)",
    "var y TO = VALUE; out = y",
    "var y, _ TO = VALUE, nil; out = y",
    "var y TO; y, z := VALUE, 0; out, _ = y, z",
    "var y, _ TO = func() (X, TO) { return VALUE, nil }(); out = y",
    "_, out = func() (int, X) { return 0, VALUE }()",
    "out, _ = map[int]X{0: VALUE}[0]",
    "out, _ = <-Ready(VALUE)",
    "select { case out = <-Ready(VALUE): }",
    "c := make(chan TO, 1); c <- VALUE; out = <-c",
    "c := make(chan TO, 1); select { case c <- VALUE: out = <-c }",
    "out = func() TO { return VALUE }()",
    "_, out = func() (int, TO) { return func() (int, X) { return 0, VALUE }() }()",
    "func(y TO) { out = y }(VALUE)",
    "func(_ int, y ...TO) { out = y[1] }(0, nil, VALUE)",
    "func(_ int, y ...TO) { out = y[0] }(func() (int, X) { return 0, VALUE }())",
    "func() { defer func(y TO) { out = y }(VALUE) }()",
    "c := make(chan TO); go func(y TO) { c <- y }(VALUE); out = <-c",
    "out = <-Ready[TO](VALUE)",
    "out = append([]TO{}, VALUE)[0]",
    "out = []TO{VALUE}[0]",
    "out = [...]TO{2: VALUE}[2]",
    "out = [][]TO{{VALUE}}[0][0]",
    "out = map[int]TO{0: VALUE}[0]",
    "out = struct{ n int; y TO }{0, VALUE}.y",
    "out = struct{ n int; y TO }{y: VALUE}.y",
    "out = []*struct{ y TO }{{VALUE}}[0].y",
    "var y struct{ list [1]TO }; y.list[0] = VALUE; out = y.list[0]",
    "for out = range map[TO]int{VALUE: 0} {}",
    "m := map[TO]int{}; m[VALUE]++; for out = range m {}",
    "for _, out = range []X{VALUE} {}",
    "for _, out = range [1]X{VALUE} {}",
    "for _, out = range &[1]X{VALUE} {}",
    "for _, out = range map[int]X{0: VALUE} {}",
    "for out = range map[X]int{VALUE: 0} {}",
    "for out = range Ready(VALUE) {}",
    "for out = range func(yield func(X) bool) { yield(VALUE) } {}",
    "for _, out = range func(yield func(int, X) bool) { yield(0, VALUE) } {}",
    "for out = range func(yield func(TO) bool) { yield(VALUE) } {}",
]

# Each gets the value of one interface, FROM, into INTO, whose type is the interface TO.
ASSERTIONS = [
    "INTO = FROM.(TO)",
    "INTO, _ = FROM.(TO)",
    "INTO = FROM.(interface{ TO })",
    "{ type Alias = TO; INTO = FROM.(Alias) }",
    "switch y := FROM.(type) { case TO: INTO = y }",
    "func() { defer func() { INTO = recover().(TO) }(); panic(FROM) }()",
    "errors.As(FROM.(error), &INTO)",
    "reflect.ValueOf(&INTO).Elem().Set(reflect.ValueOf(FROM))",
]


def value_of(form):
    return f"(&{form[1:]}{{}})" if form.startswith("*") else f"({form}{{}})"


def draw_program(rng):
    """Returns a line of declarations, and a line with the switch."""
    plain, drawn = rng.choice(FORMS)
    path = rng.choice([[], [rng.choice(OPEN)], [rng.choice(OPEN), rng.choice(SEALED + OPEN)], [rng.choice(SEALED)]])
    path.append(rng.choice(SEALED))
    conversion = fill(rng.choice(CONVERSIONS), VALUE=value_of(drawn), X=drawn, TO=path[0])
    statements = [f"var out {path[0]}", conversion, "x0 := out"]
    for step, to in enumerate(path[1:], 1):
        statements += [f"var x{step} {to}", fill(rng.choice(ASSERTIONS), FROM=f"x{step - 1}", INTO=f"x{step}", TO=to)]

    subject = f"x{len(path) - 1}"
    statements += [
        f"_ = []{path[-1]}{{{value_of(plain)}, Bystander#{{}}}}",
        f"switch {subject}.(type) {{ case {plain}, Bystander#: ; default: met({subject}) }}",
    ]
    return "; ".join(DECLARATIONS) + f"\nfunc init() {{ {'; '.join(statements)} }}\n"


def main():
    rng = seeded()
    programs = [draw_program(rng).replace("#", str(number)) for number in range(PROGRAMS)]
    write_module("stores", {"main.go": HEADER + "".join(programs)})

    met = dict(re.findall(r"(\d+) (.*)", run("go", "run", ".", folder="stores").replace("main.", "")))
    assert len(met) == PROGRAMS, "some program didn't store its value"

    report = run(os.environ["PROGRAM"], "check", "stores", exit_code=1)
    reported = dict(re.findall(r"^main.go:(\d+):.* is missing (.*) \(the policy", report, re.M))
    lines = Path("stores/main.go").read_text().splitlines()
    mistakes = [
        f"a run gave {member}, and the report {reported.get(line)}, on line {line}: {lines[int(line) - 1]}"
        for line, member in met.items()
        if reported.get(line) != member
    ]
    assert not mistakes, "\n".join(mistakes)


main()
