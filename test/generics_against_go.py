#!/usr/bin/env python3
"""Draws generic types and interfaces, and sees that $PROGRAM asks for just the instances that a run meets.

Each program has a list of one sealed interface, and another package switches on its items. Other
instances of the same types are used nearby, and never get to that switch. One type has no instance, and
the switch has a case for it that's written with a type parameter.
"""
import os

from commands import check, ignore_by_name, run, seeded, write_module

PROGRAMS = 150

# Each program puts its number in the place of #. These are the interface's declaration, the type of the
# list's items, and the method that implements it.
INTERFACES = [
    ("type I# interface{ seal#() }", "I#", "seal#() {}"),
    ("type I#[E any] interface{ seal#() }", "I#[bool]", "seal#() {}"),
    ("type I#[E any] interface{ seal#() E }", "I#[bool]", "seal#() bool { return true }"),
]
ARGUMENTS = ["int", "string", "[]int", "map[string]bool", "id", "[]*id", "list[id]"]

# The package with the switches can't use these names.
ALIASES = "type ( id = int8; list[E any] = [2]E )\n"

USE = """package main

import ("fmt"; "runtime"; . "sample/sets")

func main() {}
func met(x any) { _, _, line, _ := runtime.Caller(1); fmt.Printf("%d %T\\n", line, x) }
"""


def draw_value(rng, name, arguments):
    return f"{rng.choice(['', '&'])}{name}[{', '.join(arguments)}]{{}}"


def draw_program(rng):
    """Returns a line of declarations, and a line with the switch."""
    declaration, item, method = rng.choice(INTERFACES)
    declarations, values = [declaration], []
    for name in ["A#", "B#"]:
        count = rng.choice([1, 1, 2])
        declarations += [f"type {name}[{', '.join('_' * count)} any] struct{{}}"]
        declarations += [f"func ({name}[{', '.join('_' * count)}]) {method}"]

        # The instance with the interface's own arguments is a member anyway.
        for first in ["bool", *rng.sample(ARGUMENTS, rng.randrange(3))]:
            values.append(draw_value(rng, name, [first, *rng.choices(ARGUMENTS, k=count - 1)]))
        declarations.append(f"var _ = []any{{{draw_value(rng, name, ['uint16'] * count)}}}")
        if count == 1 and item != "I#" and "bool" not in method:
            declarations.append(f"var _ = []I#[uint]{{{draw_value(rng, name, ['uint'])}}}")

    declarations.append(f"var All# = []{item}{{{', '.join(values)}}}")
    declarations.append(f"type Idle#[_, _, _ any] struct{{}}; func ({rng.choice(['', '*'])}Idle#[_, _, _]) {method}")
    idle = f"*Idle#[{', '.join(rng.sample(['V', '[]V', '*V', 'int'], 3))}]"
    switch = f"switch x.(type) {{ case {idle}: ; default: met(x) }}"
    return "; ".join(declarations), f"func f#[V any]() {{ for _, x := range All# {{ {switch} }} }}"


def as_go_prints(member):
    return member.replace("list[id]", "[2]id").replace("id", "int8").replace(", ", ",")


def main():
    rng = seeded()
    programs = [[line.replace("#", str(number)) + "\n" for line in draw_program(rng)] for number in range(PROGRAMS)]
    declarations, switches = map("".join, zip(*programs))
    files = {"sets/sets.go": "package sets\n" + ALIASES + declarations, "main.go": USE + switches}
    calls = "; ".join(f"f{number}[int]()" for number in range(PROGRAMS))
    write_module("generics", files)
    write_module("called", files | {"calls.go": f"package main\nfunc init() {{ {calls} }}\n"})

    met = set(run("go", "run", ".", folder="called").replace("sets.", "").splitlines())
    findings = check("generics")
    ignore_by_name("generics", findings)
    asked_for = {f"{found.line} {as_go_prints(member)}" for found in findings if found.has_default for member in found.members}
    assert asked_for == met, f"left out {sorted(met - asked_for)}, and added {sorted(asked_for - met)}"
    run(os.environ["PROGRAM"], "write", "generics")


main()
