#!/usr/bin/env python3
"""Draws switches on generic interfaces, and sees that $PROGRAM asks for just the members that fall through.

A caller outside the module hands each switch every instance of every type, over a small world of type
arguments. So Go says which of them fit the interface, and which have no case.
"""
import os
import re
from collections import defaultdict
from itertools import product

from commands import fill, run, seeded, write_module

MODULES, TYPES, STORES, SWITCHES = 4, 14, 12, 90

BASICS = ["int", "string", "bool", "Age", "Rank", "Word"]
SHAPES = ["[]E", "[2]E", "map[E]E", "map[string]E", "func(E) E", "Box[E]", "interface{get() E}"]
WORLD = BASICS + [f"[]{basic}" for basic in BASICS]
WORLD = list(dict.fromkeys(WORLD + [fill(shape, E=basic) for shape in SHAPES for basic in ["int", "string", "Rank"]]))

# No module has an instance with these, so they stand for all the types that only a caller has.
FOREIGN = "Rank|Word"

# Each constraint, and the types that satisfy it.
CONSTRAINTS = {
    "any": WORLD,
    "comparable": [t for t in WORLD if not re.match(r"\[\]|map|func", t)],
    "int | string": ["int", "string"],
    "Age | bool": ["Age", "bool"],
    "~int": ["int", "Age", "Rank"],
    "~string | bool": ["string", "Word", "bool"],
    "interface{ ~int; Years() }": ["Age", "Rank"],
}

# The constraints of A and B, and what eval returns.
MEMBERS = [([], result) for result in ["int", "string", "Age", "[]int", "[]bool", "Box[int]", "func(int) int"]]
MEMBERS += [([constraint], result) for constraint in CONSTRAINTS for result in ["A", "[]A"]]
MEMBERS += [(["comparable"], result) for result in [*(fill(shape, E="A") for shape in SHAPES), "bool"]]
MEMBERS += [(["int | string", constraint], "B") for constraint in CONSTRAINTS]
MEMBERS += [(["~int", "any"], "[]B"), (["int | string", "~int"], "map[A]B"), (["~int", "~int"], "func(A) B")]

DECLARATIONS = """package lib
type ( Age int; Rank int; Word string; Box[E any] struct{ e E } )
func (Age) Years() {}
func (Rank) Years() {}
type Expr[E any] interface{ eval() E }
type Marked interface{ Mark() }
"""

CALLER = """package lib
import "fmt"
func try[I any](line int, argument string, f func(I) bool) {
	for name, x := range all {
		if x, fits := x.(I); fits { fmt.Printf("%d\\t%s\\t%s\\t%t\\n", line, argument, name, f(x)) }
	}
}
"""


def instance(name, arguments):
    return f"{name}[{', '.join(arguments)}]" if arguments else name


def draw_types(rng):
    """Returns their declarations, and each one's instances by its name, as in M3[A, B]."""
    lines, instances = [], {}
    for number, (constraints, result) in enumerate(rng.sample(MEMBERS, TYPES)):
        name, parameters = f"M{number}", "AB"[:len(constraints)]
        lines.append(f"type {instance(name, [f'{p} {c}' for p, c in zip(parameters, constraints)])} struct{{}}")
        for method in [f"eval() (_ {result}) {{ return }}"] + ["Mark() {}"] * (rng.random() < 0.3):
            lines.append(f"func ({instance(name, parameters)}) {method}")
        choices = product(*(CONSTRAINTS[constraint] for constraint in constraints))
        instances[instance(name, parameters)] = [instance(name, arguments) for arguments in choices]
    return lines, instances


def draw_switch(rng, stored):
    """Returns a function called F, and the interface's argument."""
    argument = rng.choice(rng.choice([BASICS, WORLD]))
    cases = rng.sample([*stored, "Marked", f"Expr[{rng.choice(BASICS)}]"], rng.randint(1, 6))
    switch = f"switch any(e).(type) {{ case {', '.join(cases)}: return true }}"
    return f"func F(e Expr[{argument}]) bool {{ {switch}; return false }}", argument


def fallen_through(instances, stored, argument, is_handled):
    """Returns the members of Expr[argument] that have no case. is_handled has the instances that fit it."""
    fallen = set()
    for general, all_of_type in instances.items():
        fitting = [name for name in all_of_type if name in is_handled]
        own = instance(general.split("[")[0], [argument])
        if members := [name for name in fitting if name in [general, own, *stored]]:
            fallen |= {name for name in members if not is_handled[name]}
        elif fitting and not any(is_handled[name] for name in fitting):
            fallen.add(general)
    return fallen


def compare(rng, folder):
    declarations, instances = draw_types(rng)
    own = [[name for name in names if not re.search(FOREIGN, name)] for names in instances.values()]
    stored = sorted({rng.choice(rng.choice(own)) for _ in range(STORES)})
    declarations.append(f"var _, _ = []any{{{', '.join(f'{name}{{}}' for name in stored)}}}[0].(Expr[int])")

    switches, calls = ["package lib"], []
    for line in range(2, SWITCHES + 2):
        function, argument = draw_switch(rng, stored)
        switches.append(fill(function, F=f"f{line}"))
        calls.append(f"try({line}, `{argument}`, f{line})")
    files = {"lib/types.go": DECLARATIONS + "\n".join(declarations), "lib/switches.go": "\n".join(switches)}
    everything = "".join(f"`{name}`: {name}{{}},\n" for names in instances.values() for name in names)
    write_module(folder, files)
    write_module(f"{folder}_called", files | {
        "lib/caller.go": CALLER + f"var all = map[string]any{{\n{everything}}}\nfunc init() {{ {'; '.join(calls)} }}",
        "main.go": 'package main\nimport _ "sample/lib"\nfunc main() {}',
    })

    runs = defaultdict(dict)
    for printed in run("go", "run", ".", folder=f"{folder}_called").splitlines():
        line, argument, name, is_handled = printed.split("\t")
        runs[int(line), argument][name] = is_handled == "true"
    fallen = defaultdict(set)
    for (line, argument), is_handled in runs.items():
        fallen[line] |= fallen_through(instances, stored, argument, is_handled)

    report = run(os.environ["PROGRAM"], "check", folder, exit_code=1)
    lists = dict(re.findall(r"^lib/switches.go:(\d+):.* is missing (.*)", report, re.M))
    for line, switch in enumerate(switches, 1):
        asked_for = set(re.findall(r"M\d.*?(?=, M\d|$)", lists.get(str(line), "")))
        left_out, added = fallen[line] - asked_for, asked_for - fallen[line]
        assert not left_out and not added, f"{folder}: {switch}: left out {sorted(left_out)}, and added {sorted(added)}"


def main():
    rng = seeded()
    for number in range(MODULES):
        compare(rng, f"fits{number}")


main()
