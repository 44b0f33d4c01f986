#!/usr/bin/env python3
"""Draws switches on generic interfaces, and sees that $PROGRAM asks for just the members that fall through.

A caller outside the module hands each switch every instance of every type, over a small world of type
arguments, and calls a generic function with each type that it allows. So Go says which of them fit the
interface, and which have no case.
"""
import os
import re
from collections import defaultdict
from itertools import product
from pathlib import Path

from commands import check, fill, run, seeded, write_module

MODULES, TYPES, STORES, SWITCHES = 4, 14, 12, 90

BASICS = ["int", "string", "bool", "Age", "Rank", "Word"]
SHAPES = ["[]E", "[2]E", "map[E]E", "map[string]E", "func(E) E", "Box[E]", "interface{get() E}"]
WORLD = BASICS + [f"[]{basic}" for basic in BASICS]
WORLD = list(dict.fromkeys(WORLD + [fill(shape, E=basic) for shape in SHAPES for basic in ["int", "string", "Rank"]]))

# No module has an instance or a case with these, so they stand for all the types that only a caller has.
FOREIGN = "Rank|Word"
NATIVE = [basic for basic in BASICS if not re.match(FOREIGN, basic)]

# Each constraint, and the types that satisfy it.
CONSTRAINTS = {
    "any": WORLD,
    "comparable": [t for t in WORLD if not re.match(r"\[\]|map|func", t)],
    "int | string": ["int", "string"],
    "Age | bool": ["Age", "bool"],
    "~int": ["int", "Age", "Rank"],
    "~string | bool": ["string", "Word", "bool"],
    "interface{ ~int; Years() }": ["Age", "Rank"],
}

# The constraints of A and B, and what eval returns.
MEMBERS = [([], result) for result in ["int", "string", "Age", "[]int", "[]bool", "Box[int]", "func(int) int"]]
MEMBERS += [([constraint], result) for constraint in CONSTRAINTS for result in ["A", "[]A"]]
MEMBERS += [(["comparable"], result) for result in [*(fill(shape, E="A") for shape in SHAPES), "bool"]]
MEMBERS += [(["int | string", constraint], "B") for constraint in CONSTRAINTS]
MEMBERS += [(["~int", "any"], "[]B"), (["int | string", "~int"], "map[A]B"), (["~int", "~int"], "func(A) B")]

DECLARATIONS = """package lib
type ( Age int; Rank int; Word string; Box[E any] struct{ e E } )
func (Age) Years() {}
func (Rank) Years() {}
type Expr[E any] interface{ eval() E }
type Result[E any] interface{ isResult() }
type Marked interface{ Mark() }
"""

CALLER = """package lib
import "fmt"
func try[I any](line int, argument string, f func(I) bool) {
	for name, x := range all {
		if x, fits := x.(I); fits { fmt.Printf("%d\\t%s\\t%s\\t%t\\n", line, argument, name, f(x)) }
	}
}
"""


def instance(name, arguments):
    return f"{name}[{', '.join(arguments)}]" if arguments else name


def draw_types(rng):
    """Returns their declarations, their instances, and those that are Results.

    The instances are under their type's name, as in M3[A, B], and each has the type that its eval returns.
    """
    lines, instances, results = [], {}, set()
    for number, (constraints, result) in enumerate(rng.sample(MEMBERS, TYPES)):
        name, parameters = f"M{number}", "AB"[:len(constraints)]
        general, is_result = instance(name, parameters), rng.random() < 0.5
        lines.append(f"type {instance(name, [f'{p} {c}' for p, c in zip(parameters, constraints)])} struct{{}}")
        for method in [f"eval() (_ {result}) {{ return }}"] + ["Mark() {}"] * (rng.random() < 0.3) + ["isResult() {}"] * is_result:
            lines.append(f"func ({general}) {method}")
        choices = product(*map(CONSTRAINTS.get, constraints))
        instances[general] = {instance(name, chosen): fill(result, **dict(zip(parameters, chosen))) for chosen in choices}
        results.update(instances[general] if is_result else [])
    return lines, instances, results


def draw_switch(rng, instances, stored):
    """Returns a function called F, its interface, its cases, and the types for its parameter T, or else [None]."""
    cases = [*stored, "Marked", f"Expr[{rng.choice(NATIVE)}]"]
    if rng.random() < 0.35:
        header, interface, choices = "F", f"Expr[{rng.choice(rng.choice([BASICS, WORLD]))}]", [None]
    else:
        constraint, argument = rng.choice(list(CONSTRAINTS)), rng.choice(["T", "T", "T", "[]T"])
        header, interface = f"F[T {constraint}]", f"{rng.choice(['Expr', 'Expr', 'Result'])}[{argument}]"
        choices = [t for t in CONSTRAINTS[constraint] if fill(argument, T=t) in WORLD]
        for general, all_of_type in instances.items():
            for case in [fill(general, A="T", B="T"), fill(general, A="int", B="T")]:
                if all(fill(case, T=t) in all_of_type for t in CONSTRAINTS[constraint]) and "T" in case:
                    cases.append(case)
        cases = list(dict.fromkeys([*cases, "Expr[T]", "interface{ eval() []T }"]))
    subject, cases = ("e", ["Marked"]) if rng.random() < 0.1 else ("any(e)", rng.sample(cases, rng.randint(1, len(cases))))
    switch = f"switch {subject}.(type) {{ case {', '.join(cases)}: return true }}"
    return f"func {header}(e {interface}) bool {{ {switch}; return false }}", interface, cases, choices


def fallen_through(instances, stores, interface, cases, is_handled):
    """Returns each member of the interface that has no case, with the name for its type if that may stand for it.

    The interface and the cases have no type parameter, and is_handled has the instances that fit it.
    """
    fallen = []
    for general, all_of_type in instances.items():
        fitting = [name for name in all_of_type if name in is_handled]
        own = re.sub(r"\w+", general.split("[")[0], interface, count=1)
        is_particular = interface.startswith("Result") and own in fitting
        stored = [name for name, within in stores if within == interface or not is_particular]
        if members := [name for name in fitting if name in [general, own, *stored]]:
            fallen += [{name, general} if name == own else {name} for name in members if not is_handled[name]]
        elif not all(is_handled[name] for name in fitting) and not set(cases) & set(fitting):
            fallen.append({general})
    return fallen


def compare(rng, folder):
    declarations, instances, results = draw_types(rng)

    # The caller has to have the type argument that brings a stored instance to a switch.
    storable = [[name for name, result in names.items() if result in WORLD and not re.search(FOREIGN, name)] for names in instances.values()]
    stored = sorted({rng.choice(names) for names in rng.choices(storable, k=STORES) if names})
    stores = [(name, f"Result[{rng.choice(NATIVE)}]" if name in results else "any") for name in stored]
    declarations += [f"var _, _ = any({within}({name}{{}})).(Expr[int])" for name, within in stores]

    switches, drawn, calls = ["package lib"], {}, []
    for line in range(2, SWITCHES + 2):
        function, interface, cases, choices = draw_switch(rng, instances, stored)
        drawn[line] = interface, cases
        switches.append(fill(function, F=f"f{line}"))
        calls += [f"try({line}, `{t}`, f{line}[{t}])" if t else f"try({line}, ``, f{line})" for t in choices]
    files = {"lib/types.go": DECLARATIONS + "\n".join(declarations), "lib/switches.go": "\n".join(switches)}
    everything = "".join(f"`{name}`: {name}{{}},\n" for names in instances.values() for name in names)
    write_module(folder, files)
    write_module(f"{folder}_called", files | {
        "lib/caller.go": CALLER + f"var all = map[string]any{{\n{everything}}}\nfunc init() {{ {'; '.join(calls)} }}",
        "main.go": 'package main\nimport _ "sample/lib"\nfunc main() {}',
    })

    runs = defaultdict(lambda: defaultdict(dict))
    for printed in run("go", "run", ".", folder=f"{folder}_called").splitlines():
        line, t, name, is_handled = printed.split("\t")
        runs[int(line)][t][name] = is_handled == "true"

    missing = {found.line: found.members for found in check(folder)}
    for line, (interface, cases) in drawn.items():
        asked_for = missing.get(line, [])
        left_out, added = set(), set(asked_for)
        for t, is_handled in runs[line].items():
            for names in fallen_through(instances, stores, fill(interface, T=t), [fill(case, T=t) for case in cases], is_handled):
                answers = {asked for asked in asked_for if fill(asked, T=t) in names}
                added -= answers
                left_out |= set() if answers else names
        assert not left_out and not added, f"{folder}: {switches[line - 1]}: left out {sorted(left_out)}, and added {sorted(added)}"

    # Any case can be written under any(e), but for a name that stands for instances that the module doesn't have.
    run(os.environ["PROGRAM"], "write", folder, exit_code=1)
    run("go", "build", "./...", folder=folder)
    written = Path(folder, "lib/switches.go").read_text().splitlines()
    for found in check(folder):
        are_stand_ins = all(re.fullmatch(r"M\d+\[A(, B)?\]", member) for member in found.members)
        assert "any(e)" not in written[found.line - 1] or are_stand_ins, f"{folder}: {found}"


def main():
    rng = seeded()
    for number in range(MODULES):
        compare(rng, f"fits{number}")


main()
