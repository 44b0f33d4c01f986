#!/usr/bin/env python3
"""Draws ways to declare a sealed interface, and sees that $PROGRAM asks for the public types beside it.

The module is a library that stores none of its types. A program that uses it asks Go which of them the
interface can hold, and an empty switch has to be asked for just those.
"""
import os

from commands import check, fill, ignore_by_name, run, seeded, write_module

INTERFACES = 40

SEALS = """package seal

type Sealed interface{ sealed() }
type Typed[E any] interface{ typed() E }
type Base struct{}

func (Base) sealed() {}
func (Base) typed() int { return 0 }
"""

# What seals the interface, and how a type M gets that method.
SEALINGS = [
    ("own()", "type M struct{}; func (M) own() {}"),
    ("Inner", "type M struct{}; func (M) own() {}"),
    ("seal.Sealed", "type M struct{ seal.Base }"),
    ("seal.Typed[int]", "type M struct{ seal.Base }"),
    ("seal.Sealed; own()", "type M struct{ seal.Base }; func (M) own() {}"),
]

# Each declares an interface that has these METHODS, and says how the package that switches writes it.
DECLARATIONS = [
    ("type I interface{ METHODS }", "lib.I"),
    ("type I = interface{ METHODS }", "lib.I"),
    ("type first = interface{ METHODS }; type I = first", "lib.I"),
    ("type first interface{ METHODS }; type I first", "lib.I"),
    ("type I[E any] interface{ METHODS }", "lib.I[int]"),
    ("type I[E any] = interface{ METHODS }", "lib.I[int]"),
]
USES = ["type J = I", "type J I", "type J interface{ I }", "type J = interface{ I }"]


def draw_packages(rng, number):
    """Returns a library and a package that switches on its interface, and code that prints its members."""
    seal, implementer = rng.choice(SEALINGS)
    declaration, written = rng.choice(DECLARATIONS)
    lines = [
        'package lib; import "sample/seal"; var _ seal.Base',
        "type Inner interface{ own() }",
        fill(declaration, METHODS=f"{seal}; Mark{number}()"),
    ]
    names = [f"M{n}" for n in range(4)]
    for name in names:
        lines.append(fill(implementer, M=name))
        if name == "M0" or rng.random() < 0.7:
            lines.append(f"func ({rng.choice(['', '*'])}{name}) Mark{number}() {{}}")

    use = fill(rng.choice(USES), I=written)
    subject = rng.choice(["J", written, f"interface{{ {written}; Mark{number}() }}"])
    files = {
        f"lib{number}/lib.go": "\n".join(lines),
        f"use{number}/use.go": f'package use; import lib "sample/lib{number}"; {use}; func _(x {subject}) {{ switch x.(type) {{}} }}',
    }
    probes = [f'probe[{written}, lib.{name}]({number}, "{name}")'.replace("lib.", f"lib{number}.") for name in names]
    return files, probes


def caller(probes):
    imports = "".join(f'import lib{number} "sample/lib{number}"\n' for number in range(INTERFACES))
    return f"""package main
import "fmt"
{imports}
func probe[I, M any](number int, name string) {{
	if _, ok := any(*new(M)).(I); ok {{ fmt.Println(number, name); return }}
	if _, ok := any(new(M)).(I); ok {{ fmt.Println(number, "*"+name) }}
}}
func main() {{ {"; ".join(probes)} }}
"""


def main():
    rng = seeded()
    files, probes = {"seal/seal.go": SEALS}, []
    for number in range(INTERFACES):
        more_files, more_probes = draw_packages(rng, number)
        files |= more_files
        probes += more_probes
    write_module("library", files)
    write_module("called", files | {"main.go": caller(probes)})

    held = set(run("go", "run", ".", folder="called").splitlines())
    findings, asked_for = check("library"), set()
    for found in findings:
        number = found.path.removeprefix("use").removesuffix("/use.go")
        asked_for |= {f"{number} {member.replace(f'lib{number}.', '')}" for member in found.members}
    assert asked_for == held, f"left out {sorted(held - asked_for)}, and added {sorted(asked_for - held)}"
    ignore_by_name("library", findings)
    run(os.environ["PROGRAM"], "write", "library")


main()
