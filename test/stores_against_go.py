#!/usr/bin/env python3
"""Draws ways to put a T or a *T in a sealed interface, and sees that $PROGRAM notices each.

Each drawn program has types of its own, so that no other's stores can speak for them. It stores one
member plainly and another in the drawn way, and has a case for the first. Running it shows what gets
to the switch, and the report has to ask for just that. In one module, `write` has to add it too.
"""
import os
import re

from commands import check, fill, ignore_by_name, run, seeded, write_module

MODULES, PROGRAMS_PER_MODULE = 5, 200

HEADER = """package main

import ("encoding/gob"; "errors"; "fmt"; "reflect"; "runtime"; . "sample/generic")

var _, _, _ = gob.Register, errors.As, reflect.Int

type List[E any] []E

func main() {}
func met(x any) { _, _, line, _ := runtime.Caller(1); fmt.Printf("%d %T\\n", line, x) }
"""

GENERIC = """package generic

import ("bytes"; "encoding/gob")

func Sent[E any](value E) E {
	var wire bytes.Buffer
	var got struct{ Field E }
	gob.NewEncoder(&wire).Encode(struct{ Field E }{value})
	gob.NewDecoder(&wire).Decode(&got)
	return got.Field
}
func Ready[E any](value E) chan E { c := make(chan E, 1); c <- value; close(c); return c }
func As[E any](value any) E { return value.(E) }
func Match[E any](value any, into *E) { switch value := value.(type) { case E: *into = value } }
"""

METHODS = ["wide#() {}", "narrow#() {}", "other#() {}", "fault#() {}", "Error() string { return `` }"]

# Each program puts its number in the place of #. Nothing stores a *Bystander#, though it would fit.
DECLARATIONS = [
    "type Wide# interface{ wide#() }",
    "type Narrow# interface{ Wide#; narrow#() }",
    "type Other# interface{ other#() }",
    "type Fault# interface{ error; fault#() }",
    "type M#PARAMETERS struct{}",
    "type Bystander# struct{}",
    "var _ = &Bystander#{}",
    *(f"func ({name}) {method}" for name in ["M#BLANKS", "Bystander#"] for method in METHODS),
]
SEALED = ["Wide#", "Narrow#", "Other#", "Fault#"]
OPEN = ["any", "error"]

# Each gets a VALUE, whose type is X, into the variable out, whose type is the interface TO.
CONVERSIONS = [
    "out = VALUE",
    "_, (out) = 0, VALUE",
    "out = TO(VALUE)",
    "var y TO = VALUE; out = y",
    "var y, _ TO = VALUE, nil; out = y",
    "var y TO; y, z := VALUE, 0; out, _ = y, z",
    "var y, _ TO = func() (X, TO) { return VALUE, nil }(); out = y",
    "_, out = func() (int, X) { return 0, VALUE }()",
    "out, _ = map[int]X{0: VALUE}[0]",
    "out, _ = <-Ready(VALUE)",
    "select { case out = <-Ready(VALUE): }",
    "c := make(chan TO, 1); c <- VALUE; out = <-c",
    "c := make(chan TO, 1); select { case c <- VALUE: out = <-c }",
    "out = func() TO { return VALUE }()",
    "_, out = func() (int, TO) { return func() (int, X) { return 0, VALUE }() }()",
    "func(y TO) { out = y }(VALUE)",
    "func(_ int, y ...TO) { out = y[1] }(0, nil, VALUE)",
    "func(_ int, y ...TO) { out = y[0] }(func() (int, X) { return 0, VALUE }())",
    "func() { defer func(y TO) { out = y }(VALUE) }()",
    "c := make(chan TO); go func(y TO) { c <- y }(VALUE); out = <-c",
    "out = <-Ready[TO](VALUE)",
    "out = append([]TO{}, VALUE)[0]",
    "out = []TO{VALUE}[0]",
    "out = [...]TO{2: VALUE}[2]",
    "out = [][]TO{{VALUE}}[0][0]",
    "out = map[int]TO{0: VALUE}[0]",
    "out = struct{ n int; y TO }{0, VALUE}.y",
    "out = struct{ n int; y TO }{y: VALUE}.y",
    "out = []*struct{ y TO }{{VALUE}}[0].y",
    "var y struct{ list [1]TO }; y.list[0] = VALUE; out = y.list[0]",
    "for out = range map[TO]int{VALUE: 0} {}",
    "m := map[TO]int{}; m[VALUE]++; for out = range m {}",
    "for _, out = range []X{VALUE} {}",
    "for _, out = range [1]X{VALUE} {}",
    "for _, out = range &[1]X{VALUE} {}",
    "for _, out = range map[int]X{0: VALUE} {}",
    "for out = range map[X]int{VALUE: 0} {}",
    "for out = range Ready(VALUE) {}",
    "for out = range func(yield func(X) bool) { yield(VALUE) } {}",
    "for _, out = range func(yield func(int, X) bool) { yield(0, VALUE) } {}",
    "for out = range func(yield func(TO) bool) { yield(VALUE) } {}",
]

# Each gets a PLAIN value into out, as the form of a VALUE.
DECODINGS = [
    "gob.Register(VALUE); out = Sent[TO](PLAIN)",
    'gob.RegisterName("M#", VALUE); out = Sent[TO](PLAIN)',
]

# Each gives a *Bystander# to a library that never puts it in the interface of the SUBJECT.
LOOKS = [
    "",
    "errors.As(SUBJECT.(error), &Bystander#{})",
    "var found Bystander#; errors.As(SUBJECT.(error), (&found))",
]

# Conversions that go through a type parameter V, and the type that V stands for.
CONTAINERS = [
    ("c := make(V, 1); c <- VALUE; out = <-c", "chan TO"),
    ("out = V{VALUE}[0]", "[]TO"),
    ("m := V{}; m[VALUE]++; for out = range m {}", "map[TO]int"),
    ("out = V(func(y TO) TO { return y })(VALUE)", "func(TO) TO"),
    ("out = struct{ y TO }(V{VALUE}).y", "struct{ y TO }"),
    ("for _, out = range (V{VALUE}) {}", "[]X"),
]

# Generic code for a conversion to stand in, and a call that runs it with ARGUMENT for V.
FUNCTION = "func store#[V CONSTRAINT]() (out TO) { CONVERSION; return }"
METHOD = "type host#[V CONSTRAINT] struct{}; func (host#[V]) store() (out TO) { CONVERSION; return }"
HOSTS = [
    (FUNCTION, "out = store#[ARGUMENT]()"),
    (FUNCTION + "; func outer#[W CONSTRAINT]() TO { return store#[W]() }", "out = outer#[ARGUMENT]()"),
    (METHOD, "out = host#[ARGUMENT]{}.store()"),
    (METHOD + "; type outer#[W CONSTRAINT] struct{ host#[W] }", "out = outer#[ARGUMENT]{}.store()"),
]

TYPE_ARGUMENTS = ["V", "*V", "[]V", "[2]V", "map[int]V", "chan V", "func(V) V", "struct{ F V }", "List[V]"]

# Each gets the value of one interface, FROM, into INTO, whose type is the interface TO.
ASSERTIONS = [
    "INTO = FROM.(TO)",
    "INTO, _ = FROM.(TO)",
    "INTO = FROM.(interface{ TO })",
    "{ type Alias = TO; INTO = FROM.(Alias) }",
    "switch y := FROM.(type) { case TO: INTO = y }",
    "func() { defer func() { INTO = recover().(TO) }(); panic(FROM) }()",
    "INTO = As[TO](FROM)",
    "Match(FROM, &INTO)",
    "errors.As(FROM.(error), &INTO)",
    "reflect.ValueOf(&INTO).Elem().Set(reflect.ValueOf(FROM))",
]


def value_of(form):
    return f"(&{form[1:]}{{}})" if form.startswith("*") else f"({form}{{}})"


def draw_store(rng, to):
    """Returns a type to store plainly, some declarations, and code that stores another type in out."""
    plain, drawn = rng.sample(["M#", "*M#"], 2)
    if rng.random() < 0.15:
        drawn = rng.choice(["struct{ M# }", "*struct{ M# }", "struct{ *M#; n int }"])
    conversion, value, constraint, argument = rng.choice(CONVERSIONS), None, "comparable", drawn
    match rng.choice(["plain"] * 4 + ["container", "instance", "whole", "pointee", "decoded"]):
        case "decoded" if "struct" not in drawn:
            return plain, [], fill(rng.choice(DECODINGS), VALUE=value_of(drawn), PLAIN=value_of(plain), TO=to)
        case "container":
            conversion, container = rng.choice(CONTAINERS)
            argument = fill(container, X=drawn, TO=to)
            constraint = f"~{argument}"
        case "instance":
            plain, drawn, argument = f"{plain}[string]", f"{plain}[{rng.choice(TYPE_ARGUMENTS)}]", "int"
        case "whole":
            drawn, value, constraint = "V", "(*new(V))", f"interface{{ comparable; {to} }}"
        case "pointee" if to == "any":
            plain, drawn, value, argument = "M#", "*V", "new(V)", "M#"
        case _:
            return plain, [], fill(conversion, VALUE=value_of(drawn), X=drawn, TO=to)

    conversion = fill(conversion, VALUE=value or value_of(drawn), X=drawn, TO=to)
    words = {"CONVERSION": conversion, "CONSTRAINT": constraint, "ARGUMENT": argument, "TO": to}
    host, call = (fill(part, **words) for part in rng.choice(HOSTS))
    return plain, [host], call


def draw_program(rng):
    """Returns a line of declarations, and a line with the switch."""
    path = rng.choice([[], [rng.choice(OPEN)], [rng.choice(OPEN), rng.choice(SEALED + OPEN)], [rng.choice(SEALED)]])
    path.append(rng.choice(SEALED))
    plain, hosts, store = draw_store(rng, path[0])
    statements = [f"var out {path[0]}", store, "x0 := out"]
    for step, to in enumerate(path[1:], 1):
        statements += [f"var x{step} {to}", fill(rng.choice(ASSERTIONS), FROM=f"x{step - 1}", INTO=f"x{step}", TO=to)]

    subject = f"x{len(path) - 1}"
    statements += [
        fill(rng.choice(LOOKS), SUBJECT=subject),
        f"_ = []{path[-1]}{{{value_of(plain)}, Bystander#{{}}}}",
        f"switch {subject}.(type) {{ case {plain}, Bystander#: ; default: met({subject}) }}",
    ]
    is_generic = "[" in plain
    declarations = fill("; ".join(DECLARATIONS + hosts), PARAMETERS="[_ any]" * is_generic, BLANKS="[_]" * is_generic)
    return f"{declarations}\nfunc init() {{ {'; '.join(statements)} }}\n"


def compare_with_run(folder, programs):
    write_module(folder, {"main.go": HEADER + "".join(programs), "generic/generic.go": GENERIC})
    met = dict(re.findall(r"(\d+) (.*)", run("go", "run", ".", folder=folder).replace("main.", "")))
    assert len(met) == len(programs), "some program didn't store its value"

    findings = check(folder)
    reported = {str(found.line): ", ".join(found.members) for found in findings if found.path == "main.go" and found.has_default}
    mistakes = [
        f"{folder}/main.go:{line}: a run gave {member}, and the report {reported.get(line)}"
        for line, member in met.items()
        if reported.get(line, "").replace(" ", "") != member.replace(" ", "")
    ]
    assert not mistakes, "\n".join(mistakes)
    ignore_by_name(folder, findings)


def main():
    rng = seeded()
    for module in range(MODULES):
        programs = [draw_program(rng).replace("#", str(number)) for number in range(PROGRAMS_PER_MODULE)]
        compare_with_run(f"stores{module}", programs)
    run(os.environ["PROGRAM"], "write", "stores0")


main()
