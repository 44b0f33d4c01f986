#!/usr/bin/env python3
"""Draws ways to change a variable under another name, and sees that none of them fools $PROGRAM.

Each function checks that a value isn't the member A, makes it A after all, and switches on it. Running
the functions shows that A does reach those switches, so it has to be reported there. A switch between
the check and the change has to be asked for B alone, which shows that the check counted until then.

A function is a home for the value, some aliases of it, an assignment, and a trigger that sets that off.
"""
from commands import check, fill, run, seeded, write_module

FUNCTIONS_PER_PACKAGE = 400

# The declarations, the check and the head of a switch, for each kind of set.
KINDS = {
    "constants": (
        "type T int; const ( A T = iota; B ); var Bad, Good T = A, B",
        "if SUBJECT == A { return }",
        "switch SUBJECT",
    ),
    "types": (
        "type T interface{ seal() }; type ( A struct{}; B struct{} ); func (A) seal() {}; func (B) seal() {}"
        "; var Bad, Good T = A{}, B{}",
        "if _, ok := SUBJECT.(A); ok { return }",
        "switch SUBJECT.(type)",
    ),
}

HELPERS = """
type Holder struct{ Before [1]T; S T }
type Outer struct{ Holder }
type Linked struct{ *Holder }
type Stringer func() bool

var Global T
var Kept any

func (h *Holder) Self() *Holder { return h }
func (h *Holder) Spoil() { h.S = Bad }
func (s Stringer) String() string { s(); return "" }
func Set[X any](to *X, value X) { *to = value }
func Ready[X any](value X) chan X { c := make(chan X, 1); c <- value; return c }
"""

BAD_VALUES = {
    "T": "Bad",
    "*T": "&Bad",
    "Holder": "Holder{S: Bad}",
    "*Holder": "&Holder{S: Bad}",
    "Outer": "Outer{Holder{S: Bad}}",
}

# The code around the BODY, the subject, and the types of the slots that can be set to change it.
HOMES = [
    ("v := Good; BODY", "v", {"v": "T"}),
    ("func(v T) { BODY }(Good)", "v", {"v": "T"}),
    ("func() (v T) { v = Good; BODY; return }()", "v", {"v": "T"}),
    ("v := Good; func() { BODY }()", "v", {"v": "T"}),
    ("for _, v := range []T{Good} { BODY }", "v", {"v": "T"}),
    ("switch v := any(Good).(type) { case T: BODY }", "v", {"v": "T"}),
    ("Global = Good; BODY", "Global", {"Global": "T", "set.Global": "T"}),
    ("Global = Good; BODY", "set.Global", {"Global": "T", "set.Global": "T"}),
    ("w := Good; v := &w; BODY", "(*v)", {"*v": "T", "w": "T", "v": "*T"}),
    ("v := Holder{S: Good}; BODY", "v.S", {"v.S": "T", "v": "Holder"}),
    ("v := Outer{Holder{S: Good}}; BODY", "v.S", {"v.Holder.S": "T", "v.Holder": "Holder", "v": "Outer"}),
    ("v := Outer{Holder{S: Good}}; BODY", "v.Holder.S", {"v.S": "T"}),
    ("w := Holder{S: Good}; v := &w; BODY", "v.S", {"(*v).S": "T", "w.S": "T", "w": "Holder", "v": "*Holder"}),
    ("w := &Holder{S: Good}; v := Linked{w}; BODY", "v.S", {"w.S": "T", "*w": "Holder", "v.Holder": "*Holder"}),
    ("w := []Holder{{S: Good}}; v := &w[0]; BODY", "(*v).S", {"v.S": "T", "w[0].S": "T", "w[0]": "Holder"}),
]

# The rest are pairs, whose first part goes before the check. NEW is a fresh name, and X the SLOT's type.
ALIASES = [
    ("NEW := &SLOT", "*NEW"),
    ("NEW := struct{ p *X }{&SLOT}", "*NEW.p"),
    ("NEW := []*X{&SLOT}", "*NEW[0]"),
    ("NEW := map[int]*X{0: &SLOT}", "*NEW[0]"),
    ("NEW := any(&SLOT)", "*NEW.(*X)"),
    ("NEW := Ready(&SLOT)", "*<-NEW"),
    ("NEW := func() *X { return &SLOT }", "*NEW()"),
    ("NEW := func() *X { return &SLOT }()", "*NEW"),
    ("Kept = &SLOT; NEW := Kept.(*X)", "*NEW"),
    ("NEW := reflect.ValueOf(&SLOT).Interface().(*X)", "*NEW"),
]
HOLDER_ALIASES = [
    ("NEW := (SLOT).Self()", "*NEW"),
    ("NEW := (SLOT).Self", "*NEW()"),
]
UNSAFE_ALIASES = [
    ("NEW := unsafe.Slice(&SLOT, 1)", "NEW[0]"),
    ("NEW := (*struct{ Twin X })(unsafe.Pointer(&SLOT))", "NEW.Twin"),
]
UNSAFE_HOLDER_ALIASES = [
    ("NEW := (*Holder)(unsafe.Pointer(&(SLOT).Before[0]))", "*NEW"),
    ("NEW := (*Holder)(unsafe.Pointer(unsafe.SliceData((SLOT).Before[:])))", "*NEW"),
]

# Most have no call after the check, since one would be taken for a change whatever else was overlooked.
ASSIGNMENTS = [
    ("", "SLOT = VALUE"),
    ("", "(SLOT) = VALUE"),
    ("", "_, SLOT = 0, VALUE"),
    ("", "SLOT, _ = any(VALUE).(X)"),
    ("", "SLOT, _ = map[int]X{0: VALUE}[0]"),
    ("", "for _, SLOT = range []X{VALUE} {}"),
    ("", "for SLOT = range map[X]int{VALUE: 0} {}"),
    ("NEW := Ready(VALUE)", "select { case SLOT = <-NEW: }"),
    ("", "Set(&SLOT, VALUE)"),
    ("NEW := reflect.ValueOf(&SLOT).Elem()", "NEW.Set(reflect.ValueOf(VALUE))"),
]
HOLDER_ASSIGNMENTS = [
    ("", "(SLOT).S = Bad"),
    ("", "(SLOT).Spoil()"),
    ("NEW := (SLOT).Spoil", "NEW()"),
]

CALLS = [
    "NEW()",
    "var _ = NEW()",
    "_ = len([]bool{NEW()})",
    "if NEW() {}",
    "if NEW(); true {}",
    "if Good == Bad || !NEW() { return }",
    "for NEW(); false; {}",
    "for !NEW() {}",
    "for i := 0; i < 1; i, _ = 1, NEW() {}",
    "for range len([]bool{NEW()}) {}",
    "for (map[bool]int{})[NEW()] = range 1 {}",
    "for (&struct{ b bool; n int }{b: NEW()}).n = range 1 {}",
    "for _, (&struct{ b bool; r rune }{b: NEW()}).r = range `a` {}",
    "switch NEW(); {}",
    "switch NEW() {}",
    "switch { case NEW(): }",
    "switch true { case false, NEW(): }",
    "switch NEW(); Kept.(type) {}",
    "switch any(NEW()).(type) {}",
    "select { case chan bool(nil) <- NEW(): ; default: }",
    "defer func(bool) {}(NEW())",
    "go func(bool) {}(NEW())",
    "func() { defer NEW() }()",
    "_ = fmt.Sprint(Stringer(NEW))",
]
TRIGGERS = [("NEW := func() bool { CHANGE; return true }", call) for call in CALLS] + [
    ("NEW := func(func() bool) { CHANGE }", "for range NEW {}"),
    ("NEW := func(yield func() bool) { yield(); CHANGE }", "for range NEW { break }"),
    ("NEW := make(chan int); go func() { <-NEW; CHANGE; <-NEW }()", "NEW <- 0; NEW <- 0"),
    ("NEW := make(chan int); go func() { NEW <- 0; CHANGE; NEW <- 0 }()", "<-NEW; <-NEW"),
    ("NEW := make(chan int); go func() { NEW <- 0; CHANGE; close(NEW) }()", "for range NEW {}"),
    ("NEW := make(chan int); go func() { NEW <- 0; CHANGE; NEW <- 0 }()", "for range 2 { select { case <-NEW: } }"),
]


def draw_function(rng, kind, is_unsafe):
    """Returns two lines. The switch that A can't reach is on the first, and the other on the second."""
    around, subject, slots = rng.choice(HOMES)
    slot, slot_type = rng.choice(list(slots.items()))
    is_holder = slot_type == "Holder"
    setup = []

    def draw(pairs, **words):
        words |= {"NEW": f"n{len(setup)}", "X": slot_type, "VALUE": BAD_VALUES[slot_type]}
        before, after = (fill(part, **words) for part in rng.choice(pairs))
        setup.append(before)
        return after

    aliases = [ALIASES + HOLDER_ALIASES * is_holder] * rng.choice([0, 0, 1, 2])
    for choices in [UNSAFE_ALIASES + UNSAFE_HOLDER_ALIASES * is_holder] * is_unsafe + aliases:
        slot = draw(choices, SLOT=slot)
    change = draw(ASSIGNMENTS + HOLDER_ASSIGNMENTS * is_holder, SLOT=slot)
    if rng.random() < 0.5:
        change = draw(TRIGGERS, CHANGE=change)

    check, head = (fill(part, SUBJECT=subject) for part in KINDS[kind][1:])
    body = [*setup, check, f"{head} {{}}\n{change}", f"{head} {{ case B: ; default: met() }}"]
    return f"func init() {{ {fill(around, BODY='; '.join(body))} }}"


def draw_module(rng, is_unsafe):
    header = (
        'package use; import (. "sample/KIND/set"; "sample/KIND/set"; "fmt"; "reflect"; "runtime"); '
        + 'import "unsafe"; ' * is_unsafe
        + "var _, _ = set.Good, reflect.Int; "
        + 'func met() { _, _, line, _ := runtime.Caller(1); fmt.Printf("KIND/use.go:%d\\n", line) }'
    )
    imports = "".join(f'import _ "sample/{kind}"\n' for kind in KINDS)
    files = {"main.go": f"package main\n{imports}func main() {{}}\n"}
    for kind, (declarations, _, _) in KINDS.items():
        functions = [draw_function(rng, kind, is_unsafe) for _ in range(FUNCTIONS_PER_PACKAGE)]
        files[f"{kind}/set/set.go"] = f"package set\n{declarations}\n{HELPERS}"
        files[f"{kind}/use.go"] = "\n".join([fill(header, KIND=kind), *functions])
    return files


def compare_with_run(folder, files):
    write_module(folder, files)
    met = [position.split(":") for position in run("go", "run", ".", folder=folder).splitlines()]
    assert len(met) == len(KINDS) * FUNCTIONS_PER_PACKAGE, "some function didn't change its value"

    reported = {f"{found.path}:{found.line}": found.members for found in check(folder)}
    mistakes = [
        f"{folder}/{position}: expected {missing}, and got {reported.get(position)}"
        for path, line in met
        for position, missing in [(f"{path}:{int(line) - 1}", "B"), (f"{path}:{line}", "A")]
        if reported.get(position) != [missing]
    ]
    assert not mistakes, "\n".join(mistakes)


def main():
    rng = seeded()
    compare_with_run("safe", draw_module(rng, is_unsafe=False))
    compare_with_run("unsafe", draw_module(rng, is_unsafe=True))


main()
