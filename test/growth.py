#!/usr/bin/env python3
"""Runs $PROGRAM on generated packages that repeat one thing many times.

Each takes a few seconds, and minutes if the work grows with the square of the repeats.
"""
import os

from commands import run, write_module

REPEATS, SECONDS = 12_000, 45

GROUP = "type K int\nconst (A K = iota; B)\n"

# What comes first, and what's repeated with a number in the place of #. Each repeat is missing one case.
SHAPES = {
    "groups": ("", "type K# int\nconst (A# K# = iota; B#)\nfunc f#(k K#) {\nswitch k {\ncase A#:\n}\n}\n"),
    "comments": (GROUP, "// one\n// two\n// three\nfunc f#(k K) {\nswitch k {\ncase A:\n// the rest\ndefault:\n}\n}\n"),
    "interfaces": ("", "type I# interface{ i#() }\ntype T# struct{}\nfunc (*T#) i#() {}\nfunc f#(x I#) {\nswitch x.(type) {\n}\n}\n"),
    "other types": (GROUP, "type N# int\nfunc f#(k K, n N#) {\nswitch n {\n}\nswitch k {\ncase A:\n}\n}\n"),
    "untyped strings": ("", 'type K# string\nconst (A# K# = "a"; B# = "b")\nfunc f#(k K#) {\nswitch string(k) {\ncase "a":\n}\n}\n'),
    "no tag": (GROUP, "func f#(k K) {\nswitch {\ncase k == A:\n}\n}\n"),
    "variables": (GROUP, "var v# K\nfunc f#() {\nif v# == A { return }\nswitch v# {\n}\n}\n"),
}

for name, (first, repeated) in SHAPES.items():
    write_module(name, {"a.go": "package a\n" + first + "".join(repeated.replace("#", str(n)) for n in range(REPEATS))})
    summary = run(os.environ["PROGRAM"], "write", name, seconds=SECONDS)
    assert summary == f"a.go: added {REPEATS:,} cases\n", f"{name}: {summary}"
