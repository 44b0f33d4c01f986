#!/usr/bin/env python3
"""Runs $PROGRAM on 250 packages of 500 lines, whose outer tests share a helper that imports them all.

The tests should add little to the time. They multiply it by 80 if each one's imports are checked anew.
"""
import os
import time

from commands import run, write_module

PACKAGES = 250

BODY = "".join(f"type T{n} struct{{ n int }}\nfunc (t T{n}) Sum(k int) int {{\n\tif k > t.n {{ return k }}\n\treturn t.n + {n}\n}}\n" for n in range(100))
FORGETFUL = "type K int\nconst A K = 1\nfunc _() { switch A {} }\n"
HELPER = f'package helper\nimport last "sample/p{PACKAGES - 1}"\nfunc Start() last.T0 {{ return last.T0{{}} }}\n'

# What each package's inner test declares, if it has one, and what else its outer test does.
SHAPES = {
    "outer": (None, ""),
    "outer with a switch": (None, "switch helper.A { case helper.A: }"),
    "inner too": ("type fake struct{ T0 }; func (fake) Check() {}", ""),
    "inner for the outer": ("var Shown = T0{n: 1}", "p.Shown.Sum(1)"),
}


def seconds_for(name, tests, limit):
    """Each package has these tests, with its number in the place of #."""
    files = {"helper/a.go": HELPER + FORGETFUL}
    for number in range(PACKAGES):
        before = f'import before "sample/p{number - 1}"\nvar Before before.T0\n' if number else ""
        files[f"p{number}/a.go"] = f"package p\n{before}{BODY}"
        files |= {f"p{number}/{path}": source.replace("#", str(number)) for path, source in tests.items()}
    write_module(name, files)
    start = time.monotonic()
    report = run(os.environ["PROGRAM"], "check", name, exit_code=1, seconds=limit)
    assert report == "helper/a.go:6:12: switch on helper.K is missing A\n", f"{name}: {report}"
    return time.monotonic() - start


limit = 10 + 10 * seconds_for("no tests", {}, 300)
for name, (inner, code) in SHAPES.items():
    outer = f'package p_test\nimport ("sample/helper"; "sample/p#")\nvar _ p.T0\nfunc _() {{ helper.Start(); {code} }}\n'
    seconds_for(name, {"a_test.go": outer} | ({"b_test.go": f"package p\n{inner}\n"} if inner else {}), limit)
