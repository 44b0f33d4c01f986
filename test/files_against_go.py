#!/usr/bin/env python3
"""Draws modules and builds, and sees that $PROGRAM checks just the files that `go list` names.

Every file has a switch that forgets a member, so the report says which files were checked. Every command
has to warn of just those that Go would give to cgo.
"""
import json
import os
import re

from commands import GO_MOD, check, run, seeded, write_module

MODULES, PACKAGES, FILES = 24, 25, 6

FOLDERS = ["a", "b", "vendors", "a_test", "vendor", "testdata", "_old", ".cache", "nested"]
NAMES = ["f#.go"] * 4 + ["f#_test.go", "f#_linux.go", "f#_windows_test.go", "f#_arm64.go", "_f#.go", ".f#.go"]
CONSTRAINTS = [""] * 6 + ["pro", "!pro", "trial && pro", "ignore", "cgo", "!cgo", "unix"]
SYSTEMS = [("linux", "amd64"), ("linux", "arm64"), ("windows", "amd64")]
CGO_SETTINGS = ["", "0", "1", "yes"]
TAGS = ["", "pro", "trial,pro", "trial pro"]
PATTERNS = ["{}", "./{}"] * 2 + ["{}/", "./{}/", "/{}", '"{}"', '"\\x2e/{}"', '"{} x"', "{}*", "{}/..."]
IGNORES = ["ignore {}", "ignore {}// b", "// ignore {}", "ignore (\n\t{} // b\n\n\tmodule\n\tx\n)", "ignore(\r\n{}\r\n)", "ignore ()\nignore {}"]

GO_HAS_IGNORE = "go1.25" in run("go", "list", "-f", "{{context.ReleaseTags}}", "unsafe")

WARNING = "missingcase: {} imports C, so some cases may go unseen\n"


def draw_file(rng, number, package, importable):
    """Returns its name and its source."""
    name = rng.choice(NAMES).replace("#", str(number))
    is_test = name.endswith("_test.go")
    constraint = rng.choice(CONSTRAINTS)
    lines = [
        f"//go:build {constraint}\n" if constraint else "",
        f"package {rng.choice([package] * 9 + [f'{package}_test'] * 9 * is_test + ['documentation'])}",
        'import "C"\n' * rng.randint(1, 3) if not is_test and rng.random() < 0.15 else "",
        f'import _ "sample/{rng.choice(importable)}"' if importable and rng.random() < 0.2 else "",
        f"type K{number} int; const A{number} K{number} = 1; func _() {{ switch A{number} {{}} }}",
    ]
    return name, "\n".join(lines) + "\n"


def draw_go_mod(rng, folders):
    """Its `ignore` lines name the start, the middle or the end of some folders' paths."""
    lines = [GO_MOD]
    for folder in rng.sample(folders, rng.randrange(5) * GO_HAS_IGNORE):
        names = folder.split("/")
        start = rng.randrange(len(names))
        pattern = "/".join(names[start:rng.randint(start + 1, len(names))])
        lines.append(rng.choice(IGNORES).format(rng.choice(PATTERNS).format(pattern)))
    rng.shuffle(lines)
    return "\n".join(lines) + "\n"


def draw_module(rng):
    # The vendor folder at the top is for other modules, which main.tests covers.
    paths = {"/".join(rng.choices(FOLDERS, k=rng.randint(1, 3))) for _ in range(PACKAGES)}
    folders = ["."] + sorted(path for path in paths if not path.startswith("vendor/"))
    files, importable = {"go.mod": draw_go_mod(rng, folders[1:])}, []
    for folder in folders:
        package = rng.choice(["p", "p", "p_test"])
        files[f"{folder}/a.go"] = f"package {package}\ntype K int; const A K = 1; func _() {{ switch A {{}} }}\n"
        for number in range(FILES):
            name, source = draw_file(rng, number, package, importable)
            files[f"{folder}/{name}"] = source
        if folder.endswith("nested"):
            files[f"{folder}/go.mod"] = "module other\n"
        if folder != "." and not re.search("nested|vendor/", folder):
            importable.append(folder)
    return files


def built_by_go(folder, tags):
    """Returns the kind of each file of the packages in ./... and of their tests, and of all that those import."""
    listed = run("go", "list", "-mod=mod", "-json", "-deps", "-test", "-tags", tags, "./...", folder=folder)
    return {
        os.path.relpath(os.path.join(package["Dir"], name), folder): kind
        for package in json.loads("[" + listed.replace("\n}\n{", "},{") + "]")
        if not package.get("Standard") and not package["ImportPath"].endswith(".test")
        for kind in ["GoFiles", "CgoFiles"]
        for name in package.get(kind, [])
    }


def main():
    rng = seeded()
    for number in range(MODULES):
        folder, tags = f"files{number}", rng.choice(TAGS)
        os.environ["GOOS"], os.environ["GOARCH"] = rng.choice(SYSTEMS)
        os.environ["CGO_ENABLED"] = CGO_SETTINGS[number % len(CGO_SETTINGS)]
        write_module(folder, draw_module(rng))
        kinds = built_by_go(folder, tags)
        built = set(kinds)
        warnings = "".join(WARNING.format(path) for path in sorted(built) if kinds[path] == "CgoFiles" and not path.startswith("vendor/"))
        checked = {found.path for found in check(folder, "--tags", tags, stderr=warnings)}
        assert checked == built, f"{folder}: left out {sorted(built - checked)}, and added {sorted(checked - built)}"
        for command, exit_code in [("sets", 0), ("diff", 1), ("write", 0)]:
            run(os.environ["PROGRAM"], command, folder, "--tags", tags, exit_code=exit_code, stderr=warnings)


main()
