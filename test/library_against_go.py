#!/usr/bin/env python3
"""Sees that $PROGRAM checks a module that uses every public name in Go's standard library.

The names come from the files that Go builds here, with cgo or without. Generic ones are left out, and so
are those of unsafe, since neither kind can stand alone.
"""
import os
import re

from commands import run, write_module

# Takes a package and its files on each line of files.txt, and writes a file that uses each one's names.
USER = """package main

import ("fmt"; "go/ast"; "go/parser"; "go/token"; "os"; "strings")

func main() {
	listed, err := os.ReadFile("files.txt")
	if err != nil { panic(err) }
	for number, line := range strings.Split(string(listed), "\\n") {
		words, uses := strings.Split(line, "\\t"), ""
		for _, path := range words[1:] {
			file, err := parser.ParseFile(token.NewFileSet(), path, nil, 0)
			if err != nil { panic(err) }
			for name, object := range file.Scope.Objects {
				if ast.IsExported(name) { uses += use(name, object) }
			}
		}
		if uses == "" { continue }
		source := fmt.Appendf(nil, "package all\\nimport std %q\\n%s", words[0], uses)
		if err := os.WriteFile(fmt.Sprintf("../all/p%d.go", number), source, 0o644); err != nil { panic(err) }
	}
}

func use(name string, object *ast.Object) string {
	switch declaration := object.Decl.(type) {
	case *ast.TypeSpec:
		if declaration.TypeParams != nil { return "" }
		return "type _ = std." + name + "\\n"
	case *ast.FuncDecl:
		if declaration.Type.TypeParams != nil { return "" }
	}
	if object.Kind == ast.Con { return "const _ = std." + name + "\\n" }
	return "var _ = std." + name + "\\n"
}
"""

FILES = "{{.ImportPath}}{{range .GoFiles}}\t{{$.Dir}}/{{.}}{{end}}{{range .CgoFiles}}\t{{$.Dir}}/{{.}}{{end}}"

packages = run("go", "list", "-f", FILES, "std").splitlines()
public = [line for line in packages if not re.match(r"\S*\b(internal|vendor|unsafe)\b", line)]
write_module("user", {"main.go": USER, "files.txt": "\n".join(public)})
write_module("all", {"a.go": "package all\ntype K int\nconst A K = 1\nfunc _() { switch A {} }\n"})
run("go", "run", ".", folder="user")
assert run(os.environ["PROGRAM"], "check", "all", exit_code=1, stderr="") == "a.go:4:12: switch on K is missing A\n"
