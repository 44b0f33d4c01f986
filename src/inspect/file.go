package inspect

import (
	"bytes"
	"fmt"
	"go/ast"
	"go/build"
	"go/parser"
	"go/token"
	"io"
	"path"
	"slices"
	"strconv"
	"strings"
)

// A File's path starts at the module's root.
type File struct {
	Path   string
	Source []byte
}

// parse returns no syntax if the build leaves the file out, or if there's an error.
func (file File) parse(fset *token.FileSet, tags []string, mode parser.Mode) (*ast.File, error) {
	context := build.Default
	context.BuildTags = tags
	context.OpenFile = func(string) (io.ReadCloser, error) {
		return io.NopCloser(bytes.NewReader(file.Source)), nil
	}
	isBuilt, err := context.MatchFile(path.Split(file.Path))
	if err != nil {
		return nil, fmt.Errorf("%s: %w", file.Path, err)
	}
	if !isBuilt {
		return nil, nil
	}

	syntax, err := parser.ParseFile(fset, file.Path, file.Source, mode|parser.SkipObjectResolution)
	if !context.CgoEnabled && slices.Contains(importsIn(syntax), "C") || err == nil && syntax.Name.Name == "documentation" {
		return nil, nil // Go leaves these out too, though MatchFile doesn't.
	}
	if err != nil {
		return nil, err
	}
	dropRepeatsOfC(syntax)
	return syntax, nil
}

// cgo lets a file import "C" many times, but the type checker takes only one.
func dropRepeatsOfC(syntax *ast.File) {
	count := 0
	isRepeat := func(spec ast.Spec) bool {
		if Unquote(spec.(*ast.ImportSpec).Path.Value) != "C" {
			return false
		}
		count++
		return count > 1
	}
	for _, decl := range syntax.Decls {
		if imports, isGeneral := decl.(*ast.GenDecl); isGeneral && imports.Tok == token.IMPORT {
			imports.Rparen = imports.End() - 1 // It still has to end there if it's left empty.
			imports.Specs = slices.DeleteFunc(imports.Specs, isRepeat)
		}
	}
}

// ImportsOf passes over a file that has an error, since Load will report it.
func ImportsOf(files []File, tags []string) (paths []string) {
	for _, file := range files {
		if syntax, _ := file.parse(token.NewFileSet(), tags, parser.ImportsOnly); syntax != nil {
			paths = append(paths, importsIn(syntax)...)
		}
	}
	return paths
}

func importsIn(syntax *ast.File) (paths []string) {
	for _, spec := range syntax.Imports {
		paths = append(paths, Unquote(spec.Path.Value))
	}
	return paths
}

// Unquote returns the value of a string literal, and any other word as it is.
func Unquote(word string) string {
	value, err := strconv.Unquote(word)
	if err != nil {
		return word
	}
	return strings.ToValidUTF8(value, "?")
}
