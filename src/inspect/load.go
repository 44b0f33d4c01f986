// Package inspect type-checks a Go module that's held in memory, and describes what's in it.
package inspect

import (
	"bytes"
	"errors"
	"fmt"
	"go/ast"
	"go/build"
	"go/parser"
	"go/scanner"
	"go/token"
	"go/types"
	"io"
	"maps"
	"path"
	"slices"
	"strings"
)

// A File's path starts at the module's root.
type File struct {
	Path   string
	Source []byte
}

type Module struct {
	importPath string
	fset       *token.FileSet
	library    *library
	files      map[string][]*ast.File // by the import path of their folder
	checked    map[string]*unit       // nil while that package is being checked
	units      []*unit
	problems   []string

	typesByKey        map[string]types.Type
	keysByDeclaration map[*types.TypeName][]string
}

// A unit is a package that has been type-checked.
type unit struct {
	pkg   *types.Package
	info  *types.Info
	files []*ast.File

	concreteTypes []*types.Named
	embedded      map[*types.TypeName]bool
	uses          uses
}

// Load returns the module, or else the reasons why it doesn't compile.
func Load(goroot, importPath string, files []File, tags []string) (*Module, []string) {
	fset := token.NewFileSet()
	m := &Module{
		importPath: importPath,
		fset:       fset,
		library:    newLibrary(goroot, fset),
		files:      map[string][]*ast.File{},
		checked:    map[string]*unit{},

		typesByKey:        map[string]types.Type{},
		keysByDeclaration: map[*types.TypeName][]string{},
	}
	for _, file := range files {
		m.parse(file, tags)
	}
	if len(m.problems) > 0 {
		return nil, m.problems
	}

	for _, packagePath := range slices.Sorted(maps.Keys(m.files)) {
		if _, isChecked := m.checked[packagePath]; !isChecked {
			m.check(packagePath)
		}
	}
	if len(m.problems) > 0 {
		return nil, m.problems
	}
	for _, u := range m.units {
		u.listTypes()
		m.findUses(u)
	}
	return m, nil
}

// parse adds a file to its package, unless a build constraint leaves it out.
func (m *Module) parse(file File, tags []string) {
	context := build.Default
	context.BuildTags = tags
	context.OpenFile = func(string) (io.ReadCloser, error) {
		return io.NopCloser(bytes.NewReader(file.Source)), nil
	}
	folder, name := path.Split(file.Path)
	isBuilt, err := context.MatchFile(folder, name)
	if err != nil {
		m.report(fmt.Errorf("%s: %w", file.Path, err))
	}
	if !isBuilt || strings.HasSuffix(name, "_test.go") {
		return
	}

	const mode = parser.ParseComments | parser.SkipObjectResolution
	syntax, err := parser.ParseFile(m.fset, file.Path, file.Source, mode)
	if err != nil {
		m.report(err)
		return
	}
	packagePath := path.Join(m.importPath, folder)
	m.files[packagePath] = append(m.files[packagePath], syntax)
}

func (m *Module) report(err error) {
	var list scanner.ErrorList
	if errors.As(err, &list) {
		err = list[0] // The others usually follow from the first.
	}
	m.problems = append(m.problems, strings.ToValidUTF8(err.Error(), "?"))
}

func (m *Module) check(packagePath string) *unit {
	m.checked[packagePath] = nil
	checked := &unit{files: m.files[packagePath], info: &types.Info{
		Types:      map[ast.Expr]types.TypeAndValue{},
		Defs:       map[*ast.Ident]types.Object{},
		Uses:       map[*ast.Ident]types.Object{},
		Implicits:  map[ast.Node]types.Object{},
		Instances:  map[*ast.Ident]types.Instance{},
		Selections: map[*ast.SelectorExpr]*types.Selection{},
	}}
	config := types.Config{Importer: m, Sizes: m.library.sizes, FakeImportC: true, Error: m.report}
	checked.pkg, _ = config.Check(packagePath, m.fset, checked.files, checked.info)
	m.checked[packagePath] = checked
	m.units = append(m.units, checked)
	return checked
}

// Import lets the type checker find the module's own packages and the standard library's.
func (m *Module) Import(packagePath string) (*types.Package, error) {
	if _, isOwn := m.files[packagePath]; !isOwn {
		return m.library.Import(packagePath)
	}
	imported, isStarted := m.checked[packagePath]
	if !isStarted {
		imported = m.check(packagePath)
	}
	if imported == nil {
		return nil, errors.New("import cycle")
	}
	return imported.pkg, nil
}
