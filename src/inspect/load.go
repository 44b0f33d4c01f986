// Package inspect type-checks a Go module that's held in memory, and describes what's in it.
package inspect

import (
	"errors"
	"go/ast"
	"go/parser"
	"go/scanner"
	"go/token"
	"go/types"
	"maps"
	"path"
	"slices"
	"strings"
)

// A Module is a build's sources, and the programs that they've been type-checked in.
type Module struct {
	sources
	caches
	typeKeys
	library      *library
	withoutTests *program
	tests        []*program // one for each package that has any
	problems     []string
}

// sources is the files of the build, as they were parsed.
type sources struct {
	importPath string
	fset       *token.FileSet
	limits     limits
	paths      []string // of the build's files, apart from vendored ones

	// The files, by the import path of their folder. An outer test's package ends in _test.
	files, innerTests, outerTests, vendored map[string][]*ast.File
}

// caches holds what's worked out once, and shared by all of the programs.
type caches struct {
	// These are filled as each unit is checked.
	impliedTypes map[types.Object]types.Type // of untyped constants
	templates    map[types.Object][]template

	// These are filled when a package or a scope is first asked about.
	checkedVendored map[string]*types.Package
	constants       map[*types.Scope]map[*types.TypeName][]*types.Const // by their type
	aliases         map[*types.Package][]*types.TypeName
}

func newSources(importPath string) sources {
	return sources{
		importPath: importPath,
		fset:       token.NewFileSet(),
		limits:     limits{},
		files:      map[string][]*ast.File{},
		innerTests: map[string][]*ast.File{},
		outerTests: map[string][]*ast.File{},
		vendored:   map[string][]*ast.File{},
	}
}

func newCaches() caches {
	return caches{
		impliedTypes:    map[types.Object]types.Type{},
		templates:       map[types.Object][]template{},
		checkedVendored: map[string]*types.Package{},
		constants:       map[*types.Scope]map[*types.TypeName][]*types.Const{},
		aliases:         map[*types.Package][]*types.TypeName{},
	}
}

// Load returns the module, or else the reasons why it doesn't compile.
func Load(goroot, importPath string, files []File, tags []string) (*Module, []string) {
	m := &Module{sources: newSources(importPath), caches: newCaches(), typeKeys: newTypeKeys()}
	m.library = newLibrary(goroot, m.fset, m.limits)
	for _, file := range files {
		m.add(file, tags)
	}
	// Each stage would repeat the problems of the one before.
	for _, stage := range []func(){m.checkWithoutTests, m.checkTests} {
		if len(m.problems) == 0 {
			stage()
		}
	}
	if len(m.problems) > 0 {
		return nil, m.problems
	}
	return m, nil
}

func (m *Module) checkWithoutTests() {
	m.withoutTests = m.newProgram("")
	for _, packagePath := range slices.Sorted(maps.Keys(m.files)) {
		m.withoutTests.Import(packagePath) // Its problems are reported as they're found.
	}
}

// add adds a file to its package, unless the build leaves it out.
func (m *Module) add(file File, tags []string) {
	syntax, err := file.parse(m.fset, tags, parser.ParseComments)
	if err != nil {
		m.report(err)
	}
	if syntax == nil {
		return
	}
	m.limits.add(m.fset, syntax)
	folder, name := path.Split(file.Path)
	packagePath, group := path.Join(m.importPath, folder), m.files
	if vendoredPath, isVendored := strings.CutPrefix(path.Clean(folder), "vendor/"); isVendored {
		m.vendored[vendoredPath] = append(m.vendored[vendoredPath], syntax)
		return
	}
	m.paths = append(m.paths, file.Path)
	if strings.HasSuffix(name, "_test.go") {
		group = m.innerTests
		isInPackage := m.files[packagePath] != nil && m.files[packagePath][0].Name.Name == syntax.Name.Name
		if strings.HasSuffix(syntax.Name.Name, "_test") && !isInPackage {
			group = m.outerTests
		}
	}
	group[packagePath] = append(group[packagePath], syntax)
}

func (m *Module) report(err error) {
	var list scanner.ErrorList
	if errors.As(err, &list) {
		err = list[0] // The others usually follow from the first.
	}
	m.problems = append(m.problems, strings.ToValidUTF8(err.Error(), "?"))
}

// importOther imports a package that isn't the module's own.
func (m *Module) importOther(packagePath string) (*types.Package, error) {
	files := m.vendored[packagePath]
	if files == nil {
		return m.library.Import(packagePath)
	}
	if _, isStarted := m.checkedVendored[packagePath]; !isStarted {
		m.checkedVendored[packagePath] = nil
		config := types.Config{
			Importer:         importerFunc(m.importOther),
			Sizes:            m.library.sizes,
			FakeImportC:      true,
			IgnoreFuncBodies: true,
			Error:            m.report,
		}
		m.checkedVendored[packagePath], _ = config.Check(packagePath, m.fset, files, nil)
	}
	if m.checkedVendored[packagePath] == nil {
		return nil, errors.New("import cycle")
	}
	return m.checkedVendored[packagePath], nil
}
