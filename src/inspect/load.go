// Package inspect type-checks a Go module that's held in memory, and describes what's in it.
package inspect

import (
	"errors"
	"go/ast"
	"go/parser"
	"go/scanner"
	"go/token"
	"go/types"
	"maps"
	"path"
	"slices"
	"strings"
)

type Module struct {
	importPath string
	fset       *token.FileSet
	limits     limits
	library    *library
	programs   []*program // The first is the module without its tests.
	paths      []string   // of the build's files, apart from vendored ones
	problems   []string
	surveyed   []site

	// The files, by the import path of their folder. An outer test's package ends in _test.
	files, innerTests, outerTests, vendored map[string][]*ast.File

	checkedVendored   map[string]*types.Package
	constants         map[*types.Scope]map[*types.TypeName][]*types.Const // by their type, once a scope is asked about
	impliedTypes      map[types.Object]types.Type                         // of untyped constants
	typesByKey        map[string]types.Type
	keysByDeclaration map[*types.TypeName][]string
	templates         map[types.Object][]template
	aliases           map[*types.Package][]*types.TypeName // once a package is asked about
	newImports        map[importName]*types.Package
}

// Load returns the module, or else the reasons why it doesn't compile.
func Load(goroot, importPath string, files []File, tags []string) (*Module, []string) {
	fset, limits := token.NewFileSet(), limits{}
	m := &Module{
		importPath:        importPath,
		fset:              fset,
		limits:            limits,
		library:           newLibrary(goroot, fset, limits),
		files:             map[string][]*ast.File{},
		innerTests:        map[string][]*ast.File{},
		outerTests:        map[string][]*ast.File{},
		vendored:          map[string][]*ast.File{},
		checkedVendored:   map[string]*types.Package{},
		constants:         map[*types.Scope]map[*types.TypeName][]*types.Const{},
		impliedTypes:      map[types.Object]types.Type{},
		typesByKey:        map[string]types.Type{},
		keysByDeclaration: map[*types.TypeName][]string{},
		templates:         map[types.Object][]template{},
		aliases:           map[*types.Package][]*types.TypeName{},
		newImports:        map[importName]*types.Package{},
	}
	for _, file := range files {
		m.add(file, tags)
	}
	// Each stage would repeat the problems of the one before.
	for _, stage := range []func(){m.checkWithoutTests, m.checkTests} {
		if len(m.problems) == 0 {
			stage()
		}
	}
	if len(m.problems) > 0 {
		return nil, m.problems
	}
	return m, nil
}

func (m *Module) checkWithoutTests() {
	p := m.newProgram("")
	for _, packagePath := range slices.Sorted(maps.Keys(m.files)) {
		p.Import(packagePath) // Its problems are reported as they're found.
	}
}

// add adds a file to its package, unless the build leaves it out.
func (m *Module) add(file File, tags []string) {
	syntax, err := file.parse(m.fset, tags, parser.ParseComments)
	if err != nil {
		m.report(err)
	}
	if syntax == nil {
		return
	}
	m.limits.add(m.fset, syntax)
	folder, name := path.Split(file.Path)
	packagePath, group := path.Join(m.importPath, folder), m.files
	if vendoredPath, isVendored := strings.CutPrefix(path.Clean(folder), "vendor/"); isVendored {
		m.vendored[vendoredPath] = append(m.vendored[vendoredPath], syntax)
		return
	}
	m.paths = append(m.paths, file.Path)
	if strings.HasSuffix(name, "_test.go") {
		group = m.innerTests
		isInPackage := m.files[packagePath] != nil && m.files[packagePath][0].Name.Name == syntax.Name.Name
		if strings.HasSuffix(syntax.Name.Name, "_test") && !isInPackage {
			group = m.outerTests
		}
	}
	group[packagePath] = append(group[packagePath], syntax)
}

func (m *Module) report(err error) {
	var list scanner.ErrorList
	if errors.As(err, &list) {
		err = list[0] // The others usually follow from the first.
	}
	m.problems = append(m.problems, strings.ToValidUTF8(err.Error(), "?"))
}

// importOther imports a package that isn't the module's own.
func (m *Module) importOther(packagePath string) (*types.Package, error) {
	files := m.vendored[packagePath]
	if files == nil {
		return m.library.Import(packagePath)
	}
	if _, isStarted := m.checkedVendored[packagePath]; !isStarted {
		m.checkedVendored[packagePath] = nil
		config := types.Config{
			Importer:         importerFunc(m.importOther),
			Sizes:            m.library.sizes,
			FakeImportC:      true,
			IgnoreFuncBodies: true,
			Error:            m.report,
		}
		m.checkedVendored[packagePath], _ = config.Check(packagePath, m.fset, files, nil)
	}
	if m.checkedVendored[packagePath] == nil {
		return nil, errors.New("import cycle")
	}
	return m.checkedVendored[packagePath], nil
}
