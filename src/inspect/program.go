package inspect

import (
	"errors"
	"go/ast"
	"go/types"
	"maps"
	"slices"
)

// A program is a group of packages that are compiled together: either all of the module without its
// tests, or one package's tests and what they import. So only those tests see the members they declare.
type program struct {
	*Module
	tested  string           // the import path of the package whose tests these are, or ""
	checked map[string]*unit // nil while that package is being checked
	units   []*unit
}

// A unit is a package that has been type-checked.
type unit struct {
	pkg     *types.Package
	info    *types.Info
	files   []*ast.File
	depends map[string]bool // the module's packages that it imports, directly or not

	typesByMethod map[string][]*types.Named // those that aren't interfaces, by the Id of each private method
	interfaces    []*types.Interface        // at the top level
	embedded      map[*types.TypeName]bool
	uses          uses
}

func (m *Module) newProgram(tested string) *program {
	return &program{Module: m, tested: tested, checked: map[string]*unit{}}
}

// Import gives the type checker the module's own packages, vendored ones and the standard library's.
func (p *program) Import(packagePath string) (*types.Package, error) {
	if p.files[packagePath] == nil && packagePath != p.tested {
		return p.importOther(packagePath)
	}
	if _, isStarted := p.checked[packagePath]; !isStarted {
		p.checked[packagePath] = nil
		p.checked[packagePath] = p.load(packagePath)
	}
	if p.checked[packagePath] == nil {
		return nil, errors.New("import cycle")
	}
	return p.checked[packagePath].pkg, nil
}

func (p *program) load(packagePath string) *unit {
	innerTests := p.innerTests[p.tested]
	if packagePath == p.tested && innerTests != nil {
		return p.check(packagePath, slices.Concat(p.files[packagePath], innerTests))
	}
	// As in `go test`, a package is compiled again only if it depends on one that inner tests have changed.
	plain := p.withoutTests.checked[packagePath]
	if plain == nil || innerTests != nil && plain.depends[p.tested] {
		return p.check(packagePath, p.files[packagePath])
	}
	for _, imported := range plain.pkg.Imports() {
		p.Import(imported.Path()) // This adds it to the program. It's known to compile.
	}
	p.units = append(p.units, plain)
	return plain
}

func (p *program) check(packagePath string, files []*ast.File) *unit {
	u := &unit{files: files, depends: map[string]bool{}, info: &types.Info{
		Types:      map[ast.Expr]types.TypeAndValue{},
		Defs:       map[*ast.Ident]types.Object{},
		Uses:       map[*ast.Ident]types.Object{},
		Implicits:  map[ast.Node]types.Object{},
		Instances:  map[*ast.Ident]types.Instance{},
		Selections: map[*ast.SelectorExpr]*types.Selection{},
	}}
	config := types.Config{Importer: p, Sizes: p.library.sizes, FakeImportC: true, Error: p.report}
	u.pkg, _ = config.Check(packagePath, p.fset, files, u.info)
	p.units = append(p.units, u)
	if len(p.problems) > 0 {
		return u
	}

	for _, imported := range u.pkg.Imports() {
		if direct := p.checked[imported.Path()]; direct != nil {
			u.depends[imported.Path()] = true
			maps.Copy(u.depends, direct.depends)
		}
	}
	u.listTypes()
	p.findImpliedTypes(u)
	p.findUses(u)
	return u
}

func (p *program) importsUnsafe() bool {
	return slices.ContainsFunc(p.units, func(u *unit) bool { return slices.Contains(u.pkg.Imports(), types.Unsafe) })
}

// switchesAreIn says whether a file's switches are judged in this program, and not in another.
func (p *program) switchesAreIn(file *ast.File) bool {
	return p == p.withoutTests || slices.Contains(p.innerTests[p.tested], file) || slices.Contains(p.outerTests[p.tested], file)
}
