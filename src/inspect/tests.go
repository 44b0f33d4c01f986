package inspect

import (
	"go/ast"
	"go/types"
	"maps"
	"slices"
)

func (m *Module) checkTests() {
	tested := slices.AppendSeq(slices.Collect(maps.Keys(m.innerTests)), maps.Keys(m.outerTests))
	slices.Sort(tested)
	for _, packagePath := range slices.Compact(tested) {
		p := m.newProgram(packagePath)
		m.tests = append(m.tests, p)
		p.Import(packagePath)
		if files := m.outerTests[packagePath]; files != nil && !p.canLeaveOutOuterTests() {
			p.check(packagePath+"_test", files)
		}
	}
}

// canLeaveOutOuterTests says whether they're known to compile, and to matter to no switch. Where there are
// inner tests too, adding them means checking again all that they import that depends on the tested package,
// which through a shared helper can be the whole module.
func (p *program) canLeaveOutOuterTests() bool {
	inner, outer := p.innerTests[p.tested], p.outerTests[p.tested]
	if inner == nil || p.withoutTests.checked[p.tested] == nil || len(p.problems) > 0 {
		return false
	}
	plain, tested := p.withoutTests.checked[p.tested].pkg, p.checked[p.tested].pkg
	if hasNode(slices.Concat(inner, outer), isSwitch) || !onlyAddsNames(plain, tested) {
		return false
	}

	// So the other packages are as they were, and an outer test can tell only by naming something new. If it
	// then mixes the two copies of a type, it gets an error here, and is checked in full.
	isNew := func(node ast.Node) bool {
		name, isName := node.(*ast.Ident)
		return isName && name.IsExported() && plain.Scope().Lookup(name.Name) == nil && tested.Scope().Lookup(name.Name) != nil
	}
	namesNew := hasNode(outer, isNew)
	importer := importerFunc(func(packagePath string) (*types.Package, error) {
		if namesNew && packagePath == p.tested {
			return tested, nil
		}
		return p.withoutTests.Import(packagePath)
	})
	config := types.Config{Importer: importer, Sizes: p.library.sizes, FakeImportC: true}
	_, err := config.Check(p.tested+"_test", p.fset, outer, nil)
	return err == nil
}

// onlyAddsNames says whether a package's inner tests give none of its types a method, and hide no predeclared name.
func onlyAddsNames(plain, tested *types.Package) bool {
	methodCount := func(object types.Object) int {
		if named, isNamed := object.Type().(*types.Named); isNamed {
			return named.NumMethods()
		}
		return 0
	}
	return !slices.ContainsFunc(tested.Scope().Names(), func(name string) bool {
		if before := plain.Scope().Lookup(name); before != nil {
			return methodCount(before) != methodCount(tested.Scope().Lookup(name))
		}
		return types.Universe.Lookup(name) != nil
	})
}

func isSwitch(node ast.Node) bool {
	switch node.(type) {
	case *ast.SwitchStmt, *ast.TypeSwitchStmt:
		return true
	}
	return false
}

func hasNode(files []*ast.File, isWanted func(ast.Node) bool) bool {
	for _, file := range files {
		for node := range ast.Preorder(file) {
			if isWanted(node) {
				return true
			}
		}
	}
	return false
}
