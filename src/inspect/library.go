package inspect

import (
	"errors"
	"go/ast"
	"go/build"
	"go/parser"
	"go/token"
	"go/types"
	"os"
	"path/filepath"
	"slices"
)

// Where Go's installer puts Go. It's used if the folder that we're given has no standard library.
const defaultGoroot = "/usr/local/go"

// A library reads the declarations of Go's standard library from its source. go/importer would run
// the go command for that, which the sandbox doesn't allow.
type library struct {
	source   string
	fset     *token.FileSet
	limits   limits
	sizes    types.Sizes
	packages map[string]*types.Package
}

func newLibrary(goroot string, fset *token.FileSet, limits limits) *library {
	if !isFolder(filepath.Join(goroot, "src", "runtime")) {
		goroot = defaultGoroot
	}
	return &library{
		source:   filepath.Join(goroot, "src"),
		fset:     fset,
		limits:   limits,
		sizes:    types.SizesFor("gc", build.Default.GOARCH),
		packages: map[string]*types.Package{"unsafe": types.Unsafe},
	}
}

func (l *library) Import(packagePath string) (*types.Package, error) {
	if pkg, isKnown := l.packages[packagePath]; isKnown {
		return pkg, nil
	}
	if !isFolder(l.source) {
		return nil, errors.New("can't find Go's standard library, so set GOROOT")
	}
	folder := filepath.Join(l.source, packagePath)
	if !isFolder(folder) || !filepath.IsLocal(packagePath) {
		return nil, errors.New("it's neither in this module nor in the standard library")
	}

	// Every other package declares the same public names without cgo, and then needs nothing from C.
	context := build.Default
	context.CgoEnabled = context.CgoEnabled && packagePath == "runtime/cgo"
	listed, err := context.ImportDir(folder, 0)
	if err != nil {
		return nil, err
	}
	var files []*ast.File
	for _, name := range slices.Concat(listed.GoFiles, listed.CgoFiles) {
		file, err := parser.ParseFile(l.fset, filepath.Join(folder, name), nil, parser.ParseComments|parser.SkipObjectResolution)
		if err != nil {
			return nil, err
		}
		l.limits.add(l.fset, file)
		files = append(files, file)
	}

	config := types.Config{Importer: importerFunc(l.importWithin), Sizes: l.sizes, FakeImportC: true, IgnoreFuncBodies: true}
	pkg, err := config.Check(packagePath, l.fset, files, nil)
	if err != nil {
		return nil, err
	}
	l.packages[packagePath] = pkg
	return pkg, nil
}

// importWithin imports for the standard library, which has a vendor folder of its own.
func (l *library) importWithin(packagePath string) (*types.Package, error) {
	if vendored := "vendor/" + packagePath; isFolder(filepath.Join(l.source, vendored)) {
		return l.Import(vendored)
	}
	return l.Import(packagePath)
}

type importerFunc func(packagePath string) (*types.Package, error)

func (f importerFunc) Import(packagePath string) (*types.Package, error) { return f(packagePath) }

func isFolder(name string) bool {
	stat, err := os.Stat(name)
	return err == nil && stat.IsDir()
}
