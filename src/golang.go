// The Go side of golang.stet. It converts between Stet's types and those of package inspect.
package main

import "missingcase/src/inspect"

type Module struct{ loaded *inspect.Module }

func ModuleLoad(goroot, importPath string, files []File, tags []string) (*Module, error) {
	sources := convert(files, func(file File) inspect.File { return inspect.File(file) })
	loaded, problems := inspect.Load(goroot, importPath, sources, tags)
	if len(problems) > 0 {
		return nil, DoesNotCompile{Problems: problems}
	}
	return &Module{loaded}, nil
}

func (m *Module) Sets() []ClosedSet { return convert(m.loaded.Sets(), convertSet) }

func convertSet(set inspect.Set) ClosedSet {
	return ClosedSet{
		Name:      set.Name,
		Constants: convert(set.Constants, func(c inspect.Constant) Constant { return Constant(c) }),
	}
}

func convert[From, To any](items []From, one func(From) To) []To {
	converted := make([]To, len(items))
	for i, item := range items {
		converted[i] = one(item)
	}
	return converted
}
