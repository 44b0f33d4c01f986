// The Go side of golang.stet. It converts between Stet's types and those of package inspect.
package main

import "missingcase/src/inspect"

type Module struct {
	loaded *inspect.Module
	latest *inspect.Survey
}

func ImportsOf(files []File, tags []string) []string {
	return inspect.ImportsOf(convert(files, convertFile), tags)
}

func Unquote(word string) string { return inspect.Unquote(word) }

func ModuleLoad(goroot, importPath string, files []File, tags []string) (*Module, error) {
	loaded, problems := inspect.Load(goroot, importPath, convert(files, convertFile), tags)
	if len(problems) > 0 {
		return nil, DoesNotCompile{Problems: problems}
	}
	return &Module{loaded: loaded}, nil
}

func (m *Module) Sets() []ClosedSet { return convert(m.loaded.Sets(), convertSet) }

func (m *Module) Survey() Survey {
	survey := m.loaded.Survey()
	m.latest = survey
	return Survey{
		Paths:    keySet(survey.Paths),
		Sets:     convert(survey.Sets, convertSet),
		Flows:    convert(survey.Flows, convertFlow),
		Switches: convert(survey.Switches, convertSwitch),
	}
}

func (m *Module) Opening(index Int, keys []string) Opening {
	opening := m.latest.Opening(index, keys)
	return Opening{
		IsGenerated: opening.IsGenerated,
		CasesAt:     opening.CasesAt,
		ImportsAt:   opening.ImportsAt,
		Prefix:      opening.Prefix,
		Suffix:      opening.Suffix,
		Spellings:   convert(opening.Spellings, func(s *inspect.Spelling) *Spelling { return (*Spelling)(s) }),
	}
}

func convertFile(file File) inspect.File { return inspect.File(file) }

func convertSwitch(s inspect.Switch) Switch {
	return Switch{
		Path:       s.Path,
		Line:       s.Line,
		Column:     s.Column,
		Function:   s.Function,
		Set:        s.Set,
		Cases:      keySet(s.Cases),
		HasDefault: s.HasDefault,
		Flow:       s.Flow,
		Point:      s.Point,
	}
}

func convertFlow(points []inspect.Point) []Point {
	return convert(points, func(p inspect.Point) Point {
		return Point{IsSource: p.IsSource, WaysIn: convert(p.WaysIn, convertWay)}
	})
}

func convertWay(way inspect.Way) Way {
	switch {
	case way.IsOnly:
		return Way{From: way.From, Filter: FilterOnly{keySet(way.Keys)}}
	case len(way.Keys) > 0:
		return Way{From: way.From, Filter: FilterExcept{keySet(way.Keys)}}
	}
	return Way{From: way.From, Filter: FilterAll{}}
}

func convertSet(set inspect.Set) ClosedSet {
	closed := ClosedSet{Name: set.Name}
	switch members := set.Members.(type) {
	case *inspect.Group:
		closed.Declared = DeclaredConstants{convert(members.Constants, convertConstant)}
	case *inspect.Family:
		closed.Declared = DeclaredTypes{convert(members.Implementers, convertImplementer)}
	}
	return closed
}

func convertConstant(c inspect.Constant) Constant { return Constant{Name: c.Name, Key: c.Key} }

func convertImplementer(i inspect.Implementer) Implementer {
	return Implementer{
		Name:       i.Name,
		IsHome:     i.IsHome,
		IsExported: i.IsExported,
		IsEmbedded: i.IsEmbedded,
		Value:      (*Form)(i.Value),
		Pointer:    Form(i.Pointer),
	}
}

func keySet(keys []string) map[string]struct{} {
	set := make(map[string]struct{}, len(keys))
	for _, key := range keys {
		set[key] = struct{}{}
	}
	return set
}

func convert[From, To any](items []From, one func(From) To) []To {
	converted := make([]To, len(items))
	for i, item := range items {
		converted[i] = one(item)
	}
	return converted
}
