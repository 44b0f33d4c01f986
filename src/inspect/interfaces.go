package inspect

import (
	"go/types"
	"slices"
)

// A Family is the types that a sealed interface can hold.
type Family struct {
	Implementers []Implementer

	sealed             sealed
	forms              []*heldForm
	formsByDeclaration map[*types.TypeName][]*heldForm // the same ones, for those that have a name
}

// A heldForm is a T or a *T of one of the implementers, with a candidate for each way that it fits.
type heldForm struct {
	key        string
	t          types.Type
	candidates []candidate
}

// An Implementer is a type that implements a sealed interface, itself or through a pointer.
type Implementer struct {
	Name       string
	IsHome     bool // it's at the top level of a package that declares the interface or its private method
	IsExported bool
	IsEmbedded bool  // in some struct
	Value      *Form // nil if only the pointer implements it
	Pointer    Form
}

// A Form is T or *T.
type Form struct {
	Key               string
	IsStored, IsNamed bool
}

// sealsOf returns an interface's private methods that are declared in the module.
func (m *Module) sealsOf(t types.Type) []*types.Func {
	methods, isInterface := t.Underlying().(*types.Interface)
	if !isInterface {
		return nil
	}
	return slices.DeleteFunc(slices.Collect(methods.Methods()), func(method *types.Func) bool {
		return method.Exported() || !m.owns(method.Pkg())
	})
}

// A sealed is an interface that has a private method of the module's. It needn't have a name.
type sealed struct {
	*types.Interface
	name string
	pkg  *types.Package // its members' names leave this one out
	open []types.Type   // those of its arguments and its methods' types that mention a type parameter

	// These are for a generic one, as in Option[int], Option and int.
	whole, origin types.Type
	arguments     []types.Type
}

// isGeneric says whether it mentions a type parameter, as Option[T] does and Option[int] doesn't.
func (s sealed) isGeneric() bool { return len(s.open) > 0 }

func (m *Module) asSealed(t types.Type) (_ sealed, isSealed bool) {
	seals := m.sealsOf(t)
	if len(seals) == 0 || !t.Underlying().(*types.Interface).IsMethodSet() {
		return sealed{}, false
	}
	named, hasName := t.(declaration)
	if !hasName {
		return sealed{Interface: t.(*types.Interface), name: m.nameWithin(nil, t), pkg: seals[0].Pkg(), open: openIn(t)}, true
	}
	named = withDeclaredParameters(named)
	return sealed{
		Interface: named.Underlying().(*types.Interface),
		name:      m.fullName(named.Obj()),
		pkg:       named.Obj().Pkg(),
		open:      openIn(named),
		whole:     named,
		origin:    named.Obj().Type(),
		arguments: slices.Collect(named.TypeArgs().Types()),
	}, true
}

func openIn(t types.Type) []types.Type {
	parts := append(partsOf(t), comparedPartsOf(t.Underlying())...)
	return slices.DeleteFunc(parts, func(part types.Type) bool { return !dependsOnParameter(part) })
}

// mayHold says whether T or *T implements the interface.
func (s sealed) mayHold(t types.Type) bool { return types.Implements(types.NewPointer(t), s.Interface) }

func (p *program) familyOf(sealed sealed) *Family {
	family := &Family{sealed: sealed, formsByDeclaration: map[*types.TypeName][]*heldForm{}}
	formsByKey := map[string]*heldForm{}
	seal := p.sealsOf(sealed.Interface)[0].Id()
	for _, u := range p.units {
		candidates := flatMap(u.typesByMethod[seal], func(named *types.Named) []candidate { return p.instancesOf(named, sealed) })
		for _, c := range append(candidates, flatMap(u.uses.unnamed, sealed.candidatesFor)...) {
			implementer := p.describeImplementer(u, c, sealed)
			family.Implementers = append(family.Implementers, implementer)
			for _, key := range implementer.keys() {
				if formsByKey[key] == nil {
					formsByKey[key] = family.addForm(key, p.typesByKey[key])
				}
				formsByKey[key].candidates = append(formsByKey[key].candidates, c)
			}
		}
	}
	return family
}

func (family *Family) addForm(key string, t types.Type) *heldForm {
	form := &heldForm{key: key, t: t}
	family.forms = append(family.forms, form)
	if named, _ := namedOf(t); named != nil {
		family.formsByDeclaration[named.Obj()] = append(family.formsByDeclaration[named.Obj()], form)
	}
	return form
}

func (p *program) describeImplementer(u *unit, c candidate, sealed sealed) Implementer {
	implementer := Implementer{Name: p.nameWithin(sealed.pkg, c.t), Pointer: p.useOf(types.NewPointer(c.t), sealed)}
	if named, isNamed := c.t.(*types.Named); isNamed {
		implementer.IsHome = named.Obj().Parent() == u.pkg.Scope() && p.isHomeOf(u, sealed)
		implementer.IsExported = named.Obj().Exported()
		implementer.IsEmbedded = u.embedded[named.Obj()]
	}
	// Only hasMethods knows of bindings. Only Implements allows for the unseen methods of an embedded C type.
	if types.Implements(c.t, sealed.Interface) || hasMethods(c.t, sealed.Interface, c.identical) {
		value := p.useOf(c.t, sealed)
		implementer.Value = &value
	}
	return implementer
}

func (i Implementer) keys() []string {
	if i.Value == nil {
		return []string{i.Pointer.Key}
	}
	return []string{i.Value.Key, i.Pointer.Key}
}

// isHomeOf says whether a unit declares one of an interface's private methods, the interface itself, or
// a sealed part of it.
func (m *Module) isHomeOf(u *unit, sealed sealed) bool {
	isAbsent := func(method *types.Func) bool {
		found, _, _ := types.LookupFieldOrMethod(sealed.Interface, false, method.Pkg(), method.Name())
		return found == nil
	}
	isPart := func(part *types.Interface) bool {
		return len(m.sealsOf(part)) > 0 && !slices.ContainsFunc(slices.Collect(part.Methods()), isAbsent)
	}
	return slices.ContainsFunc(m.sealsOf(sealed.Interface), func(seal *types.Func) bool { return seal.Pkg() == u.pkg }) ||
		slices.ContainsFunc(u.interfaces, isPart)
}

// nameWithin writes a type with the folder of each package but this one.
func (m *Module) nameWithin(home *types.Package, t types.Type) string {
	return types.TypeString(t, func(pkg *types.Package) string {
		if pkg == home {
			return ""
		}
		return m.folderOf(pkg)
	})
}

// listTypes notes the types that a unit declares, at any depth, and those that its structs embed.
func (u *unit) listTypes() {
	var concrete []*types.Named
	u.embedded = map[*types.TypeName]bool{}
	for _, object := range u.info.Defs {
		switch object := object.(type) {
		case *types.TypeName:
			named, isNamed := object.Type().(*types.Named)
			if isNamed && !object.IsAlias() && object.Name() != "_" && !types.IsInterface(named) {
				concrete = append(concrete, named)
			}
			if methods, isInterface := object.Type().Underlying().(*types.Interface); isInterface && object.Parent() == u.pkg.Scope() {
				u.interfaces = append(u.interfaces, methods)
			}
		case *types.Var:
			if named, _ := namedOf(object.Type()); named != nil && object.Embedded() {
				u.embedded[named.Obj()] = true
			}
		}
	}
	slices.SortFunc(concrete, func(a, b *types.Named) int { return byPosition(a.Obj(), b.Obj()) })

	u.typesByMethod = map[string][]*types.Named{}
	for _, named := range concrete {
		for method := range types.NewMethodSet(types.NewPointer(withDeclaredParameters(named))).Methods() {
			if id := method.Obj().Id(); !method.Obj().Exported() {
				u.typesByMethod[id] = append(u.typesByMethod[id], named)
			}
		}
	}
}
