package inspect

import (
	"go/types"
	"slices"
	"strconv"
)

// An Implementer is a named type that implements a sealed interface, itself or through a pointer.
type Implementer struct {
	Name       string
	IsHome     bool // it's at the top level of the package that has the private method
	IsExported bool
	IsEmbedded bool  // in some struct
	Value      *Form // nil if only the pointer implements it
	Pointer    Form
}

// A Form is T or *T.
type Form struct {
	Key               string
	IsStored, IsNamed bool
}

// sealsOf returns an interface's private methods that are declared in the module.
func (m *Module) sealsOf(t types.Type) []*types.Func {
	methods, isInterface := t.Underlying().(*types.Interface)
	if !isInterface {
		return nil
	}
	return slices.DeleteFunc(slices.Collect(methods.Methods()), func(method *types.Func) bool {
		return method.Exported() || !m.owns(method.Pkg())
	})
}

func (m *Module) isSealed(named *types.Named) bool {
	return len(m.sealsOf(named)) > 0 && named.Underlying().(*types.Interface).IsMethodSet()
}

func (p *program) implementersOf(sealed *types.Named) []Implementer {
	var implementers []Implementer
	for _, u := range p.units {
		for _, declaration := range u.concreteTypes {
			for _, named := range p.instancesOf(declaration, sealed) {
				if types.Implements(types.NewPointer(named), sealed.Underlying().(*types.Interface)) {
					implementers = append(implementers, p.describeImplementer(u, named, sealed))
				}
			}
		}
	}
	return implementers
}

func (p *program) describeImplementer(u *unit, named, sealed *types.Named) Implementer {
	implementer := Implementer{
		Name:       p.nameWithin(sealed.Obj().Pkg(), named),
		IsHome:     named.Obj().Parent() == p.sealsOf(sealed)[0].Pkg().Scope(),
		IsExported: named.Obj().Exported(),
		IsEmbedded: u.embedded[named.Obj()],
		Pointer:    p.useOf(types.NewPointer(named), sealed),
	}
	if types.Implements(named, sealed.Underlying().(*types.Interface)) {
		value := p.useOf(named, sealed)
		implementer.Value = &value
	}
	return implementer
}

// keysMatching returns the keys of the implementers that `case t` matches.
func (m *Module) keysMatching(t types.Type, set Set) []string {
	methods, isInterface := t.Underlying().(*types.Interface)
	if _, isParameter := types.Unalias(t).(*types.TypeParam); isParameter || !isInterface {
		return []string{m.keyOf(t)}
	}
	var keys []string
	for _, implementer := range set.Implementers {
		for _, form := range []*Form{implementer.Value, &implementer.Pointer} {
			if form != nil && types.Implements(m.typesByKey[form.Key], methods) {
				keys = append(keys, form.Key)
			}
		}
	}
	return keys
}

// keyOf gives two types the same key only if they're identical, whatever aliases they're written with.
func (m *Module) keyOf(t types.Type) string {
	var declaration *types.TypeName
	if named, _ := namedOf(t); named != nil {
		declaration = named.Obj()
	}
	for _, key := range m.keysByDeclaration[declaration] {
		if types.Identical(m.typesByKey[key], t) {
			return key
		}
	}
	key := strconv.Itoa(len(m.typesByKey))
	m.typesByKey[key] = t
	m.keysByDeclaration[declaration] = append(m.keysByDeclaration[declaration], key)
	return key
}

// namedOf returns T for T or *T, and nil for any other type.
func namedOf(t types.Type) (named *types.Named, isPointer bool) {
	pointer, isPointer := types.Unalias(t).(*types.Pointer)
	if isPointer {
		t = pointer.Elem()
	}
	named, _ = types.Unalias(t).(*types.Named)
	return named, isPointer
}

// nameWithin writes a type with the folder of each package but this one.
func (m *Module) nameWithin(home *types.Package, t types.Type) string {
	return types.TypeString(t, func(pkg *types.Package) string {
		if pkg == home {
			return ""
		}
		return m.folderOf(pkg)
	})
}

// listTypes notes the types that a unit declares, at any depth, and those that its structs embed.
func (u *unit) listTypes() {
	u.embedded = map[*types.TypeName]bool{}
	for _, object := range u.info.Defs {
		switch object := object.(type) {
		case *types.TypeName:
			named, isNamed := object.Type().(*types.Named)
			if isNamed && !object.IsAlias() && object.Name() != "_" && !types.IsInterface(named) {
				u.concreteTypes = append(u.concreteTypes, named)
			}
		case *types.Var:
			if named, _ := namedOf(object.Type()); named != nil && object.Embedded() {
				u.embedded[named.Obj()] = true
			}
		}
	}
	slices.SortFunc(u.concreteTypes, func(a, b *types.Named) int { return byPosition(a.Obj(), b.Obj()) })
}
