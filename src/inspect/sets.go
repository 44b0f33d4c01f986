package inspect

import (
	"cmp"
	"go/ast"
	"go/constant"
	"go/token"
	"go/types"
	"slices"
	"strings"
)

// A Set is a type whose values are all meant to be among those that the module declares.
type Set struct {
	Name    string
	Members Members
}

// Members is a *Group or a *Family.
type Members interface{ isMembers() }

func (*Group) isMembers()  {}
func (*Family) isMembers() {}

// A Group is the constants of a named type.
type Group struct {
	Constants        []Constant
	hasUnknownValues bool // so any two of them may be equal
}

// A Constant's Key is its exact value, or else has its name if that's only known to C.
type Constant struct {
	Name, Key string
	object    *types.Const
}

// Sets returns the closed sets that are declared at the top level of a package.
func (m *Module) Sets() []Set {
	var sets []Set
	for _, u := range m.withoutTests.units {
		for _, name := range declared[*types.TypeName](u.pkg.Scope()) {
			if original, hasName := originalOf(name.Type()).(declaration); !hasName || original.Obj() != name {
				continue
			}
			if set, isClosed := m.withoutTests.setOf(name.Type()); isClosed {
				sets = append(sets, set)
			}
		}
	}
	slices.SortStableFunc(sets, func(a, b Set) int { return cmp.Compare(a.Name, b.Name) })
	return sets
}

// A declaration is a named type or an alias.
type declaration interface {
	types.Type
	generic
	Obj() *types.TypeName
	TypeArgs() *types.TypeList
}

// originalOf looks through aliases, but stops at one that gives an interface its only name.
func originalOf(t types.Type) types.Type {
	if alias, isAlias := t.(*types.Alias); isAlias {
		if _, isLiteral := alias.Rhs().(*types.Interface); !isLiteral {
			return originalOf(alias.Rhs())
		}
	}
	return t
}

// setOf takes a type as originalOf gives it.
func (p *program) setOf(t types.Type) (_ Set, isClosed bool) {
	if sealed, isSealed := p.asSealed(t); isSealed {
		return Set{sealed.name, p.familyOf(sealed)}, true
	}
	named, isNamed := t.(*types.Named)
	if !isNamed || !p.owns(named.Obj().Pkg()) {
		return Set{}, false
	}
	group := &Group{}
	for _, member := range p.constantsOf(named) {
		group.Constants = append(group.Constants, Constant{member.Name(), constantKey(member.Val(), member.Name()), member})
		group.hasUnknownValues = group.hasUnknownValues || member.Val().Kind() == constant.Unknown
	}
	return Set{p.fullName(named.Obj()), group}, len(group.Constants) > 0
}

func constantKey(value constant.Value, name string) string {
	if value.Kind() == constant.Unknown {
		return "?" + name
	}
	return value.ExactString()
}

// constantsOf returns the constants of a type that are declared in the same scope as it is.
func (m *Module) constantsOf(named *types.Named) []*types.Const {
	if _, isBasic := named.Underlying().(*types.Basic); !isBasic || named.Obj().Parent() == nil {
		return nil
	}
	scope := named.Obj().Parent()
	if m.constants[scope] == nil {
		m.constants[scope] = map[*types.TypeName][]*types.Const{}
		for _, c := range declared[*types.Const](scope) {
			if meant, _ := namedOf(m.meantTypeOf(c)); meant != nil {
				m.constants[scope][meant.Obj()] = append(m.constants[scope][meant.Obj()], c)
			}
		}
	}
	return slices.DeleteFunc(slices.Clone(m.constants[scope][named.Obj()]), func(c *types.Const) bool {
		return !types.Identical(m.meantTypeOf(c), named)
	})
}

// meantTypeOf returns a constant's type, or the one that its block implies for it.
func (m *Module) meantTypeOf(c *types.Const) types.Type { return cmp.Or(m.impliedTypes[c], c.Type()) }

func (m *Module) findImpliedTypes(u *unit) {
	for _, file := range u.files {
		for node := range ast.Preorder(file) {
			if block, isBlock := node.(*ast.GenDecl); isBlock && block.Tok == token.CONST {
				m.implyTypes(u, block)
			}
		}
	}
}

// implyTypes gives each untyped string the type of the nearest typed constant above it, if that's a string.
func (m *Module) implyTypes(u *unit, block *ast.GenDecl) {
	var above types.Type
	for _, spec := range block.Specs {
		for _, name := range spec.(*ast.ValueSpec).Names {
			switch t := u.typeOf(name); {
			case isBasic(t, types.IsUntyped):
				if above != nil && isBasic(above, types.IsString) && isBasic(t, types.IsString) {
					m.impliedTypes[u.info.Defs[name]] = above
				}
			case name.Name != "_":
				above = t
			case !types.Identical(t, above): // A blank isn't a member, but it can hold the place of one.
				above = nil
			}
		}
	}
}

func isBasic(t types.Type, property types.BasicInfo) bool {
	basic, isBasic := t.Underlying().(*types.Basic)
	return isBasic && basic.Info()&property != 0
}

// declared returns a scope's objects of one kind, in the order of the source.
func declared[Kind types.Object](scope *types.Scope) []Kind {
	var objects []Kind
	for _, name := range scope.Names() {
		if object, isKind := scope.Lookup(name).(Kind); isKind {
			objects = append(objects, object)
		}
	}
	slices.SortFunc(objects, byPosition)
	return objects
}

func byPosition[Kind types.Object](a, b Kind) int { return cmp.Compare(a.Pos(), b.Pos()) }

// owns says whether a package is one of the module's, and so isn't vendored or in the standard library.
func (m *Module) owns(pkg *types.Package) bool {
	if pkg == nil {
		return false
	}
	path := pkg.Path()
	return m.files[path] != nil || m.innerTests[path] != nil || m.outerTests[strings.TrimSuffix(path, "_test")] != nil
}

// folderOf returns a package's path from the module's root, which is empty for the root's own.
func (m *Module) folderOf(pkg *types.Package) string {
	if pkg.Path() == m.importPath {
		return ""
	}
	return strings.TrimPrefix(pkg.Path(), m.importPath+"/")
}

// fullName returns a name such as internal/order.Status, or just Status in the module's root.
func (m *Module) fullName(object types.Object) string {
	return strings.TrimPrefix(m.folderOf(object.Pkg())+"."+object.Name(), ".")
}
