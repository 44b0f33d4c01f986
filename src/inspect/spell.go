package inspect

import (
	"fmt"
	"go/ast"
	"go/constant"
	"go/token"
	"go/types"
	"path"
	"slices"
	"strconv"
	"strings"
)

// A Spelling is how to name a member in a case, and the imports that the file would need to gain.
type Spelling struct {
	Code    string
	Imports []string // as in `order2 "example.com/shop/order"`
}

// A speller names things as seen from the cases of one switch.
type speller struct {
	site
	scope   *types.Scope
	pos     token.Pos
	imports []string // for the member that's being spelled

	newImports map[importName]*types.Package // the survey's, so that two switches don't take the same name
}

// spell returns a spelling for each key, or nil where Go has none.
func (s site) spell(keys []string, newImports map[importName]*types.Package) []*Spelling {
	pos := s.body.Lbrace
	sp := &speller{site: s, scope: s.unit.pkg.Scope().Innermost(pos), pos: pos, newImports: newImports}
	spellings := make([]*Spelling, len(keys))
	switch members := s.set.Members.(type) {
	case *Group:
		if members.hasUnknownValues { // A new case might repeat one that's there.
			break
		}
		constantsByKey := map[string][]*types.Const{}
		for _, member := range members.Constants {
			constantsByKey[member.Key] = append(constantsByKey[member.Key], member.object)
		}
		for i, key := range keys {
			spellings[i] = sp.constant(constantsByKey[key])
		}
	case *Family:
		for i, key := range keys {
			if t := s.program.typesByKey[key]; s.takesCaseFor(t) {
				spellings[i] = sp.memberType(t)
			}
		}
	}
	return spellings
}

// takesCaseFor is false for a type that fits the switch's interface only with some of its type arguments.
// Go refuses such a case, unless the switch is on any(x).
func (s site) takesCaseFor(t types.Type) bool {
	return types.AssignableTo(t, s.unit.typeOf(assertedBy(s.stmt.(*ast.TypeSwitchStmt))))
}

// constant tries each name for a value, and then a package that offers it under one of those names.
func (s *speller) constant(constants []*types.Const) *Spelling {
	for _, member := range constants {
		if spelling := s.object(member); spelling != nil {
			return spelling
		}
	}
	for _, member := range constants {
		for _, pkg := range s.unit.pkg.Imports() {
			other, isConstant := pkg.Scope().Lookup(member.Name()).(*types.Const)
			if isConstant && s.standsFor(other, member) {
				if spelling := s.object(other); spelling != nil {
					return spelling
				}
			}
		}
	}
	return nil
}

// An untyped member may be offered as it is, or with its group's type.
func (s *speller) standsFor(other, member *types.Const) bool {
	fits := types.Identical(other.Type(), member.Type()) || types.Identical(other.Type(), s.program.meantTypeOf(member))
	return fits && constant.Compare(other.Val(), token.EQL, member.Val())
}

func (s *speller) memberType(t types.Type) *Spelling {
	base, isPointer := baseOf(t)
	spelling := s.baseType(base)
	if !isPointer {
		return spelling
	}
	if spelling == nil {
		return s.alias(t)
	}
	spelling.Code = "*" + spelling.Code
	return spelling
}

// baseType tries a type as it's written, and then its aliases.
func (s *speller) baseType(t types.Type) *Spelling {
	t = s.withoutHiddenAliases(t)
	if !s.canName(t) {
		return s.alias(t)
	}
	if named, isNamed := t.(*types.Named); isNamed && named.TypeArgs().Len() == 0 {
		return s.object(named.Obj())
	}
	s.imports = nil
	code := types.TypeString(t, s.qualifier)
	return &Spelling{code, s.imports}
}

func (s *speller) alias(t types.Type) *Spelling {
	nearest := []*types.Package{s.unit.pkg}
	if named, _ := namedOf(t); named != nil {
		nearest = append(nearest, named.Obj().Pkg())
	}
	for _, pkg := range append(nearest, s.unit.pkg.Imports()...) {
		for _, name := range s.program.aliasesIn(pkg) {
			if types.Identical(name.Type(), t) && s.canRefer(name) {
				return s.object(name)
			}
		}
	}
	return nil
}

// aliasesIn leaves out those that are generic.
func (m *Module) aliasesIn(pkg *types.Package) []*types.TypeName {
	if _, isKnown := m.aliases[pkg]; !isKnown {
		m.aliases[pkg] = slices.DeleteFunc(declared[*types.TypeName](pkg.Scope()), func(name *types.TypeName) bool {
			alias, isAlias := name.Type().(*types.Alias)
			return !isAlias || alias.TypeParams().Len() > 0
		})
	}
	return m.aliases[pkg]
}

// withoutHiddenAliases returns Box[int] for Box[id], if id is an alias that can't be used here.
func (s *speller) withoutHiddenAliases(t types.Type) types.Type {
	// An embedded alias is also its field's name, so a struct stays as it is.
	if _, isStruct := t.(*types.Struct); isStruct || s.canName(t) {
		return t
	}
	parts := partsOf(t)
	for i, part := range parts {
		parts[i] = s.withoutHiddenAliases(part)
	}
	return withParts(t, parts)
}

func (s *speller) object(object types.Object) *Spelling {
	if s.lookup(object.Name()) == object && s.isWithinLimit(object) {
		return &Spelling{Code: object.Name()} // It's in this package, or in one that's imported with a dot.
	}
	if !s.canRefer(object) {
		return nil
	}
	s.imports = nil
	code := s.qualifier(object.Pkg()) + "." + object.Name()
	return &Spelling{code, s.imports}
}

func (s *speller) canName(t types.Type) bool {
	if named, hasName := t.(interface{ Obj() *types.TypeName }); hasName && !s.canRefer(named.Obj()) {
		return false
	}
	if fields, isStruct := t.(*types.Struct); isStruct {
		for field := range fields.Fields() {
			if !field.Exported() && field.Pkg() != s.unit.pkg { // Written here, it would be another field.
				return false
			}
		}
	}
	parts := partsOf(t)
	if alias, isAlias := t.(*types.Alias); isAlias {
		parts = slices.Collect(alias.TypeArgs().Types())
	}
	return !slices.ContainsFunc(parts, func(part types.Type) bool { return !s.canName(part) })
}

func (s *speller) canRefer(object types.Object) bool {
	if !s.isWithinLimit(object) {
		return false
	}
	pkg := object.Pkg()
	if pkg == nil || pkg == s.unit.pkg {
		return s.lookup(object.Name()) == object
	}
	return object.Exported() && object.Parent() == pkg.Scope() && s.canImport(pkg)
}

// isWithinLimit says whether a name's file has no limit, or the same one as the switch's. Any other name
// may be missing from a build that isn't the one being checked.
func (s *speller) isWithinLimit(object types.Object) bool {
	limitAt := func(pos token.Pos) limit { return s.program.limits[s.program.fset.File(pos)] }
	needed := limitAt(object.Pos())
	return needed == limit{} || needed == limitAt(s.pos)
}

func (s *speller) lookup(name string) types.Object {
	_, object := s.scope.LookupParent(name, s.pos)
	return object
}

// canImport allows one of the module's packages only if this one depends on it already, so that no
// number of new imports can make a cycle.
func (s *speller) canImport(pkg *types.Package) bool {
	if slices.Contains(s.unit.pkg.Imports(), pkg) {
		return true
	}
	if s.program.owns(pkg) && !s.unit.depends[pkg.Path()] {
		return false
	}
	internal := strings.LastIndex("/"+pkg.Path()+"/", "/internal/")
	return internal < 0 || internal > 0 && strings.HasPrefix(s.unit.pkg.Path()+"/", pkg.Path()[:internal])
}

// qualifier returns the name of a package. It imports it if the file doesn't, or if a variable hides
// that import, as in `func f(order order.Order)`.
func (s *speller) qualifier(pkg *types.Package) string {
	if pkg == s.unit.pkg {
		return ""
	}
	for _, spec := range s.file.Imports {
		if name := s.unit.info.PkgNameOf(spec); name != nil && name.Imported() == pkg && s.lookup(name.Name()) == name {
			return name.Name()
		}
	}

	name := pkg.Name()
	for n := 2; !s.reserve(name, pkg); n++ {
		name = fmt.Sprint(pkg.Name(), n)
	}
	spec := strconv.Quote(pkg.Path())
	if name != pkg.Name() || name != path.Base(pkg.Path()) {
		spec = name + " " + spec
	}
	s.imports = append(s.imports, spec)
	return name
}

// An importName is a name that's been proposed for an import in one file.
type importName struct {
	file token.Pos
	name string
}

// reserve takes a name for a new import, if it's free.
func (s *speller) reserve(name string, pkg *types.Package) bool {
	clashesInTests := slices.ContainsFunc(s.program.tests, func(p *program) bool {
		tested := p.checked[p.tested]
		return p.tested == s.unit.pkg.Path() && tested.pkg.Scope().Lookup(name) != nil
	})
	key := importName{s.file.Pos(), name}
	holder, isReserved := s.newImports[key]
	if s.lookup(name) != nil || clashesInTests || isReserved && holder != pkg {
		return false
	}
	s.newImports[key] = pkg
	return true
}
