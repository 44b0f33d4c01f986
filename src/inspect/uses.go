package inspect

import (
	"go/ast"
	"go/token"
	"go/types"
	"slices"
)

// A use says how the module treats a T or a *T. It's a set of these flags.
type use int

const (
	useNamed  use = 1 << iota // a case, an assertion or `var _ I = …` expects it in a sealed interface
	useBoxed                  // it's put in an interface that isn't sealed, such as any or error
	useStored                 // it's put in a sealed interface
)

// A form is a T or a *T. All spellings of a T share one base.
type form struct {
	base      types.Type // for Box[V], which could be any instance, it's the declaration Box
	isPointer bool
}

// formOf returns the form of T or *T, if T can have methods and isn't an interface.
func (m *Module) formOf(t types.Type) (_ form, hasForm bool) {
	base, isPointer := baseOf(t)
	switch base := base.(type) {
	case *types.Named:
		if base.TypeArgs().Len() == 0 || dependsOnParameter(base) {
			return form{base.Origin(), isPointer}, !types.IsInterface(base)
		}
		return form{m.typesByKey[m.keyOf(base)], isPointer}, !types.IsInterface(base)
	case *types.Struct:
		if slices.ContainsFunc(slices.Collect(base.Fields()), (*types.Var).Embedded) && !dependsOnParameter(base) {
			return form{m.typesByKey[m.keyOf(base)], isPointer}, true
		}
	}
	return form{}, false
}

// uses is what one unit does with interfaces.
type uses struct {
	byForm        map[form]use
	byDeclaration map[form]use                       // for all instances of a generic type together
	asserted      map[string]bool                    // the Ids of the seals of interfaces that get boxed values
	instances     map[*types.TypeName][]usedInstance // of generic types, in interfaces
	unnamed       []types.Type                       // structs such as struct{ Circle }, in interfaces
}

// A usedInstance is put in this interface, or looked for in it.
type usedInstance struct {
	instance *types.Named
	within   types.Type
	use
}

// useOf returns what the module does with a form, as it matters to a sealed interface. An instance that
// isn't stored in either form goes by what's done with all instances of its type.
func (p *program) useOf(t types.Type, sealed sealed) Form {
	all := p.exactUseOf(t, sealed)
	if named, isPointer := namedOf(t); named != nil && named.TypeArgs().Len() > 0 {
		if dependsOnParameter(named) || p.useInEitherForm(named, sealed)&useStored == 0 {
			all = p.recordedUse(t, sealed, func(u *uses) use { return u.byDeclaration[form{named.Origin(), isPointer}] })
		}
	}
	return Form{Key: p.keyOf(t), IsNamed: all&useNamed != 0, IsStored: all&useStored != 0}
}

func (p *program) useInEitherForm(t types.Type, sealed sealed) use {
	return p.exactUseOf(t, sealed) | p.exactUseOf(types.NewPointer(t), sealed)
}

// exactUseOf leaves out the type's other instances. It includes what generic code does with any instance that it
// may be given.
func (p *program) exactUseOf(t types.Type, sealed sealed) use {
	exact, _ := p.formOf(t)
	unknown := exact
	if named, _ := namedOf(t); named != nil {
		unknown.base = named.Origin()
	}
	return p.recordedUse(t, sealed, func(u *uses) use { return u.byForm[exact] | u.byForm[unknown] })
}

// recordedUse adds up what each unit has recorded. A boxed form is stored if it can be unboxed.
func (p *program) recordedUse(t types.Type, sealed sealed, in func(*uses) use) (all use) {
	for _, u := range p.units {
		all |= in(&u.uses)
	}
	if all&useBoxed != 0 && p.mayBeUnboxed(t, sealed) {
		all |= useStored
	}
	return all &^ useBoxed
}

// mayBeUnboxed says whether a boxed form can get into a sealed interface. It needn't be this one, since
// an assertion can take it from there to any other.
func (p *program) mayBeUnboxed(t types.Type, sealed sealed) bool {
	errorMethods := types.Universe.Lookup("error").Type().Underlying().(*types.Interface)
	if types.Implements(sealed.Interface, errorMethods) {
		return true // errors.As can do it, out of our sight.
	}
	for method := range types.NewMethodSet(t).Methods() {
		id := method.Obj().Id()
		if slices.ContainsFunc(p.units, func(u *unit) bool { return u.uses.asserted[id] }) {
			return true
		}
	}
	return false
}

type useFinder struct {
	*Module
	*unit // whose code is being visited, which for generic code may not be the one that uses it

	found     *uses
	visited   map[types.Object][][]types.Type // the type arguments of the instances so far
	arguments bindings                        // while an instance is being visited
}

// findUses visits each node at which Go converts a value to an interface, or asserts its type.
func (m *Module) findUses(u *unit) {
	u.uses = uses{
		byForm:        map[form]use{},
		byDeclaration: map[form]use{},
		asserted:      map[string]bool{},
		instances:     map[*types.TypeName][]usedInstance{},
	}
	m.listTemplates(u)
	finder := useFinder{Module: m, unit: u, found: &u.uses, visited: map[types.Object][][]types.Type{}}
	for _, file := range u.files {
		inspectWithFunction(file, finder.visit)
	}
}

func (f useFinder) visit(node, function ast.Node) {
	switch node := node.(type) {
	case *ast.AssignStmt:
		f.assignAll(node.Rhs, func(i int) types.Type { return f.typeOf(node.Lhs[i]) })
	case *ast.ValueSpec:
		if node.Type != nil && len(node.Values) == 1 && len(node.Names) == 1 && node.Names[0].Name == "_" {
			f.expect(f.typeOf(node.Values[0]), f.typeOf(node.Type))
		} else {
			f.assignAll(node.Values, func(i int) types.Type { return f.typeOf(node.Names[i]) })
		}
	case *ast.ReturnStmt:
		if signature, isFunction := f.signatureOf(function); isFunction {
			f.assignAll(node.Results, func(i int) types.Type { return signature.Results().At(i).Type() })
		}
	case *ast.CallExpr:
		f.visitCall(node)
	case *ast.CompositeLit:
		f.visitLiteral(node)
	case *ast.RangeStmt:
		for i, item := range itemsOf(f.typeOf(node.X)) {
			f.assign(item, f.typeOf(assignedBy(node)[i]))
		}
	case *ast.SendStmt:
		if channel, isChannel := f.typeOf(node.Chan).Underlying().(*types.Chan); isChannel {
			f.assign(f.typeOf(node.Value), channel.Elem())
		}
	case *ast.IndexExpr:
		if table, isMap := f.typeOf(node.X).Underlying().(*types.Map); isMap {
			f.assign(f.typeOf(node.Index), table.Key())
		}
	case *ast.TypeAssertExpr:
		if node.Type != nil {
			f.expect(f.typeOf(node.Type), f.typeOf(node.X))
		}
	case *ast.TypeSwitchStmt:
		f.visitTypeSwitch(node)
	case *ast.Ident:
		f.visitInstance(node)
	}
}

// A case under any(shape) looks for its type in the shape, unless no shape could have that type.
func (f useFinder) visitTypeSwitch(stmt *ast.TypeSwitchStmt) {
	written, plain := f.typeOf(assertedBy(stmt)), f.typeOf(f.withoutAny(assertedBy(stmt)))
	for _, expr := range casesOf(stmt.Body) {
		if t := f.typeOf(expr); types.IsInterface(t) || mayBeIn(f.substitute(t), f.substitute(plain)) {
			f.expect(t, plain)
		} else {
			f.expect(t, written)
		}
	}
}

// mayBeIn says whether a type implements an interface, or would with some types in the place of its parameters.
func mayBeIn(t, within types.Type) bool {
	return types.AssignableTo(t, within) ||
		dependsOnParameter(within) && hasMethods(t, within.Underlying().(*types.Interface), bindings{}.unify)
}

// itemsOf returns the types of the key and the value of a range, unless that's over a number or a string.
func itemsOf(ranged types.Type) []types.Type {
	switch ranged := ranged.Underlying().(type) {
	case *types.Pointer: // to an array
		return itemsOf(ranged.Elem())
	case *types.Chan:
		return []types.Type{ranged.Elem()}
	case *types.Map:
		return []types.Type{ranged.Key(), ranged.Elem()}
	case interface{ Elem() types.Type }:
		return []types.Type{types.Typ[types.Int], ranged.Elem()}
	case *types.Signature:
		if yield, isFunction := ranged.Params().At(0).Type().Underlying().(*types.Signature); isFunction {
			return partsOf(yield.Params())
		}
	}
	return nil
}

func (f useFinder) signatureOf(function ast.Node) (*types.Signature, bool) {
	name, isExpr := function.(ast.Expr)
	if !isExpr {
		name = function.(*ast.FuncDecl).Name
	}
	signature, isFunction := f.typeOf(name).(*types.Signature)
	return signature, isFunction
}

func (f useFinder) visitCall(call *ast.CallExpr) {
	if function, isFunction := f.calleeOf(call).(*types.Func); isFunction && f.visitKnownCall(function, call.Args) {
		return
	}
	callee := f.typeOf(call.Fun)
	if f.info.Types[call.Fun].IsType() {
		f.assign(f.typeOf(call.Args[0]), callee)
	} else if signature, isFunction := callee.Underlying().(*types.Signature); isFunction {
		last := signature.Params().Len() - 1
		f.assignAll(call.Args, func(i int) types.Type {
			parameter := signature.Params().At(min(i, last)).Type()
			isSpread := signature.Variadic() && i >= last && call.Ellipsis == token.NoPos
			if slice, isSlice := parameter.(*types.Slice); isSlice && isSpread {
				return slice.Elem()
			}
			return parameter
		})
	}
}

// visitKnownCall is for the standard functions whose signatures mislead about what they store. It
// returns false for any other call.
func (f useFinder) visitKnownCall(function *types.Func, args []ast.Expr) bool {
	switch name := function.FullName(); {
	case name == "errors.As" && len(args) == 2: // It fills its target, and doesn't keep it.
		f.assign(f.typeOf(args[0]), function.Signature().Params().At(0).Type())
		f.fillThrough(f.substitute(f.typeOf(args[1])))
	case name == "encoding/gob.Register" && len(args) == 1, name == "encoding/gob.RegisterName" && len(args) == 2:
		// The decoder puts this form in any interface, whichever form was sent.
		f.note(f.substitute(f.typeOf(args[len(args)-1])), types.Typ[types.Invalid], useStored)
	default:
		return false
	}
	return true
}

func (f useFinder) visitLiteral(literal *ast.CompositeLit) {
	whole := f.typeOf(literal).Underlying()
	if pointer, isPointer := whole.(*types.Pointer); isPointer { // as in []*T{{…}}
		whole = pointer.Elem().Underlying()
	}
	for i, value := range literal.Elts {
		var key ast.Expr
		if pair, isPair := value.(*ast.KeyValueExpr); isPair {
			key, value = pair.Key, pair.Value
		}
		switch whole := whole.(type) {
		case *types.Struct:
			if key != nil {
				f.assign(f.typeOf(value), f.typeOf(key))
			} else {
				f.assign(f.typeOf(value), whole.Field(i).Type())
			}
		case *types.Map:
			f.assign(f.typeOf(key), whole.Key())
			f.assign(f.typeOf(value), whole.Elem())
		case interface{ Elem() types.Type }:
			f.assign(f.typeOf(value), whole.Elem())
		}
	}
}

// assignAll also covers a single call that has several results.
func (f useFinder) assignAll(values []ast.Expr, target func(i int) types.Type) {
	for i, value := range values {
		if results, isTuple := f.typeOf(value).(*types.Tuple); isTuple {
			for j := range results.Len() {
				f.assign(results.At(j).Type(), target(j))
			}
		} else {
			f.assign(f.typeOf(value), target(i))
		}
	}
}

func (f useFinder) assign(value, target types.Type) {
	value, target = f.substitute(value), f.substitute(target)
	if len(f.sealsOf(target)) > 0 {
		f.note(value, target, useStored)
	} else if types.IsInterface(target) {
		f.note(value, target, useBoxed)
		f.fillThrough(value)
	}
}

// fillThrough records that unseen code is given this value, which may be a pointer such as &shape.
func (f useFinder) fillThrough(value types.Type) {
	if pointer, isPointer := value.Underlying().(*types.Pointer); isPointer {
		f.unboxInto(pointer.Elem())
	}
}

// expect records that the code looks for this type in a value of that interface.
func (f useFinder) expect(expected, within types.Type) {
	expected = f.substitute(expected)
	if len(f.sealsOf(within)) > 0 {
		f.note(expected, f.substitute(within), useNamed)
	} else {
		f.unboxInto(expected)
	}
}

// unboxInto records that a type may be given boxed values, if it's a sealed interface.
func (f useFinder) unboxInto(t types.Type) {
	for _, seal := range f.sealsOf(t) {
		f.found.asserted[seal.Id()] = true
	}
}

func (f useFinder) note(t, within types.Type, flag use) {
	form, hasForm := f.formOf(t)
	if !hasForm {
		return
	}
	f.found.byForm[form] |= flag
	if named, _ := namedOf(t); named == nil {
		f.found.unnamed = append(f.found.unnamed, form.base)
	} else if named.TypeArgs().Len() > 0 {
		form.base = named.Origin()
		f.found.byDeclaration[form] |= flag
		if !dependsOnParameter(named) {
			f.found.instances[named.Obj()] = append(f.found.instances[named.Obj()], usedInstance{named, within, flag})
		}
	}
}

// inspectWithFunction visits each node, with the innermost function that it's in, or nil.
func inspectWithFunction(root ast.Node, visit func(node, function ast.Node)) {
	functions := []ast.Node{nil}
	ast.Inspect(root, func(node ast.Node) bool {
		if node == nil {
			functions = functions[:len(functions)-1]
			return false
		}
		function := functions[len(functions)-1]
		visit(node, function)
		switch node.(type) {
		case *ast.FuncDecl, *ast.FuncLit:
			function = node
		}
		functions = append(functions, function)
		return true
	})
}
