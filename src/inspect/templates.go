package inspect

import (
	"go/ast"
	"go/types"
	"slices"
)

// What generic code stores can depend on its type arguments, as in `func box[T any]() any { return new(T) }`.
// So its uses are found again for each instance.

// A template is the declaration of a generic function or type, or of a method of one.
type template struct {
	*unit
	node       ast.Node
	parameters *types.TypeParamList
}

type generic interface{ TypeParams() *types.TypeParamList }

// listTemplates files each of a unit's templates under the function or the type that it comes with.
func (m *Module) listTemplates(u *unit) {
	add := func(owner types.Object, node ast.Node, parameters *types.TypeParamList) {
		if parameters.Len() > 0 {
			m.templates[owner] = append(m.templates[owner], template{u, node, parameters})
		}
	}
	for _, file := range u.files {
		ast.Inspect(file, func(node ast.Node) bool {
			switch node := node.(type) {
			case *ast.TypeSpec:
				if declared, isGeneric := u.typeOf(node.Name).(generic); isGeneric {
					add(u.info.Defs[node.Name], node, declared.TypeParams())
				}
			case *ast.FuncDecl:
				signature, isFunction := u.typeOf(node.Name).(*types.Signature)
				if isFunction && signature.RecvTypeParams().Len() > 0 {
					receiver, _ := namedOf(signature.Recv().Type())
					add(receiver.Obj(), node, signature.RecvTypeParams())
				} else if isFunction {
					add(u.info.Defs[node.Name], node, signature.TypeParams())
				}
				return false
			}
			return true
		})
	}
}

// visitInstance takes a name, which may be that of something generic.
func (f useFinder) visitInstance(name *ast.Ident) {
	instance, isInstance := f.info.Instances[name]
	if !isInstance {
		return
	}
	object := f.info.Uses[name]
	arguments := f.arguments.applyAll(slices.Collect(instance.TypeArgs.Types()))
	isSame := func(other []types.Type) bool { return slices.EqualFunc(arguments, other, types.Identical) }
	if slices.ContainsFunc(f.visited[object], isSame) {
		return
	}
	f.visited[object] = append(f.visited[object], arguments)

	// Generic code may put a type argument's values in the interface that constrains it.
	if declared, isGeneric := object.Type().(generic); isGeneric {
		for i := range declared.TypeParams().Len() {
			f.assign(arguments[i], declared.TypeParams().At(i).Constraint())
		}
	}
	if signature, isFunction := instance.Type.(*types.Signature); isFunction && !f.owns(object.Pkg()) {
		f.visitUnseenFunction(signature)
	}
	if slices.ContainsFunc(arguments, dependsOnParameter) {
		return
	}
	for _, template := range f.templates[object] {
		inner := f
		inner.unit, inner.arguments = template.unit, bindings{}
		for i, argument := range arguments {
			inner.arguments[template.parameters.At(i)] = argument
		}
		inspectWithFunction(template.node, inner.visit)
	}
}

// A function such as reflect.TypeAssert[Shape] returns a type that it isn't given, so it may assert it.
func (f useFinder) visitUnseenFunction(signature *types.Signature) {
	for _, result := range partsOf(signature.Results()) {
		if !mentions(signature.Params(), result) {
			f.unboxInto(f.substitute(result))
		}
	}
}

// typeOf gives the argument in the place of a type parameter. Those inside a type wait for substitute.
func (f useFinder) typeOf(expr ast.Expr) types.Type {
	t := f.unit.typeOf(expr)
	if argument, isParameter := f.arguments[asParameter(t)]; isParameter {
		return argument
	}
	return t
}

// substitute returns a type as it is in the instance that's being visited.
func (f useFinder) substitute(t types.Type) types.Type { return f.arguments.apply(t) }
