package inspect

import (
	"go/types"
	"slices"
)

// These are general helpers for go/types, which know nothing of closed sets.

// baseOf returns T for T or *T.
func baseOf(t types.Type) (base types.Type, isPointer bool) {
	pointer, isPointer := types.Unalias(t).(*types.Pointer)
	if isPointer {
		t = pointer.Elem()
	}
	return types.Unalias(t), isPointer
}

// namedOf is baseOf, but gives nil if T has no name.
func namedOf(t types.Type) (named *types.Named, isPointer bool) {
	base, isPointer := baseOf(t)
	named, _ = base.(*types.Named)
	return named, isPointer
}

// asInterface returns nil for any type but an interface. A type parameter isn't one.
func asInterface(t types.Type) *types.Interface {
	if asParameter(t) != nil {
		return nil
	}
	methods, _ := t.Underlying().(*types.Interface)
	return methods
}

// asParameter returns nil for any type but a type parameter.
func asParameter(t types.Type) *types.TypeParam {
	parameter, _ := types.Unalias(t).(*types.TypeParam)
	return parameter
}

// hasMethods says whether a type has each of an interface's methods, with a signature that agrees.
func hasMethods(t types.Type, methods *types.Interface, agrees func(actual, wanted types.Type) bool) bool {
	for wanted := range methods.Methods() {
		found, _, _ := types.LookupFieldOrMethod(t, false, wanted.Pkg(), wanted.Name())
		if actual, isMethod := found.(*types.Func); !isMethod || !agrees(actual.Type(), wanted.Type()) {
			return false
		}
	}
	return true
}

// withDeclaredParameters returns Box[T] for the declaration Box[T any], and any other type as it is.
func withDeclaredParameters[Kind declaration](named Kind) Kind {
	if named.TypeParams().Len() == named.TypeArgs().Len() {
		return named
	}
	var arguments []types.Type
	for parameter := range named.TypeParams().TypeParams() {
		arguments = append(arguments, parameter)
	}
	instance, _ := types.Instantiate(nil, named, arguments, false) // Only validating can fail.
	return instance.(Kind)
}

// dependsOnParameter says whether a type mentions a type parameter, and so may be one of several.
func dependsOnParameter(t types.Type) bool {
	return asParameter(t) != nil || slices.ContainsFunc(partsOf(t), dependsOnParameter)
}

// parametersIn returns the type parameters that these types mention, and those that their constraints do.
func parametersIn(list ...types.Type) (parameters []*types.TypeParam) {
	var visit func(types.Type)
	visit = func(t types.Type) {
		if parameter := asParameter(t); parameter != nil && !slices.Contains(parameters, parameter) {
			parameters = append(parameters, parameter)
			visit(parameter.Underlying())
		}
		for _, part := range partsOf(t) {
			visit(part)
		}
	}
	for _, t := range list {
		visit(t)
	}
	return parameters
}

// mentions says whether a type is this one, or is written anywhere inside it.
func mentions(whole, part types.Type) bool {
	return types.Identical(whole, part) || slices.ContainsFunc(partsOf(whole), func(t types.Type) bool { return mentions(t, part) })
}

// partsOf returns the types that are written inside a type.
func partsOf(t types.Type) (parts []types.Type) {
	switch t := types.Unalias(t).(type) {
	case *types.Named:
		parts = slices.Collect(t.TypeArgs().Types())
	case *types.Map:
		parts = append(parts, t.Key(), t.Elem())
	case interface{ Elem() types.Type }:
		parts = append(parts, t.Elem())
	case *types.Signature:
		parts = append(parts, t.Params(), t.Results())
	case *types.Tuple:
		for variable := range t.Variables() {
			parts = append(parts, variable.Type())
		}
	case *types.Struct:
		for field := range t.Fields() {
			parts = append(parts, field.Type())
		}
	case *types.Interface:
		parts = slices.Collect(t.EmbeddedTypes())
		for method := range t.ExplicitMethods() {
			parts = append(parts, method.Type())
		}
	case *types.Union:
		for term := range t.Terms() {
			parts = append(parts, term.Type())
		}
	}
	return parts
}

// withParts returns a type with other parts in the place of partsOf's.
func withParts(t types.Type, parts []types.Type) types.Type {
	t = types.Unalias(t)
	if len(parts) == 0 {
		return t
	}
	switch t := t.(type) {
	case *types.Named:
		instance, _ := types.Instantiate(nil, t.Origin(), parts, false) // Only validating can fail.
		return instance
	case *types.Pointer:
		return types.NewPointer(parts[0])
	case *types.Slice:
		return types.NewSlice(parts[0])
	case *types.Array:
		return types.NewArray(parts[0], t.Len())
	case *types.Chan:
		return types.NewChan(t.Dir(), parts[0])
	case *types.Map:
		return types.NewMap(parts[0], parts[1])
	case *types.Signature:
		return types.NewSignatureType(nil, nil, nil, parts[0].(*types.Tuple), parts[1].(*types.Tuple), t.Variadic())
	case *types.Tuple:
		variables := make([]*types.Var, len(parts))
		for i, part := range parts {
			variables[i] = types.NewParam(t.At(i).Pos(), t.At(i).Pkg(), t.At(i).Name(), part)
		}
		return types.NewTuple(variables...)
	case *types.Struct:
		fields, tags := make([]*types.Var, len(parts)), make([]string, len(parts))
		for i, part := range parts {
			field := t.Field(i)
			fields[i], tags[i] = types.NewField(field.Pos(), field.Pkg(), field.Name(), part, field.Embedded()), t.Tag(i)
		}
		return types.NewStruct(fields, tags)
	case *types.Interface:
		var methods []*types.Func
		for i, part := range parts[t.NumEmbeddeds():] {
			method := t.ExplicitMethod(i)
			methods = append(methods, types.NewFunc(method.Pos(), method.Pkg(), method.Name(), part.(*types.Signature)))
		}
		return types.NewInterfaceType(methods, parts[:t.NumEmbeddeds()]).Complete()
	case *types.Union:
		terms := make([]*types.Term, len(parts))
		for i, part := range parts {
			terms[i] = types.NewTerm(t.Term(i).Tilde(), part)
		}
		return types.NewUnion(terms)
	}
	return t
}

// comparedPartsOf is partsOf, but an interface has the same ones whether or not it embeds its methods.
func comparedPartsOf(t types.Type) (parts []types.Type) {
	methods, isInterface := t.(*types.Interface)
	if !isInterface {
		return partsOf(t)
	}
	for method := range methods.Methods() {
		parts = append(parts, method.Type())
	}
	return parts
}
