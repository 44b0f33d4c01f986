package inspect

import (
	"go/types"
	"slices"
)

// instancesOf returns the instances of a type that a value of the sealed interface may hold. A type
// that isn't generic is its only instance.
func (p *program) instancesOf(named *types.Named, sealed sealed) []*types.Named {
	if named.TypeParams().Len() == 0 {
		return []*types.Named{named}
	}

	// An Option[int] holds a Some[int], whether or not the module has one yet.
	var instances []*types.Named
	if len(sealed.arguments) == named.TypeParams().Len() {
		instance, err := types.Instantiate(nil, named, sealed.arguments, true)
		if err == nil && sealed.mayHold(instance) {
			instances = append(instances, instance.(*types.Named))
		}
	}

	hasOwn := len(instances) > 0
	for _, u := range p.units {
		for _, used := range u.uses.instances[named.Obj()] {
			isCandidate := sealed.mayHold(used.instance) && !(hasOwn && sealed.leavesToSibling(used))
			if isCandidate && p.useInEitherForm(used.instance, sealed) != 0 {
				instances = append(instances, used.instance)
			}
		}
	}
	if len(instances) == 0 {
		return []*types.Named{withOwnParameters(named)}
	}
	return instances
}

// leavesToSibling says whether an instance is meant for the same generic interface with other arguments.
// If no method of Option[T] mentions T, Go lets an Option[int] hold a Some[string]. But that's taken
// seriously only where the module puts one there.
func (s sealed) leavesToSibling(used usedInstance) bool {
	sibling, _ := types.Instantiate(nil, s.origin, slices.Collect(used.instance.TypeArgs().Types()), false)
	return types.Identical(sibling.Underlying(), s.Interface) && !types.Identical(used.within, s.whole)
}

// standInFor returns Box[T] for Box[V] and *Box[T] for *Box[V], and nil if there's no type parameter.
// Box[T] is the member that stands for a generic type with no instance. A case for Box[V] covers it,
// though a check for one doesn't rule it out.
func standInFor(t types.Type) types.Type {
	named, isPointer := namedOf(t)
	if named == nil || !dependsOnParameter(named) {
		return nil
	}
	if isPointer {
		return types.NewPointer(withOwnParameters(named.Origin()))
	}
	return withOwnParameters(named.Origin())
}

// withOwnParameters returns Box[T] for the declaration Box[T any], and any other type as it is.
func withOwnParameters[Kind declaration](named Kind) Kind {
	if named.TypeParams().Len() == named.TypeArgs().Len() {
		return named
	}
	var arguments []types.Type
	for parameter := range named.TypeParams().TypeParams() {
		arguments = append(arguments, parameter)
	}
	instance, _ := types.Instantiate(nil, named, arguments, false) // Only validating can fail.
	return instance.(Kind)
}

// dependsOnParameter says whether a type mentions a type parameter, and so may be one of several.
func dependsOnParameter(t types.Type) bool {
	_, isParameter := types.Unalias(t).(*types.TypeParam)
	return isParameter || slices.ContainsFunc(partsOf(t), dependsOnParameter)
}

// partsOf returns the types that are written inside a type.
func partsOf(t types.Type) (parts []types.Type) {
	switch t := types.Unalias(t).(type) {
	case *types.Named:
		parts = slices.Collect(t.TypeArgs().Types())
	case *types.Map:
		parts = append(parts, t.Key(), t.Elem())
	case interface{ Elem() types.Type }:
		parts = append(parts, t.Elem())
	case *types.Signature:
		parts = append(parts, t.Params(), t.Results())
	case *types.Tuple:
		for variable := range t.Variables() {
			parts = append(parts, variable.Type())
		}
	case *types.Struct:
		for field := range t.Fields() {
			parts = append(parts, field.Type())
		}
	case *types.Interface:
		parts = slices.Collect(t.EmbeddedTypes())
		for method := range t.ExplicitMethods() {
			parts = append(parts, method.Type())
		}
	}
	return parts
}

// withParts returns a type with other parts in the place of partsOf's. An unnamed interface keeps its own.
func withParts(t types.Type, parts []types.Type) types.Type {
	t = types.Unalias(t)
	if len(parts) == 0 {
		return t
	}
	switch t := t.(type) {
	case *types.Named:
		instance, _ := types.Instantiate(nil, t.Origin(), parts, false) // Only validating can fail.
		return instance
	case *types.Pointer:
		return types.NewPointer(parts[0])
	case *types.Slice:
		return types.NewSlice(parts[0])
	case *types.Array:
		return types.NewArray(parts[0], t.Len())
	case *types.Chan:
		return types.NewChan(t.Dir(), parts[0])
	case *types.Map:
		return types.NewMap(parts[0], parts[1])
	case *types.Signature:
		return types.NewSignatureType(nil, nil, nil, parts[0].(*types.Tuple), parts[1].(*types.Tuple), t.Variadic())
	case *types.Tuple:
		variables := make([]*types.Var, len(parts))
		for i, part := range parts {
			variables[i] = types.NewParam(t.At(i).Pos(), t.At(i).Pkg(), t.At(i).Name(), part)
		}
		return types.NewTuple(variables...)
	case *types.Struct:
		fields, tags := make([]*types.Var, len(parts)), make([]string, len(parts))
		for i, part := range parts {
			field := t.Field(i)
			fields[i], tags[i] = types.NewField(field.Pos(), field.Pkg(), field.Name(), part, field.Embedded()), t.Tag(i)
		}
		return types.NewStruct(fields, tags)
	}
	return t
}
