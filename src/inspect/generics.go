package inspect

import (
	"go/types"
	"slices"
)

// instancesOf returns the instances of a type that a value of the sealed interface may hold. A type
// that isn't generic is its only instance.
func (p *program) instancesOf(named *types.Named, sealed sealed) []*types.Named {
	if named.TypeParams().Len() == 0 {
		return []*types.Named{named}
	}
	doesNotImplement := func(instance *types.Named) bool { return !sealed.mayHold(instance) }

	// An Option[int] holds a Some[int].
	if len(sealed.arguments) == named.TypeParams().Len() {
		instance, err := types.Instantiate(nil, named, sealed.arguments, true)
		if err == nil && !doesNotImplement(instance.(*types.Named)) {
			return []*types.Named{instance.(*types.Named)}
		}
	}

	var used []*types.Named
	for _, u := range p.units {
		used = append(used, u.uses.instances[named.Obj()]...)
	}
	if used = slices.DeleteFunc(used, doesNotImplement); len(used) > 0 {
		return used
	}
	return []*types.Named{withOwnParameters(named)}
}

// withOwnParameters returns Box[T] for the declaration Box[T any], and any other type as it is.
func withOwnParameters[Kind declaration](named Kind) Kind {
	if named.TypeParams().Len() == named.TypeArgs().Len() {
		return named
	}
	var arguments []types.Type
	for parameter := range named.TypeParams().TypeParams() {
		arguments = append(arguments, parameter)
	}
	instance, _ := types.Instantiate(nil, named, arguments, false) // Only validating can fail.
	return instance.(Kind)
}

// dependsOnParameter says whether a type mentions a type parameter, and so may be one of several.
func dependsOnParameter(t types.Type) bool {
	_, isParameter := types.Unalias(t).(*types.TypeParam)
	return isParameter || slices.ContainsFunc(partsOf(t), dependsOnParameter)
}

// partsOf returns the types that are written inside a type.
func partsOf(t types.Type) (parts []types.Type) {
	switch t := types.Unalias(t).(type) {
	case *types.Named:
		parts = slices.Collect(t.TypeArgs().Types())
	case *types.Map:
		parts = append(parts, t.Key(), t.Elem())
	case interface{ Elem() types.Type }:
		parts = append(parts, t.Elem())
	case *types.Signature:
		parts = append(parts, t.Params(), t.Results())
	case *types.Tuple:
		for variable := range t.Variables() {
			parts = append(parts, variable.Type())
		}
	case *types.Struct:
		for field := range t.Fields() {
			parts = append(parts, field.Type())
		}
	case *types.Interface:
		parts = slices.Collect(t.EmbeddedTypes())
		for method := range t.ExplicitMethods() {
			parts = append(parts, method.Type())
		}
	}
	return parts
}
