package inspect

import (
	"go/types"
	"slices"
)

// A candidate is a type that a sealed interface may hold, if type parameters have these bindings.
type candidate struct {
	t types.Type
	bindings
	isStandIn bool // t is Box[T], for whichever instances of Box fit
}

// candidatesFor returns a candidate for each way that T or *T can implement the interface.
func (s sealed) candidatesFor(t types.Type) (candidates []candidate) {
	for _, way := range s.waysToHold(t) {
		candidates = append(candidates, candidate{t: t, bindings: way})
	}
	return candidates
}

// waysToHold returns the bindings under which T or *T implements the interface.
func (s sealed) waysToHold(t types.Type) []bindings {
	if s.mayHold(t) {
		return []bindings{{}}
	}
	b, mentioned := bindings{}, []types.Type{t}
	unify := func(own, wanted types.Type) bool {
		mentioned = append(mentioned, own) // A type that's declared in a generic function may use its parameters.
		return b.unify(own, wanted)
	}
	if dependsOnParameter(s.Interface) || !hasMethods(types.NewPointer(t), s.Interface, unify) {
		return nil
	}
	return b.withinConstraints(parametersIn(mentioned...))
}

// instancesOf returns the instances of a type that a value of the sealed interface may hold. A type
// that isn't generic is its only instance.
func (p *program) instancesOf(named *types.Named, sealed sealed) []candidate {
	if named.TypeParams().Len() == 0 {
		return sealed.candidatesFor(named)
	}

	// An Option[int] holds a Some[int], whether or not the module has one yet.
	var instances []candidate
	if len(sealed.arguments) == named.TypeParams().Len() {
		instance, err := types.Instantiate(nil, named, sealed.arguments, true)
		if err == nil && sealed.mayHold(instance) {
			instances = append(instances, candidate{t: instance})
		}
	}

	hasOwn := len(instances) > 0
	for _, u := range p.units {
		for _, used := range u.uses.instances[named.Obj()] {
			isCandidate := sealed.mayHold(used.instance) && !(hasOwn && sealed.leavesToSibling(used))
			if isCandidate && p.useInEitherForm(used.instance, sealed) != 0 {
				instances = append(instances, candidate{t: used.instance})
			}
		}
	}
	if len(instances) == 0 {
		for _, standIn := range sealed.candidatesFor(withOwnParameters(named)) {
			standIn.isStandIn = true
			instances = append(instances, standIn)
		}
	}
	return instances
}

// leavesToSibling says whether an instance is meant for the same generic interface with other arguments.
// If no method of Option[T] mentions T, Go lets an Option[int] hold a Some[string]. But that's taken
// seriously only where the module puts one there.
func (s sealed) leavesToSibling(used usedInstance) bool {
	sibling, _ := types.Instantiate(nil, s.origin, slices.Collect(used.instance.TypeArgs().Types()), false)
	return types.Identical(sibling.Underlying(), s.Interface) && !types.Identical(used.within, s.whole)
}

// isMatchedBy says whether `case expected` matches a form of the candidate, given a test of whether two
// types agree.
func (c candidate) isMatchedBy(expected, form types.Type, agrees func(x, y types.Type) bool) bool {
	expected = c.apply(expected)
	if methods, isInterface := expected.Underlying().(*types.Interface); isInterface && asParameter(expected) == nil {
		return hasMethods(form, methods, agrees)
	}
	return agrees(form, expected)
}

// isCoveredBy says whether `case expected` is a case for a form of the candidate. One for any instance
// that fits covers a stand-in, though a check for that instance doesn't rule it out.
func (c candidate) isCoveredBy(expected, form types.Type, sealed sealed) bool {
	named, isPointer := namedOf(expected)
	own, isOwnPointer := namedOf(form)
	if c.isStandIn && named != nil && named.Obj() == own.Obj() {
		return isPointer == isOwnPointer && hasMethods(expected, sealed.Interface, c.identical)
	}
	return c.isMatchedBy(expected, form, c.identical)
}

// withOwnParameters returns Box[T] for the declaration Box[T any], and any other type as it is.
func withOwnParameters[Kind declaration](named Kind) Kind {
	if named.TypeParams().Len() == named.TypeArgs().Len() {
		return named
	}
	var arguments []types.Type
	for parameter := range named.TypeParams().TypeParams() {
		arguments = append(arguments, parameter)
	}
	instance, _ := types.Instantiate(nil, named, arguments, false) // Only validating can fail.
	return instance.(Kind)
}

// dependsOnParameter says whether a type mentions a type parameter, and so may be one of several.
func dependsOnParameter(t types.Type) bool {
	return asParameter(t) != nil || slices.ContainsFunc(partsOf(t), dependsOnParameter)
}

// partsOf returns the types that are written inside a type.
func partsOf(t types.Type) (parts []types.Type) {
	switch t := types.Unalias(t).(type) {
	case *types.Named:
		parts = slices.Collect(t.TypeArgs().Types())
	case *types.Map:
		parts = append(parts, t.Key(), t.Elem())
	case interface{ Elem() types.Type }:
		parts = append(parts, t.Elem())
	case *types.Signature:
		parts = append(parts, t.Params(), t.Results())
	case *types.Tuple:
		for variable := range t.Variables() {
			parts = append(parts, variable.Type())
		}
	case *types.Struct:
		for field := range t.Fields() {
			parts = append(parts, field.Type())
		}
	case *types.Interface:
		parts = slices.Collect(t.EmbeddedTypes())
		for method := range t.ExplicitMethods() {
			parts = append(parts, method.Type())
		}
	case *types.Union:
		for term := range t.Terms() {
			parts = append(parts, term.Type())
		}
	}
	return parts
}

// withParts returns a type with other parts in the place of partsOf's.
func withParts(t types.Type, parts []types.Type) types.Type {
	t = types.Unalias(t)
	if len(parts) == 0 {
		return t
	}
	switch t := t.(type) {
	case *types.Named:
		instance, _ := types.Instantiate(nil, t.Origin(), parts, false) // Only validating can fail.
		return instance
	case *types.Pointer:
		return types.NewPointer(parts[0])
	case *types.Slice:
		return types.NewSlice(parts[0])
	case *types.Array:
		return types.NewArray(parts[0], t.Len())
	case *types.Chan:
		return types.NewChan(t.Dir(), parts[0])
	case *types.Map:
		return types.NewMap(parts[0], parts[1])
	case *types.Signature:
		return types.NewSignatureType(nil, nil, nil, parts[0].(*types.Tuple), parts[1].(*types.Tuple), t.Variadic())
	case *types.Tuple:
		variables := make([]*types.Var, len(parts))
		for i, part := range parts {
			variables[i] = types.NewParam(t.At(i).Pos(), t.At(i).Pkg(), t.At(i).Name(), part)
		}
		return types.NewTuple(variables...)
	case *types.Struct:
		fields, tags := make([]*types.Var, len(parts)), make([]string, len(parts))
		for i, part := range parts {
			field := t.Field(i)
			fields[i], tags[i] = types.NewField(field.Pos(), field.Pkg(), field.Name(), part, field.Embedded()), t.Tag(i)
		}
		return types.NewStruct(fields, tags)
	case *types.Interface:
		var methods []*types.Func
		for i, part := range parts[t.NumEmbeddeds():] {
			method := t.ExplicitMethod(i)
			methods = append(methods, types.NewFunc(method.Pos(), method.Pkg(), method.Name(), part.(*types.Signature)))
		}
		return types.NewInterfaceType(methods, parts[:t.NumEmbeddeds()]).Complete()
	case *types.Union:
		terms := make([]*types.Term, len(parts))
		for i, part := range parts {
			terms[i] = types.NewTerm(t.Term(i).Tilde(), part)
		}
		return types.NewUnion(terms)
	}
	return t
}
