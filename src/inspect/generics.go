package inspect

import (
	"cmp"
	"go/types"
	"slices"
)

// A candidate is a type that a sealed interface may hold, if type parameters have these bindings.
type candidate struct {
	t types.Type
	bindings
	isStandIn bool // t is Box[T], for whichever instances of Box fit
}

// isOpen says whether what matches it can depend on type arguments.
func (c candidate) isOpen() bool { return len(c.bindings) > 0 || c.isStandIn }

// candidatesFor returns a candidate for each way that T or *T can implement the interface.
func (s sealed) candidatesFor(t types.Type) (candidates []candidate) {
	for _, way := range s.waysToHold(t, bindings{}) {
		candidates = append(candidates, candidate{t: t, bindings: way})
	}
	return candidates
}

// waysToHold returns the ways to add to b so that T or *T implements the interface.
func (s sealed) waysToHold(t types.Type, b bindings) []bindings {
	// A type that fits as it's written needs no bindings. Trying its constraints would be slower, and would
	// split Box[T int | string] into a way for each.
	if !s.isGeneric() && s.mayHold(t) {
		return []bindings{b}
	}
	mentioned := append(slices.Clone(s.open), t)
	unify := func(own, wanted types.Type) bool {
		mentioned = append(mentioned, own) // A type that's declared in a generic function may use its parameters.
		return b.unify(own, wanted)
	}
	if !hasMethods(types.NewPointer(t), s.Interface, unify) {
		return nil
	}
	return b.withinConstraints(parametersIn(mentioned...))
}

// instancesOf returns the instances of a type that a value of the sealed interface may hold, with any types
// in the place of the interface's type parameters. A type that isn't generic is its only instance.
func (p *program) instancesOf(named *types.Named, sealed sealed) []candidate {
	if named.TypeParams().Len() == 0 {
		return sealed.candidatesFor(named)
	}

	own := sealed.ownCandidates(named)
	hasOwnAlways := sealed.ownInstance(named, nil) != nil
	hasOwn := func(b bindings) bool {
		return hasOwnAlways || sealed.isGeneric() && sealed.ownInstance(named, b) != nil
	}

	instances, fitting := own, []types.Type{}
	for _, u := range p.units {
		for _, used := range u.uses.instances[named.Obj()] {
			if hasOwnAlways && used.isOwnIn(sealed.origin) && !types.Identical(used.within, sealed.whole) {
				continue // Some[string] in an Option[string] adds nothing to another Option, and most are like that.
			}
			ways := sealed.waysToHoldUsed(used, hasOwn)
			if len(ways) == 0 || p.useInEitherForm(used.instance, sealed) == 0 {
				continue
			}
			fitting = append(fitting, types.NewPointer(used.instance))
			for _, way := range ways {
				standsFor := func(c candidate) bool { return sealed.standsFor(c.t, used.instance, way) }
				if !slices.ContainsFunc(own, standsFor) {
					instances = append(instances, candidate{t: used.instance, bindings: way})
				}
			}
		}
	}

	// Box[T] stands in wherever some instance would fit, and none of those above does.
	for _, c := range sealed.candidatesFor(withOwnParameters(named)) {
		fits := func(t types.Type) bool { return hasMethods(t, sealed.Interface, c.identical) }
		if !hasOwn(c.bindings) && !slices.ContainsFunc(fitting, fits) {
			c.isStandIn = true
			instances = append(instances, c)
		}
	}
	return instances
}

// ownInstance returns the instance with the interface's own arguments, if that always fits under these
// bindings, and otherwise nil. An Option[int] holds a Some[int], whether or not the module has one yet.
func (s sealed) ownInstance(named *types.Named, b bindings) types.Type {
	if len(s.arguments) != named.TypeParams().Len() {
		return nil
	}
	instance, err := types.Instantiate(nil, named, b.applyAll(s.arguments), true)
	if err != nil || !hasMethods(types.NewPointer(instance), s.Interface, b.identical) {
		return nil
	}
	return instance
}

// ownCandidates returns Lit[T] for an Expr[T], or Equal[bool] if that fits only when T is bool. Where Go has
// no name for those that fit, as when only an Expr[T] with a numeric T has a Num[T], they take a stand-in's.
func (s sealed) ownCandidates(named *types.Named) (candidates []candidate) {
	if instance := s.ownInstance(named, nil); instance != nil {
		return s.candidatesFor(instance)
	}
	if !s.isGeneric() || len(s.arguments) != named.TypeParams().Len() {
		return nil
	}
	general, b := types.Type(withOwnParameters(named)), bindings{}
	for i, argument := range s.arguments {
		b[named.TypeParams().At(i)] = argument
	}
	for _, way := range s.waysToHold(general, b) {
		candidates = append(candidates, candidate{t: cmp.Or(s.ownInstance(named, way), general), bindings: way})
	}
	return candidates
}

// standsFor says whether one of ownCandidates, such as Lit[T], is another instance under these bindings.
func (s sealed) standsFor(own types.Type, instance *types.Named, b bindings) bool {
	return dependsOnParameter(own) && b.identical(own, instance) &&
		slices.EqualFunc(s.arguments, partsOf(instance), b.identical)
}

// isOwnIn says whether an instance is used in this generic interface with the same arguments as it has itself.
func (used usedInstance) isOwnIn(origin types.Type) bool {
	within, isNamed := types.Unalias(used.within).(*types.Named)
	return isNamed && within.Origin() == origin && slices.EqualFunc(partsOf(within), partsOf(used.instance), types.Identical)
}

// waysToHoldUsed is waysToHold for an instance that the module uses. If no method of Option[T] mentions T,
// Go lets an Option[int] hold a Some[string] beside its own Some[int]. But that's taken seriously only where
// the module puts one there.
func (s sealed) waysToHoldUsed(used usedInstance, hasOwn func(bindings) bool) []bindings {
	if !s.isGeneric() && !s.mayHold(used.instance) {
		return nil // This is only for speed. There's no parameter to bind, so waysToHold would find no way.
	}
	return flatMap(s.waysToHold(used.instance, bindings{}), func(b bindings) []bindings {
		if !hasOwn(b) || !s.hasSiblingFor(used.instance, b) || types.Identical(used.within, s.whole) {
			return []bindings{b}
		}
		if !s.isGeneric() || used.use == isNamed && dependsOnParameter(used.within) {
			return nil // What generic code names counts through the instances that the module mentions.
		}

		// Generic code stores it for any arguments, which needn't be the switch's even in the same function.
		within := withNewParameters(used.within)
		if !b.unify(within, s.whole) {
			return nil
		}
		return b.withinConstraints(parametersIn(s.whole, within))
	})
}

// hasSiblingFor says whether the same generic interface, with an instance's arguments, has the same methods.
func (s sealed) hasSiblingFor(instance *types.Named, b bindings) bool {
	sibling, _ := types.Instantiate(nil, s.origin, partsOf(instance), false)
	return b.identical(sibling.Underlying(), s.Interface)
}

// withOwnParameters returns Box[T] for the declaration Box[T any], and any other type as it is.
func withOwnParameters[Kind declaration](named Kind) Kind {
	if named.TypeParams().Len() == named.TypeArgs().Len() {
		return named
	}
	var arguments []types.Type
	for parameter := range named.TypeParams().TypeParams() {
		arguments = append(arguments, parameter)
	}
	instance, _ := types.Instantiate(nil, named, arguments, false) // Only validating can fail.
	return instance.(Kind)
}

// dependsOnParameter says whether a type mentions a type parameter, and so may be one of several.
func dependsOnParameter(t types.Type) bool {
	return asParameter(t) != nil || slices.ContainsFunc(partsOf(t), dependsOnParameter)
}

// partsOf returns the types that are written inside a type.
func partsOf(t types.Type) (parts []types.Type) {
	switch t := types.Unalias(t).(type) {
	case *types.Named:
		parts = slices.Collect(t.TypeArgs().Types())
	case *types.Map:
		parts = append(parts, t.Key(), t.Elem())
	case interface{ Elem() types.Type }:
		parts = append(parts, t.Elem())
	case *types.Signature:
		parts = append(parts, t.Params(), t.Results())
	case *types.Tuple:
		for variable := range t.Variables() {
			parts = append(parts, variable.Type())
		}
	case *types.Struct:
		for field := range t.Fields() {
			parts = append(parts, field.Type())
		}
	case *types.Interface:
		parts = slices.Collect(t.EmbeddedTypes())
		for method := range t.ExplicitMethods() {
			parts = append(parts, method.Type())
		}
	case *types.Union:
		for term := range t.Terms() {
			parts = append(parts, term.Type())
		}
	}
	return parts
}

// withParts returns a type with other parts in the place of partsOf's.
func withParts(t types.Type, parts []types.Type) types.Type {
	t = types.Unalias(t)
	if len(parts) == 0 {
		return t
	}
	switch t := t.(type) {
	case *types.Named:
		instance, _ := types.Instantiate(nil, t.Origin(), parts, false) // Only validating can fail.
		return instance
	case *types.Pointer:
		return types.NewPointer(parts[0])
	case *types.Slice:
		return types.NewSlice(parts[0])
	case *types.Array:
		return types.NewArray(parts[0], t.Len())
	case *types.Chan:
		return types.NewChan(t.Dir(), parts[0])
	case *types.Map:
		return types.NewMap(parts[0], parts[1])
	case *types.Signature:
		return types.NewSignatureType(nil, nil, nil, parts[0].(*types.Tuple), parts[1].(*types.Tuple), t.Variadic())
	case *types.Tuple:
		variables := make([]*types.Var, len(parts))
		for i, part := range parts {
			variables[i] = types.NewParam(t.At(i).Pos(), t.At(i).Pkg(), t.At(i).Name(), part)
		}
		return types.NewTuple(variables...)
	case *types.Struct:
		fields, tags := make([]*types.Var, len(parts)), make([]string, len(parts))
		for i, part := range parts {
			field := t.Field(i)
			fields[i], tags[i] = types.NewField(field.Pos(), field.Pkg(), field.Name(), part, field.Embedded()), t.Tag(i)
		}
		return types.NewStruct(fields, tags)
	case *types.Interface:
		var methods []*types.Func
		for i, part := range parts[t.NumEmbeddeds():] {
			method := t.ExplicitMethod(i)
			methods = append(methods, types.NewFunc(method.Pos(), method.Pkg(), method.Name(), part.(*types.Signature)))
		}
		return types.NewInterfaceType(methods, parts[:t.NumEmbeddeds()]).Complete()
	case *types.Union:
		terms := make([]*types.Term, len(parts))
		for i, part := range parts {
			terms[i] = types.NewTerm(t.Term(i).Tilde(), part)
		}
		return types.NewUnion(terms)
	}
	return t
}
