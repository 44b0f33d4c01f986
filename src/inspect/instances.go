package inspect

import (
	"cmp"
	"go/types"
	"slices"
)

// A candidate is a type that a sealed interface may hold, if type parameters have these bindings.
type candidate struct {
	t types.Type
	bindings
	isStandIn bool // t is Box[T], for whichever instances of Box fit
}

// isOpen says whether what matches it can depend on type arguments.
func (c candidate) isOpen() bool { return len(c.bindings) > 0 || c.isStandIn }

// candidatesFor returns a candidate for each way that T or *T can implement the interface.
func (s sealed) candidatesFor(t types.Type) (candidates []candidate) {
	for _, way := range s.waysToHold(t, bindings{}) {
		candidates = append(candidates, candidate{t: t, bindings: way})
	}
	return candidates
}

// waysToHold returns the ways to add to b so that T or *T implements the interface.
func (s sealed) waysToHold(t types.Type, b bindings) []bindings {
	// A type that fits as it's written needs no bindings. Trying its constraints would be slower, and would
	// split Box[T int | string] into a way for each.
	if !s.isGeneric() && s.mayHold(t) {
		return []bindings{b}
	}
	mentioned := append(slices.Clone(s.open), t)
	unify := func(actual, wanted types.Type) bool {
		mentioned = append(mentioned, actual) // A type that's declared in a generic function may use its parameters.
		return b.unify(actual, wanted)
	}
	if !hasMethods(types.NewPointer(t), s.Interface, unify) {
		return nil
	}
	return b.withinConstraints(parametersIn(mentioned...))
}

// instancesOf returns the instances of a type that a value of the sealed interface may hold, with any types
// in the place of the interface's type parameters. A type that isn't generic is its only instance.
func (p *program) instancesOf(named *types.Named, sealed sealed) []candidate {
	if named.TypeParams().Len() == 0 {
		return sealed.candidatesFor(named)
	}

	own := sealed.counterpartsOf(named)
	hasOwnAlways := sealed.counterpartOf(named, nil) != nil
	hasOwn := func(b bindings) bool {
		return hasOwnAlways || sealed.isGeneric() && sealed.counterpartOf(named, b) != nil
	}

	instances, fitting := own, []types.Type{}
	for _, u := range p.units {
		for _, used := range u.uses.instances[named.Obj()] {
			if hasOwnAlways && used.isCounterpartIn(sealed.origin) && !types.Identical(used.within, sealed.whole) {
				continue // Some[string] in an Option[string] adds nothing to another Option, and most are like that.
			}
			ways := sealed.waysToHoldUsed(used, hasOwn)
			if len(ways) == 0 || p.useInEitherForm(used.instance, sealed) == 0 {
				continue
			}
			fitting = append(fitting, types.NewPointer(used.instance))
			for _, way := range ways {
				standsFor := func(c candidate) bool { return sealed.standsFor(c.t, used.instance, way) }
				if !slices.ContainsFunc(own, standsFor) {
					instances = append(instances, candidate{t: used.instance, bindings: way})
				}
			}
		}
	}

	// Box[T] stands in wherever some instance would fit, and none of those above does.
	for _, c := range sealed.candidatesFor(withDeclaredParameters(named)) {
		fits := func(t types.Type) bool { return hasMethods(t, sealed.Interface, c.identical) }
		if !hasOwn(c.bindings) && !slices.ContainsFunc(fitting, fits) {
			c.isStandIn = true
			instances = append(instances, c)
		}
	}
	return instances
}

// counterpartOf returns the instance with the interface's arguments, if that always fits under these bindings,
// and otherwise nil.
func (s sealed) counterpartOf(named *types.Named, b bindings) types.Type {
	if len(s.arguments) != named.TypeParams().Len() {
		return nil
	}
	instance, err := types.Instantiate(nil, named, b.applyAll(s.arguments), true)
	if err != nil || !hasMethods(types.NewPointer(instance), s.Interface, b.identical) {
		return nil
	}
	return instance
}

// counterpartsOf returns Lit[T] for an Expr[T], or Equal[bool] if that fits only when T is bool. Where Go has
// no name for those that fit, as when only an Expr[T] with a numeric T has a Num[T], they take a stand-in's.
func (s sealed) counterpartsOf(named *types.Named) (candidates []candidate) {
	if instance := s.counterpartOf(named, nil); instance != nil {
		return s.candidatesFor(instance)
	}
	if !s.isGeneric() || len(s.arguments) != named.TypeParams().Len() {
		return nil
	}
	general, b := types.Type(withDeclaredParameters(named)), bindings{}
	for i, argument := range s.arguments {
		b[named.TypeParams().At(i)] = argument
	}
	for _, way := range s.waysToHold(general, b) {
		candidates = append(candidates, candidate{t: cmp.Or(s.counterpartOf(named, way), general), bindings: way})
	}
	return candidates
}

// standsFor says whether a counterpart, such as Lit[T], is another instance under these bindings.
func (s sealed) standsFor(counterpart types.Type, instance *types.Named, b bindings) bool {
	return dependsOnParameter(counterpart) && b.identical(counterpart, instance) &&
		slices.EqualFunc(s.arguments, partsOf(instance), b.identical)
}

// isCounterpartIn says whether an instance is used in this generic interface with the same arguments as it has itself.
func (used usedInstance) isCounterpartIn(origin types.Type) bool {
	within, isNamed := types.Unalias(used.within).(*types.Named)
	return isNamed && within.Origin() == origin && slices.EqualFunc(partsOf(within), partsOf(used.instance), types.Identical)
}

// waysToHoldUsed is waysToHold for an instance that the module uses. If no method of Option[T] mentions T,
// Go lets an Option[int] hold a Some[string] beside its counterpart, Some[int]. But that's taken seriously only where
// the module puts one there.
func (s sealed) waysToHoldUsed(used usedInstance, hasOwn func(bindings) bool) []bindings {
	if !s.isGeneric() && !s.mayHold(used.instance) {
		return nil // This is only for speed. There's no parameter to bind, so waysToHold would find no way.
	}
	return flatMap(s.waysToHold(used.instance, bindings{}), func(b bindings) []bindings {
		if !hasOwn(b) || !s.hasSiblingFor(used.instance, b) || types.Identical(used.within, s.whole) {
			return []bindings{b}
		}
		if !s.isGeneric() || used.use == useNamed && dependsOnParameter(used.within) {
			return nil // What generic code names counts through the instances that the module mentions.
		}

		// Generic code stores it for any arguments, which needn't be the switch's even in the same function.
		within := withNewParameters(used.within)
		if !b.unify(within, s.whole) {
			return nil
		}
		return b.withinConstraints(parametersIn(s.whole, within))
	})
}

// hasSiblingFor says whether the same generic interface, with an instance's arguments, has the same methods.
func (s sealed) hasSiblingFor(instance *types.Named, b bindings) bool {
	sibling, _ := types.Instantiate(nil, s.origin, partsOf(instance), false)
	return b.identical(sibling.Underlying(), s.Interface)
}
