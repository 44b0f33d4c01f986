package inspect

import (
	"cmp"
	"go/types"
	"slices"
)

// An instanceSearch looks for the instances of one generic type that a sealed interface may hold.
type instanceSearch struct {
	program *program
	sealed  sealed
	named   *types.Named

	alwaysHasCounterpart bool // whatever the interface's type parameters are
}

// instancesOf returns the instances of a type that a value of the sealed interface may hold, with any types
// in the place of the interface's type parameters. They're of three kinds:
//   - A counterpart has the interface's arguments. An Option[int] holds a Some[int], even if the module has none.
//   - A used instance is one that the module stores or names, such as Box[string].
//   - A stand-in, such as Box[T], is for the instances that would fit where none of those does.
//
// A type that isn't generic is its only instance.
func (p *program) instancesOf(named *types.Named, sealed sealed) []candidate {
	if named.TypeParams().Len() == 0 {
		return sealed.candidatesFor(named)
	}
	s := instanceSearch{program: p, sealed: sealed, named: named}
	s.alwaysHasCounterpart = s.counterpartUnder(nil) != nil

	counterparts, used := s.counterparts(), s.usedInstances()
	standIns := s.standIns(used)
	used = slices.DeleteFunc(used, func(instance candidate) bool {
		return slices.ContainsFunc(counterparts, func(c candidate) bool { return s.standsFor(c.t, instance) })
	})
	return slices.Concat(counterparts, used, standIns)
}

// counterparts returns Lit[T] for an Expr[T], or Equal[bool] if that fits only when T is bool. Where Go has
// no name for those that fit, as when only an Expr[T] with a numeric T has a Num[T], they take a stand-in's.
func (s instanceSearch) counterparts() (candidates []candidate) {
	if s.alwaysHasCounterpart {
		return s.sealed.candidatesFor(s.counterpartUnder(nil))
	}
	if !s.sealed.isGeneric() || len(s.sealed.arguments) != s.named.TypeParams().Len() {
		return nil
	}
	general, b := types.Type(withDeclaredParameters(s.named)), bindings{}
	for i, argument := range s.sealed.arguments {
		b[s.named.TypeParams().At(i)] = argument
	}
	for _, way := range s.sealed.waysToHold(general, b) {
		candidates = append(candidates, candidate{t: cmp.Or(s.counterpartUnder(way), general), bindings: way})
	}
	return candidates
}

// counterpartUnder returns nil unless the counterpart always fits under these bindings.
func (s instanceSearch) counterpartUnder(b bindings) types.Type {
	if len(s.sealed.arguments) != s.named.TypeParams().Len() {
		return nil
	}
	instance, err := types.Instantiate(nil, s.named, b.applyAll(s.sealed.arguments), true)
	if err != nil || !hasMethods(types.NewPointer(instance), s.sealed.Interface, b.identical) {
		return nil
	}
	return instance
}

func (s instanceSearch) hasCounterpartUnder(b bindings) bool {
	return s.alwaysHasCounterpart || s.sealed.isGeneric() && s.counterpartUnder(b) != nil
}

// standsFor says whether a counterpart such as Lit[T] is this instance, under the instance's bindings.
func (s instanceSearch) standsFor(counterpart types.Type, instance candidate) bool {
	return dependsOnParameter(counterpart) && instance.identical(counterpart, instance.t) &&
		slices.EqualFunc(s.sealed.arguments, partsOf(instance.t), instance.identical)
}

// usedInstances returns a candidate for each way that an instance fits, if the module stores or names it.
func (s instanceSearch) usedInstances() (candidates []candidate) {
	for _, u := range s.program.units {
		for _, used := range u.uses.instances[s.named.Obj()] {
			if s.alwaysHasCounterpart && used.isCounterpartIn(s.sealed.origin) && !types.Identical(used.within, s.sealed.whole) {
				continue // Some[string] in an Option[string] adds nothing to another Option, and most are like that.
			}
			ways := s.waysToHoldUsed(used)
			if len(ways) == 0 || s.program.useInEitherForm(used.instance, s.sealed) == 0 {
				continue
			}
			for _, way := range ways {
				candidates = append(candidates, candidate{t: used.instance, bindings: way})
			}
		}
	}
	return candidates
}

// isCounterpartIn says whether an instance is used in this generic interface with the same arguments as it has itself.
func (used usedInstance) isCounterpartIn(origin types.Type) bool {
	within, isNamed := types.Unalias(used.within).(*types.Named)
	return isNamed && within.Origin() == origin && slices.EqualFunc(partsOf(within), partsOf(used.instance), types.Identical)
}

// waysToHoldUsed is waysToHold for an instance that the module uses. If no method of Option[T] mentions T,
// Go lets an Option[int] hold a Some[string] beside its counterpart, Some[int]. But that's taken seriously only
// where the module puts one there.
func (s instanceSearch) waysToHoldUsed(used usedInstance) []bindings {
	sealed := s.sealed
	if !sealed.isGeneric() && !sealed.mayHold(used.instance) {
		return nil // This is only for speed. There's no parameter to bind, so waysToHold would find no way.
	}
	return flatMap(sealed.waysToHold(used.instance, bindings{}), func(b bindings) []bindings {
		if !s.hasCounterpartUnder(b) || !sealed.hasSiblingFor(used.instance, b) || types.Identical(used.within, sealed.whole) {
			return []bindings{b}
		}
		if !sealed.isGeneric() || used.use == useNamed && dependsOnParameter(used.within) {
			return nil // What generic code names counts through the instances that the module mentions.
		}

		// Generic code stores it for any arguments, which needn't be the switch's even in the same function.
		within := withNewParameters(used.within)
		if !b.unify(within, sealed.whole) {
			return nil
		}
		return b.withinConstraints(parametersIn(sealed.whole, within))
	})
}

// hasSiblingFor says whether the same generic interface, with an instance's arguments, has the same methods.
func (s sealed) hasSiblingFor(instance *types.Named, b bindings) bool {
	sibling, _ := types.Instantiate(nil, s.origin, partsOf(instance), false)
	return b.identical(sibling.Underlying(), s.Interface)
}

// standIns returns Box[T] for each way that some instance would fit, where no counterpart or used instance does.
func (s instanceSearch) standIns(used []candidate) (candidates []candidate) {
	for _, c := range s.sealed.candidatesFor(withDeclaredParameters(s.named)) {
		fits := func(instance candidate) bool {
			return hasMethods(types.NewPointer(instance.t), s.sealed.Interface, c.identical)
		}
		if !s.hasCounterpartUnder(c.bindings) && !slices.ContainsFunc(used, fits) {
			c.isStandIn = true
			candidates = append(candidates, c)
		}
	}
	return candidates
}
