package inspect

import (
	"go/token"
	"go/types"
	"maps"
	"reflect"
	"slices"
)

// bindings puts types in the place of some type parameters. Those types may mention other parameters.
// One that has no binding may still be any type that its constraint allows.
type bindings map[*types.TypeParam]types.Type

func (b bindings) apply(t types.Type) types.Type {
	if len(b) == 0 || !dependsOnParameter(t) {
		return t
	}
	if parameter := asParameter(t); b[parameter] != nil {
		return b.apply(b[parameter])
	}
	return withParts(t, b.applyAll(partsOf(t)))
}

func (b bindings) applyAll(list []types.Type) []types.Type {
	applied := make([]types.Type, len(list))
	for i, t := range list {
		applied[i] = b.apply(t)
	}
	return applied
}

// identical says whether two types are the same, whatever the parameters with no binding are.
func (b bindings) identical(x, y types.Type) bool { return types.Identical(b.apply(x), b.apply(y)) }

// unify adds just the bindings that two types need to be the same. If none would do, b is left spoiled.
func (b bindings) unify(x, y types.Type) bool {
	x, y = types.Unalias(b.apply(x)), types.Unalias(b.apply(y))
	if types.Identical(x, y) {
		return true
	}
	if asParameter(x) == nil {
		x, y = y, x
	}
	if parameter := asParameter(x); parameter != nil {
		if mentions(y, parameter) {
			return false
		}
		b[parameter] = y
		return true
	}

	// The last test is for all that isn't a part, such as a name or an array's length.
	return reflect.TypeOf(x) == reflect.TypeOf(y) &&
		slices.EqualFunc(comparedPartsOf(x), comparedPartsOf(y), b.unify) && b.identical(x, y)
}

// Constraints such as `int | string` multiply. One that would make more ways than this isn't applied.
const maxWays = 256

// withinConstraints returns the ways to add to b so that these parameters satisfy their constraints. Each
// type that a union lists exactly has a way of its own. A way is kept if it can't be told whether it works.
func (b bindings) withinConstraints(parameters []*types.TypeParam) []bindings {
	ways := []bindings{b}
	for range parameters { // One's constraint can bind another that has had its turn.
		for _, parameter := range parameters {
			narrowed := flatMap(ways, func(way bindings) []bindings { return way.satisfying(parameter) })
			if len(narrowed) <= maxWays {
				ways = narrowed
			}
		}
	}
	return slices.DeleteFunc(ways, func(way bindings) bool {
		return slices.ContainsFunc(parameters, func(p *types.TypeParam) bool { return !way.hasTypeFor(p, parameters) })
	})
}

func (b bindings) satisfying(parameter *types.TypeParam) []bindings {
	t, constraint := b.apply(parameter), b.apply(parameter.Underlying()).(*types.Interface)
	if !dependsOnParameter(t) && types.Satisfies(t, constraint) {
		return []bindings{b}
	}
	b = maps.Clone(b)
	if base, _ := baseOf(t); asParameter(base) == nil && !hasMethods(t, constraint, b.unify) {
		return nil
	}
	if constraint.IsComparable() && !mayBeComparable(t) {
		return nil
	}
	return b.byTerms(constraint, func(way bindings, term *types.Term) bool {
		if !term.Tilde() {
			return way.unify(t, term.Type())
		}
		bound := way.apply(t)
		return asParameter(bound) != nil || way.unify(bound.Underlying(), term.Type())
	})
}

// hasTypeFor says whether a parameter that has no binding could be given one. That takes an underlying
// type that suits the constraints of all those that are bound to it, so ~int rules out ~string.
func (b bindings) hasTypeFor(parameter *types.TypeParam, all []*types.TypeParam) bool {
	if b[parameter] != nil {
		return true
	}
	underlying := newParameter()
	suits := func(way bindings, term *types.Term) bool { return way.unify(underlying, term.Type().Underlying()) }
	ways, isCompared := []bindings{b}, false
	for _, other := range all {
		if b.identical(other, parameter) {
			ways = flatMap(ways, func(way bindings) []bindings { return way.byTerms(other.Underlying(), suits) })
			isCompared = isCompared || other.Underlying().(*types.Interface).IsComparable()
		}
	}
	return slices.ContainsFunc(ways, func(way bindings) bool { return !isCompared || mayBeComparable(way.apply(underlying)) })
}

// byTerms returns the ways to take a term from each of a constraint's unions, such that try accepts them all.
func (b bindings) byTerms(constraint types.Type, try func(bindings, *types.Term) bool) []bindings {
	byTerm := func(term *types.Term) []bindings {
		if types.IsInterface(term.Type()) {
			return b.byTerms(term.Type(), try)
		}
		if way := maps.Clone(b); term.Type().Underlying() == types.Typ[types.Invalid] || try(way, term) { // Only C knows an invalid one.
			return []bindings{way}
		}
		return nil
	}
	switch whole := constraint.Underlying().(type) {
	case *types.Interface:
		ways := []bindings{b}
		for embedded := range whole.EmbeddedTypes() {
			ways = flatMap(ways, func(way bindings) []bindings { return way.byTerms(embedded, try) })
		}
		return ways
	case *types.Union:
		ways := flatMap(slices.Collect(whole.Terms()), byTerm)
		if slices.ContainsFunc(ways, func(way bindings) bool { return len(way) == len(b) }) {
			return []bindings{b} // A way that binds nothing more takes in the others.
		}
		return ways
	}
	return byTerm(types.NewTerm(false, constraint))
}

func mayBeComparable(t types.Type) bool {
	asInts := bindings{}
	for _, parameter := range parametersIn(t) {
		asInts[parameter] = types.Typ[types.Int]
	}
	return types.Comparable(asInts.apply(t))
}

// withNewParameters replaces a type's parameters by others with the same constraints.
func withNewParameters(t types.Type) types.Type {
	renamed := bindings{}
	for _, parameter := range parametersIn(t) {
		renamed[parameter] = newParameter()
	}
	for old, parameter := range renamed {
		asParameter(parameter).SetConstraint(renamed.apply(old.Underlying()))
	}
	return renamed.apply(t)
}

func newParameter() *types.TypeParam {
	return types.NewTypeParam(types.NewTypeName(token.NoPos, nil, "_", nil), types.NewInterfaceType(nil, nil))
}
