package inspect

import (
	"go/types"
	"slices"
)

// A candidate is a type that a sealed interface may hold, if type parameters have these bindings.
type candidate struct {
	t types.Type
	bindings
	isStandIn bool // t is Box[T], for whichever instances of Box fit
}

// isOpen says whether what matches it can depend on type arguments.
func (c candidate) isOpen() bool { return len(c.bindings) > 0 || c.isStandIn }

// candidatesFor returns a candidate for each way that T or *T can implement the interface.
func (s sealed) candidatesFor(t types.Type) (candidates []candidate) {
	for _, way := range s.waysToHold(t, bindings{}) {
		candidates = append(candidates, candidate{t: t, bindings: way})
	}
	return candidates
}

// waysToHold returns the ways to add to b so that T or *T implements the interface.
func (s sealed) waysToHold(t types.Type, b bindings) []bindings {
	// A type that fits as it's written needs no bindings. Trying its constraints would be slower, and would
	// split Box[T int | string] into a way for each.
	if !s.isGeneric() && s.mayHold(t) {
		return []bindings{b}
	}
	mentioned := append(slices.Clone(s.open), t)
	unify := func(actual, wanted types.Type) bool {
		mentioned = append(mentioned, actual) // A type that's declared in a generic function may use its parameters.
		return b.unify(actual, wanted)
	}
	if !hasMethods(types.NewPointer(t), s.Interface, unify) {
		return nil
	}
	return b.withinConstraints(parametersIn(mentioned...))
}
