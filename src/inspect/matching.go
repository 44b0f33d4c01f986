package inspect

import (
	"go/types"
	"maps"
	"slices"
)

// A caseTest says whether `case expected` takes one form of a candidate.
type caseTest func(c candidate, expected, form types.Type) bool

// keysTakenBy returns the keys of the family's forms that these cases take, in each way that they fit.
func (m *Module) keysTakenBy(cases []types.Type, family *Family, takes caseTest) (keys []string) {
	for _, t := range cases {
		for _, form := range m.formsInReachOf(t, family) {
			// This case has to take the first way. It usually takes the rest too, but another case may.
			isLeft := func(c candidate) bool {
				takesIt := func(expected types.Type) bool { return takes(c, expected, form.t) }
				return !takesIt(t) && !slices.ContainsFunc(cases, takesIt)
			}
			if takes(form.candidates[0], t, form.t) && !slices.ContainsFunc(form.candidates[1:], isLeft) {
				keys = append(keys, form.key)
			}
		}
	}
	return keys
}

// keysPartlyTakenBy returns the keys of those that `case t` could match with the right type arguments.
func (m *Module) keysPartlyTakenBy(t types.Type, family *Family) (keys []string) {
	for _, form := range m.formsInReachOf(t, family) {
		if slices.ContainsFunc(form.candidates, func(c candidate) bool { return c.mayBeMatchedBy(t, form.t) }) {
			keys = append(keys, form.key)
		}
	}
	return keys
}

// formsInReachOf leaves out the forms that `case t` needn't be tried on. That's for speed, since a switch may
// have a case for each of thousands.
func (m *Module) formsInReachOf(t types.Type, family *Family) (forms []*heldForm) {
	related := family.forms
	if asInterface(t) != nil {
		return related
	}
	if named, _ := namedOf(t); named != nil {
		related = family.formsByDeclaration[named.Obj()]
	}
	key := m.keyOf(t)
	for _, form := range related {
		if form.key == key || slices.ContainsFunc(form.candidates, candidate.isOpen) {
			forms = append(forms, form)
		}
	}
	return forms
}

// isCaseFor is isMatchedBy, but a case for any instance that fits covers a stand-in. A check for that instance
// doesn't rule it out.
func (s sealed) isCaseFor(c candidate, expected, form types.Type) bool {
	named, isPointer := namedOf(expected)
	standIn, isStandInPointer := namedOf(form)
	if c.isStandIn && named != nil && named.Obj() == standIn.Obj() {
		return isPointer == isStandInPointer && hasMethods(expected, s.Interface, c.identical)
	}
	return c.isMatchedBy(expected, form)
}

// isMatchedBy says whether `case expected` always matches a form of the candidate.
func (c candidate) isMatchedBy(expected, form types.Type) bool {
	return matchesAsWritten(expected, form) || c.isOpen() && matches(c.apply(expected), form, c.identical)
}

// mayBeMatchedBy says whether an open candidate does, for some types in the place of the parameters that have
// no binding.
func (c candidate) mayBeMatchedBy(expected, form types.Type) bool {
	return c.isOpen() && matches(c.apply(expected), form, maps.Clone(c.bindings).unify)
}

// matchesAsWritten is the type checker's test, which knows nothing of bindings. It isn't just a shortcut for
// matches, since they differ on a type whose fields or underlying type come from C.
func matchesAsWritten(expected, form types.Type) bool {
	if methods := asInterface(expected); methods != nil {
		return types.Implements(form, methods)
	}
	return types.Identical(form, expected)
}

func matches(expected, form types.Type, agrees func(x, y types.Type) bool) bool {
	if methods := asInterface(expected); methods != nil {
		return hasMethods(form, methods, agrees)
	}
	return agrees(form, expected)
}
