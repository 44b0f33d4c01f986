package inspect

import (
	"go/types"
	"strconv"
)

// typeKeys gives each type a key, which stands for it in what's described.
type typeKeys struct {
	typesByKey        map[string]types.Type        // as each was written when it got its key
	keysByDeclaration map[*types.TypeName][]string // of T, *T and their instances, or under nil if T has no name
}

func newTypeKeys() typeKeys {
	return typeKeys{map[string]types.Type{}, map[*types.TypeName][]string{}}
}

// keyOf gives two types the same key only if they're identical, whatever aliases they're written with.
func (k typeKeys) keyOf(t types.Type) string {
	var declaration *types.TypeName
	if named, _ := namedOf(t); named != nil {
		declaration = named.Obj()
	}
	for _, key := range k.keysByDeclaration[declaration] {
		if types.Identical(k.typesByKey[key], t) {
			return key
		}
	}
	key := strconv.Itoa(len(k.typesByKey))
	k.typesByKey[key] = t
	k.keysByDeclaration[declaration] = append(k.keysByDeclaration[declaration], key)
	return key
}
