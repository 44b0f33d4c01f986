package inspect

func flatMap[From, To any](items []From, one func(From) []To) (all []To) {
	for _, item := range items {
		all = append(all, one(item)...)
	}
	return all
}
