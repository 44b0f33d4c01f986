# Missing Case Finder

Reports the switches in a Go module that forget a constant or a type.
