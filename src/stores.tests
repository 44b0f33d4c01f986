// Whether T or *T is a member, which goes by where the module stores each.
import server/scenarios
import ./shop { expect_missing, expect_missing_in_body, expect_missing_in_file, with_shop }

test "a pointer is a member wherever the module puts it in the interface" with scenarios {
  store = each(
    `x = &Circle{}`,
    `var y Shape = new(Circle); _ = y`,
    `_ = Round(&Ring{})`,
    `f(A, &Circle{}, true)`,
    `func(int, ...Shape) {}(1, nil, &Circle{})`,
    `_ = append([]Shape{}, &Circle{})`,
    `_ = func() (int, Shape) { return 1, &Circle{} }`,
    `two := func() (bool, *Circle) { return true, nil }; ok, x = two()`,
    `x, ok = map[int]*Circle{}[0]`,
    `for _, x = range []*Circle{} {}`,
    `_ = [...]Shape{3: &Circle{}}`,
    `_ = map[Shape]int{&Circle{}: 1}`,
    `_ = map[int]Shape{1: &Circle{}}`,
    `_ = []*struct{ n int; s Shape }{{1, &Circle{}}}`,
    `_ = struct{ n int; s Shape }{s: &Circle{}}`,
    `make(chan Shape) <- &Circle{}`,
    `map[Shape]int{}[&Circle{}]++`,
    `type Box[S Shape] struct{}; var _ Box[*Circle]`,
    `x = any(&Circle{}).(Shape)`,
  )

  expect_missing_in_body(store + `; switch x.(type) { case Circle, *Oval, *Square: }`, "*Circle")
}

test "a range stores its keys and values, whatever it's over" with scenarios {
  store = each(
    `for x = range map[*Circle]int{} {}`,
    `for x = range make(chan *Circle) {}`,
    `for _, x = range &[1]*Circle{} {}`,
    `for x = range func(func(*Circle) bool) {} {}`,
    `for _, x = range func(func(int, *Circle) bool) {} {}`,
  )

  expect_missing_in_body(store + `; switch x.(type) { case Circle, *Oval, *Square: }`, "*Circle")
}

test "a member in any counts once something can take it into a sealed interface" with scenarios {
  (unbox, missing) = each(
    (`_ = y.(interface{ Shape })`, "*Circle"),
    (`_ = y.(Shape).(Round)`, "*Circle"),
    (`func(into any) {}(&x)`, "*Circle"),
    (`_ = x.(Round)`, ""),
    (`_ = y.(error)`, ""),
  )

  switch = `switch Round(nil).(type) { case Circle, *Oval: }`
  expect_missing_in_body(`y := any(&Circle{}); _ = y; ` + "{unbox}; {switch}", missing)
}

test "T and *T are asked for by what the module stores, or else by what it names" with scenarios {
  (uses_circle, missing) = each(
    (`x = Circle{}; x = &Circle{}`, "Circle, *Circle"),
    (`x = &Circle{}; _ = x.(Circle)`, "*Circle"),
    (`_ = x.(*Circle)`, "*Circle"),
    (`var _ Shape = (*Circle)(nil)`, "*Circle"),
    (`var _ Shape = (*Circle)(nil); x = Circle{}`, "Circle"),
    (`println(any(&Circle{}))`, "Circle"),
    (`switch any(x).(type) { case *Circle, Shape: }`, "*Circle"),
    (`type Solid interface{ solid() }; switch any(Solid(nil)).(type) { case *Circle: }`, "Circle"),
    (`type wrapper struct{ Shape }`, "Circle"),
    (`type wrapper struct{ Shape }; x = wrapper{x}`, "Circle, wrapper"),
  )

  expect_missing_in_body(uses_circle + `; switch x.(type) { case *Oval, *Square: }`, missing)
}

test "generic code stores what its type arguments make it store" with scenarios {
  (generic, missing) = each(
    (`func box[V any]() any { return new(V) }; var _ = box[Leaf]().(Cell)`, "*Leaf"),
    (`func as[V any](y any) V { return y.(V) }; var _ = as[Cell](&Leaf{})`, "*Leaf"),
    (`var _ = lib.As[Cell](&Leaf{})`, "*Leaf"),
    (`var _ = lib.First([]Cell{}, &Leaf{})`, ""),
    (`func send[C ~chan Cell](c C) { c <- &Leaf{} }; var _ = send[chan Cell]`, "*Leaf"),
    (
      `type Maker[V any] int; func (Maker[V]) Make() Cell { return Box[[]V]{} }; var _ Maker[bool]`,
      "Box[[]bool]",
    ),
  )

  library = `
    package lib
    func As[V any](y any) V { return y.(V) }
    func First[V any](list []V, note any) V { return list[0] }
    `
  source = `
    package shop
    import "example.org/lib"
    var _ = lib.As[int]
    type Cell interface{ cell() }
    type Leaf struct{}
    type Box[T any] struct{}
    func (Leaf) cell() {}
    func (Box[T]) cell() {}
    var cells = []Cell{Leaf{}, Box[int]{}}
    func f() { switch cells[0].(type) { case Leaf, Box[int]: } }
    `
  with_shop(
    [("shop.go", "{source}\n{generic}"), ("vendor/example.org/lib/lib.go", library)],
    () => expect_missing(missing),
  )
}

// Checks a switch on a Fault, which is an error, after this code.
fn expect_faults(code: Str, missing: Str) {
  source = `
    package shop
    import ("encoding/gob"; "errors")
    var _, _ = gob.Register, errors.As
    type Fault interface{ error; fault() }
    type Busy struct{ error }
    type Cell interface{ cell() }
    func (Busy) fault() {}
    func (Busy) cell() {}
    var fault, cell = Fault(Busy{}), Cell(Busy{})
    `
  expect_missing_in_file("{source}\nfunc f() \{ {code} }", missing)
}

test "the target that errors.As fills isn't a member" with scenarios {
  expect_faults(`var busy Busy; errors.As(fault, &busy); switch fault.(type) { case Busy: }`, "")
}

test "the form that's registered with gob is a member, since its decoder makes that"
    with scenarios {
  register = each(`gob.Register(&Busy{})`, `gob.RegisterName("busy", new(Busy))`)
  expect_faults(register + `; switch cell.(type) { case Busy: }`, "*Busy")
}

test "a form that only reflection stores is asked for once a `var _` line stores it too"
    with scenarios {
  (line, missing) = each(("", ""), (`var _ = []Shape{Circle{}, &Circle{}}`, "*Circle"))
  source = `
    package shop
    import "reflect"
    type ( Shape interface{ shape() }; Circle struct{} )
    func (Circle) shape() {}
    var x = reflect.New(reflect.TypeOf(Circle{})).Interface().(Shape)
    func f() { switch x.(type) { case Circle: } }
    `
  expect_missing_in_file("{source}\n{line}", missing)
}
