import server/scenarios { CommandResult, run_command }
import ./shop {
  expect_missing, expect_missing_in_body, expect_missing_in_file, no_default, with_shop,
}

test "each switch that forgets a member is reported with its place" with scenarios {
  order = `
    package order
    type Status string
    const ( Pending Status = "pending"; Paid Status = "paid"; Void Status = "void" )
    const Canceled = Void
    type Order struct{ Status Status }
    func done(s Status) { switch s { case Pending, Paid, Void: } }
    var _ = func(s Status) { switch s { case Void: } }
    `
  billing = `
    package billing
    import "example.com/shop/order"
    //line elsewhere.y:70
    func bill(o *order.Order) {
      switch o.Status { case order.Paid: }
    }
    `
  with_shop([("order/order.go", order), ("billing/bill.go", billing)], () => {
    expect run_command("check shop") == CommandResult {
      exit_code: 1,
      stdout: "billing/bill.go:5:3: switch on order.Status is missing Pending, Void (or Canceled)\n"
        + "order/order.go:7:26: switch on order.Status is missing Pending, Paid\n",
    }
  })
}

test "a case counts by its value, however it's written" with scenarios {
  (body, missing) = each(
    (`switch s {}`, "A, B (or Bee), C"),
    (`switch s { case A, B, C: }`, ""),
    (`switch s { case A, Bee, C: }`, ""),
    (`switch s { case 0, (Status(1)), B + 1.0: }`, ""),
    (`const mine = C; switch s { case A, mine: }`, "B (or Bee)"),
    (`switch s { case A, B, 7, next(): }`, "C"),
    (`switch t := State(s); (t) { case A, B: }`, "C"),
    (`switch next() { case A, B: }`, "C"),
    (`switch s { case A, B: ; default: }`, "C{no_default}"),
  )

  expect_missing_in_body(body, missing)
}

test "switches on other things are left alone" with scenarios {
  expect_missing_in_body(
    each(
      `switch int64(s) { case 0: }`,
      `switch int(int64(s)) { case 0: }`,
      `int := func(Status) int { return 0 }; switch int(s) { case 0: }`,
      `switch any(s) { case A: }`,
      `type Other Status; switch Other(s) { case 0: }`,
      `switch x { case Circle{}: }`,
      `switch any(s).(type) { case Status: }`,
      `type Thing any; switch Thing(x).(type) { case Circle: }`,
      `any := func(Shape) any { return 0 }; switch any(x).(type) { case Circle: }`,
      `switch time.Now().Weekday() { case time.Monday: }`,
    ),
    "",
  )
}

test "a switch with no tag is left alone unless it only compares one thing with constants"
    with scenarios {
  expect_missing_in_body(
    each(
      `switch {}`,
      `switch { default: }`,
      `switch true { case s == A: }`,
      `switch { case s != A: }`,
      `switch { case s == A && ok: }`,
      `switch { case s == A || ok: }`,
      `switch { case s == A, s > B: }`,
      `switch { case s == A: ; case s == next(): }`,
      `switch { case s == A: ; case o.Status == B: }`,
      `switch { case o.Status == A, o.Next.Status == B: }`,
      `var list []Order; switch { case list[0].Status == A, list[1].Status == B: }`,
      `var get func() Order; switch { case get().Status == A: }`,
      `var orders chan Order; switch { case (<-orders).Status == A: }`,
      `switch { case next() == A: }`,
      `switch { case int(s) == 0: }`,
      `switch { case A == B: }`,
    ),
    "",
  )
}

test "a conversion that loses nothing, or a switch with no tag, is judged as the plain switch is"
    with scenarios {
  (body, missing) = each(
    (`switch int(s) { case 0, int(B): }`, "C"),
    (`type N = int; switch ((N)((next()))) { case 1: }`, "A, C"),
    (`if s == A { return }; switch int(s) { case 1: }`, "C"),
    (`switch int(s) { case 0: return; case 1, 2: }; switch s { case B: }`, "C"),
    (`switch any(x).(type) { case Circle, error, int: }`, "*Oval, *Square"),
    (`switch v := interface{}(x).(type) { case Round: _ = v }`, "*Square"),
    (`type All = any; if _, ok := x.(Round); ok { return }; switch (All(x)).(type) {}`, "*Square"),
    (`switch any(x).(type) { case *Circle, *Oval, *Square: }`, ""),
    (`switch { case s == A || (Bee == (s)): }`, "C"),
    (`switch t := next(); { case t == 0, t == C, t == 2: ; default: }`, "B (or Bee){no_default}"),
    (`if o.Status == A { return }; switch { case o.Status == B: }`, "C"),
    (`switch { case o.Status == A, (*o).Status == B: }`, "C"),
    (`type F float32; const (P F = 0.1; Q F = 1); r := P; switch { case (0.1) == r: }`, "Q"),
    (`p := &s; switch { case *p == A, *p == B: }`, "C"),
    (`var list []Order; switch { case list[0].Status == A, list[0].Status == B: }`, "C"),
  )

  expect_missing_in_body(body, missing)
}

test "those switches have the plain one's report and policy" with scenarios {
  source = `
    package shop
    type Status string
    const ( A Status = "a"; B Status = "b"; C Status = "c" )
    type ( Shape interface{ shape() }; Circle struct{}; Square struct{} )
    func (Circle) shape() {}
    func (Square) shape() {}
    func f(s Status, shape Shape) {
      switch any(shape).(type) { case Circle: }
      switch { case s == A || B == s: ; default: }
      if s == A { return }
      switch string(s) { case "b": }
    }
    `
  lines = [
    "a.go:8:3: switch on Shape is missing Square\n",
    "a.go:9:3: switch on Status is missing C{no_default}\n",
    "a.go:11:3: switch on Status is missing C\n",
  ]

  (rules, excused) = each(("", 0), ("ignore Square of Shape\nallow default for Status", 2))
  with_shop([("a.go", source), ("missingcase.policy", rules)], () => {
    expect run_command("check shop")
      == CommandResult { exit_code: 1, stdout: lines[excused..].join("") }
  })
}

test "a switch on a type parameter, or on an interface's value, is left alone in any form"
    with scenarios {
  source = `
    package shop
    type ( K int; I interface{ i() } )
    const ( A K = iota; B )
    func (K) i() {}
    func f[N ~int, V I](n N, v V, x I) {
      switch int(n) {}
      switch N(A) {}
      switch { case n == 0: }
      switch any(v).(type) {}
      switch { case x == A: }
    }
    `
  expect_missing_in_file(source, "")
}

test "a group may be declared inside a function" with scenarios {
  expect_missing_in_body(
    `type T bool; const (On T = true; Off T = false); switch T(ok) { case On: }`,
    "Off",
  )
}

test "a type is matched by itself, an alias or an interface, and not by its pointer"
    with scenarios {
  (body, missing) = each(
    (`switch x.(type) {}`, "Circle, *Oval, *Square"),
    (`switch x.(type) { case Circle, *Oval, *Square: }`, ""),
    (`switch v := x.(type) { case Ring: _ = v; case nil: }`, "*Oval, *Square"),
    (`type P = *Oval; switch x.(type) { case P, (*Square): }`, "Circle"),
    (`switch x.(type) { case Round: }`, "*Square"),
    (`switch x.(type) { case interface{ round() }: ; default: }`, "*Square{no_default}"),
    (`switch x.(type) { case any: }`, ""),
    (`switch x.(Round).(type) { case Circle: }`, "*Oval"),
    (`_ = Shape(Circle{}); switch x.(type) { case *Circle, *Oval, *Square: }`, "Circle"),
  )

  expect_missing_in_body(body, missing)
}

test "a pointer is a member wherever the module puts it in the interface" with scenarios {
  store = each(
    `x = &Circle{}`,
    `var y Shape = new(Circle); _ = y`,
    `_ = Round(&Ring{})`,
    `f(A, &Circle{}, true)`,
    `func(int, ...Shape) {}(1, nil, &Circle{})`,
    `_ = append([]Shape{}, &Circle{})`,
    `_ = func() (int, Shape) { return 1, &Circle{} }`,
    `two := func() (bool, *Circle) { return true, nil }; ok, x = two()`,
    `x, ok = map[int]*Circle{}[0]`,
    `for _, x = range []*Circle{} {}`,
    `_ = [...]Shape{3: &Circle{}}`,
    `_ = map[Shape]int{&Circle{}: 1}`,
    `_ = map[int]Shape{1: &Circle{}}`,
    `_ = []*struct{ n int; s Shape }{{1, &Circle{}}}`,
    `_ = struct{ n int; s Shape }{s: &Circle{}}`,
    `make(chan Shape) <- &Circle{}`,
    `map[Shape]int{}[&Circle{}]++`,
    `type Box[S Shape] struct{}; var _ Box[*Circle]`,
    `x = any(&Circle{}).(Shape)`,
  )

  expect_missing_in_body(store + `; switch x.(type) { case Circle, *Oval, *Square: }`, "*Circle")
}

test "a range stores its keys and values, whatever it's over" with scenarios {
  store = each(
    `for x = range map[*Circle]int{} {}`,
    `for x = range make(chan *Circle) {}`,
    `for _, x = range &[1]*Circle{} {}`,
    `for x = range func(func(*Circle) bool) {} {}`,
    `for _, x = range func(func(int, *Circle) bool) {} {}`,
  )

  expect_missing_in_body(store + `; switch x.(type) { case Circle, *Oval, *Square: }`, "*Circle")
}

test "a member in any counts once something can take it into a sealed interface" with scenarios {
  (unbox, missing) = each(
    (`_ = y.(interface{ Shape })`, "*Circle"),
    (`_ = y.(Shape).(Round)`, "*Circle"),
    (`func(into any) {}(&x)`, "*Circle"),
    (`_ = x.(Round)`, ""),
    (`_ = y.(error)`, ""),
  )

  switch = `switch Round(nil).(type) { case Circle, *Oval: }`
  expect_missing_in_body(`y := any(&Circle{}); _ = y; ` + "{unbox}; {switch}", missing)
}

test "T and *T are asked for by what the module stores, or else by what it names" with scenarios {
  (uses_circle, missing) = each(
    (`x = Circle{}; x = &Circle{}`, "Circle, *Circle"),
    (`x = &Circle{}; _ = x.(Circle)`, "*Circle"),
    (`_ = x.(*Circle)`, "*Circle"),
    (`var _ Shape = (*Circle)(nil)`, "*Circle"),
    (`var _ Shape = (*Circle)(nil); x = Circle{}`, "Circle"),
    (`println(any(&Circle{}))`, "Circle"),
    (`switch any(x).(type) { case *Circle, Shape: }`, "*Circle"),
    (`type Solid interface{ solid() }; switch any(Solid(nil)).(type) { case *Circle: }`, "Circle"),
    (`type wrapper struct{ Shape }`, "Circle"),
    (`type wrapper struct{ Shape }; x = wrapper{x}`, "Circle, wrapper"),
  )

  expect_missing_in_body(uses_circle + `; switch x.(type) { case *Oval, *Square: }`, missing)
}

test "a generic member is asked for by its instances" with scenarios {
  source = `
    package shop
    type Option[T any] interface{ get() T }
    type Some[T any] struct{ value T }
    type None[T any] struct{}
    func (s Some[T]) get() T { return s.value }
    func (*None[T]) get() T { panic(0) }
    func a(o Option[int]) { switch o.(type) { case Some[int]: } }
    func b[V any](o Option[V]) { switch o.(type) { case *None[V]: } }
    type Cell interface{ cell() }
    type Box[T any] struct{}
    type Bag[T any] struct{}
    func (Box[T]) cell() {}
    func (Bag[T]) cell() {}
    var _ = []Cell{Box[byte]{}, Box[string]{}, Box[string]{}}
    func c[T Cell](cell Cell) { switch cell.(type) { case Box[uint8], T: } }
    `
  with_shop([("shop.go", source)], () => {
    expect run_command("check shop").stdout.lines() == [
      "shop.go:7:25: switch on Option is missing *None[int]",
      "shop.go:8:30: switch on Option is missing Some[V]",
      "shop.go:15:29: switch on Cell is missing Box[string], Bag[T]",
    ]

    expect run_command("sets shop").stdout.ends_with("Option\n  Some[T]\n  *None[T]\n")
  })
}

test "generic code stores what its type arguments make it store" with scenarios {
  (generic, missing) = each(
    (`func box[V any]() any { return new(V) }; var _ = box[Leaf]().(Cell)`, "*Leaf"),
    (`func as[V any](y any) V { return y.(V) }; var _ = as[Cell](&Leaf{})`, "*Leaf"),
    (`var _ = lib.As[Cell](&Leaf{})`, "*Leaf"),
    (`var _ = lib.First([]Cell{}, &Leaf{})`, ""),
    (`func send[C ~chan Cell](c C) { c <- &Leaf{} }; var _ = send[chan Cell]`, "*Leaf"),
    (
      `type Maker[V any] int; func (Maker[V]) Make() Cell { return Box[[]V]{} }; var _ Maker[bool]`,
      "Box[[]bool]",
    ),
  )

  library = `
    package lib
    func As[V any](y any) V { return y.(V) }
    func First[V any](list []V, note any) V { return list[0] }
    `
  source = `
    package shop
    import "example.org/lib"
    var _ = lib.As[int]
    type Cell interface{ cell() }
    type Leaf struct{}
    type Box[T any] struct{}
    func (Leaf) cell() {}
    func (Box[T]) cell() {}
    var cells = []Cell{Leaf{}, Box[int]{}}
    func f() { switch cells[0].(type) { case Leaf, Box[int]: } }
    `
  with_shop(
    [("shop.go", "{source}\n{generic}"), ("vendor/example.org/lib/lib.go", library)],
    () => expect_missing(missing),
  )
}

test "tests are checked too, and only they meet the members that they declare" with scenarios {
  files = [
    ("a/a.go", `package a; type I interface{ i() }; type T struct{}; func (T) i() {}`),
    ("a/use.go", `package a; func F(x I) { switch x.(type) { case T: } }`),
    (
      "a/fake_test.go",
      `package a; type Fake struct{ T }; func g(x I) { switch x.(type) { case T: } }`,
    ),
    (
      "a/outer_test.go",
      `
        package a_test
        import ("testing"; "example.com/shop/a"; "example.com/shop/b")
        func h(t *testing.T) {
          x := b.New()
          if _, ok := x.(a.T); ok { t.Fatal() }
          switch x.(type) {}
        }
        `,
    ),
    (
      "b/b.go",
      `package b; import "example.com/shop/a"; func New() (x a.I) { switch x.(type) {}; return }`,
    ),
    ("c/only_test.go", `package c; type K int; const A K = 1; func f() { switch A {} }`),
  ]

  with_shop(files, () => {
    expect run_command("check shop").stdout.lines() == [
      "a/fake_test.go:1:49: switch on a.I is missing Fake",
      "a/outer_test.go:6:3: switch on a.I is missing Fake",
      "b/b.go:1:62: switch on a.I is missing T",
      "c/only_test.go:1:50: switch on c.K is missing A",
    ]
  })
}

test "an interface with a private method needs no name of its own" with scenarios {
  source = `
    package shop
    type Shape = interface{ shape() }
    type Figure = Shape
    type ( Circle struct{}; Square struct{} )
    func (Circle) shape() {}
    func (Square) shape() {}
    func f(x Figure) { switch x.(type) { case Circle: } }
    func g(x interface{ Shape }) { switch x.(type) { case Square: } }
    `
  with_shop([("a.go", source)], () => {
    expect run_command("check shop").stdout.lines() == [
      "a.go:7:20: switch on Shape is missing Square",
      "a.go:8:32: switch on interface\{Shape} is missing Circle",
    ]

    expect run_command("sets shop").stdout == "Shape\n  Circle\n  Square\n"
  })
}

test "a generic interface can hold instances with other arguments than its own" with scenarios {
  source = `
    package shop
    type Expr[T any] interface{ eval() T }
    type Equal[T comparable] struct{ a, b Expr[T] }
    func (Equal[T]) eval() bool { return true }
    func f(e Expr[bool]) { e = Equal[int]{}; switch e.(type) { case Equal[bool]: } }
    type Option[T any] interface{ option() }
    type Some[T any] struct{}
    func (Some[T]) option() {}
    var _ = []Option[string]{Some[string]{}}
    func g(o Option[int]) { switch o.(type) { case Some[int]: } }
    func h(o Option[bool]) { o = Some[uint]{}; switch o.(type) { case Some[bool]: } }
    `
  with_shop([("a.go", source)], () => {
    expect run_command("check shop").stdout.lines() == [
      "a.go:5:42: switch on Expr is missing Equal[int]",
      "a.go:11:44: switch on Option is missing Some[uint]",
    ]
  })
}

// Checks a switch on a Cell, in a function that has the type parameter V.
fn expect_cells(declaration: Str, cases: Str, missing: Str) {
  source = `
    package shop
    type Cell interface{ cell() }
    type Box[T any] struct{}
    func (Box[T]) cell() {}
    `
  function = "func f[V any](c Cell) \{ switch c.(type) \{ case {cases}: } }"
  expect_missing_in_file("{source}\n{declaration}\n{function}", missing)
}

test "each instance is asked for in the forms that it's stored in" with scenarios {
  (declaration, missing) = each(
    (`var _ = []Cell{Box[int]{}, &Box[string]{}}`, "*Box[string]"),
    (`var _ = []Cell{Box[int]{}}; var _ = []any{Box[bool]{}}`, ""),
    (`var _ = []Cell{Box[int]{}}; func New[T any]() Cell { return &Box[T]{} }`, "*Box[int]"),
  )

  expect_cells(declaration, "Box[int]", missing)
}

test "a generic type with no instance is covered by a case with type parameters" with scenarios {
  (declaration, cases, missing) = each(
    ("", "Box[V]", ""),
    ("", "Box[[]V]", ""),
    ("", "*Box[V]", ""),
    (`func New[T any]() Cell { return Box[T]{} }`, "*Box[V]", "Box[T]"),
    (`var _ = []Cell{Box[int]{}}`, "Box[V]", "Box[int]"),
  )

  expect_cells(declaration, cases, missing)
}

// Checks a switch on a Fault, which is an error, after this code.
fn expect_faults(code: Str, missing: Str) {
  source = `
    package shop
    import ("encoding/gob"; "errors")
    var _, _ = gob.Register, errors.As
    type Fault interface{ error; fault() }
    type Busy struct{ error }
    type Cell interface{ cell() }
    func (Busy) fault() {}
    func (Busy) cell() {}
    var fault, cell = Fault(Busy{}), Cell(Busy{})
    `
  expect_missing_in_file("{source}\nfunc f() \{ {code} }", missing)
}

test "the place that errors.As fills isn't a member" with scenarios {
  expect_faults(`var busy Busy; errors.As(fault, &busy); switch fault.(type) { case Busy: }`, "")
}

test "the form that's registered with gob is a member, since its decoder makes that"
    with scenarios {
  register = each(`gob.Register(&Busy{})`, `gob.RegisterName("busy", new(Busy))`)
  expect_faults(register + `; switch cell.(type) { case Busy: }`, "*Busy")
}

test "a form that only reflection stores is asked for once a `var _` line stores it too"
    with scenarios {
  (line, missing) = each(("", ""), (`var _ = []Shape{Circle{}, &Circle{}}`, "*Circle"))
  source = `
    package shop
    import "reflect"
    type ( Shape interface{ shape() }; Circle struct{} )
    func (Circle) shape() {}
    var x = reflect.New(reflect.TypeOf(Circle{})).Interface().(Shape)
    func f() { switch x.(type) { case Circle: } }
    `
  expect_missing_in_file("{source}\n{line}", missing)
}

test "a rule covers both types that share a name" with scenarios {
  source = `
    package shop
    type K int
    const A K = 1
    func f() { switch A {} }
    func g() { type K int; const B K = 1; switch B {} }
    `
  (rules, count) = each(("", 2), ("ignore K", 0))
  with_shop([("a.go", source), ("missingcase.policy", rules)], () => {
    checked = run_command("check shop")
    expect checked.stderr == "" and checked.stdout.lines().size == count
  })
}

// The helper's types come from the package that's tested, so they have whatever its inner test
// gives them.
fn with_helper(inner: Str, outer: Str, scene: fn()) {
  imports = `import ("example.com/shop/a"; "example.com/shop/helper"); var _, _ = a.A, helper.Get`
  helper = `
    package helper
    import "example.com/shop/a"
    type Other struct{}
    func (Other) Name() {}
    type Both struct{ a.T; Other }
    var All, _ = []a.I{&a.T{}}, Both.Name
    func Get() a.K { return a.A }
    `
  files = [
    (
      "a/a.go",
      `package a; type K int; const A K = 1; type I interface{ i() }; type T struct{}; func (T) i() {}`,
    ),
    ("a/inner_test.go", inner),
    ("a/outer_test.go", "package a_test; {imports}\n{outer}"),
    ("helper/helper.go", helper),
  ]

  with_shop(files.filter(((_, source)) => source != ""), scene)
}

test "a switch in a test meets what the inner test declares and the outer test's helper stores"
    with scenarios {
  (inner, outer, missing) = each(
    ("", `func f() { switch helper.All[0].(type) {} }`, "*T"),
    (`package a; const B K = 2`, `func f() { switch helper.Get() { case a.A: } }`, "B"),
    (`package a; const B K = 2`, `var _ = helper.Get() == a.B`, ""),
    (`package a; func f(x I) { switch x.(type) {} }`, "", "*T"),
    (`package a; func (K) Test() {}`, `var _ = helper.Get().Test`, ""),
  )

  with_helper(inner, outer, () => expect_missing(missing))
}

test "an outer test is refused if it doesn't compile with the inner one" with scenarios {
  (inner, outer, problem) = each(
    ("", `var _ = a.B`, "undefined: a.B"),
    (`package a; const B = 2`, `var _ string = a.B`, "cannot use a.B"),
    (`package a; func (T) Name() {}`, "", "ambiguous selector Both.Name"),
    (`package a; import _ "example.com/shop/helper"`, "", "import cycle"),
  )

  with_helper(inner, outer, () => {
    checked = run_command("check shop")
    expect checked.exit_code == 2 and checked.stderr.contains(problem)
  })
}
