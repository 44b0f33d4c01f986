// Which switches are judged, and which members their cases cover.
import server/scenarios { CommandResult, run_command }
import ./shop { expect_missing_in_body, expect_missing_in_file, no_default, with_shop }

test "each switch that forgets a member is reported with its position" with scenarios {
  order = `
    package order
    type Status string
    const ( Pending Status = "pending"; Paid Status = "paid"; Void Status = "void" )
    const Canceled = Void
    type Order struct{ Status Status }
    func done(s Status) { switch s { case Pending, Paid, Void: } }
    var _ = func(s Status) { switch s { case Void: } }
    `
  billing = `
    package billing
    import "example.com/shop/order"
    //line elsewhere.y:70
    func bill(o *order.Order) {
      switch o.Status { case order.Paid: }
    }
    `
  with_shop([("order/order.go", order), ("billing/bill.go", billing)], () => {
    expect run_command("check shop") == CommandResult {
      exit_code: 1,
      stdout: "billing/bill.go:5:3: switch on order.Status is missing Pending, Void (or Canceled)\n"
        + "order/order.go:7:26: switch on order.Status is missing Pending, Paid\n",
    }
  })
}

test "a case counts by its value, however it's written" with scenarios {
  (body, missing) = each(
    (`switch s {}`, "A, B (or Bee), C"),
    (`switch s { case A, B, C: }`, ""),
    (`switch s { case A, Bee, C: }`, ""),
    (`switch s { case 0, (Status(1)), B + 1.0: }`, ""),
    (`const mine = C; switch s { case A, mine: }`, "B (or Bee)"),
    (`switch s { case A, B, 7, next(): }`, "C"),
    (`switch t := State(s); (t) { case A, B: }`, "C"),
    (`switch next() { case A, B: }`, "C"),
    (`switch s { case A, B: ; default: }`, "C{no_default}"),
  )

  expect_missing_in_body(body, missing)
}

test "switches on other things are left alone" with scenarios {
  expect_missing_in_body(
    each(
      `switch int64(s) { case 0: }`,
      `switch int(int64(s)) { case 0: }`,
      `int := func(Status) int { return 0 }; switch int(s) { case 0: }`,
      `switch any(s) { case A: }`,
      `type Other Status; switch Other(s) { case 0: }`,
      `switch x { case Circle{}: }`,
      `switch any(s).(type) { case Status: }`,
      `type Thing any; switch Thing(x).(type) { case Circle: }`,
      `any := func(Shape) any { return 0 }; switch any(x).(type) { case Circle: }`,
      `switch time.Now().Weekday() { case time.Monday: }`,
    ),
    "",
  )
}

test "a switch with no tag is left alone unless it only compares one thing with constants"
    with scenarios {
  expect_missing_in_body(
    each(
      `switch {}`,
      `switch { default: }`,
      `switch true { case s == A: }`,
      `switch { case s != A: }`,
      `switch { case s == A && ok: }`,
      `switch { case s == A || ok: }`,
      `switch { case s == A, s > B: }`,
      `switch { case s == A: ; case s == next(): }`,
      `switch { case s == A: ; case o.Status == B: }`,
      `switch { case o.Status == A, o.Next.Status == B: }`,
      `var list []Order; switch { case list[0].Status == A, list[1].Status == B: }`,
      `var get func() Order; switch { case get().Status == A: }`,
      `var orders chan Order; switch { case (<-orders).Status == A: }`,
      `switch { case next() == A: }`,
      `switch { case int(s) == 0: }`,
      `switch { case A == B: }`,
    ),
    "",
  )
}

test "a conversion that loses nothing, or a switch with no tag, is judged as the plain switch is"
    with scenarios {
  (body, missing) = each(
    (`switch int(s) { case 0, int(B): }`, "C"),
    (`type N = int; switch ((N)((next()))) { case 1: }`, "A, C"),
    (`if s == A { return }; switch int(s) { case 1: }`, "C"),
    (`switch int(s) { case 0: return; case 1, 2: }; switch s { case B: }`, "C"),
    (`switch any(x).(type) { case Circle, error, int: }`, "*Oval, *Square"),
    (`switch v := interface{}(x).(type) { case Round: _ = v }`, "*Square"),
    (`type All = any; if _, ok := x.(Round); ok { return }; switch (All(x)).(type) {}`, "*Square"),
    (`switch any(x).(type) { case *Circle, *Oval, *Square: }`, ""),
    (`switch { case s == A || (Bee == (s)): }`, "C"),
    (`switch t := next(); { case t == 0, t == C, t == 2: ; default: }`, "B (or Bee){no_default}"),
    (`if o.Status == A { return }; switch { case o.Status == B: }`, "C"),
    (`switch { case o.Status == A, (*o).Status == B: }`, "C"),
    (`type F float32; const (P F = 0.1; Q F = 1); r := P; switch { case (0.1) == r: }`, "Q"),
    (`p := &s; switch { case *p == A, *p == B: }`, "C"),
    (`var list []Order; switch { case list[0].Status == A, list[0].Status == B: }`, "C"),
  )

  expect_missing_in_body(body, missing)
}

test "those switches have the plain one's report and policy" with scenarios {
  source = `
    package shop
    type Status string
    const ( A Status = "a"; B Status = "b"; C Status = "c" )
    type ( Shape interface{ shape() }; Circle struct{}; Square struct{} )
    func (Circle) shape() {}
    func (Square) shape() {}
    func f(s Status, shape Shape) {
      switch any(shape).(type) { case Circle: }
      switch { case s == A || B == s: ; default: }
      if s == A { return }
      switch string(s) { case "b": }
    }
    `
  lines = [
    "a.go:8:3: switch on Shape is missing Square\n",
    "a.go:9:3: switch on Status is missing C{no_default}\n",
    "a.go:11:3: switch on Status is missing C\n",
  ]

  (rules, excused) = each(("", 0), ("ignore Square of Shape\nallow default for Status", 2))
  with_shop([("a.go", source), ("missingcase.policy", rules)], () => {
    expect run_command("check shop")
      == CommandResult { exit_code: 1, stdout: lines[excused..].join("") }
  })
}

test "a switch on a type parameter, or on an interface's value, is left alone in any form"
    with scenarios {
  source = `
    package shop
    type ( K int; I interface{ i() } )
    const ( A K = iota; B )
    func (K) i() {}
    func f[N ~int, V I](n N, v V, x I) {
      switch int(n) {}
      switch N(A) {}
      switch { case n == 0: }
      switch any(v).(type) {}
      switch { case x == A: }
    }
    `
  expect_missing_in_file(source, "")
}

test "a group may be declared inside a function" with scenarios {
  expect_missing_in_body(
    `type T bool; const (On T = true; Off T = false); switch T(ok) { case On: }`,
    "Off",
  )
}

test "a type is matched by itself, an alias or an interface, and not by its pointer"
    with scenarios {
  (body, missing) = each(
    (`switch x.(type) {}`, "Circle, *Oval, *Square"),
    (`switch x.(type) { case Circle, *Oval, *Square: }`, ""),
    (`switch v := x.(type) { case Ring: _ = v; case nil: }`, "*Oval, *Square"),
    (`type P = *Oval; switch x.(type) { case P, (*Square): }`, "Circle"),
    (`switch x.(type) { case Round: }`, "*Square"),
    (`switch x.(type) { case interface{ round() }: ; default: }`, "*Square{no_default}"),
    (`switch x.(type) { case any: }`, ""),
    (`switch x.(Round).(type) { case Circle: }`, "*Oval"),
    (`_ = Shape(Circle{}); switch x.(type) { case *Circle, *Oval, *Square: }`, "Circle"),
  )

  expect_missing_in_body(body, missing)
}

test "an interface with a private method needs no name of its own" with scenarios {
  source = `
    package shop
    type Shape = interface{ shape() }
    type Figure = Shape
    type ( Circle struct{}; Square struct{} )
    func (Circle) shape() {}
    func (Square) shape() {}
    func f(x Figure) { switch x.(type) { case Circle: } }
    func g(x interface{ Shape }) { switch x.(type) { case Square: } }
    `
  with_shop([("a.go", source)], () => {
    expect run_command("check shop").stdout.lines() == [
      "a.go:7:20: switch on Shape is missing Square",
      "a.go:8:32: switch on interface\{Shape} is missing Circle",
    ]

    expect run_command("sets shop").stdout == "Shape\n  Circle\n  Square\n"
  })
}
