import server/scenarios { run_command }
import ./shop { expect_missing_in_body, expect_missing_in_file, with_shop }

type Index = Int where 0 <= it < 6
type Guard = open | only_a | except_a | only_b
data Edge { from: Index, to: Index, guard: Guard }

table filter_for(guard: Guard) -> Filter {
  :open     => :all
  :only_a   => :only(Set.of(["a"]))
  :except_a => :except(Set.of(["a"]))
  :only_b   => :only(Set.of(["b"]))
}

// The claim looks backward from the switch, as the search does. This looks forward.
test "the search agrees with spreading a member forward" (edges: List<Edge>, sources: List<Index>) {
  var points = List.filled_by(6, at => Point { is_source: sources.has(at), ways_in: [] })
  for edge in edges {
    points[edge.to].ways_in.push(Way { from: edge.from, filter: filter_for(edge.guard) })
  }

  var reached = List.filled_by(6, at => sources.has(at))
  for _ in 0..6 {
    for edge in edges {
      if reached[edge.from] and edge.guard is :open | :only_a { reached[edge.to] = true }
    }
  }

  expect can_arrive(points, "a", 0) == reached[0]
}

test "a check that leaves rules out the members that it catches" with scenarios {
  (before, missing) = each(
    (`if s == A { return }`, "B (or Bee), C"),
    (`if Bee == (s) || s == 2 { panic("no") }`, "A"),
    (`if s != A { os.Exit(1) }`, "A"),
    (`if !(s != A && s != C) { log.Fatalf("no") }`, "B (or Bee)"),
    (`if s == A { return } else if s == C { return }`, "B (or Bee)"),
    (`if s == A { } else { return }`, "A"),
    (`if s >= B { return }`, "A"),
    (`if B < s { return }`, "A, B (or Bee)"),
    (`if s == A || ok { return }`, "B (or Bee), C"),
    (`if s == A { if ok { return } else { return } }`, "B (or Bee), C"),
    (`switch { case s == A: return; case ok: }`, "B (or Bee), C"),
    (`switch s { case A: fallthrough; case B: return; case C: }`, "C"),
    (`for s != C { s = next() }`, "C"),
    (`if s == A { select {} }; next()`, "B (or Bee), C"),
  )

  expect_missing_in_body(before + `; switch s {}`, missing)
}

test "a check that a member may get past rules nothing out" with scenarios {
  before = each(
    `if s == A { next() }`,
    `if s == A && ok { return }`,
    `if s == A { if ok { return } }`,
    `if ok { if s == A { return } }`,
    `if s == next() { return }`,
    `if s+1 == B { return }`,
    `if s := next(); s == A { return }`,
    `if s == A { func() { return }() }`,
    `if s == A { defer os.Exit(1) }`,
    `panic := func(int) {}; if s == A { panic(1) }`,
    `switch s { case A: if ok { break }; return; case B, C: }`,
    `switch s { case A: fallthrough; case B, C: }`,
    `for range 3 { if s == A { return } }`,
    `out: for { for { if s == A { break out }; return } ; }; if ok { s = next() }`,
    `if ok { goto past }; if s == A { return }; past: next()`,
  )

  expect_missing_in_body(before + `; switch s { case B, C: }`, "A")
}

test "a check is forgotten once the value may have changed" with scenarios {
  expect_missing_in_body(
    each(
      `if s == A { return }; s = next(); switch s { case B, C: }`,
      `if s == A { return }; s--; switch s { case B, C: }`,
      `if s == A { return }; for ok { switch s { case B, C: }; s = next() }`,
      `if s == A { return }; again: switch s { case B, C: }; s = next(); goto again`,
      `if s == A { return }; for _, s = range []Status{} {}; switch s { case B, C: }`,
      `if s == A { return }; select { case s = <-make(chan Status): }; switch s { case B, C: }`,
      `p := &s; if s == A { return }; *p = A; switch s { case B, C: }`,
      `if s == A { return }; s.reset(); switch s { case B, C: }`,
      `set := func() bool { s = A; return false }; if s == A || set() { return }; switch s { case B, C: }`,
      `set := func() Status { s = A; return C }; switch s { case set(), A: return; case B, C: }; switch s { case B, C: }`,
      `each := func(func() bool) { s = A }; if s == A { return }; for range each {}; switch s { case B, C: }`,
      `if s == A { return }; defer func() { switch s { case B, C: } }(); s = A`,
      `if o.Status == A { return }; next(); switch o.Status { case B, C: }`,
      `if o.Status == A { return }; o.Next.Status = A; switch o.Status { case B, C: }`,
      `if o.Status == A { return }; o = o.Next; switch o.Status { case B, C: }`,
      `if o.Next.Status == A { return }; switch o.Status { case B, C: }`,
      `v := *o; if v.Status == A { return }; v = Order{}; switch v.Status { case B, C: }`,
      `if next() == A { return }; switch next() { case B, C: }`,
    ),
    "A",
  )
}

test "a call in what a range assigns to may change the value" with scenarios {
  body = `
    get := func() *Order { o.Status = A; return o }
    if o.Status == A { return }
    for get().Total = range 1 {}
    switch o.Status { case B, C: }
    `
  expect_missing_in_body(body, "A")
}

test "unsafe code can reach a field from anywhere but its own struct's other fields"
    with scenarios {
  (alias, change, missing) = each(
    (`p := (*struct{ Twin Status })(unsafe.Pointer(&v.Status))`, `p.Twin = A`, "A, B"),
    (`p := (*Order)(unsafe.Pointer(&v.Before[0].N))`, `*p = Order{}`, "A, B"),
    (`p := (*Order)(unsafe.Pointer(unsafe.SliceData(v.Before[:])))`, `*p = Order{}`, "A, B"),
    (`v.Link = (*Link)(unsafe.Pointer(&v.Status))`, `v.Twin = A`, "A, B"),
    (`_ = unsafe.Pointer(&v)`, `v.Total = 0`, "B"),
  )

  source = `
    package shop
    import "unsafe"
    type Status int
    const ( A Status = iota; B )
    type Link struct{ Twin Status }
    type Order struct{ Before [1]struct{ N int }; Status Status; Total int; *Link }
    func f(v Order) {
    `
  body = [alias, `if v.Status == A { return }`, change, `switch v.Status {}`].join("; ")
  with_shop([("shop.go", "{source}{body}}")], () => {
    expect run_command("check shop").stdout.ends_with("switch on Status is missing {missing}\n")
  })
}

test "a check still counts inside a branch or a loop, and on a field" with scenarios {
  expect_missing_in_body(
    each(
      `if s != A { switch s { case B, C: } }`,
      `switch s { case A: ; case B, C: switch s { case B, C: } }`,
      `for _, s := range []Status{} { if s == A { continue }; switch s { case B, C: } }`,
      `for { s = next(); if s == A { break }; switch s { case B, C: } }`,
      `if o.Status == A { log.Print("no"); return }; switch o.Status { case B, C: }`,
      `if o.Status == A { return }; n := len("a"); n++; o.Total = n; switch o.Status { case B, C: }`,
      `v := *o; if v.Status == A { return }; next(); v.Next = nil; switch v.Status { case B, C: }`,
      `p := &x; if _, ok := (*p).(Round); ok { return }; switch v := (*p).(type) { case *Square: _ = v }`,
    ),
    "",
  )
}

test "an assertion or a type switch that leaves rules out the types that it catches"
    with scenarios {
  (before, missing) = each(
    (`if _, ok := x.(Ring); ok { return }`, "*Oval, *Square"),
    (`if _, ok := x.(Round); !ok { return }`, "Circle, *Oval"),
    (`c, isOval := x.(*Oval); if isOval { _ = c; return }`, "Circle, *Square"),
    (`if x, ok := x.(*Oval); ok || s == A { _ = x; return }`, "Circle, *Square"),
    (`switch x.(type) { case Round: return; case *Oval, *Square: }`, "*Square"),
    (`if x == nil { return }`, "Circle, *Oval, *Square"),
    (`if x != nil { return }`, ""),
  )

  expect_missing_in_body(before + `; switch x.(type) {}`, missing)
}

test "an assertion that may not hold at the switch rules nothing out" with scenarios {
  before = each(
    `x = Circle{}; if _, ok := x.(*Circle); ok { return }`,
    `if _, ok := x.(Circle); ok && s == A { return }`,
    `if x == (Circle{}) { return }`,
    `_, ok = x.(Circle); ok = false; if ok { return }`,
    `_, ok = x.(Circle); if ok := false; ok { return }`,
    `_, ok = x.(Circle); x = nil; if ok { return }`,
    `if x, ok = x.(*Oval); !ok { return }`,
    `if s == A { goto check }; _, ok = x.(Circle); check: if ok { return }`,
    `no := func() bool { ok = false; return true }; if _, ok = x.(Circle); no() && ok { return }`,
    `set := func() bool { x = Circle{}; return true }; if _, ok := x.(Circle); set() && ok { return }`,
  )

  expect_missing_in_body(before + `; switch x.(type) { case *Oval, *Square: }`, "Circle")
}

test "a type switch's variable is only what its clause matched" with scenarios {
  (body, missing) = each(
    (
      `switch v := x.(type) { case *Square: ; case Circle, *Oval: switch v.(type) { case Circle: } }`,
      "*Oval",
    ),
    (
      `switch v := any(x).(type) { case Circle: ; case Shape: switch v.(type) {} }`,
      "*Oval, *Square",
    ),
    (`switch v := any(s).(type) { case Status: switch v {} }`, "A, B (or Bee), C"),
  )

  expect_missing_in_body(body, missing)
}

test "a check on a field lasts past another field's assignment, but not past a call"
    with scenarios {
  source = `
    package shop
    type Status int
    const ( A Status = iota; B; C; D )
    type Order struct{ Status Status; Total int }
    func touch() {}
    func ranged(s Status) { if s == A || s > C { return }; switch s { case B: } }
    func kept(o *Order) { if o.Status != B { return }; o.Total = 1; switch o.Status { case B: } }
    func forgotten(o *Order) { if o.Status != B { return }; touch(); switch o.Status { case B: } }
    `
  expect_missing_in_file(source, "C; A, C, D")
}
