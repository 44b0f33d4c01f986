// Which generic types fit an interface, and what a generic interface can hold.
import server/scenarios { CommandResult, read_file, run_command }
import ./shop { expect_missing_in_file, with_shop }

const expressions = `
  package shop
  type Expr[T any] interface{ eval() T }
  type Lit[T any] struct{ V T }
  func (l Lit[T]) eval() T { return l.V }
  `

const map = "type Map[A, B any] struct\{}; func (Map[A, B]) eval() (b B) \{ return }"
const add = "type Add struct\{}; func (Add) eval() int \{ return 0 }"

// Checks these declarations beside Expr and Lit.
fn expect_missing_with_expr(declarations: [Str], missing: Str) {
  expect_missing_in_file("{expressions}\n{declarations.join("\n")}\n", missing)
}

test "a generic type with no instance is asked for where some instance would fit" with scenarios {
  library = `
    func NewMap[A, B any](f func(A) B) Expr[B] { return Map[A, B]{} }
    type Repeat[A, B any] struct{}
    func (Repeat[A, B]) eval() []B { return nil }
    func One(e Expr[int]) { switch e.(type) { case Lit[int]: } }
    func Many(e Expr[[]int]) { switch e.(type) { case Lit[[]int]: } }
    `
  expect_missing_with_expr([map, library], "Map[A, B]; Map[A, B], Repeat[A, B]")
}

test "a generic type fits only if its constraints let it" with scenarios {
  (parameters, result, argument, missing) = each(
    ("A, B any", "map[string]B", "map[int]int", ""),
    ("A, B any", "func(B) B", "func(int) bool", ""),
    ("A any, B ~int | ~uint", "B", "string", ""),
    ("A ~[]B, B ~int", "A", "[]int", "M[A, B]"),
    ("A ~[]B, B ~int", "A", "[]string", ""),
    ("B comparable, A ~[]B", "A", "[]func()", ""),
    ("A interface\{ Error() B }, B ~string", "A", "error", "M[A, B]"),
    ("A interface\{ Error() B }, B ~int", "A", "error", ""),
    ("A interface\{ *B; Set() }, B any", "B", "Lit[int]", ""),
    ("A interface\{ *B; Set() }, B any", "int", "int", "M[A, B]"),
    ("A ~[]A, B any", "B", "int", "M[A, B]"),
  )

  receiver = if parameters.starts_with("B") { "M[B, A]" } else { "M[A, B]" }
  declarations = [
    "type M[{parameters}] struct\{}; func ({receiver}) eval() (_ {result}) \{ return }",
    "func f(e Expr[{argument}]) \{ switch e.(type) \{ case Lit[{argument}]: } }",
  ]

  expect_missing_with_expr(declarations.map(line => line[..]), missing)
}

test "a type with no instance that fits is covered by a case that fits" with scenarios {
  (code, missing) = each(
    (`switch e.(type) { case Lit[int], Map[V, int]: }`, ""),
    (`switch e.(type) { case Lit[int], Map[bool, int]: }`, ""),
    (`switch e.(type) { case Expr[int]: }`, ""),
    (`switch any(e).(type) { case Lit[int], Map[int, V], Map[V, bool]: }`, "Map[A, B]"),
    (`_ = []Expr[bool]{Map[int, bool]{}}; switch e.(type) { case Lit[int]: }`, "Map[A, B]"),
  )

  expect_missing_with_expr([map, "func f[V any](e Expr[int]) \{ {code} }"], missing)
}

test "a check excuses a type with no instance only if it stops every instance" with scenarios {
  (check, missing) = each(
    (`_, ok := e.(interface{ from() string }); !ok`, "Map[A, B]"),
    (`_, ok := e.(interface{ from() string }); ok`, "Lit[int], Map[A, B]"),
    (`_, ok := e.(interface{ to() int }); ok`, "Lit[int]"),
    (`_, ok := e.(interface{ to() string }); !ok`, ""),
  )

  methods = "func (Map[A, B]) from() (a A) \{ return }; func (Map[A, B]) to() (b B) \{ return }"
  function = "func f(e Expr[int]) \{ if {check} \{ return }; switch e.(type) \{} }"
  expect_missing_with_expr([map, methods, function], missing)
}

test "a type in a generic function fits as that function's arguments let it" with scenarios {
  library = `
    func Wrap[T ~int](e Expr[T]) Expr[T] { type wrapper struct{ Expr[T] }; return wrapper{e} }
    func f(e Expr[int]) { switch e.(type) { case Lit[int]: } }
    func g(e Expr[bool]) { switch e.(type) { case Lit[bool]: } }
    `
  expect_missing_with_expr([library], "wrapper")
}

test "a generic switch is asked for what it would have with any types" with scenarios {
  sets = "{expressions}\n{add}\nvar _, _ = Expr[int](Lit[int]\{}), Expr[string](Lit[string]\{})"
  show = `
    package shop
    func show[T any](e Expr[T]) { switch any(e).(type) { case Lit[T]: } }
    var Shown = func() { show[int](Add{}) }
    `
  others = `
    package shop
    func Whole[T any](e Expr[T]) { switch any(e).(type) { case Lit[T], Add: } }
    func Text(e Expr[string]) { switch e.(type) { case Lit[string]: } }
    func Sum[T any](e Expr[T]) { switch any(e).(type) { case Add: } }
    `
  with_shop([("sets.go", sets[..]), ("a.go", show), ("b.go", others)], () => {
    expect run_command("check shop") == CommandResult {
      exit_code: 1,
      stdout: "a.go:2:31: switch on Expr is missing Add\n"
        + "b.go:4:30: switch on Expr is missing Lit[T]\n",
    }

    expect run_command("sets shop") == CommandResult { stdout: "Expr\n  Lit[T]\n  Add\n" }
    expect run_command("write --in a.go shop") == CommandResult { stdout: "a.go: added 1 case\n" }
    expect read_file("shop/a.go") is some(written) and written.contains("case Add:")
  })
}

test "a case that Go wouldn't take stays reported, and the others are written" with scenarios {
  (cases, stdout) = each(("case Lit[T]:", ""), ("", "a.go: added 1 case\n"))
  show = "package shop; func show[T any](e Expr[T]) \{ switch e.(type) \{ {cases} } }"
  with_shop([("sets.go", "{expressions}\n{add}"), ("a.go", show)], () => {
    expect run_command("write shop") == CommandResult {
      exit_code: 1,
      stdout,
      stderr: "missingcase: no placeholder can be written for these:\n"
        + "a.go:1:45: switch on Expr is missing Add\n",
    }
  })
}

const results = `
  type Result[T any] interface{ isResult() }
  type ( Ok[T any] struct{}; Err[E any] struct{} )
  func (Ok[T]) isResult() {}
  func (Err[E]) isResult() {}
  `

test "an instance with other arguments than its interface's needs a case of its own"
    with scenarios {
  library = `
    func Fail[T any]() Result[T] { return Err[string]{} }
    func Show[T any](r Result[T]) { switch r.(type) { case Ok[T], Err[T]: } }
    var Shown = func() { Show[int](Fail[int]()) }
    `
  expect_missing_with_expr([results, library], "Err[string]")
}

test "what generic code stores counts only for the instances that the module mentions"
    with scenarios {
  library = `
    func Fail[T any]() Result[T] { return Err[string]{} }
    var Failed = Fail[int]()
    `
  (switch, missing) = each(
    (`func Count(r Result[int]) { switch r.(type) { case Ok[int], Err[int]: } }`, "Err[string]"),
    (`func Flag(r Result[bool]) { switch r.(type) { case Ok[bool], Err[bool]: } }`, ""),
  )

  expect_missing_with_expr([results, library, switch], missing)
}

test "an instance is a member for the arguments that it's stored with" with scenarios {
  (code, cases, missing) = each(
    (`var _ = Result[string](Err[string]{})`, "Err[T]", ""),
    (`var _ = Result[string](Err[string]{})`, "Err[string]", "Err[T]"),
    (`var _ = Result[int](Err[[]int]{})`, "Err[T], Err[[]T]", ""),
    (
      `var _, _ = Result[int](Err[[]int]{}), Result[bool](Err[[]int]{})`,
      "Err[T], Err[[]T]",
      "Err[[]int]",
    ),
    (`var _ = Result[func()](Err[string]{})`, "Err[T]", ""),
    (`func Fail[V any]() Result[[1]V] { return Err[string]{} }`, "Err[T]", "Err[string]"),
    (`func Fail[V ~[]int]() Result[V] { return Err[string]{} }`, "Err[T]", ""),
    (`func Peek[V any](r Result[V]) { _ = r.(Err[string]) }`, "Err[T]", ""),
  )

  show = "func Show[T comparable](r Result[T]) \{ switch r.(type) \{ case Ok[T], {cases}: } }"
  expect_missing_with_expr([results, code, show], missing)
}

test "a generic function may pass itself what it stores for other arguments" with scenarios {
  show = `
    func Show[T any](r Result[T]) Result[[]T] {
      switch r.(type) { case Ok[T], Err[T]: }
      return Err[string]{}
    }
    `
  expect_missing_with_expr([results, show], "Err[string]")
}

test "a generic switch goes by its constraints, its cases and the checks before it" with scenarios {
  (constraint, check, cases, missing) = each(
    ("~string", "", "Lit[T]", ""),
    ("int | string", "", "Lit[int], Lit[string], Add", ""),
    ("~int | string", "", "Lit[int], Lit[string], Add", "Lit[T]"),
    ("any", "", "Expr[T]", ""),
    ("any", "", "Lit[T], Expr[int]", ""),
    ("any", "", "Lit[T], *Add", ""),
    ("any", "if _, ok := e.(interface\{ eval() T }); ok \{ return }", "nil", ""),
    ("any", "if _, ok := e.(Lit[T]); ok \{ return }", "nil", "Add"),
  )

  show = "func f[T {constraint}](e Expr[T]) \{ {check}; switch any(e).(type) \{ case {cases}: } }"
  expect_missing_with_expr([add, show], missing)
}

test "a generic type is listed as it fits a generic interface" with scenarios {
  (parameters, result, members) = each(
    ("A comparable", "bool", "M[bool]"),
    ("A int | string", "A", "M[int], M[string]"),
    ("A ~int", "A", "M[A]"),
    ("A any", "[]A", "M[A]"),
  )

  declarations = [
    "type M[{parameters}] struct\{}; func (M[A]) eval() (_ {result}) \{ return }",
    `type View[V any] struct{ e Expr[V] }`,
    `func (v View[T]) f() { switch v.e.(type) { case Lit[T]: } }`,
  ]

  expect_missing_with_expr(declarations.map(line => line[..]), members)
}

test "a stored instance doesn't speak for the arguments that it doesn't fit" with scenarios {
  (cases, missing) = each(
    ("Lit[T]", "Map[string, int], Map[A, B]"),
    ("Lit[T], Map[string, int]", "Map[A, B]"),
    ("Lit[T], Map[bool, T]", "Map[string, int]"),
    ("Lit[T], Map[string, T]", ""),
  )

  show = "func f[T any](e Expr[T]) \{ switch any(e).(type) \{ case {cases}: } }"
  expect_missing_with_expr([map, `var _ = Expr[int](Map[string, int]{})`, show], missing)
}

test "one case with the switch's parameter covers a stored instance and the others" with scenarios {
  library = `
    var Sample = Expr[int](Map[string, int]{})
    func Some[T any](e Expr[T]) { switch any(e).(type) { case Lit[T], Map[string, int]: } }
    func All[T any](e Expr[T]) { switch e.(type) { case Lit[T], Map[string, T]: } }
    `
  expect_missing_with_expr([map, library], "Map[A, B]")
}

test "a type is asked for if its unions combine in too many ways to try" with scenarios {
  library = `
    type N interface{ int | int8 | int16 | int32 | int64 | uint | uint8 | uint16 | uint32 }
    type Wide[A, B, C, D, E, F, G, H, I N] struct{}
    func (Wide[A, B, C, D, E, F, G, H, I]) eval() (i I) { return }
    func f[T any](e Expr[T]) { switch e.(type) { case Lit[T]: } }
    func g(e Expr[string]) { switch e.(type) { case Lit[string]: } }
    `
  expect_missing_with_expr([library], "Wide[A, B, C, D, E, F, G, H, I]")
}

test "a generic member is asked for by its instances" with scenarios {
  source = `
    package shop
    type Option[T any] interface{ get() T }
    type Some[T any] struct{ value T }
    type None[T any] struct{}
    func (s Some[T]) get() T { return s.value }
    func (*None[T]) get() T { panic(0) }
    func a(o Option[int]) { switch o.(type) { case Some[int]: } }
    func b[V any](o Option[V]) { switch o.(type) { case *None[V]: } }
    type Cell interface{ cell() }
    type Box[T any] struct{}
    type Bag[T any] struct{}
    func (Box[T]) cell() {}
    func (Bag[T]) cell() {}
    var _ = []Cell{Box[byte]{}, Box[string]{}, Box[string]{}}
    func c[T Cell](cell Cell) { switch cell.(type) { case Box[uint8], T: } }
    `
  with_shop([("shop.go", source)], () => {
    expect run_command("check shop").stdout.lines() == [
      "shop.go:7:25: switch on Option is missing *None[int]",
      "shop.go:8:30: switch on Option is missing Some[V]",
      "shop.go:15:29: switch on Cell is missing Box[string], Bag[T]",
    ]

    expect run_command("sets shop").stdout.ends_with("Option\n  Some[T]\n  *None[T]\n")
  })
}

test "a generic interface can hold instances with other arguments than its own" with scenarios {
  source = `
    package shop
    type Expr[T any] interface{ eval() T }
    type Equal[T comparable] struct{ a, b Expr[T] }
    func (Equal[T]) eval() bool { return true }
    func f(e Expr[bool]) { e = Equal[int]{}; switch e.(type) { case Equal[bool]: } }
    type Option[T any] interface{ option() }
    type Some[T any] struct{}
    func (Some[T]) option() {}
    var _ = []Option[string]{Some[string]{}}
    func g(o Option[int]) { switch o.(type) { case Some[int]: } }
    func h(o Option[bool]) { o = Some[uint]{}; switch o.(type) { case Some[bool]: } }
    `
  with_shop([("a.go", source)], () => {
    expect run_command("check shop").stdout.lines() == [
      "a.go:5:42: switch on Expr is missing Equal[int]",
      "a.go:11:44: switch on Option is missing Some[uint]",
    ]
  })
}

// Checks a switch on a Cell, in a function that has the type parameter V.
fn expect_cells(declaration: Str, cases: Str, missing: Str) {
  source = `
    package shop
    type Cell interface{ cell() }
    type Box[T any] struct{}
    func (Box[T]) cell() {}
    `
  function = "func f[V any](c Cell) \{ switch c.(type) \{ case {cases}: } }"
  expect_missing_in_file("{source}\n{declaration}\n{function}", missing)
}

test "each instance is asked for in the forms that it's stored in" with scenarios {
  (declaration, missing) = each(
    (`var _ = []Cell{Box[int]{}, &Box[string]{}}`, "*Box[string]"),
    (`var _ = []Cell{Box[int]{}}; var _ = []any{Box[bool]{}}`, ""),
    (`var _ = []Cell{Box[int]{}}; func New[T any]() Cell { return &Box[T]{} }`, "*Box[int]"),
  )

  expect_cells(declaration, "Box[int]", missing)
}

test "a generic type with no instance is covered by a case with type parameters" with scenarios {
  (declaration, cases, missing) = each(
    ("", "Box[V]", ""),
    ("", "Box[[]V]", ""),
    ("", "*Box[V]", ""),
    (`func New[T any]() Cell { return Box[T]{} }`, "*Box[V]", "Box[T]"),
    (`var _ = []Cell{Box[int]{}}`, "Box[V]", "Box[int]"),
  )

  expect_cells(declaration, cases, missing)
}

test "a stand-in isn't split by its union, if every instance fits" with scenarios {
  methods = `
    type Box[T int | string] struct{}
    func (Box[T]) cell() {}
    func (Box[T]) get() (t T) { return }
    `
  switch = `switch c.(type) { case interface{ get() int }, interface{ get() string }: }`
  expect_missing_in_file(
    "package shop; type Cell interface\{ cell() }\n{methods}\nfunc f(c Cell) \{ {switch} }",
    "Box[T]",
  )
}
