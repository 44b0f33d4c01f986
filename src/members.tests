import server/scenarios { CommandResult, run_command }
import ./shop { expect_missing_in_body, with_shop }

fn expect_sets(files: [(Str, Str)], lines: [Str]) {
  with_shop(files, () => {
    expect run_command("sets shop") == CommandResult { stdout: lines.join("\n") + "\n" }
  })
}

test "a constant group is a named type and the constants beside it" with scenarios {
  order = `
    package order
    type Status int
    type State = Status
    type Cents int
    const ( Pending Status = iota; _; Paid; Canceled )
    const Cancelled State = 3
    const Returned = Canceled + 1
    const limit = 9
    func f() { const local Status = 7 }
    `
  root = `
    package shop
    import ("example.com/shop/order"; "time")
    type Rate float32
    const Mine order.Status = 8
    const Someday time.Weekday = 7
    const ( Tenth Rate = 0.1; Nearly Rate = 0.100000000001; Whole Rate = 1 )
    `
  expect_sets(
    [("order/order.go", order), ("shop.go", root)],
    [
      "Rate",
      "  Tenth (or Nearly)",
      "  Whole",
      "order.Status",
      "  Pending",
      "  Paid",
      "  Canceled (or Cancelled)",
      "  Returned",
    ],
  )
}

test "an interface with a private method has the types beside it as members" with scenarios {
  tree = `
    package tree
    import "go/ast"
    type Node interface{ node() }
    type Open interface{ Size() int }
    type Foreign interface{ ast.Expr }
    type Constraint interface{ Leaf; node() }
    type base struct{}
    func (base) node() {}
    type Leaf struct{ base }
    type Twig struct{ Leaf }
    type Sprig = Twig
    type branch struct{}
    func (*branch) node() {}
    type Stranger struct{}
    func (Stranger) node(int) {}
    `
  other = `
    package other
    type Lookalike struct{}
    func (Lookalike) node() {}
    `
  expect_sets(
    [("tree/tree.go", tree), ("other/other.go", other)],
    ["tree.Node", "  Leaf", "  Twig", "  *branch"],
  )
}

test "a helper or another package's type is a member once it's stored" with scenarios {
  fault = `
    package fault
    type Fault interface{ error; fault() }
    type base struct{}
    func (base) fault() {}
    func (base) Error() string { return "" }
    type Busy struct{ base }
    var Unknown Fault = base{}
    func Try() error { return &Busy{} }
    `
  web = `
    package web
    import "example.com/shop/fault"
    type Timeout struct{ fault.Busy }
    type Reply struct{ fault.Busy }
    var _ = []fault.Fault{Timeout{}}
    `
  expect_sets(
    [("fault/fault.go", fault), ("net/web/web.go", web)],
    ["fault.Fault", "  base", "  *Busy", "  net/web.Timeout"],
  )
}

test "the types beside an interface are members, wherever its private method is" with scenarios {
  seal = `package seal; type Sealed interface{ seal() }; type Base struct{}; func (Base) seal() {}`
  shapes = `
    package shapes
    import "example.com/shop/seal"
    type Shape interface{ seal.Sealed; Area() }
    type Circle struct{ seal.Base }
    func (Circle) Area() {}
    `
  expect_sets(
    [("seal/seal.go", seal), ("shapes/shapes.go", shapes)],
    ["seal.Sealed", "  Base", "shapes.Shape", "  Circle"],
  )
}

test "an untyped string below a member of a group of strings is a member" with scenarios {
  source = `
    package shop
    type Status string
    const (
      prefix          = "order-"
      Paid     Status = "paid"
      Settled         = "paid"
      maxLen          = 8
      Refunded        = "refunded"
      header   string = "X-Status"
      footer          = "end"
    )
    const note = "note"
    type Level int
    const ( Low Level = 1; limit = 9; unit = "m" )
    func f(s Status, l Level) {
      switch s { case Paid: }
      switch s { case Refunded: }
      switch l { case Low: }
    }
    `
  with_shop([("a.go", source)], () => {
    expect run_command("check shop") == CommandResult {
      exit_code: 1,
      stdout: "a.go:16:3: switch on Status is missing Refunded\n"
        + "a.go:17:3: switch on Status is missing Paid (or Settled)\n",
    }

    expect run_command("write shop") == CommandResult { stdout: "a.go: added 2 cases\n" }
  })
}

test "an untyped string goes by the nearest typed constant above it" with scenarios {
  (constants, missing) = each(
    (`const ( P T = "p"; Q, R = "q", "r"; S, _ )`, "P, Q (or S), R"),
    (`const ( P T = "p"; V U = "v"; W = "w"; Q = P + "q"; R = "r" )`, "P, Q, R"),
    (`const ( P T = "p"; _ T = "retired"; Q = "q"; _ U = ""; R = "r" )`, "P, Q"),
    (`const ( P T = "p"; size int = 1; Q = "q" )`, "P"),
    (`const P T = "p"; const Q = "q"`, "P"),
    (`const P T = "p"; { const ( inner T = "i"; Q = "q" ) }`, "P"),
  )

  expect_missing_in_body("type ( T string; U string ); {constants}; switch P \{}", missing)
}
