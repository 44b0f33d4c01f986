// Which generic types fit an interface, and what a generic interface can hold.
import server/scenarios { run_command }
import ./shop { with_shop }

const expressions = `
  package shop
  type Expr[T any] interface{ eval() T }
  type Lit[T any] struct{ V T }
  func (l Lit[T]) eval() T { return l.V }
  `

const map = "type Map[A, B any] struct\{}; func (Map[A, B]) eval() (b B) \{ return }"

// Checks these declarations beside Expr and Lit. There's "; " between the switches' members.
fn expect_missing(declarations: [Str], missing: Str) {
  with_shop([("a.go", "{expressions}\n{declarations.join("\n")}\n")], () => {
    checked = run_command("check shop")
    expect checked.stderr == ""
    expect checked.stdout.lines().map(line => line.cut_text(" is missing ").1 else line).join("; ")
      == missing
  })
}

test "a generic type with no instance is asked for where some instance would fit" with scenarios {
  library = `
    func NewMap[A, B any](f func(A) B) Expr[B] { return Map[A, B]{} }
    type Repeat[A, B any] struct{}
    func (Repeat[A, B]) eval() []B { return nil }
    func One(e Expr[int]) { switch e.(type) { case Lit[int]: } }
    func Many(e Expr[[]int]) { switch e.(type) { case Lit[[]int]: } }
    `
  expect_missing([map, library], "Map[A, B]; Map[A, B], Repeat[A, B]")
}
