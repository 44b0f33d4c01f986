import server/scenarios { CommandResult, run_command }
import ./shop { with_shop }

const order = `
  package order
  type Status int
  const ( Open Status = iota; paid; Paid = paid; Settled = paid )
  type Event interface{ event() }
  type note struct{}
  type Note = note
  type Batch[T any] struct{}
  func (*note) event() {}
  func (Batch[T]) event() {}
  type ID int
  var _ = []Event{Batch[ID]{}}
  type Order struct{ Status Status; Event Event }
  `

const store = `
  package store
  import "example.com/shop/order"
  func Load() (o order.Order) { return }
  `

// Returns the lines that the diff adds to a.go, apart from the panics.
fn expect_added(source: Str, expected: [Str]) {
  with_shop([("a.go", source), ("order/order.go", order), ("store/store.go", store)], () => {
    diff = run_command("diff shop")
    added = diff.stdout.lines().filter_map(line => line.strip_prefix("+")?.trim())
    expect added.filter(line => line.starts_with("case ") or line.starts_with("import "))
      == expected
    expect diff.stderr == "" and diff.exit_code == 1
  })
}

test "the proposed cases are shown as a diff" with scenarios {
  source = "package shop\ntype S int\nconst (A S = 1; B S = 2; Bee = B)\nfunc f(s S) \{\n"
    + "\tswitch s \{\n\tcase A:\n\t}\n}\n"
  with_shop([("a.go", source)], () => {
    expect run_command("diff shop") == CommandResult {
      exit_code: 1,
      stdout: "--- a/a.go\n+++ b/a.go\n@@ -4,5 +4,7 @@\n func f(s S) \{\n \tswitch s \{\n \tcase A:\n"
        + "+\tcase B:\n+\t\tpanic(\"TODO: handle B\")\n \t}\n }\n",
    }
  })
}

test "a member is written as the file can name it" with scenarios {
  (imports, parameter, expected) = each(
    (`"example.com/shop/order"`, "o order.Order", ["case order.Paid:"]),
    (`orders "example.com/shop/order"`, "o orders.Order", ["case orders.Paid:"]),
    (`. "example.com/shop/order"`, "o Order", ["case Paid:"]),
  )

  expect_added(
    "package shop\nimport {imports}\nfunc f({parameter}) \{ switch o.Status \{ case 0: } }\n",
    expected,
  )
}

test "an unnamed struct gets a case, unless it has another package's private field" with scenarios {
  holder = `
    package holder
    import "example.com/shop/order"
    var Events = []order.Event{&struct{ order.Note }{}, &struct{ order.Note; n int }{}}
    `
  source = `
    package shop
    import ("example.com/shop/holder"; "example.com/shop/order")
    func f() { switch holder.Events[0].(type) { case *order.Note, order.Batch[order.ID]: } }
    `
  with_shop([("a.go", source), ("order/order.go", order), ("holder/holder.go", holder)], () => {
    written = run_command("write shop")
    expect written.stdout == "a.go: added 1 case\n" and written.exit_code == 1
    expect written.stderr.lines().last()
      == `a.go:3:12: switch on order.Event is missing *struct{Note; n int}`
  })
}

test "a package is imported if the file lacks it, or a variable hides it" with scenarios {
  expect_added(
    `
      package shop
      import "example.com/shop/store" // for Load
      func f() { switch store.Load().Status { case 0: } }
      func g() { switch store.Load().Event.(type) {} }
      `,
    [
      `import "example.com/shop/order"`,
      "case order.Paid:",
      "case *order.Note:",
      "case order.Batch[order.ID]:",
    ],
  )

  expect_added(
    `
      package shop
      import "example.com/shop/order"
      var order2 int
      func f(order order.Order) { switch order.Status { case 0: } }
      `,
    [`import order3 "example.com/shop/order"`, "case order3.Paid:"],
  )
}

test "an instance gets a case though its argument was written with a private alias" with scenarios {
  holder = `
    package holder
    import "example.com/shop/order"
    type id = order.ID
    var Event order.Event = order.Batch[map[id]any]{}
    `
  source =
    `package shop; import "example.com/shop/holder"; func f() { switch holder.Event.(type) {} }`
  with_shop([("a.go", source), ("order/order.go", order), ("holder/holder.go", holder)], () => {
    expect run_command("diff shop").stdout.contains("+case order.Batch[map[order.ID]any]:\n")
  })
}

test "a name from a limited file gives way to the first that's allowed" with scenarios {
  (limited, for_all, expected) = each(
    (`const Epoll K = 1`, `const ( Best K = 1; Native = Best )`, "Best"),
    (`type T int; func (T) i() {}`, `type ( Best = T; Native = T )`, "Best"),
    (`type T int; func (*T) i() {}`, `type Best = *T`, "Best"),
    (`type T int; type Best = T; func (T) i() {}`, "", ""),
    (`type fd = int; var _ = []I{Box[fd]{}}`, "", "Box[int]"),
    (`import "syscall"; var _ = []I{Box[syscall.EpollEvent]{}}`, "", ""),
    (`import "lib"; var _ = []I{Box[lib.Event]{}}`, "", ""),
  )

  source = `
    package shop
    type ( K int; I interface{ i() }; Box[E any] struct{} )
    func (Box[E]) i() {}
    func f(k K, x I) { switch k {}; switch x.(type) {} }
    `
  files = [
    ("a.go", source),
    ("a_linux.go", "package shop; {limited}"),
    ("b.go", "package shop; {for_all}"),
    ("vendor/lib/lib_linux.go", "package lib; type Event int"),
  ]

  with_shop(files, () => {
    shown = run_command("diff shop")
    cases = shown.stdout.lines().filter_map(line => line.strip_prefix("+case ")?.trim_suffix(":"))
    expect cases.join(", ") == expected and shown.exit_code == 1
  })
}

test "a test file is limited by its name as any other is" with scenarios {
  files = [
    ("a_linux.go", `package shop; type K int; const A K = 1`),
    ("a_linux_test.go", `package shop; func f(k K) { switch k {} }`),
  ]

  with_shop(files, () => {
    expect run_command("write shop") == CommandResult { stdout: "a_linux_test.go: added 1 case\n" }
  })
}
