import server/scenarios {
  CommandResult, check_all_or_nothing, check_concurrent, read_file, run_command,
}
import file_details
import io
import system { FakeDisk }
import ./shop { with_shop }
import ./splice { Insertion }

fn with_switch(body: Str) -> Text {
  "package shop\ntype S int\nconst (A S = 1; B S = 2)\nfunc f(s S) \{\n\tswitch s \{\n{body}\t}\n}\n"
}

const placeholder = "\tcase B:\n\t\tpanic(\"TODO: handle B\")\n"

test "placeholders go last, or before a default that nothing falls into" with scenarios {
  // The | marks where the placeholder should go.
  body = each(
    "\tcase A:\n\t\t// nothing\n|",
    "\tcase A:\n\t\t// nothing\n|\t// the rest\n\tdefault:\n",
    "\tcase A:\n\t\tfallthrough\n\tdefault:\n|",
    "\tdefault:\n\tcase A:\n|",
    "|\tcase A:\n\t\tgoto end\n\tend:\n",
  )

  newline = each("\n", "\r\n")
  with_shop([("a.go", with_switch(body.replace("|", "")).replace("\n", newline))], () => {
    expect run_command("write shop") == CommandResult { stdout: "a.go: added 1 case\n" }
    expect read_file("shop/a.go")
      == with_switch(body.replace("|", placeholder)).replace("\n", newline)
    expect run_command("write shop") == CommandResult {}
  })
}

test "what can't be written is still reported, and the rest is written" with scenarios {
  files = [
    ("k/k.go", `package k; type K int; const (A K = iota; b)`),
    ("a.go", `package shop; import "example.com/shop/k"; func f() { switch k.A {} }`),
    ("k/hidden.go", `package k; func f(b K) { switch b { case A: } }`),
    (
      "k/made.go",
      "// Code generated by hand. DO NOT EDIT.\npackage k; func g() \{ switch A \{ case b: } }",
    ),
  ]

  with_shop(files, () => {
    written = run_command("write shop")
    expect written.exit_code == 1 and written.stdout == "a.go: added 1 case\n"
    expect written.stderr.lines()[1..] == [
      "a.go:1:55: switch on k.K is missing b",
      "k/hidden.go:1:26: switch on k.K is missing b",
      "k/made.go:2:23: switch on k.K is missing A",
    ]

    for (path, source) in files[2..] { expect read_file("shop/{path}") == source }
  })
}

test "an internal package's members are named through the package that offers them" with scenarios {
  files = [
    (
      "k/internal/core/core.go",
      `package core; type K int; const A K = 1; type I interface{ i() }; type T struct{}; func (T) i() {}`,
    ),
    (
      "k/k.go",
      `package k; import "example.com/shop/k/internal/core"; const A = core.A; type ( I = core.I; Thing = core.T )`,
    ),
    (
      "a.go",
      `package shop; import "example.com/shop/k"; func f(x k.I) { switch k.A {}; switch x.(type) {} }`,
    ),
  ]

  with_shop(files, () => {
    expect run_command("write shop") == CommandResult { stdout: "a.go: added 2 cases\n" }
    expect read_file("shop/a.go") is some(text)
      and text.contains("case k.A:")
      and text.contains("case k.Thing:")
  })
}

test "an untyped member may be offered with its type or without" with scenarios {
  core = `package core; type K string; const ( A K = "a"; B = "b"; C = "c" )`
  files = [
    ("k/internal/core/core.go", core),
    (
      "k/k.go",
      `package k; import "example.com/shop/k/internal/core"; const ( A = core.A; B = core.B; C core.K = core.C )`,
    ),
    ("a.go", `package shop; import "example.com/shop/k"; func f() { switch k.A {} }`),
  ]

  with_shop(files, () => {
    expect run_command("write shop") == CommandResult { stdout: "a.go: added 3 cases\n" }
  })
}

test "no placeholder makes an import cycle" with scenarios {
  files = [
    ("k/k.go", `package k; type I interface{ i() }; func f(x I) { switch x.(type) {} }`),
    ("a.go", `package shop; import "example.com/shop/k"; type T struct{ k.I }; var X = []k.I{T{}}`),
  ]

  with_shop(files, () => {
    shown = run_command("diff shop")
    expect shown.exit_code == 1 and shown.stdout == "" and shown.stderr.ends_with("is missing T\n")
  })
}

test "a member that a placeholder brings in gets one too" with scenarios {
  // Once a case names *Name as an Expr, it's a Node as well.
  source = `
    package shop
    type ( Node interface{ node() }; Expr interface{ expr() }; Name struct{} )
    func (Name) node() {}
    func (*Name) expr() {}
    func f(n Node, e Expr) { switch n.(type) {}; switch e.(type) {} }
    `
  with_shop([("a.go", source)], () => {
    expect run_command("write shop") == CommandResult { stdout: "a.go: added 3 cases\n" }
    written = read_file("shop/a.go") else panic("it was saved")
    expect written.lines().filter(line => line.starts_with("case "))
      == ["case Name:", "case *Name:", "case *Name:"]
    expect run_command("check shop") == CommandResult {}
  })
}

test "placeholders that wouldn't compile aren't written" with scenarios {
  source = with_switch("\tcase A:\n") + "func panic(int) \{}\n"
  with_shop([("a.go", source)], () => {
    written = run_command("write shop")
    expect written.exit_code == 2 and written.stderr.ends_with("so none is proposed\n")
    expect read_file("shop/a.go") == source
  })
}

test "placeholders that would leave cases missing are neither shown nor written" with scenarios {
  // This panic returns, so each placeholder lets B past a default and on to the next switch.
  // There are more switches than rounds.
  source =
    "package shop\ntype S int\nconst (A S = 1; B S = 2)\nfunc f(s S, panic func(string)) \{\n"
      + "switch s \{ case A: ; default: return }\n".repeat(9)
      + "}\n"
  other = "package shop; func g() \{ switch A \{} }"
  with_shop([("a.go", source), ("b.go", other)], () => {
    expect run_command(each("diff shop", "write shop")) == CommandResult {
      exit_code: 2,
      stderr: "a.go: cases would still be missing\n"
        + "missingcase: the placeholders wouldn't work, so none is proposed\n",
    }

    expect read_file("shop/a.go") == source and read_file("shop/b.go") == other
  })
}

test "whatever fails, a file is the old one or the new one" with scenarios {
  // If a save's sync fails, a second run has nothing to write, and a power loss can then bring back
  // the old file. That loses only placeholders, which the next check asks for again.
  with_shop([("a.go", with_switch("\tcase A:\n"))], () => {
    check_all_or_nothing("write shop", second_run_lasts: false)
  })
}

test "two runs at once don't add a case twice" with scenarios {
  with_shop([("a.go", with_switch("\tcase A:\n"))], () => {
    check_concurrent("write shop", each("write shop", "check shop"), busy: ["changed"])
  })
}

test "constants that take their values from C are told apart by name, and get no placeholder"
    with scenarios {
  source = `
    package shop
    // enum { X, Y };
    import "C"
    type K int
    const ( A K = C.X; B K = C.Y )
    func f(k K) { if k >= B { return }; SWITCH }
    `
  switch = each(`switch k { case A: }`, `switch int(k) { case int(A): }`, `switch { case k == A: }`)
  with_shop([("a.go", source.replace("SWITCH", switch))], () => {
    expect run_command("write shop") == CommandResult {
      exit_code: 1,
      stderr: "missingcase: a.go imports C, so some cases may go unseen\n"
        + "missingcase: no placeholder can be written for these:\na.go:6:37: switch on K is missing B\n",
    }
  })
}

test "a file that was edited after it was read is left alone"
    with Fs, Disk, FileInfo, FileControl = FakeDisk.new() {
  io.make_folders("shop")
  io.save("shop/a.go", "edited")
  var change = Change(File { path: "a.go", source: "read".bytes })
  change.insert([Insertion { at: 4, text: " and filled" }], 1)
  expect Proposal { changes: [change], remaining: [] }.save("shop") fails io.Error {
    reason: :changed,
    ..,
  }

  expect io.read_text("shop/a.go") == "edited"
}

test "a member that only Linux has gets a placeholder only in a file for Linux" with scenarios {
  files = [
    (
      "a.go",
      `package shop; type Poller int; const ( Select Poller = iota; Poll ); func f(p Poller) { switch p { case Select: } }`,
    ),
    (
      "a_linux.go",
      `package shop; const Epoll Poller = 2; func g(p Poller) { switch p { case Select, Poll: } }`,
    ),
  ]

  with_shop(files, () => {
    expect run_command("check shop") == CommandResult {
      exit_code: 1,
      stdout: "a.go:1:89: switch on Poller is missing Poll, Epoll\n"
        + "a_linux.go:1:58: switch on Poller is missing Epoll\n",
    }

    expect run_command("write shop") == CommandResult {
      exit_code: 1,
      stdout: "a.go: added 1 case\na_linux.go: added 1 case\n",
      stderr: "missingcase: no placeholder can be written for these:\n"
        + "a.go:1:89: switch on Poller is missing Epoll\n",
    }

    expect read_file("shop/a.go") is some(for_all) and for_all.contains("case Poll:")
    expect read_file("shop/a_linux.go") is some(for_linux) and for_linux.contains("case Epoll:")
  })
}

test "a placeholder takes the form of its switch, and repeats no value" with scenarios {
  (switch, written) = each(
    (`switch { case s == A, s == "b":`, "s == C"),
    (`switch { case "a" == (*p) || *p == Bee:`, "*p == C"),
    (`switch string(s) { case "a", string(B):`, "string(C)"),
    (`switch string := s; (text)(string) { case "a", Bee:`, "text(C)"),
  )

  start = `
    package shop
    type ( S string; text = string )
    const ( A S = "a"; B S = "b"; C S = "c"; Bee = "b"; Sea = C )
    func f(s S, p *S) {
    `
  with_shop([("a.go", "{start}\n{switch}\n}}\n")], () => {
    expect run_command("write shop") == CommandResult { stdout: "a.go: added 1 case\n" }
    expect run_command("write shop") == CommandResult {}
    expect read_file("shop/a.go")
      == "{start}\n{switch}\ncase {written}:\n\tpanic(\"TODO: handle C\")\n}}\n"
  })
}

test "a file that's a link, or that another links to, gets no placeholder" with scenarios {
  use = "package p\nfunc F(s S) \{ switch s \{ case A: } }\n"
  files = [
    ("a/kind.go", `package p; type S int; const ( A S = iota; B )`),
    ("a/more.go", `package p; func G(s S) { switch s { case A: } }`),
    ("a/use.go", use),
    ("b/kind.go", `package p; type S int; const A S = 0`),
  ]

  with_shop(files, () => {
    file_details.make_symlink("../a/use.go", "shop/b/use.go")
    expect run_command(each("write shop", "write --in a shop")) == CommandResult {
      exit_code: 1,
      stdout: "a/more.go: added 1 case\n",
      stderr: "missingcase: no placeholder can be written for these:\n"
        + "a/use.go:2:15: switch on a.S is missing B\n",
    }

    expect read_file("shop/a/use.go") == use and io.read_text("shop/b/use.go") == use
  })
}

const order = `
  package order
  type Status int
  const ( Pending Status = iota; Paid; Refunded )
  type Order struct{ Status Status }
  `

const billing = "package billing\n\nimport \"example.com/shop/order\"\n\n"
  + "func Bill(order order.Order) \{\n\tswitch order.Status \{\n\tcase 0, 1:\n\t}\n}\n"

test "a package that a parameter hides is imported under another name" with scenarios {
  written = billing
    .replace("func Bill", "import order2 \"example.com/shop/order\"\n\nfunc Bill")
    .replace("\t}", "\tcase order2.Refunded:\n\t\tpanic(\"TODO: handle order2.Refunded\")\n\t}")
  with_shop([("order/order.go", order), ("billing/billing.go", billing)], () => {
    expect run_command("write shop")
      == CommandResult { stdout: "billing/billing.go: added 1 case\n" }
    expect read_file("shop/billing/billing.go") == written
  })
}

test "nothing is written while another package is broken" with scenarios {
  broken = "package shop; var total = missing"
  with_shop([("order/order.go", order), ("billing/billing.go", billing), ("a.go", broken)], () => {
    written = run_command("write shop")
    expect written.exit_code == 2 and written.stdout == "" and written.stderr.contains("undefined")
    expect read_file("shop/billing/billing.go") == billing
  })
}
