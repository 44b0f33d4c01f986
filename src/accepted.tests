import server/scenarios {
  CommandResult, check_all_or_nothing, check_concurrent, read_file, run_command, write_file,
}
import ./shop { no_default, with_shop }

const sets = `
  package shop
  type Status int
  const ( Paid Status = iota; Shipped; Canceled )
  const Cancelled = Canceled
  type ( Shape interface{ shape() }; Circle struct{}; Square struct{} )
  func (Circle) shape() {}
  func (*Square) shape() {}
  `

// A record's text, from lines that have a space in the place of each tab.
fn record_of(lines: [Text]) -> Text { lines.map(line => line.replace(" ", "\t") + "\n").join("") }

// Runs a test's commands on a module with those sets, this a.go and this record.
fn with_record(source: Str, lines: [Text], scene: fn()) {
  text = record_of(lines)
  with_shop([("sets.go", sets), ("a.go", source), ("missingcase.accepted", text[..])], scene)
}

const billing = `
  package shop
  type Order struct{ Status Status }
  func (o *Order) Bill() {
  switch o.Status {
  case Paid:
  }
  func() {
  switch o.Status {
  case Paid, Shipped:
  }
  }()
  }
  var label = func(s Status) {
  switch s {
  case Paid, Canceled:
  default:
  }
  }
  `

const billing_lines: List<Text> = [
  "a.go Order.Bill Status Canceled 2",
  "a.go Order.Bill Status Cancelled 2",
  "a.go Order.Bill Status Shipped 1",
  "a.go label Status Shipped 1",
]

fn stale(count: Int) -> Text {
  "missingcase: prune would change {count} of the accepted lines\n"
}

test "accepted members aren't reported, and get no placeholder" with scenarios {
  with_record(billing, billing_lines, () => {
    expect run_command(each("check shop", "diff shop", "write shop")) == CommandResult {}
    expect read_file("shop/a.go") == billing
  })
}

test "only a new member is reported and written, though lines move and constants are renumbered"
    with scenarios {
  with_record("// An Order is billed once.\n{billing}", billing_lines, () => {
    write_file("shop/sets.go", sets.replace("Shipped;", "Refunded; Shipped;"))
    expect run_command("check shop") == CommandResult {
      exit_code: 1,
      stdout: "a.go:5:1: switch on Status is missing Refunded\n"
        + "a.go:9:1: switch on Status is missing Refunded\n"
        + "a.go:15:1: switch on Status is missing Refunded{no_default}\n",
    }

    expect run_command("diff shop").stdout.lines().filter(line => line.starts_with("+case"))
      == ["+case Refunded:", "+case Refunded:", "+case Refunded:"]
    expect run_command("write shop") == CommandResult { stdout: "a.go: added 3 cases\n" }
    expect run_command("check --all shop") == CommandResult {
      exit_code: 1,
      stdout: "a.go:5:1: switch on Status is missing Shipped, Canceled (or Cancelled)\n"
        + "a.go:11:1: switch on Status is missing Canceled (or Cancelled)\n"
        + "a.go:19:1: switch on Status is missing Shipped{no_default}\n",
    }

    expect read_file("shop/missingcase.accepted") == record_of(billing_lines)
  })
}

test "--all disregards the record, and still follows the policy" with scenarios {
  with_record(billing, billing_lines, () => {
    write_file("shop/missingcase.policy", "allow default")
    expect run_command("diff --all shop").stdout.count("+case") == 3
    expect run_command("write --all shop") == CommandResult { stdout: "a.go: added 3 cases\n" }
    expect read_file("shop/missingcase.accepted") == record_of(billing_lines)
  })
}

test "a member is reported at every switch if its count is too low, or a name has no line"
    with scenarios {
  source = `
    package shop
    func f(s, t Status) { switch s { case Paid, Canceled: }; switch t { case Paid, Canceled: } }
    func g(s Status) { switch s { case Paid: } }
    type Box[T any] struct{}
    func (b *Box[T]) Draw(s Shape) { switch s.(type) { case Circle: } }
    `
  lines: List<Text> = [
    "a.go g Status Shipped 3",
    "a.go f Status Shipped 1",
    "a.go g Status Canceled 1",
    "a.go Box.Draw Shape *Square 1",
  ]

  with_record(source, lines, () => {
    expect run_command("check shop") == CommandResult {
      exit_code: 1,
      stdout: "a.go:2:23: switch on Status is missing Shipped\n"
        + "a.go:2:58: switch on Status is missing Shipped\n"
        + "a.go:3:20: switch on Status is missing Canceled (or Cancelled)\n",
      stderr: stale(1),
    }
  })
}

const forgetful = "switch Paid \{ case Paid, Canceled: }"

test "a line accepts nothing in another file, function or set" with scenarios {
  line = each(
    "sets.go f Status Shipped 1",
    "a.go g Status Shipped 1",
    "a.go f Shape Shipped 1",
    "a.go f Status shipped 1",
  )

  with_record("package shop; func f() \{ {forgetful} }", [line], () => {
    expect run_command("check shop").stdout == "a.go:1:26: switch on Status is missing Shipped\n"
  })
}

test "a switch belongs to the top-level declaration around it" with scenarios {
  (code, function, count) = each(
    (`func f() { var g = func() { func() { SWITCH }() }; g(); SWITCH }`, "f", 2),
    (`func init() { SWITCH }; func init() { SWITCH }`, "init", 2),
    (`type T int; func (T) m() { SWITCH }`, "T.m", 1),
    (`type T[K, V any] int; func (t (*(T[_, V]))) m() { SWITCH }`, "T.m", 1),
    (`type T int; type P = *T; func (P) m() { SWITCH }`, "P.m", 1),
    (`var a, b = func() { SWITCH }, func() { SWITCH }`, "a", 2),
    (`var ( a = 1; b = []func(){func() { SWITCH }} )`, "b", 1),
    (`var _, b = 1, func() { SWITCH }; func _() { SWITCH }`, "_", 2),
    (`const n = len([1]func(){func() { SWITCH }})`, "n", 1),
    (`type T [len([1]func(){func() { SWITCH }})]int`, "T", 1),
  )

  source = "package shop; {code.replace("SWITCH", forgetful)}"
  with_record(source, ["a.go {function} Status Shipped {count}"], () => {
    expect run_command("check shop") == CommandResult {}
    expect run_command("check --all shop").stdout.lines().size == count
  })
}

test "write counts again once its placeholders are in" with scenarios {
  // No case can be written in the second switch, where a variable hides the member.
  source = "package shop; func f() \{ {forgetful}; var Shipped int; _ = Shipped; {forgetful} }"
  with_record(source, ["a.go f Status Shipped 1"], () => {
    expect run_command("check shop").stdout.lines().size == 2
    expect run_command("write shop") == CommandResult { stdout: "a.go: added 1 case\n" }
    expect run_command("check shop") == CommandResult {}
  })
}

fn summary(counts: Str) -> CommandResult {
  CommandResult { stdout: "missingcase.accepted: {counts}\n" }
}

const excused = "package shop; func old(s Status) \{ switch s \{ case Paid: ; default: } }"

test "accept adds and raises, and leaves out what the policy excuses" with scenarios {
  with_record(billing, ["gone.go f Status Paid 1", "a.go Order.Bill Status Canceled 1"], () => {
    write_file("shop/old.go", excused)
    write_file("shop/missingcase.policy", "allow default in old.go\n")
    expect run_command(each("accept shop", "accept --all shop")) == summary("added 3, raised 1")
    expect read_file("shop/missingcase.accepted")
      == record_of(billing_lines + ["gone.go f Status Paid 1"])
    expect read_file("shop/a.go") == billing
    expect run_command("check shop") == CommandResult { stderr: stale(1) }
  })
}

test "accept never lowers a count, so it can be run for each build" with scenarios {
  high = "a.go f Status Shipped {each("3", "100000000000000000000")}"
  with_record("package shop; func f() \{ {forgetful} }", [high], () => {
    write_file("shop/pro.go", "//go:build pro\n\npackage shop; func g() \{ {forgetful} }")
    write_file("shop/free.go", "//go:build !pro\n\npackage shop; func g() \{ {forgetful} }")
    expect run_command("accept shop --tags pro") == summary("added 1, raised 0")
    expect run_command("accept shop") == summary("added 1, raised 0")
    expect read_file("shop/missingcase.accepted")
      == record_of([high, "free.go g Status Shipped 1", "pro.go g Status Shipped 1"])
  })
}

test "a switch counts once for a name that two members share" with scenarios {
  source = `
    package shop
    func a() Shape { type fake struct{ Shape }; return fake{} }
    func b() Shape { type fake struct{ Shape }; return fake{} }
    func f() { switch a().(type) { case Circle, *Square: } }
    `
  with_shop([("sets.go", sets), ("a.go", source)], () => {
    expect run_command("check shop").stdout.ends_with("is missing fake, fake\n")
    expect run_command("accept shop") == summary("added 1, raised 0")
    expect read_file("shop/missingcase.accepted") == record_of(["a.go f Shape fake 1"])
    expect run_command("check shop") == CommandResult {}
  })
}

test "a type that's spelled in two ways is named by its last use" with scenarios {
  start = `
    package shop
    type ( I interface{ i() }; Box[T any] struct{}; ID = int )
    func (Box[T]) i() {}
    func f(x I) { switch x.(type) {} }
    `
  with_record("{start}\nvar _ = []I\{Box[ID]\{}, Box[int]\{}}", ["a.go f I Box[int] 1"], () => {
    expect run_command("check shop") == CommandResult {}
    write_file("shop/a.go", "{start}\nvar _ = []I\{Box[int]\{}, Box[ID]\{}}")
    expect run_command("check shop").stdout == "a.go:4:15: switch on I is missing Box[ID]\n"
  })
}

test "with nothing to change, the record isn't created or tidied" with scenarios {
  (command, counts) =
    each(("accept shop", "added 0, raised 0"), ("prune shop", "removed 0, lowered 0"))
  untidy = record_of(billing_lines.reversed()).replace("\n", "\r\n\n")
  with_shop([("sets.go", sets)], () => {
    expect run_command(command) == summary(counts)
    expect read_file("shop/missingcase.accepted") is none
    write_file("shop/a.go", billing)
    write_file("shop/missingcase.accepted", untidy)
    expect run_command(command) == summary(counts)
    expect read_file("shop/missingcase.accepted") == untidy
  })
}

test "accept changes nothing if it can't do the job" with scenarios {
  (path, code) = each(("b.go", "var _ = x"), ("b\tc.go", forgetful), ("b\nc.go", forgetful))
  with_record(billing, ["gone.go f Status Paid 1"], () => {
    write_file("shop/{path}", "package shop; func f() \{ {code} }")
    refused = run_command("accept shop")
    expect refused.exit_code == 2 and refused.stdout == ""
    expect refused.stderr.ends_with(
      if path == "b.go" { "wasn't checked\n" } else { "line break\n" }
    )
    expect read_file("shop/missingcase.accepted") == record_of(["gone.go f Status Paid 1"])
  })
}

test "whatever fails, the record is the old one or the new one" with scenarios {
  // If a save's sync fails, a second run has nothing to change and mustn't touch the record. A
  // power loss can then bring back the old one.
  with_record(billing, ["gone.go f Status Paid 1"], () => {
    check_all_or_nothing(each("accept shop", "prune shop"), second_run_lasts: false)
  })
}

test "two runs at once lose none of each other's changes" with scenarios {
  with_record(billing, ["gone.go f Status Paid 1"], () => {
    write_file("shop/pro.go", "//go:build pro\n\npackage shop; func g() \{ {forgetful} }")
    write_file("shop/free.go", "//go:build !pro\n\npackage shop; func g() \{ {forgetful} }")
    check_concurrent(each("accept shop", "prune shop"), "accept shop --tags pro", busy: ["changed"])
  })
}

test "prune lowers and removes, and adds nothing" with scenarios {
  lines: List<Text> = [
    "a.go f Status Paid 1",
    "a.go f Status Shipped {each("3", "100000000000000000000")}",
    "extra.go h Status Shipped 1",
    "gone.go f Status Shipped 1",
    "old.go old Status Shipped 1",
  ]

  with_record("package shop; func f(s Status) \{ switch s \{ case Paid: } }", lines, () => {
    write_file("shop/extra.go", "//go:build extra\n\npackage shop")
    write_file("shop/old.go", excused)
    write_file("shop/missingcase.policy", "allow default in old.go\n")
    expect run_command("check shop").stderr == stale(4)
    expect run_command(each("prune shop", "prune --all shop")) == summary("removed 3, lowered 1")
    expect read_file("shop/missingcase.accepted")
      == record_of(["a.go f Status Shipped 1", "extra.go h Status Shipped 1"])
  })
}

test "prune keeps the lines of just the files that are there but aren't checked" with scenarios {
  unchecked: List<Text> = [
    "_old/a.go", "a_plan9.go", "doc.go", "drafts/a.go", "nested/a.go", "testdata/a.go",
    "testdata/used/a_test.go", "vendor/lib/a.go",
  ]

  checked: List<Text> = ["b.go", "b_test.go", "testdata/used/a.go", "vendor/a.go"]
  gone: List<Text> = [
    "gone_plan9.go",
    "testdata/gone.go",
    "b.go/a.go",
    "testdata",
    "./b.go",
    "../shop/doc.go",
    "/a.go",
    "a\u{0}.go",
  ]
  lines = (unchecked + checked + gone).map(path => "{path} f Status Paid 2")
  with_record(`package shop; import _ "example.com/shop/testdata/used"`, lines, () => {
    for path in unchecked + checked { write_file("shop/{path}", "package shop") }
    write_file("shop/doc.go", "package documentation")
    write_file("shop/go.mod", "module example.com/shop\nignore drafts\n")
    write_file("shop/nested/go.mod", "module nested")
    expect run_command("prune shop") == summary("removed 12, lowered 0")
    expect read_file("shop/missingcase.accepted") == record_of(lines[..unchecked.size])
  })
}

test "prune leaves an empty record once everything is mended, but not while the module is broken"
    with scenarios {
  with_record("package shop; var _ = x", billing_lines, () => {
    expect run_command("prune shop").exit_code == 2
    write_file("shop/a.go", billing)
    expect run_command("write --all shop").exit_code == 0
    expect run_command("prune shop") == summary("removed 4, lowered 0")
    expect read_file("shop/missingcase.accepted") == ""
  })
}

test "only check says what prune would change, and it says so last" with scenarios {
  warning = "missingcase: a.go imports C, so some cases may go unseen\n"
  with_record(`package shop; import "C"`, ["gone.go f Status Paid 1"], () => {
    expect run_command("check shop") == CommandResult { stderr: warning + stale(1) }
    for command in ["check --all", "diff", "write"] {
      expect run_command("{command} shop") == CommandResult { stderr: warning }
    }
  })
}
