import server/scenarios { CommandResult, check_concurrent, read_file, run_command, write_file }
import ./shop { no_default, refusal, with_shop }

const order =
  "package order\n\ntype Status int\n\nconst (\n\tPending Status = iota\n\tPaid\n\tRefunded\n)\n"

const billing = """
  package billing

  import "m/order"

  func Total(was, now order.Status) \{
  \tswitch was \{
  \tcase order.Pending:
  \t\tswitch now \{
  \t\tcase order.Paid, order.Refunded:
  \t\t}
  \t}
  }

  func Label(s order.Status) \{
  \tswitch s \{
  \tcase order.Pending, order.Paid:
  \tdefault:
  \t}
  }

  """

// A file whose one switch, at 6:2, is missing Refunded.
fn forgetful(package: Str) -> Text {
  "package {package}\n\nimport \"m/order\"\n\nfunc F(s order.Status) \{\n"
    + "\tswitch s \{\n\tcase order.Pending, order.Paid:\n\t}\n}\n"
}

fn with_billing(scene: fn()) {
  with_shop([("go.mod", "module m\n\ngo 1.24\n"), ("order/order.go", order)], () => {
    write_file("shop/billing/billing.go", billing)
    write_file("shop/billing/tax/tax.go", forgetful("tax"))
    write_file("shop/billingold/old.go", forgetful("billingold"))
    write_file("shop/later/later.go", "//go:build later\n\n" + forgetful("later"))
    scene()
  })
}

const outer = "billing/billing.go:6:2: switch on order.Status is missing Paid, Refunded\n"
const inner = "billing/billing.go:8:3: switch on order.Status is missing Pending\n"

const label = "billing/billing.go:15:2: switch on order.Status is missing Refunded{no_default}\n"

const tax = "billing/tax/tax.go:6:2: switch on order.Status is missing Refunded\n"
const older = "billingold/old.go:6:2: switch on order.Status is missing Refunded\n"

fn reporting(lines: [Str]) -> CommandResult {
  CommandResult { exit_code: if lines.is_empty() { 0 } else { 1 }, stdout: lines.join("") }
}

test "check reports just the switches in a folder, a file or a position" with scenarios {
  with_billing(() => {
    for place in [".", "./", "./."] {
      expect run_command("check --in {place} shop") == reporting([outer, inner, label, tax, older])
    }

    for place in ["billing", "billing/", "./billing", "./billing/"] {
      expect run_command("check --in {place} shop") == reporting([outer, inner, label, tax])
    }

    expect run_command("check --in billing/tax shop") == reporting([tax])
    expect run_command("check --in billing/billing.go shop") == reporting([outer, inner, label])
    expect run_command("check --in ./billing/billing.go:6 shop") == reporting([outer])
    expect run_command("check --in billing/billing.go:8:3 shop") == reporting([inner])
  })
}

test "a checked place with nothing missing is fine" with scenarios {
  with_billing(() => {
    write_file("shop/missingcase.policy", "allow default\nignore order.Status in billingold\n")
    for place in ["order", "order/order.go", "billing/billing.go:15", "billingold/old.go:6:2"] {
      expect run_command("check --in {place} shop") == CommandResult {}
    }
  })
}

test "a place where nothing is checked is refused, as it was given" with scenarios {
  with_billing(() => {
    write_file("shop/plain.go", "package m\nfunc f(n int) \{\nswitch n \{}\n}\n")
    write_file("shop/testdata/a.go", forgetful("testdata"))
    write_file("shop/vendor/lib/a.go", "package lib")
    for place in [
      "bill", "./bill/", "tax", "later", "later/later.go", "later/later.go:8", "testdata", "vendor",
      "go.mod", "", "/", "/billing", "..", "shop/billing", "order/../billing", "./...",
      "billing/billing.go/", "billing:6", "billing/billing.go:7", "billing/billing.go:6:3",
      "billing/billing.go:", "billing/billing.go:6:2:", "billing/billing.go:6:2:1",
      "billing/billing.go:+6", "billing/billing.go:6:0", "billing/billing.go:18446744073709551622",
      "plain.go:3", "no such \"place\"",
    ] {
      expect run_command("check --in '{place}' shop") == refusal("nothing is checked in {place}")
    }

    expect run_command("check --tags later --in later shop")
      == reporting(["later/later.go:8:2: switch on order.Status is missing Refunded\n"])
  })
}

test "the whole module is refused as a place if the build has no file" with scenarios {
  with_shop([("a_plan9.go", "package shop")], () => {
    expect run_command("check --in . shop") == refusal("nothing is checked in .")
    expect run_command("check shop") == CommandResult {}
  })
}

test "a name may have a colon, and a folder's may end as a file's does" with scenarios {
  (place, path) = each(("v:2", "v:2/a.go"), ("a:1.go:6", "a:1.go"), ("nats.go", "nats.go/a.go"))
  with_billing(() => {
    write_file("shop/{path}", forgetful("a"))
    expect run_command("check --in {place} shop")
      == reporting(["{path}:6:2: switch on order.Status is missing Refunded\n"])
  })
}

test "the record's counts are compared with all of a function's switches" with scenarios {
  line = "billing/billing.go\tTotal\torder.Status\tRefunded"
  with_billing(() => {
    write_file("shop/billing/billing.go", billing.replace("Paid, order.Refunded", "Paid"))
    write_file("shop/missingcase.accepted", "{line}\t1\n")
    expect run_command("check --in billing/billing.go:6 shop") == reporting([outer])
    write_file("shop/missingcase.accepted", "{line}\t2\n")
    expect run_command("check --in billing/billing.go:6 shop")
      == reporting([outer.replace(", Refunded", "")])
    expect run_command("check --all --in billing/billing.go:6 shop") == reporting([outer])
  })
}

test "the warnings about C and the note about prune are for the whole module" with scenarios {
  warning = "missingcase: c.go imports C, so some cases may go unseen\n"
  with_billing(() => {
    write_file("shop/c.go", `package m; import "C"`)
    write_file(
      "shop/missingcase.accepted",
      "billingold/old.go\tF\torder.Status\tRefunded\t1\ngone.go\tF\torder.Status\tPaid\t1\n",
    )
    expect run_command("check --in order shop") == CommandResult {
      stderr: warning + "missingcase: prune would change 1 of the accepted lines\n",
    }

    expect run_command("check --in bill shop") == CommandResult {
      exit_code: 2,
      stderr: warning + "missingcase: nothing is checked in bill\n",
    }
  })
}

test "a second place is refused, and doesn't take over from the first" with scenarios {
  with_billing(() => {
    expect run_command("check --in billing {each("--in order", "--in=order")} shop")
      == refusal("--in was given twice (see --help)")
  })
}

test "accept, prune and sets refuse --in" with scenarios {
  record = "gone.go\tF\torder.Status\tPaid\t1\n"
  with_billing(() => {
    write_file("shop/missingcase.accepted", record)
    refused = run_command("{each("accept", "prune", "sets")} --in {each("billing", ".")} shop")
    expect refused == refusal("--in is only for check, diff and write (see --help)")
    expect read_file("shop/missingcase.accepted") == record
  })
}

fn placeholder(indent: Str, name: Str) -> Text {
  "{indent}case {name}:\n{indent}\tpanic(\"TODO: handle {name}\")\n"
}

test "write fills in one switch, and not the one that's nested in it" with scenarios {
  added = placeholder("\t", "order.Paid") + placeholder("\t", "order.Refunded")
  with_billing(() => {
    expect run_command("write --in billing/billing.go:6:2 shop")
      == CommandResult { stdout: "billing/billing.go: added 2 cases\n" }
    expect read_file("shop/billing/billing.go") == billing.replace("\t\t}\n", "\t\t}\n{added}")
    expect run_command("check shop")
      == reporting([inner, label.replace(":15:", ":19:"), tax, older])
  })
}

test "write changes no file outside its folder" with scenarios {
  with_billing(() => {
    expect run_command("write --in billing shop") == CommandResult {
      stdout: "billing/billing.go: added 4 cases\nbilling/tax/tax.go: added 1 case\n",
    }

    expect read_file("shop/billingold/old.go") == forgetful("billingold")
    expect run_command("check shop") == reporting([older])
  })
}

test "diff shows one file's placeholders, and passes over what's accepted" with scenarios {
  with_billing(() => {
    write_file("shop/missingcase.accepted", "billing/tax/tax.go\tF\torder.Status\tRefunded\t1\n")
    expect run_command("diff --in billing/tax/tax.go shop") == CommandResult {}
    expect run_command("diff --all --in billing/tax/tax.go shop") == CommandResult {
      exit_code: 1,
      stdout: "--- a/billing/tax/tax.go\n+++ b/billing/tax/tax.go\n@@ -5,5 +5,7 @@\n"
        + " func F(s order.Status) \{\n \tswitch s \{\n \tcase order.Pending, order.Paid:\n"
        + "+\tcase order.Refunded:\n+\t\tpanic(\"TODO: handle order.Refunded\")\n \t}\n }\n",
    }
  })
}

test "diff and write refuse a place where nothing is checked" with scenarios {
  (command, place) = (each("diff", "write"), each("later", "billing/billing.go:7"))
  with_billing(() => {
    expect run_command("{command} --in {place} shop") == refusal("nothing is checked in {place}")
    expect read_file("shop/billing/billing.go") == billing
    expect read_file("shop/later/later.go") == "//go:build later\n\n" + forgetful("later")
  })
}

test "a line has all the switches that begin on it, and a column has one" with scenarios {
  source = "package shop; type K int; const A K = 1\nfunc f(j, k, l K) \{\n"
    + "switch j \{ default: switch k \{} }\nswitch l \{}\n}\n"
  (place, added, left) = each(("3", "2 cases", 1), ("3:1", "1 case", 2), ("3:21", "1 case", 2))
  with_shop([("a.go", source)], () => {
    expect run_command("write --in a.go:{place} shop")
      == CommandResult { stdout: "a.go: added {added}\n" }
    expect run_command("check shop").stdout.lines().size == left
  })
}

test "a switch isn't chosen because a new import moves it to the line" with scenarios {
  // A parameter hides the package, so it's imported again and each switch moves down two lines.
  source = "package m\nimport \"m/order\"\nfunc f(order, next order.Status) \{\n"
    + "switch order \{\n}\nswitch next \{\n}\n}\n"
  with_billing(() => {
    write_file("shop/a.go", source)
    expect run_command("write --in a.go:6:1 shop")
      == CommandResult { stdout: "a.go: added 3 cases\n" }
    expect run_command("check --in a.go shop")
      == reporting(["a.go:6:1: switch on order.Status is missing Pending, Paid, Refunded\n"])
  })
}

test "a member that a placeholder brings in gets one only in the place" with scenarios {
  // Once a case names *Name as an Expr, it's a Node as well.
  source = `
    package shop
    type ( Node interface{ node() }; Expr interface{ expr() }; Name struct{} )
    func (Name) node() {}
    func (*Name) expr() {}
    func f(n Node, e Expr) { switch e.(type) {}; switch n.(type) { case Name: } }
    `
  other = "package shop; func g(n Node) \{ switch n.(type) \{ case Name: } }"
  with_shop([("a.go", source), ("b.go", other)], () => {
    expect run_command("write --in a.go:5 shop")
      == CommandResult { stdout: "a.go: added 2 cases\n" }
    expect read_file("shop/b.go") == other
    expect run_command("check shop") == reporting(["b.go:1:32: switch on Node is missing *Name\n"])
  })
}

test "a case that can't be written is listed only if it's in the place" with scenarios {
  source = "package shop; type K int; const ( A K = iota; B )\n"
    + "func f(k K) \{ switch k \{ case A: } }\nfunc g(B K) \{ switch B \{} }\n"
  with_shop([("a.go", source)], () => {
    expect run_command("write --in a.go:3 shop") == CommandResult {
      exit_code: 1,
      stdout: "a.go: added 1 case\n",
      stderr: "missingcase: no placeholder can be written for these:\n"
        + "a.go:3:15: switch on K is missing B\n",
    }

    expect run_command("write --in a.go:2 shop") == CommandResult { stdout: "a.go: added 1 case\n" }
  })
}

test "two runs at once in one file lose neither one's placeholders" with scenarios {
  with_billing(() => {
    check_concurrent(
      "write --in billing/billing.go:6 shop",
      "write --in billing/billing.go:8 shop",
      busy: ["changed"],
    )
  })
}
