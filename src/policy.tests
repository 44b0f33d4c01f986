import server/scenarios { CommandResult, run_command }
import ./shop { no_default, refusal, with_shop }

fn allows(text: Str, path: Str) -> Bool { parse(text).allows_default("order.Status", path) }

test allows {
  "", "a.go"                                      => false
  "# allow default", "a.go"                       => false
  "\r\n  allow  default # for now\r\n", "a.go"    => true
  "allow default for order.Status", "a.go"        => true
  "allow default for Status", "a.go"              => false
  "allow default in old", "old/v1/a.go"           => true
  "allow default in ./old/", "old/a.go"           => true
  "allow default in old", "older/a.go"            => false
  "allow default in old", "new/old/a.go"          => false
  "allow default in old/a.go", "old/a.go"         => true
  "allow default for order.Status in old", "a.go" => false
  "allow default for Shape\nallow default in old", "new/a.go" => false
  "ignore order.Status", "a.go"                   => false
}

fn ignores(text: Str, names: [Text]) -> Bool { parse(text).ignores(names, "Status", "a.go") }

test ignores {
  "ignore Status", ["A", "B"]                                 => true
  "ignore Status in old", ["A"]                               => false
  "ignore A of Status", ["A"]                                 => true
  "ignore A of Status", ["B"]                                 => false
  "ignore A of Status", ["AB"]                                => false
  "ignore Pair[K, V] of Status", ["Pair[K, V]"]               => true
  "ignore struct\{A; n int} of Status", ["struct\{A; n int}"] => true
  "ignore A of Shape", ["A"]                                  => false
  "ignore last of Status", ["B", "last"]                      => false
  "ignore last of Status\nignore B of Status", ["B", "last"]  => true
  "allow default", ["A"]                                      => false
}

// These are also the grammar's own words, which a Go name or a folder may be.
table Word  | text: Str {
  plain     | "Status"
  named_in  | "in"
  named_of  | "of"
  named_for | "for"
}

data Rule { is_ignore: Bool, member: Word?, set: Word?, path: Word?, has_comment: Bool }

test "each rule is read as it was written" (rules: List<Rule>) {
  var text = "", defaults = List<Scope>(), ignored = List<Ignored>()
  for rule in rules {
    scope = Scope {
      set: rule.set.map(word => Text(word.text)),
      path: rule.path.map(word => Text(word.text)),
    }

    if rule.is_ignore and rule.set is some(set) {
      text.add("ignore {rule.member.map(word => "{word.text} of ") else ""}{set.text}")
      ignored.push(Ignored { member: rule.member.map(word => Text(word.text)), scope })
    } else {
      text.add("allow default{rule.set.map(word => " for {word.text}") else ""}")
      defaults.push(scope)
    }

    if rule.path is some(path) { text.add(" in {path.text}") }
    text.add(if rule.has_comment { " # in old\n" } else { "\n" })
  }

  expect parse(text) == Policy { defaults, ignored }
}

test "a line that isn't a rule is refused, and never read as a wider one" {
  line = each(
    "allow",
    "allow default for",
    "allow default in",
    "allow default Status",
    "allow default in a for Status",
    "allow default in /",
    "allow default in ../a",
    "allow default in a/...",
    "allow default in *.go",
    "ignore",
    "ignore in a",
    "ignore Pair[K, V of Status",
    "in a",
  )

  expect parse("allow default for Shape\n{line}") fails BadRule { line: 2 }
}

const source = `
  package shop
  type Status int
  const ( A Status = iota; B; count )
  func with(s Status) { switch s { case A: ; default: } }
  func without(s Status) { switch s { case A: } }
  `

test "the module's policy decides what's excused" with scenarios {
  with_default = "a.go:4:23: switch on Status is missing B, count{no_default}\n"
  without = "a.go:5:26: switch on Status is missing B, count\n"
  (rules, expected) = each(
    ("", with_default + without),
    ("allow default in b.go", with_default + without),
    ("allow default", without),
    ("allow default\nignore count of Status", without.replace(", count", "")),
    ("ignore Status", Text("")),
  )

  with_shop([("a.go", source), ("missingcase.policy", rules)], () => {
    expect run_command("check shop").stdout == expected
  })
}

test "a bad policy stops the run" with scenarios {
  rules = each("\nallow defaults", "ignore count of Status\nallow default in old/...\n")
  with_shop([("a.go", source), ("missingcase.policy", rules)], () => {
    expect run_command("check shop") == refusal(
      "missingcase.policy:2: expected `allow default [for SET] [in PATH]` or `ignore [MEMBER of] SET [in PATH]`"
    )
  })
}

test "a rule covers both types that share a name" with scenarios {
  twins = `
    package shop
    type K int
    const A K = 1
    func f() { switch A {} }
    func g() { type K int; const B K = 1; switch B {} }
    `
  (rules, count) = each(("", 2), ("ignore K", 0))
  with_shop([("a.go", twins), ("missingcase.policy", rules)], () => {
    checked = run_command("check shop")
    expect checked.stderr == "" and checked.stdout.lines().size == count
  })
}

test "a rule for a folder reaches below it, but not a folder with a longer name" with scenarios {
  order =
    `package order; type Status int; const ( Pending Status = iota; Paid; Refunded; numStatuses )`
  user = `
    package user
    import "example.com/shop/order"
    func F(s order.Status) { switch s { case order.Pending, order.Paid: ; default: } }
    `
  rules =
    "ignore numStatuses of order.Status  # only a count\nallow default for order.Status in ./old/\n"
  files = [
    ("order/order.go", order),
    ("old/a.go", user),
    ("old/deep/a.go", user),
    ("older/a.go", user),
    ("missingcase.policy", rules),
  ]

  with_shop(files, () => {
    expect run_command("check shop") == CommandResult {
      exit_code: 1,
      stdout: "older/a.go:3:26: switch on order.Status is missing Refunded{no_default}\n",
    }
  })
}
