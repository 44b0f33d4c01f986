import server/scenarios { CommandResult, run_command }
import ./shop { refusal, with_shop }

const not_checked = "missingcase: the module doesn't compile, so it wasn't checked\n"

test "a module may import its own packages and the standard library" with scenarios {
  files = [
    ("a.go", `package shop; import "example.com/shop/b"; var _ = b.Client.Timeout`),
    ("b/b.go", `package b; import "net/http"; var Client http.Client`),
  ]

  with_shop(files, () => { expect run_command("check shop") == CommandResult {} })
}

test "a module that doesn't compile is refused, with the reason" with scenarios {
  (source, problem) = each(
    (`package a; func {`, "a/a.go:1:17: expected 'IDENT', found '\{'"),
    ("package a; var _ = x", "a/a.go:1:20: undefined: x"),
    (
      `package a; import _ "example.com/shop/a"`,
      "a/a.go:1:21: could not import example.com/shop/a (import cycle)",
    ),
    (
      `package a; import _ "example.com/other"`,
      "a/a.go:1:21: could not import example.com/other "
        + "(it's neither in this module nor in the standard library)",
    ),
  )

  with_shop([("a/a.go", source)], () => {
    expect run_command(each("check shop", "write shop"))
      == CommandResult { exit_code: 2, stderr: "{problem}\n{not_checked}" }
  })
}

test "files that Go wouldn't build are left out" with scenarios {
  files = [
    ("testdata/a.go", "broken"),
    ("_old/a.go", "broken"),
    (".#a.go", "broken"),
    ("nested/go.mod", "module nested"),
    ("nested/a.go", "broken"),
    ("a_plan9.go", "package shop; var _ = y"),
    ("pro.go", "//go:build pro\n\npackage shop; var _ = x"),
  ]

  with_shop(files, () => {
    expect run_command("check shop") == CommandResult {}
    expect run_command("check shop --tags trial,pro").stderr
      == "pro.go:3:23: undefined: x\n{not_checked}"
  })
}

test "a folder that isn't a module is refused" with scenarios {
  with_shop([("nameless/go.mod", "go 1.24\n")], () => {
    expect run_command("check other") == refusal("other/go.mod: no such file or folder")
    expect run_command("check shop/nameless") == refusal("go.mod has no module line")
  })
}

test "a vendored package can be imported, and its sets and switches aren't the module's"
    with scenarios {
  files = [
    ("a.go", `package shop; import "example.com/lib"; func f(k lib.Kind) { switch k {} }`),
    (
      "vendor/example.com/lib/lib.go",
      `package lib; import "io"; type Kind int; const A Kind = io.SeekEnd; func f() { switch A {} }`,
    ),
  ]

  with_shop(files, () => { expect run_command("check shop") == CommandResult {} })
}

const forgetful = "type K int; const A K = 1; func f() \{ switch A \{} }"

// Returns the files that the command reports.
fn reported_by(command: Str) -> List<Text> {
  checked = run_command(command)
  expect checked.stderr == ""
  checked.stdout.lines().map(line => Text(line.cut(':').0))
}

test "a package of the module's own may be called vendor" with scenarios {
  source = "package vendor; {forgetful}"
  with_shop([("stock/vendor/a.go", source), ("stock/vendor/lib/a.go", "broken")], () => {
    expect reported_by("check shop") == ["stock/vendor/a.go"]
  })
}

test "tags may have spaces between them, as they may for Go" with scenarios {
  with_shop([("a.go", "//go:build pro && trial\n\npackage shop; {forgetful}")], () => {
    expect reported_by(each("check shop --tags 'pro trial'", "check shop --tags 'pro, trial'"))
      == ["a.go"]
  })
}

test "a package's name is read as Go reads it" with scenarios {
  files = [
    ("a.go", "package shop_test; type K int; const A K = 1"),
    ("a_test.go", "package shop_test; func f() \{ switch A \{} }"),
    ("doc.go", "package documentation"),
  ]

  with_shop(files, () => { expect reported_by("check shop") == ["a_test.go"] })
}

test "a skipped folder is checked once the module imports it" with scenarios {
  samples = `package testdata; import _ "example.com/shop/_made/kinds"`
  kinds = "package kinds; {forgetful}"
  files = [
    ("a_test.go", `package shop; import _ "example.com/shop/testdata"`),
    ("b.go", `package shop; const sample = "example.com/shop/testdata/bad"`),
    ("testdata/a.go", samples),
    ("testdata/a_test.go", "broken"),
    ("testdata/bad/a.go", "broken"),
    ("_made/a.go", "broken"),
    ("_made/kinds/a.go", kinds[..]),
  ]

  with_shop(files, () => { expect reported_by("write shop") == ["_made/kinds/a.go"] })
}

test "every command warns once of each checked file that imports C" with scenarios {
  source = `
    package shop
    // enum { X, Y };
    import "C"
    type FromC C.int
    const ( X FromC = C.X; Y FromC = C.Y )
    func g(k FromC) { switch k { case X: }; switch C.int(k) {}; switch { case k == X: } }
    `
  files = [
    ("a.go", source),
    ("b.go", "package shop; {forgetful}"),
    ("b_plan9.go", `package shop; import "C"`),
    ("c.go", `package shop; import _ "example.com/shop/_made"`),
    ("_made/a.go", `package made; import "C"`),
    ("vendor/lib/a.go", `package lib; import "C"`),
  ]

  (command, exit_code, first_line) = each(
    ("check", 1, "b.go:1:53: switch on K is missing A"),
    ("diff", 1, "--- a/b.go"),
    ("write", 0, "b.go: added 1 case"),
    ("sets", 0, "K"),
  )

  with_shop(files, () => {
    ran = run_command("{command} shop")
    expect ran.exit_code == exit_code and ran.stdout.lines().first() == first_line
    expect ran.stderr.lines() == [
      "missingcase: _made/a.go imports C, so some cases may go unseen",
      "missingcase: a.go imports C, so some cases may go unseen",
    ]
  })
}

test "a file may import C more than once" with scenarios {
  imports = each(`import "C"; import "C"`, `import ("C"; _ "io"; "C")`)
  with_shop([("a.go", "package shop; {imports}; {forgetful}")], () => {
    expect run_command("write shop") == CommandResult {
      stdout: "a.go: added 1 case\n",
      stderr: "missingcase: a.go imports C, so some cases may go unseen\n",
    }
  })
}

test "what go.mod ignores is skipped, until the module imports it" with scenarios {
  gone = `package x; import _ "example.com/gone"`
  source = "package k; {forgetful}"
  files = [
    ("go.mod", "module m\n\ngo 1.25\n\nignore ./node_modules\n\nignore (\n\tdrafts\n\t./gen\n)\n"),
    ("a.go", `package m; import (_ "m/gen"; _ "lib/drafts")`),
    ("gen/k.go", source[..]),
    ("gen/k_test.go", "broken"),
    ("gen/more/x.go", gone),
    ("node_modules/x/x.go", gone),
    ("vendor/lib/drafts/a.go", "package drafts"),
    ("web/drafts/x.go", gone),
    ("web/node_modules/k.go", source[..]),
  ]

  with_shop(files, () => {
    expect reported_by("check shop") == ["gen/k.go", "web/node_modules/k.go"]
  })
}

test "a module may use cgo.Incomplete" with scenarios {
  source = `package shop; import "runtime/cgo"; type Opaque struct{ _ cgo.Incomplete }`
  with_shop([("a.go", source), ("k.go", "package shop; {forgetful}")], () => {
    expect reported_by("check shop") == ["k.go"]
  })
}
