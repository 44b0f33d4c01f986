// What a Go package's inner and outer tests see, and when they're refused.
import server/scenarios { CommandResult, run_command }
import ./shop { expect_missing, with_shop }

test "tests are checked too, and only they meet the members that they declare" with scenarios {
  files = [
    ("a/a.go", `package a; type I interface{ i() }; type T struct{}; func (T) i() {}`),
    ("a/use.go", `package a; func F(x I) { switch x.(type) { case T: } }`),
    (
      "a/fake_test.go",
      `package a; type Fake struct{ T }; func g(x I) { switch x.(type) { case T: } }`,
    ),
    (
      "a/outer_test.go",
      `
        package a_test
        import ("testing"; "example.com/shop/a"; "example.com/shop/b")
        func h(t *testing.T) {
          x := b.New()
          if _, ok := x.(a.T); ok { t.Fatal() }
          switch x.(type) {}
        }
        `,
    ),
    (
      "b/b.go",
      `package b; import "example.com/shop/a"; func New() (x a.I) { switch x.(type) {}; return }`,
    ),
    ("c/only_test.go", `package c; type K int; const A K = 1; func f() { switch A {} }`),
  ]

  with_shop(files, () => {
    expect run_command("check shop").stdout.lines() == [
      "a/fake_test.go:1:49: switch on a.I is missing Fake",
      "a/outer_test.go:6:3: switch on a.I is missing Fake",
      "b/b.go:1:62: switch on a.I is missing T",
      "c/only_test.go:1:50: switch on c.K is missing A",
    ]
  })
}

// The helper's types come from the package that's tested, so they have whatever its inner test
// gives them.
fn with_helper(inner: Str, outer: Str, scene: fn()) {
  imports = `import ("example.com/shop/a"; "example.com/shop/helper"); var _, _ = a.A, helper.Get`
  helper = `
    package helper
    import "example.com/shop/a"
    type Other struct{}
    func (Other) Name() {}
    type Both struct{ a.T; Other }
    var All, _ = []a.I{&a.T{}}, Both.Name
    func Get() a.K { return a.A }
    `
  files = [
    (
      "a/a.go",
      `package a; type K int; const A K = 1; type I interface{ i() }; type T struct{}; func (T) i() {}`,
    ),
    ("a/inner_test.go", inner),
    ("a/outer_test.go", "package a_test; {imports}\n{outer}"),
    ("helper/helper.go", helper),
  ]

  with_shop(files.filter(((_, source)) => source != ""), scene)
}

test "a switch in a test meets what the inner test declares and the outer test's helper stores"
    with scenarios {
  (inner, outer, missing) = each(
    ("", `func f() { switch helper.All[0].(type) {} }`, "*T"),
    (`package a; const B K = 2`, `func f() { switch helper.Get() { case a.A: } }`, "B"),
    (`package a; const B K = 2`, `var _ = helper.Get() == a.B`, ""),
    (`package a; func f(x I) { switch x.(type) {} }`, "", "*T"),
    (`package a; func (K) Test() {}`, `var _ = helper.Get().Test`, ""),
  )

  with_helper(inner, outer, () => expect_missing(missing))
}

test "an outer test is refused if it doesn't compile with the inner one" with scenarios {
  (inner, outer, problem) = each(
    ("", `var _ = a.B`, "undefined: a.B"),
    (`package a; const B = 2`, `var _ string = a.B`, "cannot use a.B"),
    (`package a; func (T) Name() {}`, "", "ambiguous selector Both.Name"),
    (`package a; import _ "example.com/shop/helper"`, "", "import cycle"),
  )

  with_helper(inner, outer, () => {
    checked = run_command("check shop")
    expect checked.exit_code == 2 and checked.stderr.contains(problem)
  })
}

test "an outer test with a tag meets the stored forms and the inner test's types" with scenarios {
  shape = `
    package shape
    type ( Shape interface{ shape() }; base struct{}; Circle struct{ base }; Square struct{ base } )
    func (base) shape() {}
    var All = []Shape{Circle{}, &Square{}}
    func Area(s Shape) { switch s.(type) { case Circle, *Square: } }
    `
  outer = `
    //go:build e2e

    package shape_test
    import "example.com/shop/shape"
    func name(s shape.Shape) { switch s.(type) { case shape.Circle, shape.Square: } }
    `
  files = [
    ("shape/shape.go", shape),
    ("shape/fake_test.go", `package shape; type Fake struct{ base }`),
    ("shape/outer_test.go", outer),
  ]

  with_shop(files, () => {
    expect run_command("check --tags e2e shop") == CommandResult {
      exit_code: 1,
      stdout: "shape/outer_test.go:5:28: switch on shape.Shape is missing Fake, *Square\n",
    }
  })
}

test "a switch in a test goes by the forms that its own imports store" with scenarios {
  (outer, missing) =
    each(("package a_test", "T"), (`package a_test; import _ "example.com/shop/app"`, "*T"))
  files = [
    ("a/a.go", `package a; type I interface{ i() }; type T struct{}; func (T) i() {}`),
    ("a/inner_test.go", `package a; func f(x I) { switch x.(type) {} }`),
    ("a/outer_test.go", outer),
    ("app/app.go", `package app; import "example.com/shop/a"; var _ = []a.I{&a.T{}}`),
  ]

  with_shop(files, () => expect_missing(missing))
}
