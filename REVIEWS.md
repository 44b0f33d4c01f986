# Reviews

## 2027-01-07, at 4e5d94e
I read all of the Stet and the Go, and ran the built program on small modules, with Go 1.26 as the judge. I tried
odd places for `--in`, switches that nest or share a line, odd file names, links, vendored code, cgo, generics, four
runs at once, a record cut short and large generated files. I also took golang.org/x's tools, arch and six others
through `check`, `accept`, `write --all` and `prune`, and they still built. I found nothing wrong with the record,
the policy or the earlier checks, nor with `--in` apart from bug 1.

Each module below is example.com/m.

### Bugs, worst first
1. **`write` breaks the build and exits with 0, where one file is a link to another.**

       a/kind.go   package p; type S int; const ( A S = iota; B )
       b/kind.go   package p; type S int; const A S = 0
       a/use.go    package p; func F(s S) { switch s { case A: } }
       b/use.go    a symbolic link to ../a/use.go

   The module has to compile afterwards (rule 5), so the case should be refused. But `write` and `write --in a` each
   print `a/use.go: added 1 case`, and then `go build ./...` says `undefined: B` in b/use.go. If b has a `B` too,
   `write --in a` also fills in b's switch, which is outside the place (rule 11).

2. **`check` takes minutes on a module that uses a generic `Result[T]` throughout.** Package res has
   `type Result[T any] interface{ isResult() }`, with the members `Ok[T]` and `Err[T]`. Each other package has this
   ten times, with new names:

       type T0 struct{}
       func get0(err error) res.Result[T0] { if err != nil { return res.Err[T0]{err} }; return res.Ok[T0]{} }
       func use0() { switch get0(nil).(type) { case res.Ok[T0]: case res.Err[T0]: } }

   That should take seconds: `go build` takes 3 for 200 such packages. `check` took 10 s for 50, 41 s for 100 and
   155 s for 200, and nothing was missing. With only `int`, `string` and `bool` as arguments, 100 took 26 s.

3. **One long function with switches on many different fields takes gigabytes.** A generated `Validate` method has
   `switch c.F0 { case A, B, C: default: return false }` for each field of its struct. `go build` takes half a
   second for 3,000 fields. `check` took 6 s and 1 GB for 1,000, 26 s and 4 GB for 2,000, and 61 s and 9 GB for 3,000.

4. **Modules that Go builds are refused, with 2.** Each should be checked. The first three are said not to compile.
   - `$GOROOT/src` is a link to a folder outside `$GOROOT`, such as ../../share/go/src, in the manner of Debian's Go
     package. Importing fmt gives `could not import fmt (open …/src/fmt: permission denied)`. It works with GOROOT set
     to the folder above the link's target, but nothing says so.
   - A vendored package imports one of the module's own, as when two modules need each other. With
     `import "example.com/m/base"` in vendor/example.com/dep/d.go, and dep imported by the module, it says that base
     is `neither in this module nor in the standard library`.
   - That vendored package has a d_test.go, which imports something that isn't vendored. Go never builds that file,
     but the program says `could not import`. (`go mod vendor` leaves tests out, so this takes a copy made by hand.)
   - A link to a folder has a name that ends in .go, as after `ln -s real nats.go`. NOTES.md says that linked folders
     are skipped, but it stops with `./nats.go: it's a folder`.

5. **A case that can be written is said to be impossible, in an outer test.**

       internal/kind/kind.go   package kind; type Kind int; const ( A Kind = iota; B )
       m.go                    package m; import "example.com/m/internal/kind"; func Get() kind.Kind { return kind.A }
       m_test.go               package m_test; import "example.com/m"; func use() { switch m.Get() { case 0: } }

   `write` should import kind and add `case kind.B:` (rule 5). Go takes that, and `write` adds the case if the test
   is in package m. But it says `no placeholder can be written for these`, and exits with 1.

6. **A switch in a test is asked for `T` where the module stores only `*T`.** Package shape has the sealed `Shape`,
   which `Circle` and `Square` implement by value. Package app has `[]shape.Shape{&shape.Circle{}, &shape.Square{}}`.
   By NOTES.md the members are the forms that the module stores, and `sets` does list `*Circle` and `*Square`. But in
   shape/s_test.go, a switch with only `case *Circle:` is reported as `missing Square`, and `diff` proposes
   `case Square:`. One with `case Circle, Square:` passes.

### For the owner to decide
I saw each of these. They're documented or look deliberate, but could hurt.

An omission passes with no warning:
- `CGO_ENABLED=0` is disregarded, so a file with `//go:build !cgo` goes unchecked in the build that uses it.
  README.md gives the settings that choose a build, but doesn't say that this one has no effect.
- One switch loses a case while another in its function gains it, or a second local type takes an accepted name.
- A constant is in another package than its type, a `*T` comes only from reflection, or the switch is on `int64(s)`.

Another build breaks:
- `write` exits with 0 after adding a constant that has another case's value on Windows. So it does after adding
  an import whose name a Windows file declares, which README.md's list doesn't mention.
- `prune` on Linux drops a shared file's line for a member that only Windows has, and `check` then fails there.

The run stops with 2:
- Ordinary cgo, such as `int(f.n)` for a field `n C.int`, gets the whole module refused. README.md warns only of
  `type K C.int`.
- A Go file or missingcase.policy is a link that leaves the module, as when several modules share one policy.
- One switch has a parameter called `panic`, so `write` proposes nothing for any other. `--in` gets around it.

The report asks too much:
- With `Either[L, R]`, whose members are `Left[L]` and `Right[R]`, every switch is asked for every instance that the
  module stores: `Left[bool]` in an `Either[int, string]`, and even after `case Left[L], Right[R]:` in generic code.
  NOTES.md spares an `Option[T]` from that, but not a member with fewer type parameters than its interface.

## 2027-01-07, a second look, at 1970fa1
The code is as it was for the review above, so its bugs still stand. I read it all again and looked elsewhere: generic
interfaces, modules with many tests, real `go mod vendor` output, every pair in `go tool dist list`, float, complex and
bool groups, odd policy lines, CRLF and byte order marks, file modes, odd names beside the Go files, a full standard
output and very large files. I also ran `sets` and `write` on 470 programs from Go's own test folder, and none crashed
it or was wrongly refused. Go 1.26 was the judge, and each module below is example.com/m.

### Bugs, worst first
1. **In a generic function, a switch on a generic interface passes though a stored member reaches it unhandled.**

       type Expr[T any] interface{ eval() T }
       type Lit[T any] struct{ V T }; func (l Lit[T]) eval() T { return l.V }
       type Add struct{};             func (Add) eval() int { return 0 }
       func show[T any](e Expr[T]) string { switch any(e).(type) { case Lit[T]: return "lit" }; return "unhandled" }
       func main() { println(show[int](Add{})) }

   This prints `unhandled`, so `Add` should be reported (rule 1), and Go takes `case Add:` there. But `check` and
   `write` print nothing and exit with 0. The switch is judged, since it's reported once `case Lit[T]:` is gone, and
   one on an `Expr[int]` is asked for `Add`. `sets` lists only `Lit[T]`. Two more forms of it, with a plain switch:
   - With `type Map[A, B any] struct{}`, whose `eval` returns `B`, and a call of `show[int](Map[string, int]{})`,
     `switch e.(type) { case Lit[T]: }` passes.
   - `Result[T]` has only `isResult()`, with the members `Ok[T]` and `Err[E]`, and `Fail[T]` returns an `Err[string]`
     as a `Result[T]`. A switch in `Show[T]` is asked for `Err[T]`. After `write`, `check` passes, and
     `Show[int](Fail[int]("x"))` still matches no case.

2. **A library's public generic member is never asked for, if a method of the interface mentions its type parameter
   and the two have different numbers of them.** With `Expr` and `Lit` as above, and nothing that stores a `Map`:

       type Map[A, B any] struct{ F func(A) B }; func (Map[A, B]) eval() (b B) { return }
       func Show(e Expr[int]) string { switch e.(type) { case Lit[int]: return "lit" }; return "unhandled" }

   A caller's `Show(Map[string, int]{})` returns `unhandled`. By NOTES.md a generic type with no instance is reported
   as `Map[A, B]`, and so it is if the method is a bare `isExpr()`. But `check` prints nothing and exits with 0.

3. **`check` takes 12 GB on 126,000 lines, if outer tests share a helper that imports the whole program.** Each of 250
   packages has 500 lines and imports the one before it. Package testenv imports the last. Each package pN has one
   three-line test, in package pN_test, that calls `testenv.Start()`. There's no switch at all.

   That should take seconds: `go vet ./...` takes 11, and without the tests `check` takes 1 s and 0.2 GB. It took 8 s
   and 2 GB for 100 packages, 19 s and 4 GB for 150, and 55 s and 12 GB for 250. Where each of the 250 imports five
   earlier ones at random, and testenv imports them all, it took 41 s and 6 GB.

4. **A module is refused if a vendored package is in a folder whose name starts with `_`.** The module imports
   example.com/dep, which imports example.com/dep/_gen. After `go mod vendor`, `go build ./...` passes, so it should be
   checked. But `check` exits with 2, and says that the module doesn't compile, because example.com/dep/_gen is
   `neither in this module nor in the standard library`.

### For the owner to decide
I saw each of these. They're documented or look deliberate, but could hurt.

An omission passes with no warning:
- A vendored package uses cgo, and has `type Level C.int`. The module's own `type Op dep.Level` then isn't a set, so
  its switches go unjudged. The warning about C leaves out the vendor folder, so nothing is printed.
- `GOOS=macos`, which Go refuses, is taken for a system, so a_darwin.go goes unchecked and `check` passes.
- Tags in `GOFLAGS=-tags=e2e` are disregarded, though `go build` uses them.
- A type in the module's root is named with no package, so the root's `Circle` and shape's are both `Circle` in
  `shape.Shape`. A switch that has `case shape.Circle:` is said to be `missing Circle`, and one `ignore` covers both.

The run stops with 2, and says that the module doesn't compile, though Go builds it:
- It has no cgo of its own, but converts that vendored `Level`, as in `int(dep.Get())`.
- It imports one of its packages through a linked folder.
- It imports encoding/json/v2 with `GOEXPERIMENT=jsonv2`. Adding `--tags goexperiment.jsonv2` doesn't help.
