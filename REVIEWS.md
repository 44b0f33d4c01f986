# Reviews

## 2027-01-07, at 4e5d94e
I read all of the Stet and the Go, and ran the built program on small modules, with Go 1.26 as the judge. I tried
odd places for `--in`, switches that nest or share a line, odd file names, links, vendored code, cgo, generics, four
runs at once, a record cut short and large generated files. I also took golang.org/x's tools, arch and six others
through `check`, `accept`, `write --all` and `prune`, and they still built. I found nothing wrong with the record,
the policy or the earlier checks, nor with `--in` apart from bug 1.

Each module below is example.com/m.

### Bugs, worst first
1. **`write` breaks the build and exits with 0, where one file is a link to another.**

       a/kind.go   package p; type S int; const ( A S = iota; B )
       b/kind.go   package p; type S int; const A S = 0
       a/use.go    package p; func F(s S) { switch s { case A: } }
       b/use.go    a symbolic link to ../a/use.go

   The module has to compile afterwards (rule 5), so the case should be refused. But `write` and `write --in a` each
   print `a/use.go: added 1 case`, and then `go build ./...` says `undefined: B` in b/use.go. If b has a `B` too,
   `write --in a` also fills in b's switch, which is outside the place (rule 11).

2. **`check` takes minutes on a module that uses a generic `Result[T]` throughout.** Package res has
   `type Result[T any] interface{ isResult() }`, with the members `Ok[T]` and `Err[T]`. Each other package has this
   ten times, with new names:

       type T0 struct{}
       func get0(err error) res.Result[T0] { if err != nil { return res.Err[T0]{err} }; return res.Ok[T0]{} }
       func use0() { switch get0(nil).(type) { case res.Ok[T0]: case res.Err[T0]: } }

   That should take seconds: `go build` takes 3 for 200 such packages. `check` took 10 s for 50, 41 s for 100 and
   155 s for 200, and nothing was missing. With only `int`, `string` and `bool` as arguments, 100 took 26 s.

3. **One long function with switches on many different fields takes gigabytes.** A generated `Validate` method has
   `switch c.F0 { case A, B, C: default: return false }` for each field of its struct. `go build` takes half a
   second for 3,000 fields. `check` took 6 s and 1 GB for 1,000, 26 s and 4 GB for 2,000, and 61 s and 9 GB for 3,000.

4. **Modules that Go builds are refused, with 2.** Each should be checked. The first three are said not to compile.
   - `$GOROOT/src` is a link to a folder outside `$GOROOT`, such as ../../share/go/src, in the manner of Debian's Go
     package. Importing fmt gives `could not import fmt (open …/src/fmt: permission denied)`. It works with GOROOT set
     to the folder above the link's target, but nothing says so.
   - A vendored package imports one of the module's own, as when two modules need each other. With
     `import "example.com/m/base"` in vendor/example.com/dep/d.go, and dep imported by the module, it says that base
     is `neither in this module nor in the standard library`.
   - That vendored package has a d_test.go, which imports something that isn't vendored. Go never builds that file,
     but the program says `could not import`. (`go mod vendor` leaves tests out, so this takes a copy made by hand.)
   - A link to a folder has a name that ends in .go, as after `ln -s real nats.go`. NOTES.md says that linked folders
     are skipped, but it stops with `./nats.go: it's a folder`.

5. **A case that can be written is said to be impossible, in an outer test.**

       internal/kind/kind.go   package kind; type Kind int; const ( A Kind = iota; B )
       m.go                    package m; import "example.com/m/internal/kind"; func Get() kind.Kind { return kind.A }
       m_test.go               package m_test; import "example.com/m"; func use() { switch m.Get() { case 0: } }

   `write` should import kind and add `case kind.B:` (rule 5). Go takes that, and `write` adds the case if the test
   is in package m. But it says `no placeholder can be written for these`, and exits with 1.

6. **A switch in a test is asked for `T` where the module stores only `*T`.** Package shape has the sealed `Shape`,
   which `Circle` and `Square` implement by value. Package app has `[]shape.Shape{&shape.Circle{}, &shape.Square{}}`.
   By NOTES.md the members are the forms that the module stores, and `sets` does list `*Circle` and `*Square`. But in
   shape/s_test.go, a switch with only `case *Circle:` is reported as `missing Square`, and `diff` proposes
   `case Square:`. One with `case Circle, Square:` passes.

### For the owner to decide
I saw each of these. They're documented or look deliberate, but could hurt.

An omission passes with no warning:
- `CGO_ENABLED=0` is disregarded, so a file with `//go:build !cgo` goes unchecked in the build that uses it.
  README.md gives the settings that choose a build, but doesn't say that this one has no effect.
- One switch loses a case while another in its function gains it, or a second local type takes an accepted name.
- A constant is in another package than its type, a `*T` comes only from reflection, or the switch is on `int64(s)`.

Another build breaks:
- `write` exits with 0 after adding a constant that has another case's value on Windows. So it does after adding
  an import whose name a Windows file declares, which README.md's list doesn't mention.
- `prune` on Linux drops a shared file's line for a member that only Windows has, and `check` then fails there.

The run stops with 2:
- Ordinary cgo, such as `int(f.n)` for a field `n C.int`, gets the whole module refused. README.md warns only of
  `type K C.int`.
- A Go file or missingcase.policy is a link that leaves the module, as when several modules share one policy.
- One switch has a parameter called `panic`, so `write` proposes nothing for any other. `--in` gets around it.

The report asks too much:
- With `Either[L, R]`, whose members are `Left[L]` and `Right[R]`, every switch is asked for every instance that the
  module stores: `Left[bool]` in an `Either[int, string]`, and even after `case Left[L], Right[R]:` in generic code.
  NOTES.md spares an `Option[T]` from that, but not a member with fewer type parameters than its interface.
