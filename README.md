# Missing Case Finder

Someone adds a new order status to a Go program, and six switches elsewhere silently ignore it. This command finds
those switches, and can write a placeholder case in each. It works on a module's closed sets. A closed set is a named
type with constants, or an interface with a private method, and its members are those constants or the types that
implement it.

## Checking a module
Building the program needs Stet, Go 1.24 or later and a C compiler. Run `stet build -o tmp/missingcase` in this folder,
and keep the folder missingcase.foreign beside the program. Then try it on the small module in [example](example).

    $ tmp/missingcase check example
    billing/billing.go:11:2: switch on order.Status is missing Refunded
    billing/billing.go:21:2: switch on order.Payment is missing *Voucher (the policy doesn't let its default stand in)

The first switch in [that file](example/billing/billing.go) isn't asked for `Pending`, because an earlier check returns,
or for `Canceled`, because `Cancelled` has the same value. The second has a default branch, which excuses nothing unless
[your policy](#excusing-a-switch) says so.

| Command | What it does |
|-|-|
| `check FOLDER` | It reports the missing cases. FOLDER is the one that has go.mod. |
| `diff FOLDER` | It prints placeholders for them, as a patch to apply in FOLDER. |
| `write FOLDER` | It adds those placeholders, and any imports that they need. |
| `sets FOLDER` | It lists the closed sets and their members. |
| `accept FOLDER` | It records the missing cases, so that only new ones are reported. |
| `prune FOLDER` | It takes what's no longer missing out of that record. |

The program exits with 0 if nothing is missing that you haven't accepted, 1 if something still is, and 2 if it couldn't
do the job. `sets`, `accept` and `prune` exit with 0 or 2.

A placeholder is `panic("TODO: handle order.Refunded")`, even where a default used to take that member, so fill it in
before you ship. If a case [can't be written](#a-case-gets-no-placeholder), it stays reported, and `write` lists it and
exits with 1.

The module has to compile, and may import only itself, its vendor folder and the standard library. That library is read
from `$GOROOT`, or else from Go's default place, /usr/local/go. A run checks one build and its tests, which you choose
with `--tags a,b`, `GOOS`, `GOARCH` and `CGO_ENABLED`. Unless `CGO_ENABLED` is 0 or 1, cgo is on just for this machine's
own system and architecture. [NOTES.md](NOTES.md) has the finer rules.

## Excusing a switch
Your team's policy is the file missingcase.policy, beside go.mod. Each line is a rule, and every rule may end with
`in PATH`, which names a file or a folder in the module. Write sets and members as `sets` prints them.

    allow default for order.Status in order    # for one set, in one folder
    allow default in legacy                    # for any set there
    allow default for order.Payment            # for one set anywhere
    ignore numStatuses of order.Status         # never ask for this member
    ignore flags.Mode                          # this set isn't closed

## Adopting it on existing code
These steps change files, so they work on a copy of the example.

1. Record today's omissions, and commit missingcase.accepted, which is saved beside go.mod. If you have several builds,
   run `accept` for each in turn, since it never lowers or removes anything.

       $ cp -R example tmp/shop
       $ tmp/missingcase accept tmp/shop
       missingcase.accepted: added 2, raised 0

2. Run `check` in CI. It now passes, until someone adds a member or another switch forgets one. `diff` and `write`
   also pass over what's accepted.
3. Work off the backlog with `--all`, which makes those three disregard the record, and `--in`, which keeps them to
   [one place](#one-place-at-a-time). Once you've mended some, `check` ends standard error with
   `missingcase: prune would change N of the accepted lines`. Run `prune` then, so that they can't come back unseen.

       $ tmp/missingcase write --all --in billing/billing.go:11:2 tmp/shop
       billing/billing.go: added 1 case
       $ tmp/missingcase write --all --in billing tmp/shop
       billing/billing.go: added 1 case
       $ tmp/missingcase prune tmp/shop
       missingcase.accepted: removed 2, lowered 0

Each line of the record has five fields, with tabs between them: a file, a function, a set, one name of a member, and
how many of that function's switches on that set are missing that name. What the policy excuses isn't counted.

    billing/billing.go	Invoice.Total	order.Status	Refunded	2

If more switches than that are missing it, all of them are reported, since nothing says which is new. Moving lines
within a file or renumbering constants changes nothing. What's renamed, or moved to another file or function, is
reported again.

### One place at a time
With `--in PLACE`, `check`, `diff` and `write` report and fill in only the switches there, and the exit code goes by
those alone. The other commands refuse it. PLACE starts at the module's folder.

| PLACE | Its switches |
|-|-|
| `billing` | Those in that folder and below it, but not in billingold. `.` is the whole module. |
| `billing/billing.go` | Those in that file. |
| `billing/billing.go:11` | Those that begin on that line, as the file stands before the run. |
| `billing/billing.go:11:2` | Just that one, as the report gives it, without any that's nested in it. |

A leading `./` or a folder's trailing `/` makes no difference. If the place has no file that's checked in this build,
or no judged switch begins at that position, the command changes nothing and stops with 2 and
`missingcase: nothing is checked in PLACE`. The whole module is still read, so it has to compile, and the warnings
about C and the note about `prune` are for all of it.

## Its limits
### An omission goes unseen
Apart from the warning about C, nothing tells you of these.

- **Some switches aren't judged:** one on a type parameter or on an interface's value, one on a conversion to a type that
  isn't a closed set, and one with no tag. But three forms are judged as the plain switch is: `switch string(s)` with the
  group's underlying type, `switch any(shape).(type)`, and `switch { case s == A || s == B: }`, where every case just
  compares one variable or field with constants.
- **Some constants aren't members:** one in another package or scope than its type, and an untyped number. An untyped
  string is one only if the nearest typed constant above it in its block is a member of a group of strings, as in
  `const ( Paid Status = "paid"; Refunded = "refunded" )`.
- **Tags in `GOFLAGS` are disregarded,** so the files that need them go unchecked. Give them to `--tags` too.
- **A misspelled `GOOS` or `GOARCH` is taken for a real one,** so `GOOS=macos` leaves a_darwin.go unchecked. The run only
  stops if an import from the standard library then fails.
- **cgo isn't run,** so `type K C.int` isn't a set, `K(C.X)` isn't a member, a switch on `K(C.get())` isn't judged, and
  a check for an interface is taken not to match a `K`. For each checked file that imports "C", every command prints
  `missingcase: PATH imports C, so some cases may go unseen` on standard error, and the exit code doesn't change.
- **A set that's built on a vendored cgo type isn't judged,** as with `type Op dep.Level` where dep has
  `type Level C.int`. The warning about C leaves out the vendor folder.
- **A `T` or a `*T` that only reflection or vendored code stores isn't asked for.** The line
  `var _ = []Shape{Circle{}, &Circle{}}` makes both forms members.
- **Generic code stores only for the instances that the module mentions.** If `Fail[T]` stores an `Err[string]` in a
  `Result[T]`, a switch on `Result[bool]` isn't asked for it unless the module mentions `Fail[bool]`. A switch on
  `Result[T]` is.
- **A case for one instance that fits covers those that only a library's caller could make.** So
  `case Map[string, int]:` answers for `Map[bool, int]` in an `Expr[int]`, unless the module has that one too.
- **A check can wrongly rule out a type that's declared in a generic function.** If its method `get` returns that
  function's `T`, it's taken not to get past a check for `interface{ get() int }`.
- **The record has only names and counts.** So it misses one switch that loses a case while another in that function
  gains it. It also misses a new type that has an accepted name, as when two functions each declare a `fake`.
- **A value that changes in a data race** isn't seen to change.

### A module is refused, though Go builds it
Each of these stops the run with 2.

- **It converts a C value,** as in `int(f.n)` for a field `n C.int`, or `int(k)` with `type K C.int`, even if that type is
  vendored. Any such conversion can do it, since the type checker can't tell what the value is. If the module also builds
  without cgo, `CGO_ENABLED=0` checks that build.
- **`$GOROOT/src` is a link to a folder outside `$GOROOT`,** as in Debian's Go package. Set `GOROOT` to the folder above
  the link's target.
- **A Go file or missingcase.policy is a link that leaves the module.** Put a copy there instead.
- **It imports one of its packages through a linked folder.** Import it by its real path.
- **A link to a folder has a name that ends in .go.** Rename the link.
- **A vendored package has a test that imports something that isn't vendored.** Delete the test, as `go mod vendor` does.
- **A vendored package imports one of the module's own, or is in a folder whose name starts with `_`.** There's no way
  round these.
- **It imports a package that needs `GOEXPERIMENT`,** such as encoding/json/v2. Adding the experiment's tag to `--tags`
  doesn't help.

### The report misleads
The policy can ignore any member that you don't want to be asked for.

- **A switch in a test goes by the forms that its own package and imports store.** If only another package stores
  `&Square{}`, the test is asked for `Square`, though `sets` lists `*Square`. Store that form in the test too.
- **A switch on `Either[L, R]` is asked for other instances' members.** If its members are `Left[L]` and `Right[R]`, and
  the module stores a `Left[bool]` anywhere, that's asked for in an `Either[int, string]`, and even after
  `case Left[L], Right[R]:` in generic code.
- **A type in the module's root is named with no package.** So if the root and shape both have a `Circle`, a switch with
  `case shape.Circle:` can be said to be missing `Circle`, and one `ignore` covers both.
- **A generic type is asked for where it can't be settled whether it fits.** That's so if a type argument is left open
  and only its constraints' methods could rule it out, or if unions such as `int | string` combine in more than 256 ways.
- **A member that's spelled in two ways takes the name that it was last stored or named by,** as `Box[any]` and
  `Box[interface{}]` do. If you reorder those uses, the policy and the record no longer know it, so it's reported again.

### A case gets no placeholder
Such a case stays reported, unless your policy excuses it.

- **The member has no name that the file can use.** Each of its names is private to another package, hidden by a local
  name, or in a package that this code doesn't depend on. Or it's from a limited file, such as a_linux.go or one with a
  build line, and the switch's file isn't limited in the same way.
- **An outer test doesn't gain an import of an internal package,** though Go would allow it. Add the import by hand, and
  run `write` again.
- **The file is generated, is a symbolic link, or is one that another Go file links to.**
- **The group has values that only C knows.**
- **Go wouldn't take the case.** A switch on `Expr[T]` is asked for what it could meet with any `T`, such as an `Add`
  that's only an `Expr[int]`. Go takes `case Add:` there only if you switch on `any(e).(type)`.
- **A parameter called `panic` stops them all.** If one switch's placeholder can't panic, `diff` and `write` propose none
  for any other, and exit with 2. Rename the parameter, or use `--in` to leave that switch out.

### A change affects something that wasn't checked
- **Placeholders are tried only in the checked build,** so compile your others after `write`. There, a type may lack its
  methods, two constants may have one value, a new import's name may be taken, or cgo may be off.
- **A link from a skipped folder doesn't keep placeholders out of its target.** So what testdata or a nested module reads
  through such a link can change.
- **`prune` drops a shared file's line for a member that only another build has.** Run `accept` in that build to put it
  back, after its `check` has shown you that nothing else is new.

### A run is slow
On Go's own compiler and tools, `check` takes about 15 seconds, and `diff` takes a minute for a million cases. A record of
870,000 lines adds about 4 seconds to `check`, which then needs 1 GB of memory. These modules take longer than their size
suggests.

- **One generic interface has thousands of instances,** as when a `Result[T]` is used throughout. A thousand take about 3
  seconds, and two thousand take 15.
- **One function has switches on a thousand different fields.** That takes about 6 seconds and 1 GB, and three thousand
  take a minute and 9 GB. Split the function.
- **Many packages have both inner and outer tests, and share a helper that imports the whole module.** The helper's
  imports are checked again for a package if its inner tests give its types a method, if any of its tests has a switch,
  or if an outer test both uses what the inner ones declare and passes the package's types through the helper.

## What's proved, and what's only tested
The Go in src/inspect, which runs in a sandbox, describes the module: its constants and types, each switch's cases and
each function's control flow. The Stet in src decides what's missing.

**All of the Go is only tested.** That covers which switches are judged, which members a case matches, which constants
are in a group, which types and instances fit an interface, where a type is stored, the paths through a function, and
what can change a value along them. The proofs take that description as true, and are about runs that finish.

| What's proved | What's only tested |
|-|-|
| A group of constants has one member for each value, under the names of just the constants with that value. | |
| An interface's members all implement it. They include each `T` or `*T` that's stored in it, and each public type declared beside it, as `T` or `*T`. | Which other types are members, and whether a type that's never stored is asked for as `T` or `*T`. |
| Earlier checks excuse a member just when no path through the function brings it to the switch. | Which members a single check lets through. |
| A policy rule excuses only the set that it names, in the file or folder that it gives. A member is ignored just when all of its names are. With no policy, a default excuses nothing. | Reading the policy's text. A rule covers both types that share a name. |
| A member is missing from a switch just when it has no case there, can reach it and isn't excused by the policy. No switch is listed twice. | |
| The record hides a member just when each of its names has a line for that file, function and set, with a count that's at least today's. Otherwise it's reported at every switch there that's missing it. | Reading the record's text. |
| `accept` raises each count to today's, and then nothing is reported. `prune` lowers each to today's, except in files that this build doesn't check, and what's reported stays the same. | Writing the record so that it reads back the same, leaving it alone if nothing changes, and finding the unchecked files. |
| `check` reports all that's missing and isn't accepted, and exits with 0 just when there's nothing to report. With `--all`, nothing counts as accepted. | Finding the files of the build. |
| `check --in` reports just what `check` would for the switches in the place. A place is refused just when it has no checked file, or no judged switch begins at its position. | Reading PLACE as a path, a line and a column. |
| `write --in` saves no file outside the place, and asks for placeholders only for the switches that it chose at the start. | That each placeholder lands in the switch that it's for, even after others have moved that switch. |
| `write` saves no file that was found to be a symbolic link, or to have one that leads to it. | Finding those links. The other proofs and the trial know a file only by its path, so they rely on this. |
| Only `write`, `accept` and `prune` change files, and each first checks that the file is still as it was read. `write` keeps every byte of it, in order. The other two change only the record. | What `write` inserts, and where. That includes keeping a limited file's names out of other files. |
| The files that `diff` and `write` propose are the very ones that passed the trial below. `write` exits with 0 only if it saved them all, and the trial found nothing more to report. | That a case really can't be written when they say so. In [an outer test](#a-case-gets-no-placeholder), they can be wrong about that. |

Reading the command line is only tested, and so is turning these answers into the printed reports, patches, summaries
and warnings. So are exit code 2, and the exit codes of `diff` and `sets`.

**A trial is checked on every run** of `diff` and `write`, before anything is printed or saved. With the placeholders,
this build has to pass Go's type checker, and leave no more cases to propose. If the trial fails, nothing is proposed.
The type checker refuses a repeated number, string or type in a switch with a tag. That no case is repeated in a switch
with no tag, or on a bool, is only tested.

`stet prove` runs the proofs, and `stet test --scripts` runs the tests. The scripts below draw random Go modules, and
compare the report with what Go itself builds and runs. Each takes a seed as its argument.

| Script | What it draws |
|-|-|
| test/against_go.py | Closed sets, and 720 functions with checks, loops, jumps and each form of switch. It also writes their placeholders, compiles those and looks for repeats. |
| test/aliases_against_go.py | 1,600 ways to change a value after a check: by pointers, closures, goroutines, reflect and unsafe. |
| test/stores_against_go.py | 1,000 ways to get a `T` or a `*T` into an interface: by conversions, assertions, generic code and gob. |
| test/interfaces_against_go.py | 40 ways to declare and seal an interface, in a library that stores none of its types. |
| test/generics_against_go.py | 150 interfaces that hold instances of generic types. |
| test/fits_against_go.py | 360 switches on generic interfaces, whose types have constraints and methods of many shapes. Some are in generic functions. A caller hands each one every instance, for every type argument. |
| test/files_against_go.py | Folders, file names, imports, tags, systems, `CGO_ENABLED` and go.mod's `ignore` lines, which decide what's in a build and what's warned of. |
| test/links_against_go.py | Packages that share files by links. It writes their placeholders, compiles them and looks for changes outside the place. |
| test/builds_against_go.py | Sets whose names are spread over limited files. It writes their placeholders, and compiles four builds. |

test/library_against_go.py checks a module that uses the standard library's public names.
test/record_against_model.py draws edits to a module in two builds, and compares `check`, `accept` and `prune`
with a plain model. test/places_against_model.py does so for `--in`, with switches that nest and share lines.
