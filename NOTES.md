# Notes

## Open questions
1. `Fail[T]` stores an `Err[string]` in a `Result[T]`, and the module never mentions `Fail[bool]`. Should a switch on
   `Result[bool]` be asked for `Err[string]`? It isn't, since generic code counts for the instances that are mentioned,
   though a library's caller could bring one. A switch on `Result[T]` is.
2. A switch on `Expr[T]` is asked for `Map[A, B]` beside a stored `Map[string, int]`, since an `Expr[bool]` would have
   the first. One `case Map[string, T]:` covers both. Is that wanted?
3. Should a link from a skipped folder, such as testdata or a nested module, keep placeholders out of the file that it
   leads to? It doesn't, since that link isn't one of the module's Go files, so what's read through it can change.

## Rules that must always hold
1. If a member can reach a switch that has no case for it, I'm told, in generic code too, unless my policy
   excuses it, I've accepted it or the switch is outside the place that I gave to `--in`.
2. I'm never asked for a case that I have: not under another constant's name, an alias or an
   interface that covers it.
3. An earlier check excuses a member only if that member really can't get past it.
4. A default branch excuses nothing unless my team's policy allows it there.
5. After the proposed cases are added, nothing that could be written is missing unless I've accepted it or it's
   outside the place that I gave, no case is there twice, even in a switch with no tag, and the module still
   compiles in the checked build.
6. My files change only when I ask, and then nothing that I wrote is lost.
7. A placeholder never puts a name from a limited file into a file that isn't limited in the same way.
8. The record hides no more than was accepted: a member with a new name, or an omission beyond its count, is
   always reported unless my policy excuses it or it's outside the place that I gave.
9. Straight after `accept`, `check` passes in that build.
10. `prune` never changes what `check` reports in that build.
11. `write --in` adds no case to a switch outside that place, and changes no file outside it, even through a link.

## Other rules
Members:
- A group's members are the constants of its type in the scope that declares the type. One is enough.
  `sets` doesn't list a group whose type is generic, though its switches are judged.
  Constants of that type in other packages aren't members, and nor is nil a member of an interface.
- An untyped string is a member too where the nearest typed constant above it, in the same block, is a member
  of a group of strings. A `_` of that group's type is passed over. Untyped numbers are never members.
- Types from the standard library and the vendor folder aren't closed sets.
- An interface needs no name of its own. A type is beside it in any package that declares it, one of its
  private methods, or a sealed interface whose methods it all has.
- Where both `T` and `*T` implement an interface, the members are the forms that the module stores in a
  sealed interface. Failing that they're the forms that a case, an assertion or `var _ I = …` names, and
  failing that, `T`.
- Storing a value in `any` or `error` counts too, if the sealed interface is an error, or if something can
  take the value from there into a sealed interface: an assertion, or code that's given a pointer to that
  interface as an `any`, as `errors.As` is. The pointer that `errors.As` fills isn't itself stored, and a
  value that's passed straight to `gob.Register` is.
- A type in any other package or in a function, a private one that a struct embeds, or an unnamed one such as
  `struct{ Circle }`, is a member only if the module stores or names it.
- A form that only reflection or vendored code stores isn't asked for.
- A generic type is a member with the interface's own type arguments if they fit, and once for each
  instance that the module stores or names. If none of those fits, but some other instance would, it's reported
  as `Box[T]`, with no placeholder, and a case for any instance that fits covers it.
- If no method of `Option[T]` mentions `T`, an `Option[int]` has `Some[string]` as a member only where the
  module stores or names it in an `Option[int]` directly.
- An interface that mentions type parameters, such as `Expr[T]`, has each member that it would have with any types
  that their constraints allow, however the function is called. `sets` lists these too. A case or a check takes a
  member if it would match with the same types, as `Lit[T]` does `Lit[int]`, which isn't listed beside it.
- If only some of those types give it its own instance, each is listed, as `Equal[bool]` is. Where there's no end
  to them, as with `Num[N ~int]`, it has the name `Num[N]`, and no case for one instance covers that.
- An instance that's stored is a member in the forms that it's stored in, or that generic code stores for any
  argument. Any other instance goes by the forms of all the type's instances.
- Generic code counts for each instance that the module mentions, with all of a generic type's methods.
  Someone else's generic function is taken to assert a type that it returns but isn't given.
- A type that's spelled in two ways, such as `Box[ID]` and `Box[int]` with `type ID = int`, is one member. The
  report, the policy and the record name it as it was last stored or named, so swapping those lines renames it.
- What a test file declares or stores counts only for the switches in that package's tests.
- `ignore` hides a value only if it covers all of that value's names. A rule that names no real set or
  member excuses nothing, and isn't an error.
- A rule covers both types that share a name, such as one in a function and one at its package's top level.

Switches:
- A switch is judged by the type of what it switches on. A case that isn't constant covers nothing.
- These are judged as the plain switch is, and count as earlier checks as it does:
  - A conversion to the group's underlying type. The placeholder spells it as the switch does: `case string(C):`.
  - `any(shape).(type)`, also by `interface{}` or an alias. `type Thing any` is another type, so it isn't judged.
  - A switch with no tag and at least one case, whose cases all just compare one variable or field with
    constants, by `==`, commas and `||`. The placeholder is `case s == C:`. `*p` and `list[i].Status` count
    as that, and `list[i]` and `get().Status` don't.
- Checks count if they're in the same function, on the same variable or field: comparisons with
  constants, switches, and `_, ok := x.(T)` in or just before an `if`. A panic, `os.Exit`,
  `runtime.Goexit`, `log.Fatal`, `log.Panic` and a test's `Fatal` or `Skip` leave as a return does.
  An `if` on `string(s)` or `any(x)` isn't such a check.
- An assignment ends what a check showed. If other code can reach the value, as through a pointer or a
  closure, so does any call or channel operation, and any assignment that could be to it under another
  name. Setting a number, string or bool field of another name isn't one. In a module that imports unsafe,
  it has to be a field of the same struct.

Files:
- As for `./...`, testdata, nested modules, linked folders and names that start with `.` or `_` are skipped.
  So is what's below a folder called vendor, though that folder's own files are checked. A package that's
  skipped for its name, or by go.mod, is checked, without its tests, once something imports it.
- go.mod's `ignore ./x` skips that folder at the root, and `ignore x` one at any depth, each with all that's
  below it. A vendored package can still be imported.
- With cgo off, a file that needs it or imports "C" isn't checked or warned of.
- The warnings about files that import C come first, in path order, even if the module is then refused.
- A type error that comes from C refuses the module as any other does, as `int(k)` does with `type K C.int`.

Placeholders:
- A placeholder panics. An empty case would quiet the report while the member is still ignored.
- A case that can't be written stays reported, and `write` lists it and exits with 1. That's so where each of
  the member's names is private to another package, hidden by a local name, in a package that this code doesn't
  depend on, or barred by rule 7. The same goes for a switch in a generated file, and for a group with values
  that only C knows. So it does for a case that Go wouldn't take, such as `Add` in a switch on an `Expr[T]` that
  isn't written `any(e).(type)`. The policy can excuse these.
- Nor can a case be written in a Go file that's a symbolic link, or that another links to, directly or not. The link
  may be in any build, or vendored, but one in a skipped folder doesn't count. A hard link is filled in, and so
  becomes a file of its own.
- A file is limited if it has a system or an architecture in its name, or any build line. Two are limited in
  the same way if those all match, whatever the line's spacing, and whether it's `//go:build` or `// +build`.
  Rule 7 covers aliases and type arguments too, even from the standard library or the vendor folder.
  A placeholder uses the member's first name that's allowed. It repeats the switch's own variable or conversion
  wherever that's declared, since the file has that name already.
- Only a file's name and build line limit it. So a member still gets a placeholder in a shared file if it's from
  a file that imports "C" and has no build line, or is a type from a shared file whose private method is only
  in a limited one.
- A placeholder can make its type a member of another interface, so they're added in up to four rounds.
  If more would still be needed, none is proposed.
- `write` replaces one file at a time, and stops with 2 at one that has changed or can't be saved.
  The files before it keep their placeholders, and the module compiles.

The record, missingcase.accepted:
- A line counts the switches of one function, on one set, that are missing one name and that the policy doesn't
  excuse. Functions or sets that share a name in a file, such as `init` or `_`, are counted together.
- A member is known by its name, and a count is of switches. So two members that share a name, such as a
  `type fake struct{ Shape }` in each of two functions, count once, and a new one is passed over where the old
  one was accepted.
- A method is `Type.Method`, by the name that its receiver is written with, even if that's an alias. A function
  literal belongs to the top-level function around it, or else to the first name of its `var`, `const` or `type`.
- A member is accepted in a function if each of its names has a line whose count is at least today's. Otherwise
  it's reported at every switch there that's missing it.
- `diff` and `write` count again with the placeholders in. So a case that can't be written is no longer listed
  if the others bring its function back within the count.
- `accept` only adds and raises, and `prune` only lowers and removes. They replace the record whole, sorted by each
  field's bytes in turn, and with nothing to change they don't touch or create it. With no lines left, it's empty.
- `prune` keeps the lines of a file that's there but isn't checked in this build, and of one that it isn't
  allowed to look for. A path that isn't written as the report would print it, such as ./a.go, counts as gone.
- Both stop with 2 if the record is a link, or has changed since they read it, as when two run at once. `accept`
  also does if a line would have a path with a tab or a line break. Once the record is saved they exit with 0,
  even if their summary can't be printed.
- A line of only whitespace is blank. A count is decimal digits, of any size. A line that isn't UTF-8 is refused.
  A byte order mark at the start is passed over, as in the policy, and isn't kept when the record is replaced.
- A new record has mode 0666 less the umask, which is 0644 under 022. An existing one keeps its mode.
- With `--all`, `check`, `diff` and `write` don't read the record, so a bad one doesn't stop them and `check` says
  nothing of `prune`. The other commands take `--all`, and do just as they do without it.

One place, with `--in`:
- The whole module is still read, and has to compile. The record's counts are compared with all of a function's
  switches, in the place or not, so `check --in` prints just those of `check`'s lines that are in the place.
- A place is compared with paths as the report prints them, after any leading `./`. So `..`, an absolute path, a
  pattern, an empty place, a `/` after a file and a `:` after a position all name nothing, and are refused.
  So is `.`, if the build has no file.
- A place that ends in `.go:LINE` or `.go:LINE:COLUMN`, in decimal digits, is a position. Any other colon is part
  of a name.
- A switch begins at the word `switch`, and not at its label. One that the policy excuses, even by ignoring its
  whole set, is still judged, so its position isn't refused.
- A place is refused after the warnings about C, and with no note about `prune`, as a broken module is.
  `accept`, `prune` and `sets` refuse `--in` before they read anything, and every command refuses a second `--in`.
- `diff` and `write` keep to the switches that they chose at the start, wherever placeholders and imports move them.
  If a placeholder gives a switch outside the place a new member, that's left for a later run to report.
