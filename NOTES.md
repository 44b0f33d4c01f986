# Notes

## Rules that must always hold
1. If a member can reach a switch that has no case for it, I'm told, in generic code too, unless my policy
   excuses it, I've accepted it or the switch is outside the place that I gave to `--in`.
2. I'm never asked for a case that I have: not under another constant's name, an alias or an
   interface that covers it.
3. An earlier check excuses a member only if that member really can't get past it.
4. A default branch excuses nothing unless my team's policy allows it there.
5. After the proposed cases are added, nothing that could be written is missing unless I've accepted it or it's
   outside the place that I gave, no case is there twice, even in a switch with no tag, and the module still
   compiles in the checked build.
6. My files change only when I ask, and then nothing that I wrote is lost. `write --in` adds no case to a switch
   outside that place, and changes no file outside it, even through a link.
7. A placeholder never puts a name from a limited file into a file that isn't limited in the same way.
8. The record hides no more than was accepted: never a member with a new name, or an omission beyond its count.
9. Straight after `accept`, `check` passes in that build.
10. `prune` never changes what `check` reports in that build.

## Other rules
These add to what README.md says.

### Members
- One constant is enough to make a group. Types from the standard library and the vendor folder aren't closed sets,
  and nil isn't a member of an interface.
- `sets` doesn't list a group whose type is generic, though its switches are judged.
- In finding the typed constant above an untyped string, a `_` of the group's type is passed over.
- An interface needs no name of its own. A type is beside it in any package that declares it, one of its
  private methods, or a sealed interface whose methods it all has.
- A type in any other package or in a function, a private one that a struct embeds, or an unnamed one such as
  `struct{ Circle }`, is a member only if the module stores or names it.
- Where both `T` and `*T` implement an interface, the members are the forms that are stored in a sealed interface.
  Failing that they're the forms that a case, an assertion or `var _ I = …` names, and failing that, `T`.
- A switch in a test goes by what's declared, stored and named in its own package, that package's tests and what those
  import. Any other switch goes by the whole module, without its tests.
- Storing a value in `any` or `error` counts too, if the sealed interface is an error, or if something can
  take the value from there into a sealed interface: an assertion, or code that's given a pointer to that
  interface as an `any`, as `errors.As` is. The pointer that `errors.As` fills isn't itself stored, and a
  value that's passed straight to `gob.Register` is.

### Generic members
- A generic type is a member with the interface's type arguments if they fit, and once for each instance that the
  module stores or names. If none of those fits, but some other instance would, it's reported as `Box[T]`, with no
  placeholder.
- If no method of `Option[T]` mentions `T`, an `Option[int]` has `Some[string]` as a member only where the
  module stores or names it in an `Option[int]` directly.
- An interface that mentions type parameters, such as `Expr[T]`, has each member that it would have with any types
  that their constraints allow, however the function is called, and `sets` lists these. So it has `Map[A, B]` beside a
  stored `Map[string, int]`, since an `Expr[bool]` would have the first.
- A case or a check takes such a member if it would match with the same types. So `Map[string, T]` takes both of
  those, and `Lit[T]` takes `Lit[int]`, which isn't listed beside it.
- If a generic type fits with only some of those types, each instance is listed, as `Equal[bool]` is. Where there's no
  end to them, as with `Num[N ~int]`, it has the name `Num[N]`, and no case for one instance covers that.
- An instance that's stored is a member in the forms that it's stored in, or that generic code stores for any
  argument. Any other instance goes by the forms of all the type's instances.
- Mentioning an instance of a generic type brings in what all of its methods store. Someone else's generic function
  is taken to assert a type that it returns but isn't given.

### Switches and earlier checks
- A switch is judged by the type of what it switches on. A case that isn't constant covers nothing.
- In `any(shape).(type)`, `interface{}` or an alias will do for `any`, but `type Thing any` won't.
- A switch with no tag needs at least one case to be judged, and may use `==`, commas and `||`. `*p` and
  `list[i].Status` count as one variable or field there, and `list[i]` and `get().Status` don't.
- Checks count if they're in the same function, on the same variable or field: comparisons with constants, switches in
  any form that's judged, and `_, ok := x.(T)` in or just before an `if`. An `if` on `string(s)` or `any(x)` isn't one.
- A panic, `os.Exit`, `runtime.Goexit`, `log.Fatal`, `log.Panic` and a test's `Fatal` or `Skip` leave as a return does.
- An assignment ends what a check showed. If other code can reach the value, as through a pointer or a
  closure, so does any call or channel operation, and any assignment that could be to it under another
  name. Setting a number, string or bool field of another name isn't one. In a module that imports unsafe,
  it has to be a field of the same struct.

### Files
- As for `./...`, testdata, nested modules, linked folders and names that start with `.` or `_` are skipped.
  So is what's below a folder called vendor, though that folder's own files are checked. A package that's
  skipped for its name, or by go.mod, is checked, without its tests, once something imports it.
- go.mod's `ignore ./x` skips that folder at the root, and `ignore x` one at any depth, each with all that's
  below it. A vendored package can still be imported.
- With cgo off, a file that needs it or imports "C" isn't checked or warned of.
- The warnings about files that import C come first, in path order, even if the module or the place is then refused.
- A byte order mark at the start of the policy or the record is passed over. A replaced record doesn't keep it.

### The policy
- `ignore` hides a value only if it covers all of that value's names. A rule that names no real set or
  member excuses nothing, and isn't an error.
- A rule covers both types that share a name, such as one in a function and one at its package's top level.

### Placeholders
- A placeholder takes the form of its switch, as in `case string(C):` or `case s == C:`, and uses the member's first
  name that's allowed. It repeats the switch's own variable or conversion wherever that's declared.
- A file is limited if it has a system or an architecture in its name, or any build line. Two are limited in
  the same way if those all match, whatever the line's spacing, and whether it's `//go:build` or `// +build`.
  Rule 7 covers aliases and type arguments too, even from the standard library or the vendor folder.
- Nothing else limits a file. So a member still gets a placeholder in a shared file if it's from a file that imports
  "C" and has no build line, or is a type from a shared file whose private method is only in a limited one.
- A symbolic link keeps placeholders out of the file that it leads to, directly or not, even if the link is in another
  build or vendored. A hard link is filled in, and so becomes a file of its own.
- A placeholder can make its type a member of another interface, so they're added in up to four rounds.
  If more would still be needed, none is proposed.
- `write` replaces one file at a time, and stops with 2 at one that has changed or can't be saved.
  The files before it keep their placeholders, and the module compiles.

### The record
- Functions, sets or members that share a name in a file, such as `init` or `_`, share a line, and each switch counts
  once on it.
- A method is `Type.Method`, by the name that its receiver is written with, even if that's an alias. A function
  literal belongs to the top-level function around it, or else to the first name of its `var`, `const` or `type`.
- `diff` and `write` count again with the placeholders in. So a case that can't be written is no longer listed
  if the others bring its function back within the count.
- `accept` and `prune` replace the record whole, sorted by each field's bytes in turn, and with nothing to change they
  don't touch or create it. With no lines left, it's empty. A new one has mode 0666 less the umask, and an existing
  one keeps its mode.
- Both stop with 2 if the record is a link, or has changed since they read it, as when two run at once. `accept`
  also does if a line would have a path with a tab or a line break. Once the record is saved they exit with 0,
  even if their summary can't be printed.
- `prune` keeps the lines of a file that it isn't allowed to look for. A path that isn't written as the report would
  print it, such as ./a.go, counts as gone.
- A line of only whitespace is blank. A count is decimal digits, of any size. A line that isn't UTF-8 is refused.
- With `--all`, `check`, `diff` and `write` don't read the record, so a bad one doesn't stop them and `check` says
  nothing of `prune`. The other commands take `--all`, and it makes no difference to them.

### One place, with `--in`
- The record's counts are compared with all of a function's switches, in the place or not.
- A place is compared with paths as the report prints them. So `..`, an absolute path, a pattern, an empty place, a
  `/` after a file and a `:` after a position all name nothing, and are refused. So is `.`, if the build has no file.
- A place that ends in `.go:LINE` or `.go:LINE:COLUMN`, in decimal digits, is a position. Any other colon is part
  of a name.
- A switch begins at the word `switch`, and not at its label. One that the policy excuses, even by ignoring its
  whole set, is still judged, so its position isn't refused.
- A refused place, like a refused module, gets no note about `prune`. `accept`, `prune` and `sets` refuse `--in` before
  they read anything, and every command refuses a second `--in`.
- `diff` and `write` keep to the switches that they chose at the start, wherever placeholders and imports move them.
  If a placeholder gives a switch outside the place a new member, that's left for a later run to report.
