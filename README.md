# Missing Case Finder

Finds a Go module's closed sets, reports every switch that forgets a member, and can write placeholder
cases. A closed set is a named type with constants, or an interface with a private method.

## Running it
Build it with `stet build -o tmp/missingcase`, which needs Go 1.24 or later and a C compiler. Keep the
folder missingcase.foreign beside the program.

    $ tmp/missingcase check example
    billing/billing.go:11:2: switch on order.Status is missing Refunded
    billing/billing.go:21:2: switch on order.Payment is missing *Voucher (the policy doesn't let its default stand in)

The first switch in [that file](example/billing/billing.go) isn't asked for `Pending`, because an
earlier check returns, or for `Canceled`, because `Cancelled` has the same value.

| Command | What it does |
|-|-|
| `check FOLDER` | Reports the missing cases. FOLDER is the one that has go.mod. |
| `diff FOLDER` | Prints placeholders for them, as a patch to apply in FOLDER. |
| `write FOLDER` | Adds those placeholders, and any imports that they need. |
| `sets FOLDER` | Lists the closed sets and their members. |

It exits with 0 if nothing is missing, 1 if something still is, and 2 if it couldn't do the job.

**A placeholder is `panic("TODO: handle order.Refunded")`,** even where a default used to take that
member, so fill it in before you ship.

The module has to compile, and may import only itself, its vendor folder and the standard library. That's
read from `$GOROOT`, or else from Go's default place, /usr/local/go. A run checks one build and its
tests, which you choose with `--tags a,b`, `GOOS` and `GOARCH`. [NOTES.md](NOTES.md) has the finer rules.

## The team's policy
A default branch excuses nothing unless missingcase.policy, beside go.mod, says so. Names are as `sets`
prints them, and a path is a file or a folder in the module. Every rule may end with `in PATH`.

    allow default for order.Status in order    # for one set, in one place
    allow default in legacy                    # for any set there
    allow default for order.Payment            # for one set anywhere
    ignore numStatuses of order.Status         # never ask for this member
    ignore flags.Mode                          # this set isn't closed

## How sure it is
The Go in src/inspect, which runs in a sandbox, describes the module: its constants and types, each
switch's cases and each function's control flow. The Stet in src decides what's missing.

**Proved,** taking that description as true:
- A group has one member for each value, however many constants share it. A type or a pointer that the
  module stores in a sealed interface is a member.
- What's missing from a switch is exactly the members that have no case, that the search doesn't rule
  out and that the policy doesn't excuse. The search never rules out a member that has a path there.
- With no policy, a default excuses nothing. A rule never covers another set, or a file outside its path.
- Only `write` changes a file, and only by a call that first compares it with an earlier reading.
- The pieces that a file is cut into, to add placeholders, keep all of its bytes in order.

**Checked on every run** of `diff` and `write`, before anything is printed or saved: with the placeholders
the module passes Go's type checker, which refuses a repeated number, string or type in a switch, and no
more cases would be proposed.

**Only tested:** all of the Go, reading the policy, which member an `ignore` names, that the search does
rule out the members that can't arrive, gathering and printing the report, and joining and saving the
pieces. test/against_go.py runs 600 random Go functions, and compares the members that really reach
each switch with the report.

On Go's own compiler and tools, `check` takes about 15 seconds, and `diff` a minute for a million cases.
