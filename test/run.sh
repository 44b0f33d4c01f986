#!/bin/sh
# Tests the output and exit codes of the built program, $PROGRAM. Each check has a folder of its own.
set -eu

top=$PWD
forgetful='func f() { switch A {} }'
example=$(cd "$(dirname "$0")/../example" && pwd)

# Runs a command, saves what it prints in the files out and err, and checks its exit code.
expect_exit() {
  expected_code=$1
  shift
  code=0
  "$@" > out 2> err || code=$?
  if [ "$code" != "$expected_code" ]; then
    echo "$*: expected exit code $expected_code, but got $code: $(cat out err)"
    exit 1
  fi
}

expect_text() {
  grep -qF -- "$2" "$1" || { echo "expected '$2' in $1, but got: $(cat "$1")"; exit 1; }
}

expect_mode() {
  ls -l "$1" > listing
  expect_text listing "$2"
}

# Moves to a new folder, which has the module m. That declares the set K, and has no switch yet.
start() {
  cd "$(mktemp -d "$top/check.XXXXXX")"
  mkdir m
  echo 'module m' > m/go.mod
  printf 'package m\ntype K int\nconst A K = 1\n' > m/k.go
}

start
expect_exit 0 "$PROGRAM" --help
expect_text out usage
expect_exit 2 "$PROGRAM" check missing
expect_text err 'no such file or folder'

# The sandbox lets the glue read a Go that's installed anywhere, if GOROOT names it.
start
mkdir -p goroot/src/runtime goroot/src/novel
echo 'package novel' > goroot/src/novel/novel.go
echo 'package m; import _ "novel"' > m/a.go
expect_exit 2 "$PROGRAM" check m
expect_exit 0 env GOROOT="$PWD/goroot" "$PROGRAM" check m

# GOOS chooses the files, and a file that's rewritten keeps its permissions.
start
echo "package m; $forgetful" > m/a_plan9.go
chmod 640 m/a_plan9.go
expect_exit 0 "$PROGRAM" check m
expect_exit 0 env GOOS=plan9 GOARCH=amd64 "$PROGRAM" write m
expect_text out 'a_plan9.go: added 1 case'
expect_mode m/a_plan9.go '-rw-r-----'
expect_exit 0 env GOOS=plan9 GOARCH=amd64 "$PROGRAM" check m

# A build for another system has no cgo, so it leaves out the files that import C.
start
printf 'package m\nimport "C"\nfunc g() {}\n' > m/with_c.go
printf '//go:build !cgo\n\npackage m\nfunc g() {}\n' > m/without_c.go
expect_exit 0 env GOOS=plan9 GOARCH=amd64 "$PROGRAM" check m

# CGO_ENABLED chooses the build if it's 0 or 1, on any system.
start
printf 'package m\nimport "C"\n%s\n' "$forgetful" > m/with_c.go
printf '//go:build !cgo\n\npackage m\n%s\n' "$forgetful" > m/without_c.go
expect_exit 1 env CGO_ENABLED=0 "$PROGRAM" check m
echo 'without_c.go:4:12: switch on K is missing A' | diff - out
test ! -s err
for settings in 'CGO_ENABLED=1 GOOS=windows' CGO_ENABLED=false CGO_ENABLED=; do
  expect_exit 1 env $settings "$PROGRAM" check m
  echo 'with_c.go:3:12: switch on K is missing A' | diff - out
  expect_text err 'with_c.go imports C'
done

# Without cgo, Go reads no further than the imports of a file that needs it.
start
printf 'package m\nimport "C"\nfunc {\n' > m/with_c.go
echo "package m; $forgetful" > m/a.go
expect_exit 1 env CGO_ENABLED=0 "$PROGRAM" check m
expect_exit 0 env CGO_ENABLED=0 "$PROGRAM" accept m

# This is the README's example.
start
cp -R "$example" example
expect_exit 1 "$PROGRAM" check example
diff - out <<END
billing/billing.go:11:2: switch on order.Status is missing Refunded
billing/billing.go:21:2: switch on order.Payment is missing *Voucher (the policy doesn't let its default stand in)
END
expect_exit 0 "$PROGRAM" write example
expect_exit 0 "$PROGRAM" check example

# This is how the README adopts it.
start
cp -R "$example" shop
expect_exit 0 "$PROGRAM" accept shop
expect_text out 'missingcase.accepted: added 2, raised 0'
expect_exit 0 "$PROGRAM" check shop
expect_exit 0 "$PROGRAM" write --all --in billing/billing.go:11:2 shop
expect_text out 'billing/billing.go: added 1 case'
expect_exit 0 "$PROGRAM" write --all --in billing shop
expect_text out 'billing/billing.go: added 1 case'
expect_exit 0 "$PROGRAM" check shop
expect_text err 'missingcase: prune would change 2 of the accepted lines'
expect_exit 0 "$PROGRAM" prune shop
expect_text out 'missingcase.accepted: removed 2, lowered 0'

# A new record has the mode that the umask gives any file.
for modes in '022 -rw-r--r--' '027 -rw-r-----' '002 -rw-rw-r--'; do
  start
  echo "package m; $forgetful" > m/a.go
  (umask "${modes% *}" && expect_exit 0 "$PROGRAM" accept m)
  expect_mode m/missingcase.accepted "${modes#* }"
done

# An old record keeps its mode.
start
echo "package m; $forgetful" > m/a.go
: > m/missingcase.accepted
chmod 600 m/missingcase.accepted
expect_exit 0 "$PROGRAM" accept m
expect_text out 'added 1'
expect_mode m/missingcase.accepted '-rw-------'

# A file behind a linked folder is there, though it isn't checked. No file has a name this long.
start
mkdir elsewhere
touch elsewhere/a.go
ln -s ../elsewhere m/linked
printf '%s.go\tf\tK\tA\t1\n' linked/a "$(printf '%0300d' 0)" > m/missingcase.accepted
expect_exit 0 "$PROGRAM" prune m
expect_text out 'removed 1, lowered 0'
expect_text m/missingcase.accepted linked/a.go

# A record isn't saved through a link, which could lead to any other file.
start
echo "package m; $forgetful" > m/a.go
touch m/other
ln -s other m/missingcase.accepted
expect_exit 2 "$PROGRAM" accept m
test ! -s m/other

# Once the record is saved the job is done, even if the summary is lost.
start
echo "package m; $forgetful" > m/a.go
"$PROGRAM" accept m > /dev/full 2> err
expect_text err missingcase:
expect_exit 0 "$PROGRAM" check m

# Git makes of the diff just what `write` saves, however odd a file's name or its line endings are.
start
printf 'package m\nfunc a() {\n\tswitch A {\n\t}\n}\n' > 'm/with space.go'
printf 'package m\nfunc b() {\n\tswitch A {\n\t}\n}\n' > 'm/café "b".go'
printf 'package m\nfunc c() { switch A {} }' > m/no_last_newline.go
printf '\357\273\277package m\r\nfunc d() {\r\n\tswitch A {\r\n\t}\r\n}\r\n' > m/mark_and_crlf.go
cp -R m patched
expect_exit 1 "$PROGRAM" diff m
(cd patched && git init -q && git -c core.autocrlf=false apply --whitespace=nowarn ../out)
expect_exit 0 "$PROGRAM" write m
diff -r -x .git m patched
expect_exit 0 "$PROGRAM" check patched
