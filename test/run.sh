#!/bin/sh
# Tests the output and exit codes of the built program, $PROGRAM. It runs in an empty folder.
set -eu

# Runs a command, saves what it prints in the files out and err, and checks its exit code.
expect_exit() {
  expected_code=$1
  shift
  code=0
  "$@" > out 2> err || code=$?
  if [ "$code" != "$expected_code" ]; then
    echo "$*: expected exit code $expected_code, but got $code: $(cat out err)"
    exit 1
  fi
}

expect_text() {
  grep -qF -- "$2" "$1" || { echo "expected '$2' in $1, but got: $(cat "$1")"; exit 1; }
}

expect_exit 0 "$PROGRAM" --help
expect_text out usage

expect_exit 2 "$PROGRAM" check missing
expect_text err 'no such file or folder'

# The sandbox lets the glue read a Go that's installed anywhere, if GOROOT names it.
mkdir -p goroot/src/runtime goroot/src/novel small
echo 'package novel' > goroot/src/novel/novel.go
echo 'module small' > small/go.mod
echo 'package small; import _ "novel"' > small/small.go
expect_exit 2 "$PROGRAM" check small
expect_exit 0 env GOROOT="$PWD/goroot" "$PROGRAM" check small

# GOOS chooses the files, and a file that's rewritten keeps its permissions.
printf 'package small\ntype K int\nconst A K = 1\nfunc f() { switch A {} }\n' > small/small_plan9.go
echo 'package small' > small/small.go
chmod 640 small/small_plan9.go
expect_exit 0 "$PROGRAM" check small
expect_exit 0 env GOOS=plan9 GOARCH=amd64 "$PROGRAM" write small
expect_text out 'small_plan9.go: added 1 case'
ls -l small/small_plan9.go > listing
expect_text listing '-rw-r-----'

# A build for another system has no cgo, so it leaves out the files that import C.
printf 'package small\nimport "C"\nfunc g() {}\n' > small/with_c.go
printf '//go:build !cgo\n\npackage small\nfunc g() {}\n' > small/without_c.go
expect_exit 0 env GOOS=plan9 GOARCH=amd64 "$PROGRAM" check small

# CGO_ENABLED chooses the build if it's 0 or 1, on any system.
mkdir cgo
echo 'module cgo' > cgo/go.mod
printf 'package cgo\ntype K int\nconst A K = 1\n' > cgo/k.go
printf 'package cgo\nimport "C"\nfunc f() { switch A {} }\n' > cgo/with_c.go
printf '//go:build !cgo\n\npackage cgo\nfunc f() { switch A {} }\n' > cgo/without_c.go
expect_exit 1 env CGO_ENABLED=0 "$PROGRAM" check cgo
echo 'without_c.go:4:12: switch on K is missing A' | diff - out
test ! -s err
for settings in 'CGO_ENABLED=1 GOOS=windows' CGO_ENABLED=false CGO_ENABLED=; do
  expect_exit 1 env $settings "$PROGRAM" check cgo
  echo 'with_c.go:3:12: switch on K is missing A' | diff - out
  expect_text err 'with_c.go imports C'
done

# Without cgo, Go reads no further than the imports of a file that needs it.
echo 'func {' >> cgo/with_c.go
expect_exit 1 env CGO_ENABLED=0 "$PROGRAM" check cgo

# This is the README's example.
cp -R "$(dirname "$0")/../example" example
expect_exit 1 "$PROGRAM" check example
diff - out <<END
billing/billing.go:11:2: switch on order.Status is missing Refunded
billing/billing.go:21:2: switch on order.Payment is missing *Voucher (the policy doesn't let its default stand in)
END
expect_exit 0 "$PROGRAM" write example
expect_exit 0 "$PROGRAM" check example

# This is how the README adopts it.
cp -R "$(dirname "$0")/../example" adopted
expect_exit 0 "$PROGRAM" accept adopted
expect_text out 'missingcase.accepted: added 2, raised 0'
expect_exit 0 "$PROGRAM" check adopted
expect_exit 0 "$PROGRAM" write --all --in billing/billing.go:11:2 adopted
expect_text out 'billing/billing.go: added 1 case'
expect_exit 0 "$PROGRAM" write --all --in billing adopted
expect_text out 'billing/billing.go: added 1 case'
expect_exit 0 "$PROGRAM" check adopted
expect_text err 'missingcase: prune would change 2 of the accepted lines'
expect_exit 0 "$PROGRAM" prune adopted
expect_text out 'missingcase.accepted: removed 2, lowered 0'

# A new record has the mode that the umask gives any file, and an old one keeps its own.
for modes in '022 -rw-r--r--' '027 -rw-r-----' '002 -rw-rw-r--'; do
  rm -f cgo/missingcase.accepted
  (umask "${modes% *}" && expect_exit 0 env CGO_ENABLED=0 "$PROGRAM" accept cgo)
  ls -l cgo/missingcase.accepted > listing
  expect_text listing "${modes#* }"
done
: > cgo/missingcase.accepted
chmod 600 cgo/missingcase.accepted
expect_exit 0 env CGO_ENABLED=0 "$PROGRAM" accept cgo
expect_text out 'added 1'
ls -l cgo/missingcase.accepted > listing
expect_text listing '-rw-------'

# A file behind a linked folder is there, though it isn't checked. No file has a name this long.
mkdir elsewhere
touch elsewhere/a.go
ln -s ../elsewhere example/linked
printf '%s.go\tf\tK\tA\t1\n' linked/a "$(printf '%0300d' 0)" > example/missingcase.accepted
expect_exit 0 "$PROGRAM" prune example
expect_text out 'removed 1, lowered 0'
expect_text example/missingcase.accepted linked/a.go

# A record isn't saved through a link, which could lead to any other file.
touch small/other
ln -s other small/missingcase.accepted
printf 'package small\ntype L int\nconst B L = 1\nfunc h() { switch B {} }\n' > small/small.go
expect_exit 2 "$PROGRAM" accept small
test ! -s small/other

# Once the record is saved the job is done, even if the summary is lost.
rm small/missingcase.accepted
"$PROGRAM" accept small > /dev/full 2> err
expect_text err missingcase:
expect_exit 0 "$PROGRAM" check small

# Git makes of the diff just what `write` saves, however odd a file's name or its line endings are.
mkdir odd
echo 'module odd' > odd/go.mod
printf 'package odd\ntype K int\nconst A K = 1\n' > odd/k.go
printf 'package odd\nfunc a() {\n\tswitch A {\n\t}\n}\n' > 'odd/with space.go'
printf 'package odd\nfunc b() {\n\tswitch A {\n\t}\n}\n' > 'odd/café "b".go'
printf 'package odd\nfunc c() { switch A {} }' > odd/no_last_newline.go
printf '\357\273\277package odd\r\nfunc d() {\r\n\tswitch A {\r\n\t}\r\n}\r\n' > odd/mark_and_crlf.go
cp -R odd patched
expect_exit 1 "$PROGRAM" diff odd
(cd patched && git init -q && git -c core.autocrlf=false apply --whitespace=nowarn ../out)
expect_exit 0 "$PROGRAM" write odd
diff -r -x .git odd patched
expect_exit 0 "$PROGRAM" check patched
