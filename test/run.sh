#!/bin/sh
# Tests the output and exit codes of the built program, $PROGRAM. It runs in an empty folder.
set -eu

# Runs a command, saves what it prints in the files out and err, and checks its exit code.
expect_exit() {
  expected_code=$1
  shift
  code=0
  "$@" > out 2> err || code=$?
  if [ "$code" != "$expected_code" ]; then
    echo "$*: expected exit code $expected_code, but got $code: $(cat out err)"
    exit 1
  fi
}

expect_text() {
  grep -qF -- "$2" "$1" || { echo "expected '$2' in $1, but got: $(cat "$1")"; exit 1; }
}

expect_exit 0 "$PROGRAM" --help
expect_text out usage

expect_exit 2 "$PROGRAM" check missing
expect_text err 'no such file or folder'

# The sandbox lets the glue read a Go that's installed anywhere, if GOROOT names it.
mkdir -p goroot/src/runtime goroot/src/novel small
echo 'package novel' > goroot/src/novel/novel.go
echo 'module small' > small/go.mod
echo 'package small; import _ "novel"' > small/small.go
expect_exit 2 "$PROGRAM" check small
expect_exit 0 env GOROOT="$PWD/goroot" "$PROGRAM" check small
