#!/bin/sh
# Runs each command of the built program, $PROGRAM, on a module of some 70,000 lines. It has a group of
# 1,000 constants, 100 packages that switch on it, and one function with 1,500 switches.
set -eu

mkdir -p large/kind
echo 'module large' > large/go.mod
{
  printf 'package kind\ntype Kind int\nconst (\nK1 Kind = iota\n'
  seq 2 1000 | sed 's/.*/K&/'
  printf ')\ntype Small int\nconst (A Small = iota; B; C)\nfunc long(s Small) {\n'
  seq 1500 | sed 's/.*/if s == A { return }; switch s { case B: println(&) }/'
  echo '}'
} > large/kind/kind.go

for n in $(seq 100); do
  mkdir "large/user$n"
  {
    printf 'package user\nimport "large/kind"\nfunc f(k kind.Kind) {\nif k > kind.K900 { return }\nswitch k {\n'
    seq 700 | sed 's/.*/case kind.K&:/'
    printf '}\n}\n'
  } > "large/user$n/user.go"
done

code=0
"$PROGRAM" check large > report || code=$?
test "$code" = 1
test "$(grep -c 'is missing C$' report)" = 1500
test "$(grep -c 'is missing K701, .*, K900$' report)" = 100
test "$("$PROGRAM" sets large | wc -l)" -eq 1005
test "$("$PROGRAM" diff large | grep -c '^+case ')" = 21500
test "$("$PROGRAM" check --in user1 large | wc -l)" -eq 1
test "$("$PROGRAM" diff --in kind large | grep -c '^+case ')" = 1500
test "$("$PROGRAM" accept large)" = 'missingcase.accepted: added 20001, raised 0'
"$PROGRAM" check large
test -z "$("$PROGRAM" write large)"
test "$("$PROGRAM" write --all --in kind/kind.go:2000 large)" = 'kind/kind.go: added 1 case'
"$PROGRAM" write --all large > written
test "$(grep -c 'added 200 cases' written)" = 100
"$PROGRAM" check large
test "$("$PROGRAM" prune large)" = 'missingcase.accepted: removed 20001, lowered 0'
