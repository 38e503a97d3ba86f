#!/bin/sh
# Tests the output and exit codes of the built program, $PROGRAM. It runs in an empty folder.
set -eu

printf 'styles a\nconditions dark\na when dark { color: white }\n' > in
test "$("$PROGRAM" show in dark)" = "a  color: white  line 3"

code=0
"$PROGRAM" show missing 2> err || code=$?
test "$code" = 2
grep -q 'no such file or folder' err

buttons=$(dirname "$0")/../examples/buttons.rules
"$PROGRAM" report "$buttons" > out
grep -q '^Dead rules: 4 of 33$' out
grep -q 'primary and cta differ ONLY BY ACCIDENT, in 1,536 states: background' out
grep -q 'from 33 rules (46 declarations) to 24 rules (32 declarations)' out
test "$("$PROGRAM" shorten "$buttons" | "$PROGRAM" dead -)" = "Dead rules: 0 of 24"

"$PROGRAM" shorten "$buttons" | "$PROGRAM" compare "$buttons" - > out
test "$(grep -c ' is unchanged$' out)" = 5

code=0
sed 's/progress !important/progress/' "$buttons" | "$PROGRAM" compare "$buttons" - > out || code=$?
test "$code" = 4
test "$(grep -c '^  cursor: progress before, ' out)" -ge 5
