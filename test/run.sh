#!/bin/sh
# Tests the output and exit codes of the built program, $PROGRAM. It runs in an empty folder.
set -eu

printf 'styles a\nconditions dark\na when dark { color: white }\n' > in
test "$("$PROGRAM" show in dark)" = "a  color: white  line 3"

code=0
"$PROGRAM" show missing 2> err || code=$?
test "$code" = 2
grep -q 'no such file or folder' err
