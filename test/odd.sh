#!/bin/sh
# Checks that the program in odd/ prints the same after the built program, $PROGRAM, has changed it.
set -eu

cp -R "$(dirname "$0")/odd" odd
go run odd/main.go > before
"$PROGRAM" --write odd $(sed -n 's/^func \(w[A-Za-z]*\).*/\1/p' odd/main.go) 2> report
go run odd/main.go | diff before -

# Two calls are left, where there's no room for statements.
test "$(grep -c 'left a call' report)" = 2
grep -q 'left a call to wSum: .* outside any function' report
grep -q 'left a call to wChannel: .* part of a case' report
