#!/bin/sh
# Runs the built program, $PROGRAM, on a package of 30,000 lines, with three layers of wrappers.
set -eu

mkdir tool
{
  cat <<'GO'
package main
var count int
func next() int { count++; return count }
func outer(n int) int { return middle(n) + 1 }
func middle(n int) int { return inner(n, count) }
func inner(a, b int) int { if a > b { return a }; return b * b }
func main() {
GO
  yes 'print(outer(next()))' | head -n 5000
  echo '}'
  seq 5000 | sed 's/.*/func f&(n int) bool {\n_ = outer(n)\nn++\nreturn n > 0 \&\& inner(n, 1) > 0\n}/'
} > tool/main.go

"$PROGRAM" --write tool outer middle inner 2> report
grep -qx 'outer: expanded 10,000 calls, and removed it' report
test "$(grep -c 'left a call to inner: it needs statements' report)" = 5000
test -z "$(gofmt -l tool)"
