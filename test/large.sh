#!/bin/sh
# Runs the built program, $PROGRAM, on a package of 30,000 lines, with three layers of wrappers.
set -eu

mkdir tool
{
  cat <<'GO'
package main
var count int
func next() int { count++; return count }
func outer(n int) int { return middle(n) + 1 }
func middle(n int) int { return inner(n, count) }
func inner(a, b int) int { if a > b { return a }; return b * b }
func main() {
GO
  yes 'print(outer(next()))' | head -n 5000
  echo '}'
  seq 5000 | sed 's/.*/func f&(n int) bool {\n_ = outer(n)\nn++\nreturn n > 0 \&\& inner(n, 1) > 0\n}/'
} > tool/main.go

"$PROGRAM" --write tool outer middle inner 2> report
grep -qx 'outer: expanded 10,000 calls, and removed it' report
test "$(grep -c 'left a call to inner: it needs statements' report)" = 5000
test -z "$(gofmt -l tool)"

# With --fold, one loop has 2,000 checked calls that share a variable and a label, and 2,000 other
# functions have one each.
mkdir checked
{
  cat <<'GO'
package main
func inner(n int) bool { if n < 0 { return false }; return true }
func outer(n int) (int, bool) { for range n { if ok := inner(n); !ok { return 0, ok } }; return n, true }
func main() {
n, ok := 0, true
for n > 0 {
GO
  yes 'if n, ok = outer(n); !ok { continue }' | head -n 2000
  echo '}}'
  seq 2000 | sed 's/.*/func f&(n int) int {\nm, ok := outer(n)\nif !ok {\nreturn 0\n}\nreturn m\n}/'
} > checked/main.go

"$PROGRAM" --write --fold checked outer inner 2> report
grep -qx 'outer: expanded 4,000 calls (4,000 folded), and removed it' report
grep -qx 'inner: expanded 4,001 calls (4,001 folded), and removed it' report
test "$(grep -cw ok checked/main.go)" = 0

# 2,000 wrappers are each called with both values of a flag, which they pass on through two more.
mkdir flagged
{
  cat <<'GO'
package main
func inner(n int, force bool) { if force { print("kill"); return }; print(n) }
func middle(n int, force bool) { if n > 0 && !force { print("wait") }; inner(n, force) }
func main() {}
GO
  seq 2000 | sed 's/.*/func w&(n int, force bool) {\nmiddle(n, force)\n}\nfunc f&(n int) {\nw&(n, true)\nw&(n, false)\n}/'
} > flagged/main.go

"$PROGRAM" --write flagged inner middle $(seq 2000 | sed 's/^/w/') 2> report
test "$(grep -c 'removed it' report)" = 2002
test "$(grep -c kill flagged/main.go)" = 2000
test "$(grep -cwE 'true|false|force' flagged/main.go)" = 0

# One literal has 200 calls that each take a round, beside 100,000 lines that never name their wrapper.
mkdir table
{
  echo 'package main; func ptr[T any](v T) *T { return &v }'
  echo 'type Host struct{ Port *int; Name *string }; func main() { _ = []Host{'
  seq 100 | sed 's/.*/{ptr(&), ptr("db-&")},/'
  echo '}}'
} > table/main.go
{ echo 'package main'; seq 20000 | sed 's/.*/func f&(n int) int {\nn++\nreturn n * 2\n}\n/'; } > table/rest.go

"$PROGRAM" --write table ptr 2> report
grep -qx 'ptr: expanded 200 calls, and removed it' report
grep -q '{&v199, &v200},' table/main.go
