#!/bin/sh
# Runs the built program, $PROGRAM, on the package in example/, and runs that before and after.
set -eu

example=$(dirname "$0")/../example
cp -R "$example/repair" repair
names='restart mustRun sudo quote Host.addr withLock'
go run repair/main.go > before

# The diff is the one in the example, and --write makes the same changes.
"$PROGRAM" repair $names > changes.diff 2> report
diff "$example/changes.diff" changes.diff
diff "$example/report.txt" report
diff "$example/repair/main.go" repair/main.go
cp -R repair patched
(cd patched && git apply ../changes.diff)
chmod 640 repair/main.go
"$PROGRAM" --write repair $names 2> report
diff patched/main.go repair/main.go
test "$(ls -l repair/main.go | cut -c 1-10)" = -rw-r-----
go run repair/main.go | diff before -

# If the report is lost, it exits with 2, and what it had printed or saved stays.
cp -R "$example/repair" unreported
"$PROGRAM" unreported $names > unreported.diff 2> /dev/full && code=0 || code=$?
test $code = 2
diff changes.diff unreported.diff
"$PROGRAM" --write unreported $names 2> /dev/full && code=0 || code=$?
test $code = 2
diff repair/main.go unreported/main.go

# The standard library can be somewhere else.
mkdir -p go/src/fmt elsewhere
echo 'package fmt; func OnlyHere() {}' > go/src/fmt/fmt.go
echo 'package p; import "fmt"; func w() { fmt.OnlyHere() }' > elsewhere/p.go
"$PROGRAM" --goroot go elsewhere w > /dev/null 2> report
if "$PROGRAM" elsewhere w 2> report; then exit 1; fi
grep -q 'undefined: fmt.OnlyHere' report
