#!/bin/sh
# Runs the built program, $PROGRAM, on real files. It starts in an empty folder.
set -eu

mkdir tool
printf 'package main\nimport "fmt"\nfunc main() { fmt.Println() }\n' > tool/main.go
"$PROGRAM" tool main
