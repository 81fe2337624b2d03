#!/bin/sh
# Runs the built program, $PROGRAM, on each package in fold_cases/ and flag_cases/, and runs that
# before and after.
set -eu

for case in "$(dirname "$0")"/*_cases/*; do
  rm -rf p
  mkdir p
  cp "$case/main.go" p
  go run p/main.go > before 2>&1 || echo failed >> before

  "$PROGRAM" p $(cat "$case/arguments") > changes.diff 2> report.txt
  diff "$case/changes.diff" changes.diff
  diff "$case/report.txt" report.txt

  # --write makes the same changes.
  patch -s -o patched.go p/main.go changes.diff
  "$PROGRAM" --write p $(cat "$case/arguments") 2> report.txt
  diff patched.go p/main.go
  rm patched.go
  go run p/main.go > after 2>&1 || echo failed >> after
  diff before after
done
