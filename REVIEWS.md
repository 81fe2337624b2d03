# Reviews

## 2027-01-09, at 759547d

### Tried
- Some 60 programs by hand, most with flags, with and without `--fold`: labels and `goto`, init
  statements, closures, generics, variadics, embedded receivers, a hidden `true`, and comments.
- Every function of 724 programs from Go's own test folder. Four then behaved differently, and each
  of those looks at stack traces, line numbers, heap profiles or finalizers.
- The short functions, and most with a `bool` parameter, in 37 standard packages. Their tests still pass.
- 240 random packages that mix flags, folds and package-level variables, and seeds 2000 to 2119 of
  test/random_flags.py. All print what they did. Seeds 2030, 2068 and 2074 then stop on the iterator
  reason, which that script doesn't list.
- Files with CRLF, a BOM, odd modes or links, one cut short, a package inside another, and two
  `--write` runs at once. Nothing was lost.

### Bugs
**1. A small package takes minutes if flags would change the order in which its variables are set.**
Here each command is a package-level variable, and a setting that only the forced branch reads is
declared below it:

```sh
mkdir p
{ echo 'package main; type Command struct{ Run func() }; func main() {}'
  for i in $(seq 40); do cat <<EOF
var cmd$i = Command{Run: run$i}
var signal$i = "KILL"
func stop$i(host string, force bool) { if force { println(signal$i, host) }; println("halt", host) }
func run$i() { stop$i("db-1", false); stop$i("db-2", false); stop$i("db-3", false) }
EOF
  done; } > p/main.go
tmp/main p $(seq -f stop%g 40)
```

- Right: a few seconds at most. It's 161 lines and 120 calls, README.md gives 15 seconds for 100,000
  lines, and it takes under 0.1 seconds with a named constant in place of `false`.
- Seen: 105 seconds, and then exit 0. A formatted package of that shape that uses fmt took 3 seconds
  with 10 commands, 17 with 20, and about 3 minutes with 40. With 9,000 lines of unrelated functions
  added, 20 commands took 6 minutes, and 40 were stopped after 7. That last package takes 1.2 seconds
  if each `signal` is declared above its `cmd`.

### For the owner to decide
README.md or NOTES.md allows each of these, so none is counted as a bug. I saw each one.

A responder can still see a kill that never runs:
1. **`if false { kill }` can stay, and the report doesn't say so.** Take
   `var commands = map[string]func() error{"drain": drain, "rotate": rotate}`, where both call
   `stop(…, false)`, and the forced branch returns an `errProtected` that's declared further down.
   `drain` loses the branch, but `rotate` keeps it under `if false`, though the order of those two
   variables can't matter. Bug 1's result has 40 of these. The branch also stays if only it reads
   `mask`, after `var mask uint64; mask = 1<<63 | 1<<n`.
2. **Only a return in the same block takes later code away.** With `force` false,
   `if !force { log.Fatal("refusing") }; kill()` becomes `log.Fatal("refusing"); kill()`, and the same
   goes for `continue`. With `dry` true, `if a { return … } else if dry { return … }; kill()` keeps
   `kill()` too. No condition is left to show that it can't run.
3. **A closure that only the dropped branch called stays,** as `_ = func() { fmt.Println("kill", host) }`.
4. **A comment above a dropped `if` stays.** So `// Kill it at once, and lose its work.` ends up right
   above `fmt.Println("halt", "db-1")`. This is an open question in NOTES.md.

The program can behave differently, with no warning:

5. **A repeated map key.** If `limits(host, special)` returns `map[string]int{host: 1, special: 100}`,
   then `limits(h, "db-1")` with h equal to "db-1" gave 100 for that key, and now gives 1.
6. **A call can run that a panic used to prevent.** If `w(v any, n int)` doesn't use v, and s is empty,
   `w(&T{s[0]}, next())` panicked before calling `next`. Now `next` runs first.
7. **Another platform's constant.** If `half(f int)` returns `f / 2`, and `size` is `3` here but `3.0`
   in a file for Windows, `half(size)` becomes `size / 2`. With that file it's 1.5, where it was 1.
8. **Log and test lines move.** Expanding a wrapper around `var logf = func(…) { log.Output(3, …) }`
   logs its caller's caller. So does a wrapper's `t.Error`, once it's in a function that calls `Helper`.

## 2027-01-09, at 8e58301

### Tried
This looks where the review above didn't: older versions of Go, test files, layout, and speed
without flags.
- Modules and files for Go 1.21 and before, `Example` functions, and `go test`'s own checks.
- 363 packages of Go's library and commands, with `--fold` and six in ten of their short functions.
  None panicked or took over 12 seconds. I ran the short tests of 121 of the results, and all pass.
- Some 45 random packages with flags, with comments, line breaks and semicolons put between any two
  tokens. All print what they did, apart from one that exits with 1, and that gofmt itself breaks.
- Calls in odd places, flags that reach a wrapper through a function value, and a dozen large shapes:
  long tables, sums, `else if` chains and method chains, and a million bytes of data.

### Bugs
**1. Before Go 1.22, an argument that's a `range` variable gets a later turn's value.** With `go 1.21`
in go.mod, or no `go` line, run `tmp/main --write p restart` on this:

```go
package main

var started, release, done = make(chan bool), make(chan bool), make(chan bool)

func restart(host string) {
	started <- true
	<-release
	println("restart", host)
	done <- true
}

func main() {
	for _, host := range []string{"db-1", "db-2", "db-3"} {
		go func() { restart(host) }()
		<-started
	}
	for i := 0; i < 3; i++ {
		release <- true
		<-done
	}
}
```

- Right: it restarts each host once, as it did before, by rule 5 in NOTES.md. The call copies `host`
  before the loop goes on, and neither `go vet` nor `-race` objects to it. No limit in README.md
  rules out such a module, and NOTES.md has a rule for `go1.21` files.
- Seen: it restarts db-3 three times, and the others never. The report says only
  `restart: expanded 1 call, and removed it`. With `go 1.22` in go.mod, the result is right.

A table test goes wrong in the same way, in such a module or in a `//go:build go1.21` file of a newer
one. This one fails on -1, as it should, and passes once `check` is expanded:

```go
func check(t *testing.T, port int) {
	t.Parallel()
	if port < 0 {
		t.Error("bad port", port)
	}
}

func TestPorts(t *testing.T) {
	for _, port := range []int{-1, 80} {
		t.Run("", func(t *testing.T) { check(t, port) })
	}
}
```

**2. A wrapper's comment can turn an `Example` test off, or on.** Expand `stop` in this a_test.go:

```go
package p

import "fmt"

func stop(host string) error {
	fmt.Println("halt", host)
	// Halting can't fail.
	return nil
}

func Example() {
	stop("db-1")
	// Output: halt db-2
}
```

- Right: `go test` still runs the example, and fails. NOTES.md says that tests are expanded, and that
  a program does what it did.
- Seen: `// Halting can't fail.` ends up right above `// Output:`, so Go no longer takes that for the
  example's output. `go test` says "no tests to run", and passes. The report has no warning.
- The other way: an example with no `// Output:` is never run. If it calls a wrapper whose last comment
  is `// output: one line for each disk`, then `go test` does run it afterward, with all its effects.

**3. One table of 100 rows makes a large package take minutes.**

```sh
mkdir p
{ echo 'package main; func ptr[T any](v T) *T { return &v }'
  echo 'type Host struct{ Port *int; Name *string }; func main() { hosts := []Host{'
  seq 100 | sed 's/.*/{ptr(&), ptr("db-&")},/'
  echo '}; println(len(hosts)) }'; } > p/main.go
{ echo 'package main'; seq 20000 | sed 's/.*/func f&(n int) int {\nn++\nreturn n * 2\n}\n/'; } > p/rest.go
tmp/main p ptr
```

- Right: seconds. It takes 0.4 without rest.go, which never names `ptr`, and 4 with it if each row is
  appended by a statement of its own. README.md does say that each such call takes a round, but its
  figures are 15 seconds for 100,000 lines, and 20 for a statement with 1,000 calls.
- Seen: 192 seconds, and then exit 0. Beside 30,000 lines, such a table takes 37 seconds.
- Two shapes that README.md doesn't name are as slow beside those 30,000 lines. A sum of 200 calls
  such as `w("a") + w("b") + …`, where `w` returns its argument and needs no temporary, takes 40
  seconds. A `switch` of 200 cases, each with a variable `log` that hides the package that the wrapper
  needs, takes 81.

### For the owner to decide
I saw both of these, and count neither as a bug.

1. **`go test` can refuse a package that it took before.** If `say(s)` is `fmt.Println(s)`, then
   `say("done\n")` becomes `fmt.Println("done\n")`. That prints the same, but the `go vet` checks that
   `go test` runs reject it, so no test runs until it's mended by hand.
2. **A wrapper whose file has `import v2 "math/rand/v2"` isn't expanded in a file without that import.**
   The call is left alone, and the report's reason is "undefined: v2".
