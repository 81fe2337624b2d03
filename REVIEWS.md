# Reviews

## 2027-01-09, at 759547d

### Tried
- Some 60 programs by hand, most with flags, with and without `--fold`: labels and `goto`, init
  statements, closures, generics, variadics, embedded receivers, a hidden `true`, and comments.
- Every function of 724 programs from Go's own test folder. Four then behaved differently, and each
  of those looks at stack traces, line numbers, heap profiles or finalizers.
- The short functions, and most with a `bool` parameter, in 37 standard packages. Their tests still pass.
- 240 random packages that mix flags, folds and package-level variables, and seeds 2000 to 2119 of
  test/random_flags.py. All print what they did. Seeds 2030, 2068 and 2074 then stop on the iterator
  reason, which that script doesn't list.
- Files with CRLF, a BOM, odd modes or links, one cut short, a package inside another, and two
  `--write` runs at once. Nothing was lost.

### Bugs
**1. A small package takes minutes if flags would change the order in which its variables are set.**
Here each command is a package-level variable, and a setting that only the forced branch reads is
declared below it:

```sh
mkdir p
{ echo 'package main; type Command struct{ Run func() }; func main() {}'
  for i in $(seq 40); do cat <<EOF
var cmd$i = Command{Run: run$i}
var signal$i = "KILL"
func stop$i(host string, force bool) { if force { println(signal$i, host) }; println("halt", host) }
func run$i() { stop$i("db-1", false); stop$i("db-2", false); stop$i("db-3", false) }
EOF
  done; } > p/main.go
tmp/main p $(seq -f stop%g 40)
```

- Right: a few seconds at most. It's 161 lines and 120 calls, README.md gives 15 seconds for 100,000
  lines, and it takes under 0.1 seconds with a named constant in place of `false`.
- Seen: 105 seconds, and then exit 0. A formatted package of that shape that uses fmt took 3 seconds
  with 10 commands, 17 with 20, and about 3 minutes with 40. With 9,000 lines of unrelated functions
  added, 20 commands took 6 minutes, and 40 were stopped after 7. That last package takes 1.2 seconds
  if each `signal` is declared above its `cmd`.

### For the owner to decide
README.md or NOTES.md allows each of these, so none is counted as a bug. I saw each one.

A responder can still see a kill that never runs:
1. **`if false { kill }` can stay, and the report doesn't say so.** Take
   `var commands = map[string]func() error{"drain": drain, "rotate": rotate}`, where both call
   `stop(…, false)`, and the forced branch returns an `errProtected` that's declared further down.
   `drain` loses the branch, but `rotate` keeps it under `if false`, though the order of those two
   variables can't matter. Bug 1's result has 40 of these. The branch also stays if only it reads
   `mask`, after `var mask uint64; mask = 1<<63 | 1<<n`.
2. **Only a return in the same block takes later code away.** With `force` false,
   `if !force { log.Fatal("refusing") }; kill()` becomes `log.Fatal("refusing"); kill()`, and the same
   goes for `continue`. With `dry` true, `if a { return … } else if dry { return … }; kill()` keeps
   `kill()` too. No condition is left to show that it can't run.
3. **A closure that only the dropped branch called stays,** as `_ = func() { fmt.Println("kill", host) }`.
4. **A comment above a dropped `if` stays.** So `// Kill it at once, and lose its work.` ends up right
   above `fmt.Println("halt", "db-1")`. This is an open question in NOTES.md.

The program can behave differently, with no warning:

5. **A repeated map key.** If `limits(host, special)` returns `map[string]int{host: 1, special: 100}`,
   then `limits(h, "db-1")` with h equal to "db-1" gave 100 for that key, and now gives 1.
6. **A call can run that a panic used to prevent.** If `w(v any, n int)` doesn't use v, and s is empty,
   `w(&T{s[0]}, next())` panicked before calling `next`. Now `next` runs first.
7. **Another platform's constant.** If `half(f int)` returns `f / 2`, and `size` is `3` here but `3.0`
   in a file for Windows, `half(size)` becomes `size / 2`. With that file it's 1.5, where it was 1.
8. **Log and test lines move.** Expanding a wrapper around `var logf = func(…) { log.Output(3, …) }`
   logs its caller's caller. So does a wrapper's `t.Error`, once it's in a function that calls `Helper`.
