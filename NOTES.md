# Notes

## Open questions about the spec
None.

## Rules that must always hold
1. An argument with side effects is evaluated exactly once, and in its original order.
2. Every name still refers to the same declaration.
3. The result passes type checking.
4. A function that's recursive or defers work is never expanded.
5. My program does what it did before.
6. A wrapper is removed only if nothing uses it, and each call that's left is explained.
7. My files don't change unless I ask for that.
8. A log call of the kinds under "The call stack" still points at the same statement, or at its copy.
9. Dropping an import never loses one of the known registrations.
10. A folded handler runs exactly when it ran before, once, and sees the same values.
11. A branch that can run is never dropped.
12. A call that has no flag comes out as it would if flags weren't looked for.
13. An argument has the value that it had at the call, in any version of Go, and leaving it
    unused adds no panic.
14. `go test` runs the same examples as before, and expects the same output of them.
15. A branch that an expanded call's flags rule out is gone or reported.

## Other rules
**Which calls are expanded**
- A package is self-contained if it imports only Go's standard library.
- A function is recursive if it can reach itself through functions and methods that it names, even
  without calling them. A type parameter's method counts as every method of that name. Calls through
  interfaces and variables aren't followed, or expanded, so a function that reaches itself only that
  way isn't recursive, and is expanded one level.
- A `defer` in a function literal inside the wrapper counts as deferring work.
- A wrapper is also refused if it calls `recover`, `runtime.Caller` or `runtime.Callers`, declares a
  type, has no body, or has a directive of its own other than `//go:noinline`, `nosplit` or `fix`.
- So is one that returns from a loop over an iterator, if a pointer or a closure can see its results.
- A call that needs statements is left alone on the right of `&&` or `||`, in a loop's condition or
  post statement, in a case, outside any function, after the first variable of a `var` group, and in
  the header of a labeled statement that has an init statement or that a goto names.
- `go w()`, `defer w()`, `T.w(x)` and calls inside constant expressions or `unsafe.Sizeof` are left
  alone. So is a call that would need a type argument written where the type has no name, or whose
  caller hides a needed name with a type.
- A call is left alone if it can't be expanded without making a new constant that Go might work out
  differently, as with `-T(0)` for a float, `1<<T(64) - 1`, or `len(*p)` for a generic array.
- A call is left alone if expanding it would have package-level variables set in another order, and
  that could matter, as "Order" says.
- A wrapper in a file with a build constraint is expanded only in that file. Any function in such
  a file is taken to have side effects, since another build's may.
- A wrapper isn't expanded in a file with a constraint such as `go1.21` if a pointer or a closure can
  see one of its loop variables, which Go 1.22 stopped sharing between turns.

**The call stack**
- `runtime.Caller(n)` skips n functions. `runtime.Callers(n, …)`, `log.Output(n, …)` and a
  `log.Logger`'s `Output(n, …)` skip n−1. They're counted from the function that has the call, then
  those that name it, and so on, as for recursion. A function literal is part of its function.
- If n isn't a constant, or one of those four is named without being called, every function that can
  reach it is skipped.
- A count isn't followed through variables or interfaces. So if `info` calls
  `var logf = func(…) { log.Output(3, …) }`, it's expanded, and another line is logged.
- A wrapper is refused if it's skipped, or itself calls package testing's `Helper`. Those further out
  are expanded. A type parameter's `Helper` or `Output(int, string)` counts as the library's.
- A call inside a function that calls `Helper` is expanded. If the wrapper has a `t.Error`, the test
  then names that function's caller.

**Flags**
- A *flag* is a parameter that the call, as its author wrote it, gives Go's own `true` or `false`, or
  an outer wrapper's flag. Parentheses don't matter, and a receiver can be one. A named constant,
  `!force`, a call that gives `true`, and one of a variadic parameter's values aren't flags.
- Nor is a parameter that the wrapper assigns to, or takes the address of, even in an `if` that comes
  before that. So all of its tests stay.
- Flags count in the condition of an `if` or an `else if`, even in a function literal, alone or under
  `!`, `&&`, `||` and parentheses. Anywhere else, as in `force == true` or a `switch`, they're just values.
- If flags settle a condition, the branch that runs takes the place of the `if`, after any init
  statement. A settled `else if` becomes the `else`, or gives way to what follows it. Otherwise they
  drop out of the condition, along with any parentheses that only they called for.
- A part of a condition that ran before, and could have a side effect or panic, still runs. So with
  `force` false, `if check() && force` becomes `_ = check()`, and `check() && force || busy` keeps
  its `false`.
- If the branch that runs ends with a return, the rest of that block goes. If a `goto` can still get
  in there, it goes only up to the first label.
- A branch's variable gets a number if it would clash without the braces. The braces stay if a `goto`
  would jump over it.
- A label that only dropped code named goes too. So does a variable that only dropped code read, though
  a value that does something or names a local is still assigned to `_`. If a `range` sets the
  variable, it stays, with a `_ = i`.
- Comments in code that goes go with it. If a whole statement goes, so does one that ends its last line.
  A comment on the line above a settled `if` stays, since it may be about what follows too.
- What's left is expanded, and folded, as if the wrapper had been written that way. But a wrapper is
  refused for what's in any of its branches.
- If what's left can't pass the checks, as when package-level variables would be set in an order that
  could matter, the call is expanded with all of its branches. So are the inner calls that it passes
  its flags on to. If one call is enough to keep the order, that's the last, and the others lose theirs.
- The report then has a line for each `if` in the result that has a ruled-out branch, or whose return
  rules out what follows it. It names the wrapper whose copy brought that `if`, and gives the `if`'s place.
  These lines come after those for the calls that are left.

**Which calls `--fold` folds**
- A call is *checked* if it's the whole right side of a `:=` or `=` that's an `if`'s init statement,
  or comes right before an `if` that has none. The condition is `v != nil` or `!v`, for a variable v
  that the call sets, and there's no `else`. v is a plain name, and not a field.
- The `if`'s block, its *handler*, has at most four statements. Nested ones count, even in a header
  or a function literal, but a label, a case and the braces of a body don't. It ends with `return`,
  `break`, `continue`, or a call to `panic`, `os.Exit`, or the `Fatal`, `Fatalf` or `Fatalln` of
  package log or of a `log.Logger`.
- A checked call is folded if its wrapper ends with a return and has earlier ones, which all *surely
  fail*, or which flags took away. A bare return gives the named results. A return surely fails if it
  gives v:
  - `false` for `!v`, or else a call to `errors.New` or `fmt.Errorf`, or `&T{…}`. A call to a chosen
    wrapper doesn't count, even if that just calls `errors.New`.
  - An unexported package-level variable that's declared with one of those, and is never assigned and
    never has its address taken. It doesn't count if it's declared in another file that has a build
    constraint, is named in a file that isn't checked, or could be read by a method before it's set.
  - A local variable x inside the block of `if x != nil` or `if !x`, with no assignment to x since the
    test. If a pointer or a closure could change x, there must be no side effect since then, apart
    from assigning to other variables by name.
- A call is expanded as it is without `--fold` if an early return is in a loop over an iterator, the
  handler declares a type and would be copied, another of the call's results might be stored over v,
  or the folded code wouldn't pass the checks, as when a `goto` in the handler would jump over a variable.
- A checked call inside a wrapper is folded in that wrapper's copies too, however long its handler
  gets there. The wrapper's own calls can still be folded.

**What a folded call becomes**
- Each early return becomes a copy of the handler. The returned values stand for the call's variables
  as arguments do for parameters, so one with a side effect that isn't wanted is assigned to `_`.
- A copy still assigns to a field or an element, and to a variable that could be seen from outside it
  or whose type isn't the result's. Any other variable that it needs is its own.
- A `break` or `continue` that needs a label gets its statement's, or else `outer`. That's numbered
  if a label, a variable or a function that's named there has taken it.
- The last return becomes the caller's assignment. The check goes if that gives v `true`, or a `nil`
  that's still nil in v, as a nil pointer in an interface isn't.
- A variable that nothing reads once its checks are gone is neither declared nor assigned, even by
  other statements, and its name is free. Where it can't be taken out, as when a closure or a `range`
  sets it, it stays, with a `_ = err`.
- If flags leave no copy of a handler, that goes for the variables that only it read, too. Its
  comments go with it, and so does a label that only it named.
- Comments in and before a check that goes, apart from its handler's, are moved above the new code.

**Order**
- A `range` variable that a closure names counts as one that may change, as it can before Go 1.22. So
  it may get a needless copy in a newer module.
- An order that Go leaves open is kept only as far as these lines say.
- Where Go leaves the order open, as in `count + next()`, the result follows the standard compiler,
  which reads variables after the calls beside them. The compiler also copies some operands early,
  by their size and layout, when it compares structs or arrays or puts a value in an interface. Only
  the common cases of that are followed, so such an operand may be read on the other side of a call.
- A value that's assigned to `_` keeps its conversion where that could decide a panic, as in
  `_, b := any(&T{xs[n]}), next()`. For a variable that goes, that's written `interface{}(…)`.
- If two things could panic with no side effect between them, the other one may now panic first. A
  loop that never ends and has no side effect may also come before such a panic.
- If a map literal has the same key twice, and one becomes a constant, the other value may win.
- Package-level variables keep their order, apart from those whose values are *idle*. Such a value is
  made of constants, functions, literals, `errors.New`, and the package's variables that nothing
  assigns to or takes the address of. It calls nothing else, and can't panic.
- An idle variable can pass any other, unless that one, or an earlier one that isn't idle, could get to
  it. They're taken to get to all that they name, and to every method of the types among that.

**Names**
- A name that must change gets a number, as in `err2`. The wrapper's variable gives way, unless the
  caller's hides a package or a global that the wrapper needs. Then the caller's is renamed.
- Such a renaming, the unpacking of `w(pair())`, or the variable that an array gets in `len(w())` or
  `range w()`, stays even if the call is then left alone.
- A name from a dot import is written as `strings.ToUpper` in a file without that dot import, which
  gets an ordinary one. That's numbered if another import or a package-level declaration has its name.

**Removal**
- Outside package main, an exported wrapper's calls are expanded, but it stays, and the report says why.
- A method stays if it's exported, or if an interface in the package has a method of that name.
  `main`, `init` and exported functions in test files always stay.
- Assembly, files for other platforms and tests in package `p_test` aren't checked or changed. A
  wrapper stays if one of them, or a `//go:linkname`, has its name. Other tests are expanded.
- A wrapper's doc comment and its own directives go with it, but a `//go:generate` or a
  `//go:linkname` stays. Comments in its body are copied to each call outside an example.
- An import that falls out of use, even a dot import, is removed. It becomes `_` if it's an `unsafe`
  that a `//go:linkname` needs, or is known to register something: expvar, net/http/pprof, embed,
  image/gif, jpeg and png, and crypto/md5, sha1, sha256, sha512 and sha3.
- It also becomes `_` if it imports any of those, directly or not, unless they're all brought in by
  imports that remain in use in files that every build has. A test file isn't such a file. An import
  that was already `_` counts as in use, and one that's only now becoming `_` doesn't.

**Examples**
- An *example* is what `go test` takes for one: a function such as `Example` or `ExampleHost_Stop`, in a
  test file, with no parameters or results. A call in it is expanded as if its wrapper had no comments.
- If a call comes to nothing between another comment and `// Output:`, a blank line keeps them apart.
  A call is left alone if the example's own comments would come to mean something else in any other way.
- If go/format would change an expected output, by indenting a `/* … */`, the command exits with 1.

**Files and the report**
- Only the files that are edited are formatted. go/format breaks `if (L[int]{} == x)`, so no
  expansion writes that, and if such a file already has it, the command exits with 1.
- Only this machine's build is checked.
- `--write` saves nothing if a file to be changed was edited meanwhile, or is a symbolic link. It
  replaces each file whole, but isn't all or nothing.
- In the diff, the two header lines of a file whose name has a space end with a tab, as git's do.
- If the report can't be written, the command exits with 2. Files that were already saved stay saved.
- The report's line numbers are those of the result. Its counts include calls inside other wrappers,
  and their copies, apart from those in a branch that flags dropped.
- If any of a wrapper's calls were folded, its line says how many, as in `expanded 3 calls (2 folded)`.
  A call that's folded inside a wrapper before that's copied counts once, so the totals can be lower.
