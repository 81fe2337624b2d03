# Notes

## Rules that must always hold
1. My program does what it did before.
2. An argument with side effects is evaluated exactly once, and in its original order. Any argument has
   the value that it had at the call, in any version of Go, and leaving it unused adds no panic.
3. Every name still refers to the same declaration, and the result passes type checking.
4. A function that's recursive or defers work is never expanded.
5. A wrapper is removed only if nothing uses it, and each call that's left is explained.
6. My files don't change unless I ask for that.
7. A log call of the kinds under "The call stack" still points at the same statement, or at its copy.
8. Dropping an import never loses one of the known registrations.
9. A folded handler runs exactly when it ran before, once, and sees the same values.
10. A branch that can run is never dropped, and one that an expanded call's flags rule out is gone or
    reported.
11. `go test` runs the same examples as before, and expects the same output of them.

## Other rules
These add to what SPEC.md and README.md say.

**Which calls are expanded**
- A call through an interface or a variable is never expanded. So a function that reaches itself only
  that way isn't recursive, and is expanded one level.
- A wrapper is refused if it has a `defer` even in a function literal, calls `recover`, `runtime.Caller`
  or `runtime.Callers`, declares a type, has no body, or has a directive of its own other than
  `//go:noinline`, `nosplit` or `fix`. So is one that returns from a loop over an iterator, if a pointer
  or a closure can see its results. This goes for all of its branches, even those that flags rule out.
- A call that needs statements is left alone on the right of `&&` or `||`, in a loop's condition or
  post statement, in a case, outside any function, after the first variable of a `var` group, and in
  the header of a labeled statement that has an init statement or that a goto names.
- `go w()`, `defer w()`, `T.w(x)` and calls inside constant expressions or `unsafe.Sizeof` are left
  alone. So is a call that would need a type argument written where the type has no name, whose caller
  hides a needed name with a type, or that can't do without a new constant such as `-T(0)` for a float,
  `1<<T(64) - 1`, or `len(*p)` for a generic array.
- A wrapper in a file with a build constraint is expanded only in that file. Any function in such
  a file is taken to have side effects, since another build's may.
- A wrapper isn't expanded in a file with a constraint such as `go1.21` if a pointer or a closure can
  see one of its loop variables, which Go 1.22 stopped sharing between turns.

**The call stack**
- `runtime.Caller(n)` skips n functions. `runtime.Callers(n, …)`, `log.Output(n, …)` and a
  `log.Logger`'s `Output(n, …)` skip n−1. They're counted from the function that has the call, then
  those that name it, and so on, and wrappers further out are expanded. A function literal is part of
  its function.
- If n isn't a constant, or one of those four is named without being called, every function that can
  reach it is skipped.
- A type parameter's `Helper` or `Output(int, string)` counts as the library's.

**Flags**
- A flag is Go's own `true` or `false`, in the call as its author wrote it. Parentheses don't matter,
  and a receiver can be one. `!force`, a call that gives `true`, and one of a variadic parameter's
  values aren't flags.
- A wrapper may change a parameter if it assigns to it or takes its address anywhere. Then all of that
  parameter's tests stay, even those that come first.
- Flags count in the condition of an `if` or an `else if`, even in a function literal, alone or under
  `!`, `&&`, `||` and parentheses. Anywhere else, as in `force == true` or a `switch`, they're just values.
- If flags settle a condition, the branch that runs takes the place of the `if`, after any init
  statement. A settled `else if` becomes the `else`, or gives way to what follows it.
- A flag that drops out of a condition takes along any parentheses that only it called for. It stays
  where a part beside it has to run, so with `force` false, `check() && force || busy` keeps its `false`.
- If the branch that runs ends with a return, the rest of that block goes. If a `goto` can still get
  in there, it goes only up to the first label.
- A branch's variable gets a number if it would clash without the braces. The braces stay if a `goto`
  would jump over it.
- Dropped code takes along its comments, and a whole statement also takes one that ends its last line.
  A label that only it named goes too. So does a variable that only it read, though a value that does
  something or names a local is still assigned to `_`. If a `range` sets the variable, it stays, with
  a `_ = i`.
- What's left is expanded, and folded, as if the wrapper had been written that way.
- If a call has to keep its branches, so do the inner calls that it passes its flags on to. If one call
  is enough to keep the variables' order, that's the last, and the others lose theirs.

**Which calls `--fold` folds**
- A call is *checked* if it's the whole right side of a `:=` or `=` that's its check's init statement,
  or comes right before a check that has none. The check's v is a plain name that the call sets, and
  not a field.
- A handler's nested statements count toward its four, even in a header or a function literal, but a
  label, a case and the braces of a body don't. It exits if it calls `os.Exit`, or the `Fatal`, `Fatalf`
  or `Fatalln` of package log or of a `log.Logger`.
- The wrapper has to end with a return, and have earlier ones, at least before flags take any away. A
  bare return gives the named results. A return *surely fails* if it gives v:
  - `false` for `!v`, or else a call to `errors.New` or `fmt.Errorf`, or `&T{…}`. A call to a chosen
    wrapper doesn't count, even if that just calls `errors.New`.
  - An unexported package-level variable that's declared with one of those, and is never assigned and
    never has its address taken. It doesn't count if it's declared in another file that has a build
    constraint, is named in a file that isn't checked, or could be read by a method before it's set.
  - A local variable x inside the block of `if x != nil` or `if !x`, with no assignment to x since the
    test. If a pointer or a closure could change x, there must be no side effect since then, apart
    from assigning to other variables by name.
- A call isn't folded if an early return is in a loop over an iterator, the handler declares a type and
  would be copied, another of the call's results might be stored over v, or a `goto` in the handler
  would jump over a variable.
- A checked call inside a wrapper is folded in that wrapper's copies too, however long its handler
  gets there. The wrapper's own calls can still be folded.

**What a folded call becomes**
- In a copy of the handler, the returned values stand for the call's variables as arguments do for
  parameters, so one with a side effect that isn't wanted is assigned to `_`.
- A copy still assigns to a field or an element, and to a variable that could be seen from outside it
  or whose type isn't the result's. Any other variable that it needs is its own.
- A `break` or `continue` that needs a label gets its statement's, or else `outer`. That's numbered
  if a label, a variable or a function that's named there has taken it.
- The last return becomes the caller's assignment. The check goes if that gives v `true`, or a `nil`
  that's still nil in v, as a nil pointer in an interface isn't. Comments in and before a check that
  goes, apart from its handler's, are moved above the new code.
- A variable that nothing reads once its checks are gone is neither declared nor assigned, even by
  other statements, and its name is free. Where it can't be taken out, as when a closure or a `range`
  sets it, it stays, with a `_ = err`.
- If flags leave no copy of a handler, that goes for the variables that only it read, too. Its
  comments go with it, and so does a label that only it named.

**Order**
- Where Go leaves the order open, as in `count + next()`, the result follows the standard compiler,
  which reads variables after the calls beside them. The compiler also copies some operands early,
  by their size and layout, when it compares structs or arrays or puts a value in an interface. Only
  the common cases of that are followed, so such an operand may be read on the other side of a call.
  No other open order is kept.
- A `range` variable that a closure names counts as one that may change, as it can before Go 1.22. So
  it may get a needless copy in a newer module.
- A value that's assigned to `_` keeps its conversion where that could decide a panic, as in
  `_, b := any(&T{xs[n]}), next()`. For a variable that goes, that's written `interface{}(…)`.
- If two things could panic with no side effect between them, the other one may now panic first. A
  loop that never ends and has no side effect may also come before such a panic.
- Package-level variables keep their order, apart from those whose values are *idle*. Such a value is
  made of constants, functions, literals, `errors.New`, and the package's variables that nothing
  assigns to or takes the address of. It calls nothing else, and can't panic. An idle variable can pass
  any other, unless that one, or an earlier one that isn't idle, could get to it. They're taken to get
  to all that they name, and to every method of the types among that.

**Names**
- A name that must change gets a number, as in `err2`. The wrapper's variable gives way, unless the
  caller's hides a package or a global that the wrapper needs. Then the caller's is renamed.
- Such a renaming, the unpacking of `w(pair())`, or the variable that an array gets in `len(w())` or
  `range w()`, stays even if the call is then left alone.
- A name from a dot import is written as `strings.ToUpper` in a file without that dot import, which
  gets an ordinary one. That's numbered if another import or a package-level declaration has its name.

**Removal**
- A wrapper stays, though its calls are expanded, if it's exported from a package other than main or
  from a test file, or is `main` or `init`. A method stays if it's exported, or if an interface in the
  package has a method of that name.
- Assembly, files for other platforms and tests in package `p_test` aren't checked or changed. A
  wrapper stays if one of them, or a `//go:linkname`, has its name. Other tests are expanded.
- A wrapper's doc comment and its own directives go with it, but a `//go:generate` or a
  `//go:linkname` stays.
- An import that falls out of use, even a dot import, is removed. It becomes `_` if it's an `unsafe`
  that a `//go:linkname` needs, or is known to register something: expvar, net/http/pprof, embed,
  image/gif, jpeg and png, and crypto/md5, sha1, sha256, sha512 and sha3.
- It also becomes `_` if it imports any of those, directly or not, unless they're all brought in by
  imports that remain in use in files that every build has. A test file isn't such a file. An import
  that was already `_` counts as in use, and one that's only now becoming `_` doesn't.

**Comments and examples**
- The comments in a wrapper's body are copied to each call, except in an *example*, where it's expanded
  as if it had none. An example is what `go test` takes for one: a function such as `Example` or
  `ExampleHost_Stop`, in a test file, with no parameters or results.
- If a call comes to nothing between another comment and `// Output:`, a blank line keeps them apart.
  A call is left alone if the example's own comments would come to mean something else in any other way.

**Files and the report**
- Only the files that are edited are formatted. One can't be if it has `if (L[int]{} == x)`, which
  go/format breaks and no expansion writes, or if go/format would change an example's expected output
  by indenting a `/* … */`.
- `--write` saves nothing if a file to be changed was edited meanwhile, or is a symbolic link. Files that
  were saved stay saved if the report then can't be written.
- In the diff, the two header lines of a file whose name has a space end with a tab, as git's do.
- The report has the calls that are left, then the ruled-out branches that are kept, and then a line
  for each wrapper, which says why it stays if it does. Its line numbers are those of the result.
- A kept branch's line is for an `if` in the result that has a ruled-out branch, or whose return rules
  out what follows it. It gives that `if`'s place, and names the wrapper whose copy brought it.
- The counts include calls inside other wrappers, and their copies, apart from those in a branch that
  flags dropped. A wrapper's line says how many were folded only if any were. A call that's folded
  inside a wrapper before that's copied counts once, so the totals can be lower.
