# Notes

## Open questions about the spec
- **Should a log call's count follow variables and interfaces?** Here it doesn't, as for recursion.
  So if `info` calls `var logf = func(…) { log.Output(3, …) }`, or runs a callback that logs like
  that, `info` is expanded and another line is logged. Following them would refuse many more.
- **Should a call be left inside a function that calls `Helper`?** Here it isn't. If the wrapper has
  a `t.Error`, its copy is then in a helper, so the test names that helper's caller.

## Rules that must always hold
1. An argument with side effects is evaluated exactly once, and in its original order.
2. Every name still refers to the same declaration.
3. The result passes type checking.
4. A function that's recursive or defers work is never expanded.
5. My program does what it did before.
6. A wrapper is removed only if nothing uses it, and each call that's left is explained.
7. My files don't change unless I ask for that.
8. A log call of the kinds under "The call stack" still points at the same statement, or at its copy.
9. Dropping an import never loses one of the known registrations.

## Other rules
**Which calls are expanded**
- A package is self-contained if it imports only Go's standard library.
- A function is recursive if it can reach itself through functions and methods that it names, even
  without calling them. A type parameter's method counts as every method of that name. Calls through
  interfaces and variables aren't followed, or expanded, so a function that reaches itself only that
  way isn't recursive, and is expanded one level.
- A `defer` in a function literal inside the wrapper counts as deferring work.
- A wrapper is also refused if it calls `recover`, `runtime.Caller` or `runtime.Callers`, declares a
  type, has no body, or has a directive of its own other than `//go:noinline`, `nosplit` or `fix`.
- So is one that returns from a loop over an iterator, if a pointer or a closure can see its results.
- A call that needs statements is left alone on the right of `&&` or `||`, in a loop's condition or
  post statement, in a case, outside any function, after the first variable of a `var` group, and in
  the header of a labeled statement that has an init statement or that a goto names.
- `go w()`, `defer w()`, `T.w(x)` and calls inside constant expressions or `unsafe.Sizeof` are left
  alone. So is a call that would need a type argument written where the type has no name, or whose
  caller hides a needed name with a type.
- A call is left alone if it can't be expanded without making a new constant that Go might work out
  differently, as with `-T(0)` for a float, `1<<T(64) - 1`, or `len(*p)` for a generic array.
- A call is left alone if expanding it would have package-level variables set in another order.
- A wrapper in a file with a build constraint is expanded only in that file. Any function in such
  a file is taken to have side effects, since another build's may.
- A wrapper isn't expanded in a file with a constraint such as `go1.21` if a pointer or a closure can
  see one of its loop variables, which Go 1.22 stopped sharing between turns.

**The call stack**
- `runtime.Caller(n)` skips n functions. `runtime.Callers(n, …)`, `log.Output(n, …)` and a
  `log.Logger`'s `Output(n, …)` skip n−1. They're counted from the function that has the call, then
  those that name it, and so on, as for recursion. A function literal is part of its function.
- If n isn't a constant, or one of those four is named without being called, every function that can
  reach it is skipped.
- A wrapper is refused if it's skipped, or itself calls package testing's `Helper`. Those further out
  are expanded. A type parameter's `Helper` or `Output(int, string)` counts as the library's.

**Order**
- An order that Go leaves open is kept only as far as these lines say.
- Where Go leaves the order open, as in `count + next()`, the result follows the standard compiler,
  which reads variables after the calls beside them. The compiler also copies some operands early,
  by their size and layout, when it compares structs or arrays or puts a value in an interface. Only
  the common cases of that are followed, so such an operand may be read on the other side of a call.
- If two things could panic with no side effect between them, the other one may now panic first. A
  loop that never ends and has no side effect may also come before such a panic.
- If a map literal has the same key twice, and one becomes a constant, the other value may win.

**Names**
- A name that must change gets a number, as in `err2`. The wrapper's variable gives way, unless the
  caller's hides a package or a global that the wrapper needs. Then the caller's is renamed.
- Such a renaming, the unpacking of `w(pair())`, or the variable that an array gets in `len(w())` or
  `range w()`, stays even if the call is then left alone.
- A name from a dot import is written as `strings.ToUpper` in a file without that dot import, which
  gets an ordinary one. That's numbered if another import or a package-level declaration has its name.

**Removal**
- Outside package main, an exported wrapper's calls are expanded, but it stays, and the report says why.
- A method stays if it's exported, or if an interface in the package has a method of that name.
  `main`, `init` and exported functions in test files always stay.
- Assembly, files for other platforms and tests in package `p_test` aren't checked or changed. A
  wrapper stays if one of them, or a `//go:linkname`, has its name. Other tests are expanded.
- A wrapper's doc comment and its own directives go with it, but a `//go:generate` or a
  `//go:linkname` stays. Comments in its body are copied to each call.
- An import that falls out of use, even a dot import, is removed. It becomes `_` if it's an `unsafe`
  that a `//go:linkname` needs, or is known to register something: expvar, net/http/pprof, embed,
  image/gif, jpeg and png, and crypto/md5, sha1, sha256, sha512 and sha3.
- It also becomes `_` if it imports any of those, directly or not, unless they're all brought in by
  imports that remain in use in files that every build has. A test file isn't such a file. An import
  that was already `_` counts as in use, and one that's only now becoming `_` doesn't.

**Files and the report**
- Only the files that are edited are formatted. go/format breaks `if (L[int]{} == x)`, so no
  expansion writes that, and if such a file already has it, the command exits with 1.
- Only this machine's build is checked.
- `--write` saves nothing if a file to be changed was edited meanwhile, or is a symbolic link. It
  replaces each file whole, but isn't all or nothing.
- In the diff, the two header lines of a file whose name has a space end with a tab, as git's do.
- If the report can't be written, the command exits with 2. Files that were already saved stay saved.
- The report's line numbers are those of the result. Its counts include calls inside other wrappers.
