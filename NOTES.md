# Notes

## Open questions about the spec
- **Should an exported wrapper be removed?** Outside package main, other packages may call it, and
  the command can't see them. So its calls are expanded, but it's kept, and the report says why.
- **What is "self-contained"?** Here it's a package that imports only Go's standard library.
- **Does a `defer` in a function literal inside the wrapper count as deferring work?** Here it does,
  since that reading never expands too much.

## Rules that must always hold
1. An argument with side effects is evaluated exactly once, and in its original order.
2. Every name still refers to the same declaration.
3. The result passes type checking.
4. A function that's recursive or defers work is never expanded.
5. My program does what it did before.
6. A wrapper is removed only if nothing uses it, and each call that's left is explained.
7. My files don't change unless I ask for that.
