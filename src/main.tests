// These tests run the real main on a simulated machine.
import server/scenarios { CommandResult, run_command }

test "a package that doesn't compile is refused" with scenarios {
  files = [("good/a.go", "package p".bytes), ("bad/a.go", "package p\nvar x = y".bytes)]
  scenarios.run(main, autostart: false, files: files, () => {
    expect run_command("good") == CommandResult {}
    expect run_command("bad") == CommandResult { exit_code: 1, stderr: "a.go:2:9: undefined: y\n" }
    expect run_command("missing").exit_code == 2
  })
}
