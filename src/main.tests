// These tests run the real main on a simulated machine.
import server/scenarios { CommandResult, run_command }

const tool = `
  package main

  func twice(n int) int { return n * 2 }

  func main() {
  	print(twice(4))
  }

  `

fn with_tool(scene: fn()) {
  files = [("tool/main.go", tool.bytes), ("bad/a.go", "package p\nvar x = y".bytes)]
  scenarios.run(main, autostart: false, files: files, scene)
}

test "the changes are printed as a diff" with scenarios {
  with_tool(() => {
    result = run_command("tool twice")
    expect result.exit_code == 0 and result.stderr == "twice: expanded 1 call, and removed it\n"
    expect result.stdout.starts_with("--- a/main.go\n+++ b/main.go\n@@")
    expect result.stdout.contains("-\tprint(twice(4))\n+\tprint(4 * 2)\n")
  })
}

test "bad input is refused" with scenarios {
  with_tool(() => {
    expect run_command("bad f")
      == CommandResult { exit_code: 1, stderr: "a.go:2:9: undefined: y\n" }
    expect run_command("tool thrice")
      == CommandResult { exit_code: 1, stderr: "the package has no function named thrice\n" }
    expect run_command("missing f").exit_code == 2 and run_command("tool").exit_code == 2
  })
}
