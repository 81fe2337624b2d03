// These tests run the real main on a simulated machine.
import system { FakeDisk }
import server/scenarios { CommandResult, check_concurrent, read_file, run_command }

const tool = `
  package main

  func twice(n int) int { return n * 2 }

  func thrice(n int) int { return n * 3 }

  func main() {
  	print(twice(4))
  	print(thrice(4))
  }

  `

const hooks = `
  package main

  func main() {
  	println(len(hooks()))
  }

  func hooks() []func() { return nil }

  `

fn with_tool(scene: fn()) {
  files = [
    ("tool/main.go", tool.bytes),
    ("tool/old.go/notes", "".bytes),
    ("spaced/my tool.go", hooks.bytes),
    ("bad/a.go", "package p\nvar x = y".bytes),
  ]
  scenarios.run(main, autostart: false, files: files, scene)
}

test "the changes are printed as a diff" with scenarios {
  with_tool(() => {
    result = run_command("tool twice")
    expect result.exit_code == 0 and result.stderr == "twice: expanded 1 call, and removed it\n"
    expect result.stdout.starts_with("--- a/main.go\n+++ b/main.go\n@@")
    expect result.stdout.contains("-\tprint(twice(4))\n+\tprint(4 * 2)\n")
    expect read_file("tool/main.go") == tool
  })
}

test "the headers of a file whose name has a space end with a tab" with scenarios {
  with_tool(() => {
    result = run_command("spaced hooks")
    expect result.stdout.starts_with("--- a/my tool.go\t\n+++ b/my tool.go\t\n@@ -1,7 +1,5 @@\n")
    expect result.stdout.contains("\n+\tprintln(len(([]func())(nil)))\n")
  })
}

test "bad input is refused" with scenarios {
  with_tool(() => {
    expect run_command("bad f")
      == CommandResult { exit_code: 1, stderr: "a.go:2:9: undefined: y\n" }
    expect run_command("tool absent")
      == CommandResult { exit_code: 1, stderr: "the package has no function named absent\n" }
    expect run_command("missing f").exit_code == 2 and run_command("tool").exit_code == 2
  })
}

test "--write saves the changes" with scenarios {
  with_tool(() => {
    expect run_command("--write tool twice thrice").stdout == ""
    expect read_file("tool/main.go")
      == "package main\n\nfunc main() \{\n\tprint(4 * 2)\n\tprint(4 * 3)\n}\n"
  })
}

test "two runs at once act as if one ran after the other" with scenarios {
  with_tool(() => check_concurrent("-w tool twice", each("-w tool thrice", "-w tool twice")))
}

test "nothing is saved if one of the files was edited meanwhile"
    with Fs, Disk, FileInfo, FileControl = FakeDisk.new() {
  io.make_folders("tool")
  for name in ["a.go", "b.go"] { io.save("tool/{name}", "now") }
  changes = [
    Change { name: "a.go", before: "now", after: "new" },
    Change { name: "b.go", before: "old", after: "new" },
  ]
  expect save("tool", changes) fails io.Error { reason: :changed, .. }
  expect io.read_text("tool/a.go") == "now" and io.read_text("tool/b.go") == "now"
}

test "the report can't send a terminal a command" {
  expect printable(["a\u{7}.go: \"\\n\"", "b"]) == "a\\x07.go: \"\\n\"\nb\n".bytes
}
