// These tests run the real main on a simulated machine.
import system { FakeDisk }
import server/scenarios { CommandResult, check_concurrent, read_file, run_command }

const tool = `
  package main

  func twice(n int) int { return n * 2 }

  func thrice(n int) int { return n * 3 }

  func main() {
  	print(twice(4))
  	print(thrice(4))
  }

  `

const hooks = `
  package main

  func main() {
  	println(len(hooks()))
  }

  func hooks() []func() { return nil }

  `

fn with_tool(scene: fn()) {
  files = [
    ("tool/main.go", tool.bytes),
    ("tool/old.go/notes", "".bytes),
    ("spaced/my tool.go", hooks.bytes),
    ("bad/a.go", "package p\nvar x = y".bytes),
  ]
  scenarios.run(main, autostart: false, files: files, scene)
}

test "the changes are printed as a diff" with scenarios {
  with_tool(() => {
    result = run_command("tool twice")
    expect result.exit_code == 0 and result.stderr == "twice: expanded 1 call, and removed it\n"
    expect result.stdout.starts_with("--- a/main.go\n+++ b/main.go\n@@")
    expect result.stdout.contains("-\tprint(twice(4))\n+\tprint(4 * 2)\n")
    expect read_file("tool/main.go") == tool
  })
}

test "the headers of a file whose name has a space end with a tab" with scenarios {
  with_tool(() => {
    result = run_command("spaced hooks")
    expect result.stdout.starts_with("--- a/my tool.go\t\n+++ b/my tool.go\t\n@@ -1,7 +1,5 @@\n")
    expect result.stdout.contains("\n+\tprintln(len(([]func())(nil)))\n")
  })
}

test "bad input is refused" with scenarios {
  with_tool(() => {
    expect run_command("bad f")
      == CommandResult { exit_code: 1, stderr: "a.go:2:9: undefined: y\n" }
    expect run_command("tool absent")
      == CommandResult { exit_code: 1, stderr: "the package has no function named absent\n" }
    expect run_command("missing f").exit_code == 2 and run_command("tool").exit_code == 2
  })
}

test "--write saves the changes" with scenarios {
  with_tool(() => {
    expect run_command("--write tool twice thrice").stdout == ""
    expect read_file("tool/main.go")
      == "package main\n\nfunc main() \{\n\tprint(4 * 2)\n\tprint(4 * 3)\n}\n"
  })
}

test "two runs at once act as if one ran after the other" with scenarios {
  with_tool(() => check_concurrent("-w tool twice", each("-w tool thrice", "-w tool twice")))
}

test "nothing is saved if one of the files was edited meanwhile"
    with Fs, Disk, FileInfo, FileControl = FakeDisk.new() {
  io.make_folders("tool")
  for name in ["a.go", "b.go"] { io.save("tool/{name}", "now") }
  changes = [
    Change { name: "a.go", before: "now", after: "new" },
    Change { name: "b.go", before: "old", after: "new" },
  ]
  expect save("tool", changes) fails io.Error { reason: :changed, .. }
  expect io.read_text("tool/a.go") == "now" and io.read_text("tool/b.go") == "now"
}

test "the report can't send a terminal a command" {
  expect printable(["a\u{7}.go: \"\\n\"", "b"]) == "a\\x07.go: \"\\n\"\nb\n".bytes
}

// A raw string can't hold the space that begins a diff's unchanged blank lines, so this adds it.
fn as_diff(text: Str) -> Text { text.replace("\n\n", "\n \n") }

test "a recursive wrapper and one that defers are left" with scenarios {
  main_go = `
    package main

    var held bool

    func retry(n int) {
    	if n > 0 {
    		again(n - 1)
    	}
    }

    func again(n int) { retry(n) }

    func withLock(f func()) {
    	held = true
    	defer func() { held = false }()
    	f()
    }

    func main() {
    	withLock(func() { retry(2) })
    }

    `

  report = `
    main.go:11:21: left a call to retry: it's recursive
    main.go:20:20: left a call to retry: it's recursive
    main.go:20:2: left a call to withLock: it defers work
    retry: expanded 0 calls, and kept it: it's still used at main.go:11:21
    withLock: expanded 0 calls, and kept it: it's still used at main.go:20:2

    `

  scenarios.run(main, autostart: false, files: [("p/main.go", main_go.bytes)], () => {
    expect run_command("p retry withLock") == CommandResult { exit_code: 0, stderr: report }
  })
}

test "a return from a loop breaks out of a labeled switch" with scenarios {
  main_go = `
    package main

    var up = map[string]bool{"db-1": true}

    func firstDown(hosts []string) string {
    	for _, host := range hosts {
    		if !up[host] {
    			return host
    		}
    	}
    	return "none"
    }

    func main() {
    	hosts := []string{"db-1", "db-2"}
    	down := firstDown(hosts)
    	println(down)
    }

    `

  changes = `
    --- a/main.go
    +++ b/main.go
    @@ -2,17 +2,19 @@

     var up = map[string]bool{"db-1": true}

    -func firstDown(hosts []string) string {
    -	for _, host := range hosts {
    -		if !up[host] {
    -			return host
    -		}
    -	}
    -	return "none"
    -}
    -
     func main() {
     	hosts := []string{"db-1", "db-2"}
    -	down := firstDown(hosts)
    +	var down string
    +firstDownDone:
    +	switch {
    +	default:
    +		for _, host := range hosts {
    +			if !up[host] {
    +				down = host
    +				break firstDownDone
    +			}
    +		}
    +		down = "none"
    +	}
     	println(down)
     }

    `

  scenarios.run(main, autostart: false, files: [("p/main.go", main_go.bytes)], () => {
    expect run_command("p firstDown") == CommandResult {
      exit_code: 0,
      stdout: as_diff(changes),
      stderr: "firstDown: expanded 1 call, and removed it\n",
    }
  })
}

test "a caller's variable gives way to a package that the wrapper needs" with scenarios {
  host_go = `
    package main

    import "fmt"

    type Host struct{ name string }

    func (h *Host) logf(format string, args ...any) {
    	fmt.Printf(h.name+": "+format+"\n", args...)
    }

    `

  main_go = `
    package main

    func main() {
    	host := Host{"db-1"}
    	fmt := "%d leases"
    	host.logf(fmt, 3)
    }

    `

  changes = `
    --- a/host.go
    +++ b/host.go
    @@ -1,9 +1,3 @@
     package main

    -import "fmt"
    -
     type Host struct{ name string }
    -
    -func (h *Host) logf(format string, args ...any) {
    -	fmt.Printf(h.name+": "+format+"\n", args...)
    -}
    --- a/main.go
    +++ b/main.go
    @@ -1,7 +1,9 @@
     package main

    +import "fmt"
    +
     func main() {
     	host := Host{"db-1"}
    -	fmt := "%d leases"
    -	host.logf(fmt, 3)
    +	fmt2 := "%d leases"
    +	fmt.Printf(host.name+": "+fmt2+"\n", 3)
     }

    `

  scenarios.run(
    main,
    autostart: false,
    files: [("p/host.go", host_go.bytes), ("p/main.go", main_go.bytes)],
    () => {
      expect run_command("p Host.logf") == CommandResult {
        exit_code: 0,
        stdout: as_diff(changes),
        stderr: "Host.logf: expanded 1 call, and removed it\n",
      }
    },
  )
}

test "a call on the right of && is left" with scenarios {
  ping_go = `
    package tools

    var pings int

    func Ping(host string) bool {
    	pings++
    	return host != ""
    }

    func Check(a, b string) bool {
    	return Ping(a) && Ping(b)
    }

    `

  changes = `
    --- a/ping.go
    +++ b/ping.go
    @@ -8,5 +8,6 @@
     }

     func Check(a, b string) bool {
    -	return Ping(a) && Ping(b)
    +	pings++
    +	return a != "" && Ping(b)
     }

    `

  report = `
    ping.go:12:20: left a call to Ping: it needs statements, but runs only if the left side of its && or || allows
    Ping: expanded 1 call, and kept it: it's still used at ping.go:12:20

    `

  scenarios.run(main, autostart: false, files: [("p/ping.go", ping_go.bytes)], () => {
    expect run_command("p Ping")
      == CommandResult { exit_code: 0, stdout: as_diff(changes), stderr: report }
  })
}

test "a large package's recursive wrapper is left" with scenarios {
  main_go = `
    package main

    func ptr(n int) *int { return &n }

    func depth(n int) int { return deeper(n) + 1 }

    func deeper(n int) int {
    	if n == 0 {
    		return 0
    	}
    	return depth(n - 1)
    }

    func main() {
    	println(*ptr(1), *ptr(2), *ptr(3), depth(2))
    }

    `

  others = List.filled_by(200, n => "\nfunc f{n}(n int) int \{ n++; return n*n + n*2 + 3 }\n")
  rest_go = "package main\n{others.join("")}"
  changes = `
    --- a/main.go
    +++ b/main.go
    @@ -1,7 +1,5 @@
     package main

    -func ptr(n int) *int { return &n }
    -
     func depth(n int) int { return deeper(n) + 1 }

     func deeper(n int) int {
    @@ -12,5 +10,8 @@
     }

     func main() {
    -	println(*ptr(1), *ptr(2), *ptr(3), depth(2))
    +	n := 1
    +	n2 := 2
    +	n3 := 3
    +	println(*&n, *&n2, *&n3, depth(2))
     }

    `

  report = `
    main.go:9:9: left a call to depth: it's recursive
    main.go:16:27: left a call to depth: it's recursive
    ptr: expanded 3 calls, and removed it
    depth: expanded 0 calls, and kept it: it's still used at main.go:9:9

    `

  scenarios.run(
    main,
    autostart: false,
    files: [("p/main.go", main_go.bytes), ("p/rest.go", rest_go.bytes)],
    () => {
      expect run_command("p ptr depth")
        == CommandResult { exit_code: 0, stdout: as_diff(changes), stderr: report }
    },
  )
}

test "a package that doesn't compile is refused" with scenarios {
  main_go = `
    package main

    func stop(host string) { println("halt", host) }

    func main() {
    	stop(hots)
    }

    `

  scenarios.run(main, autostart: false, files: [("p/main.go", main_go.bytes)], () => {
    expect run_command("p stop")
      == CommandResult { exit_code: 1, stderr: "main.go:6:7: undefined: hots\n" }
  })
}

test "a second run goes on from what the first saved" with scenarios {
  main_go = `
    package main

    func quote(s string) string { return "'" + s + "'" }

    func run(command string) { println("sh -c", quote(command)) }

    func main() {
    	run("uptime")
    }

    `

  changes = `
    --- a/main.go
    +++ b/main.go
    @@ -1,7 +1,5 @@
     package main

    -func run(command string) { println("sh -c", "'"+command+"'") }
    -
     func main() {
    -	run("uptime")
    +	println("sh -c", "'"+"uptime"+"'")
     }

    `

  scenarios.run(main, autostart: false, files: [("p/main.go", main_go.bytes)], () => {
    expect run_command("--write p quote")
      == CommandResult { exit_code: 0, stderr: "quote: expanded 1 call, and removed it\n" }
    expect run_command("p run") == CommandResult {
      exit_code: 0,
      stdout: as_diff(changes),
      stderr: "run: expanded 1 call, and removed it\n",
    }
  })
}
