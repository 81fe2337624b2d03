package main

import "fmt"

func run(command string, dryRun bool) {
	if dryRun {
		fmt.Println("would run", command)
		return
	}
	fmt.Println("running", command)
}

func restart(dryRun bool) {
	run("stop", dryRun)
	run("start", dryRun)
}

func main() {
	restart(true)
	restart(false)
}
