package main

import "fmt"

func mode(dryRun bool) string {
	if dryRun {
		return "plan"
	}
	return "apply"
}

func main() {
	fmt.Println(mode(true))
	fmt.Println(mode(false))
}
