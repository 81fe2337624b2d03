package main

import "fmt"

func stop(host string, force bool) {
	fmt.Println("stopping", host)
	if force {
		// No time to drain.
		fmt.Println("kill", host)
	} else {
		// Let its work finish.
		fmt.Println("drain", host)
		fmt.Println("halt", host)
	}
}

func main() {
	stop("db-1", false)
	stop("db-2", true)
}
