package main

import "fmt"

func reboot(load int, hard bool) {
	if load > 9 {
		fmt.Println("busy")
	} else if hard {
		fmt.Println("power cycle")
	} else if load > 0 {
		fmt.Println("reboot later")
	}
}

func repair(load int) {
	reboot(load, true)
	reboot(load, false)
}

func main() {
	repair(10)
	repair(1)
}
