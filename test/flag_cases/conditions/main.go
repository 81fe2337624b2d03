package main

import "fmt"

func evict(leases int, force bool) {
	if !force && leases > 0 {
		fmt.Println("waiting for", leases)
	}
	if force || leases == 0 {
		fmt.Println("evicting", leases)
	}
}

func repair(leases int) {
	evict(leases, false)
	fmt.Println("again")
	evict(leases, true)
}

func main() {
	repair(2)
	repair(0)
}
