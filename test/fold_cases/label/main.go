package main

import "fmt"

func total(sizes []int) (int, bool) {
	sum := 0
	for _, size := range sizes {
		if size < 0 {
			return 0, false
		}
		sum += size
	}
	return sum, true
}

func main() {
	for _, disks := range [][]int{{1, 2}, {3, -1, 5}, {4}} {
		used, ok := total(disks)
		if !ok {
			fmt.Println("skipped", disks)
			continue
		}
		fmt.Println(used)
	}
}
