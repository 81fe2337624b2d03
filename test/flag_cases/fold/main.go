package main

import (
	"errors"
	"fmt"
)

func checkIdle(leases int, force bool) error {
	if force {
		return nil
	}
	if leases > 0 {
		return errors.New("busy")
	}
	return nil
}

func drain(leases int) error {
	if err := checkIdle(leases, false); err != nil {
		return err
	}
	fmt.Println("draining", leases)
	return nil
}

func kill(leases int) error {
	if err := checkIdle(leases, true); err != nil {
		return err
	}
	fmt.Println("killing", leases)
	return nil
}

func main() {
	fmt.Println(drain(0), drain(1), kill(1))
}
