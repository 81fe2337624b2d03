package main

import (
	"errors"
	"fmt"
)

func checkName(name string) error {
	if name == "" {
		return errors.New("no name")
	}
	return nil
}

func restart(name string) (err error) {
	defer func() { fmt.Println("restart:", name, err) }()
	err = errors.New("not checked")
	err = checkName(name)
	if err != nil {
		return
	}
	fmt.Println("restarting")
	return
}

func main() {
	fmt.Println(restart(""), restart("db-1"))
}
