package main

import (
	"errors"
	"fmt"
)

var errDown = errors.New("host is down")

func checkUp(up bool) error {
	if !up {
		return errDown
	}
	return nil
}

func hostPath(name string) (string, error) {
	if name == "" {
		return "", fmt.Errorf("no name")
	}
	return "/hosts/" + name, nil
}

func move(from, to string, up bool) error {
	if err := checkUp(up); err != nil {
		return err
	}
	source, err := hostPath(from)
	if err != nil {
		return err
	}
	target, err := hostPath(to)
	if err != nil {
		// The source stays as it was.
		return err
	}
	fmt.Println(source, target)
	return nil
}

func main() {
	fmt.Println(move("a", "b", false), move("", "b", true), move("a", "", true), move("a", "b", true))
}
