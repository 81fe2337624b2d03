package main

import (
	"errors"
	"fmt"
)

func checkName(name string) error {
	if name == "" {
		return errors.New("no name")
	}
	return nil
}

func hostPath(name string) (string, error) {
	if err := checkName(name); err != nil {
		return "", fmt.Errorf("path: %w", err)
	}
	return "/hosts/" + name, nil
}

func show(host string) error {
	path, err := hostPath(host)
	if err != nil {
		return err
	}
	fmt.Println(path)
	return nil
}

func main() {
	fmt.Println(show(""), show("db-1"))
}
