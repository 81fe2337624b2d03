package main

import (
	"errors"
	"fmt"
	"os"
)

func start(running bool) error {
	if running {
		return nil
	}
	return errors.New("can't start")
}

func enter(path string) error {
	if path != "" {
		return os.Chdir(path)
	}
	return errors.New("no folder")
}

func checkName(name string) error {
	if name == "" {
		return errors.New("no name")
	}
	return nil
}

func earlySuccess(running bool) error {
	err := start(running)
	if err != nil {
		return err
	}
	fmt.Println("started")
	return nil
}

func mayNotFail(folder string) error {
	err := enter(folder)
	if err != nil {
		return err
	}
	fmt.Println("entered")
	return nil
}

func goesOn(name string) {
	err := checkName(name)
	if err != nil {
		fmt.Println(err)
	}
	fmt.Println("checked")
}

func main() {
	fmt.Println(earlySuccess(true), mayNotFail("."))
	goesOn("")
}
