package main

import (
	"errors"
	"log"
	"os"
)

func enter(path string) error {
	if path == "" {
		return errors.New("no folder")
	}
	return os.Chdir(path)
}

func start(folder string) {
	if err := enter(folder); err != nil {
		log.Fatal(err)
	}
	log.Print("entered ", folder)
}

func main() {
	log.SetFlags(0)
	start(".")
	start("")
}
