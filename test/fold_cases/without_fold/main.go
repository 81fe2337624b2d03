package main

import (
	"errors"
	"fmt"
	"strconv"
)

func parsePort(text string) (int, error) {
	if text == "" {
		return 0, errors.New("no port")
	}
	n, err := strconv.Atoi(text)
	if err != nil {
		return 0, err
	}
	return n + 8000, nil
}

func dial(text string) error {
	port, err := parsePort(text)
	if err != nil {
		return fmt.Errorf("dial: %w", err)
	}
	fmt.Println(port)
	return nil
}

func main() {
	fmt.Println(dial(""), dial("x"), dial("80"))
}
