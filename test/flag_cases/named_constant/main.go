package main

import "fmt"

const debug = false

func say(text string, loud bool) {
	if loud {
		fmt.Println(text)
	}
}

func main() {
	say("first", debug)
	say("second", false)
	if false {
		say("third", true)
	}
}
