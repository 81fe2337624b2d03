package main

func restart(host string) {
	println("stop", host)
	println("start", host)
}

func pickHost() string {
	println("picking a host")
	return "db-2"
}

func main() {
	restart("db-1")
	restart(pickHost())
}
