// Repair pretends to restart the services on a host.
package main

import (
	"errors"
	"fmt"
	"strings"
	"sync"
)

type Host struct {
	name string
	port int
}

var (
	lock  sync.Mutex
	queue = []string{"dns", "ntp"}
)

func (h *Host) addr() string { return fmt.Sprintf("%s:%d", h.name, h.port) }

func quote(s string) string { return "'" + strings.ReplaceAll(s, "'", `'\''`) + "'" }

func sudo(h *Host, command string) error { return ssh(h.addr(), "sudo "+command) }

func mustRun(h *Host, command string) {
	if err := sudo(h, command); err != nil {
		panic(err)
	}
}

// restart restarts one service.
func restart(h *Host, service string) error {
	if service == "" {
		return errors.New("no service")
	}
	return sudo(h, "systemctl restart "+quote(service))
}

func withLock(work func()) {
	lock.Lock()
	defer lock.Unlock()
	work()
}

func ssh(address, command string) error {
	_, err := fmt.Println(address, command)
	return err
}

func nextService() (service string) {
	service, queue = queue[0], queue[1:]
	return service
}

func main() {
	host := Host{"db-1", 22}
	withLock(func() {
		mustRun(&host, "sync")
	})
	for len(queue) > 0 {
		err := restart(&host, nextService())
		fmt.Println("restarted:", err == nil)
	}
}
