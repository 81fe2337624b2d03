main.go:39:2: left a call to withLock: it defers work
restart: expanded 1 call, and removed it
mustRun: expanded 1 call, and removed it
sudo: expanded 4 calls, and removed it
quote: expanded 2 calls, and removed it
Host.addr: expanded 2 calls, and removed it
withLock: expanded 0 calls, and kept it: it's still used at main.go:39:2
