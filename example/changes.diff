--- a/main.go
+++ b/main.go
@@ -18,26 +18,6 @@
 	queue = []string{"dns", "ntp"}
 )
 
-func (h *Host) addr() string { return fmt.Sprintf("%s:%d", h.name, h.port) }
-
-func quote(s string) string { return "'" + strings.ReplaceAll(s, "'", `'\''`) + "'" }
-
-func sudo(h *Host, command string) error { return ssh(h.addr(), "sudo "+command) }
-
-func mustRun(h *Host, command string) {
-	if err := sudo(h, command); err != nil {
-		panic(err)
-	}
-}
-
-// restart restarts one service.
-func restart(h *Host, service string) error {
-	if service == "" {
-		return errors.New("no service")
-	}
-	return sudo(h, "systemctl restart "+quote(service))
-}
-
 func withLock(work func()) {
 	lock.Lock()
 	defer lock.Unlock()
@@ -57,10 +37,19 @@
 func main() {
 	host := Host{"db-1", 22}
 	withLock(func() {
-		mustRun(&host, "sync")
+		if err := ssh(fmt.Sprintf("%s:%d", host.name, host.port), "sudo "+"sync"); err != nil {
+			panic(err)
+		}
 	})
 	for len(queue) > 0 {
-		err := restart(&host, nextService())
+		var err error
+		service := nextService()
+		if service == "" {
+			err = errors.New("no service")
+		} else {
+			command := "systemctl restart " + ("'" + strings.ReplaceAll(service, "'", `'\''`) + "'")
+			err = ssh(fmt.Sprintf("%s:%d", host.name, host.port), "sudo "+command)
+		}
 		fmt.Println("restarted:", err == nil)
 	}
 }
