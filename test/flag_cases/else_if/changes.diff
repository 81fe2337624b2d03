--- a/main.go
+++ b/main.go
@@ -2,21 +2,19 @@
 
 import "fmt"
 
-func reboot(load int, hard bool) {
+func repair(load int) {
 	if load > 9 {
 		fmt.Println("busy")
-	} else if hard {
+	} else {
 		fmt.Println("power cycle")
+	}
+	if load > 9 {
+		fmt.Println("busy")
 	} else if load > 0 {
 		fmt.Println("reboot later")
 	}
 }
 
-func repair(load int) {
-	reboot(load, true)
-	reboot(load, false)
-}
-
 func main() {
 	repair(10)
 	repair(1)
