--- a/main.go
+++ b/main.go
@@ -2,19 +2,15 @@
 
 import "fmt"
 
-func evict(leases int, force bool) {
-	if !force && leases > 0 {
+func repair(leases int) {
+	if leases > 0 {
 		fmt.Println("waiting for", leases)
 	}
-	if force || leases == 0 {
+	if leases == 0 {
 		fmt.Println("evicting", leases)
 	}
-}
-
-func repair(leases int) {
-	evict(leases, false)
 	fmt.Println("again")
-	evict(leases, true)
+	fmt.Println("evicting", leases)
 }
 
 func main() {
