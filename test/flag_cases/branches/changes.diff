--- a/main.go
+++ b/main.go
@@ -2,19 +2,12 @@
 
 import "fmt"
 
-func stop(host string, force bool) {
-	fmt.Println("stopping", host)
-	if force {
-		// No time to drain.
-		fmt.Println("kill", host)
-	} else {
-		// Let its work finish.
-		fmt.Println("drain", host)
-		fmt.Println("halt", host)
-	}
-}
-
 func main() {
-	stop("db-1", false)
-	stop("db-2", true)
+	fmt.Println("stopping", "db-1")
+	// Let its work finish.
+	fmt.Println("drain", "db-1")
+	fmt.Println("halt", "db-1")
+	fmt.Println("stopping", "db-2")
+	// No time to drain.
+	fmt.Println("kill", "db-2")
 }
