--- a/main.go
+++ b/main.go
@@ -2,14 +2,7 @@
 
 import "fmt"
 
-func mode(dryRun bool) string {
-	if dryRun {
-		return "plan"
-	}
-	return "apply"
-}
-
 func main() {
-	fmt.Println(mode(true))
-	fmt.Println(mode(false))
+	fmt.Println("plan")
+	fmt.Println("apply")
 }
