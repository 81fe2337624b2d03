--- a/main.go
+++ b/main.go
@@ -2,20 +2,9 @@
 
 import "fmt"
 
-func run(command string, dryRun bool) {
-	if dryRun {
-		fmt.Println("would run", command)
-		return
-	}
-	fmt.Println("running", command)
-}
-
-func restart(dryRun bool) {
-	run("stop", dryRun)
-	run("start", dryRun)
-}
-
 func main() {
-	restart(true)
-	restart(false)
+	fmt.Println("would run", "stop")
+	fmt.Println("would run", "start")
+	fmt.Println("running", "stop")
+	fmt.Println("running", "start")
 }
