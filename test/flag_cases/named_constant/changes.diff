--- a/main.go
+++ b/main.go
@@ -4,16 +4,11 @@
 
 const debug = false
 
-func say(text string, loud bool) {
-	if loud {
-		fmt.Println(text)
-	}
-}
-
 func main() {
-	say("first", debug)
-	say("second", false)
+	if debug {
+		fmt.Println("first")
+	}
 	if false {
-		say("third", true)
+		fmt.Println("third")
 	}
 }
