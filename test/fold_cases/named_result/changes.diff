--- a/main.go
+++ b/main.go
@@ -5,20 +5,14 @@
 	"fmt"
 )
 
-func checkName(name string) error {
-	if name == "" {
-		return errors.New("no name")
-	}
-	return nil
-}
-
 func restart(name string) (err error) {
 	defer func() { fmt.Println("restart:", name, err) }()
 	err = errors.New("not checked")
-	err = checkName(name)
-	if err != nil {
+	if name == "" {
+		err = errors.New("no name")
 		return
 	}
+	err = nil
 	fmt.Println("restarting")
 	return
 }
