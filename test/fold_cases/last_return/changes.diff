--- a/main.go
+++ b/main.go
@@ -6,15 +6,11 @@
 	"os"
 )
 
-func enter(path string) error {
-	if path == "" {
-		return errors.New("no folder")
-	}
-	return os.Chdir(path)
-}
-
 func start(folder string) {
-	if err := enter(folder); err != nil {
+	if folder == "" {
+		log.Fatal(errors.New("no folder"))
+	}
+	if err := os.Chdir(folder); err != nil {
 		log.Fatal(err)
 	}
 	log.Print("entered ", folder)
