--- a/main.go
+++ b/main.go
@@ -5,25 +5,11 @@
 	"fmt"
 )
 
-func checkName(name string) error {
-	if name == "" {
-		return errors.New("no name")
-	}
-	return nil
-}
-
-func hostPath(name string) (string, error) {
-	if err := checkName(name); err != nil {
-		return "", fmt.Errorf("path: %w", err)
-	}
-	return "/hosts/" + name, nil
-}
-
 func show(host string) error {
-	path, err := hostPath(host)
-	if err != nil {
-		return err
+	if host == "" {
+		return fmt.Errorf("path: %w", errors.New("no name"))
 	}
+	path := "/hosts/" + host
 	fmt.Println(path)
 	return nil
 }
