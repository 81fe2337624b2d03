--- a/main.go
+++ b/main.go
@@ -6,22 +6,15 @@
 	"strconv"
 )
 
-func parsePort(text string) (int, error) {
+func dial(text string) error {
 	if text == "" {
-		return 0, errors.New("no port")
+		return fmt.Errorf("dial: %w", errors.New("no port"))
 	}
 	n, err := strconv.Atoi(text)
-	if err != nil {
-		return 0, err
-	}
-	return n + 8000, nil
-}
-
-func dial(text string) error {
-	port, err := parsePort(text)
 	if err != nil {
 		return fmt.Errorf("dial: %w", err)
 	}
+	port := n + 8000
 	fmt.Println(port)
 	return nil
 }
