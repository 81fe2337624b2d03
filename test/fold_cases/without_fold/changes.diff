--- a/main.go
+++ b/main.go
@@ -6,19 +6,19 @@
 	"strconv"
 )
 
-func parsePort(text string) (int, error) {
+func dial(text string) error {
+	var port int
+	var err error
 	if text == "" {
-		return 0, errors.New("no port")
+		port, err = 0, errors.New("no port")
+	} else {
+		n, err2 := strconv.Atoi(text)
+		if err2 != nil {
+			port, err = 0, err2
+		} else {
+			port, err = n+8000, nil
+		}
 	}
-	n, err := strconv.Atoi(text)
-	if err != nil {
-		return 0, err
-	}
-	return n + 8000, nil
-}
-
-func dial(text string) error {
-	port, err := parsePort(text)
 	if err != nil {
 		return fmt.Errorf("dial: %w", err)
 	}
