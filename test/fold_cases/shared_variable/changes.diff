--- a/main.go
+++ b/main.go
@@ -7,33 +7,19 @@
 
 var errDown = errors.New("host is down")
 
-func checkUp(up bool) error {
+func move(from, to string, up bool) error {
 	if !up {
 		return errDown
 	}
-	return nil
-}
-
-func hostPath(name string) (string, error) {
-	if name == "" {
-		return "", fmt.Errorf("no name")
+	if from == "" {
+		return fmt.Errorf("no name")
 	}
-	return "/hosts/" + name, nil
-}
-
-func move(from, to string, up bool) error {
-	if err := checkUp(up); err != nil {
-		return err
-	}
-	source, err := hostPath(from)
-	if err != nil {
-		return err
-	}
-	target, err := hostPath(to)
-	if err != nil {
+	source := "/hosts/" + from
+	if to == "" {
 		// The source stays as it was.
-		return err
+		return fmt.Errorf("no name")
 	}
+	target := "/hosts/" + to
 	fmt.Println(source, target)
 	return nil
 }
