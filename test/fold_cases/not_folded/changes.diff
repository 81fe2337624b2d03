--- a/main.go
+++ b/main.go
@@ -6,29 +6,13 @@
 	"os"
 )
 
-func start(running bool) error {
+func earlySuccess(running bool) error {
+	var err error
 	if running {
-		return nil
+		err = nil
+	} else {
+		err = errors.New("can't start")
 	}
-	return errors.New("can't start")
-}
-
-func enter(path string) error {
-	if path != "" {
-		return os.Chdir(path)
-	}
-	return errors.New("no folder")
-}
-
-func checkName(name string) error {
-	if name == "" {
-		return errors.New("no name")
-	}
-	return nil
-}
-
-func earlySuccess(running bool) error {
-	err := start(running)
 	if err != nil {
 		return err
 	}
@@ -37,7 +21,12 @@
 }
 
 func mayNotFail(folder string) error {
-	err := enter(folder)
+	var err error
+	if folder != "" {
+		err = os.Chdir(folder)
+	} else {
+		err = errors.New("no folder")
+	}
 	if err != nil {
 		return err
 	}
@@ -46,7 +35,12 @@
 }
 
 func goesOn(name string) {
-	err := checkName(name)
+	var err error
+	if name == "" {
+		err = errors.New("no name")
+	} else {
+		err = nil
+	}
 	if err != nil {
 		fmt.Println(err)
 	}
