--- a/main.go
+++ b/main.go
@@ -2,24 +2,18 @@
 
 import "fmt"
 
-func total(sizes []int) (int, bool) {
-	sum := 0
-	for _, size := range sizes {
-		if size < 0 {
-			return 0, false
-		}
-		sum += size
-	}
-	return sum, true
-}
-
 func main() {
+outer:
 	for _, disks := range [][]int{{1, 2}, {3, -1, 5}, {4}} {
-		used, ok := total(disks)
-		if !ok {
-			fmt.Println("skipped", disks)
-			continue
+		sum := 0
+		for _, size := range disks {
+			if size < 0 {
+				fmt.Println("skipped", disks)
+				continue outer
+			}
+			sum += size
 		}
+		used := sum
 		fmt.Println(used)
 	}
 }
