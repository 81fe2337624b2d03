--- a/main.go
+++ b/main.go
@@ -5,28 +5,15 @@
 	"fmt"
 )
 
-func checkIdle(leases int, force bool) error {
-	if force {
-		return nil
-	}
+func drain(leases int) error {
 	if leases > 0 {
 		return errors.New("busy")
 	}
-	return nil
-}
-
-func drain(leases int) error {
-	if err := checkIdle(leases, false); err != nil {
-		return err
-	}
 	fmt.Println("draining", leases)
 	return nil
 }
 
 func kill(leases int) error {
-	if err := checkIdle(leases, true); err != nil {
-		return err
-	}
 	fmt.Println("killing", leases)
 	return nil
 }
