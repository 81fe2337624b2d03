--fold checkName hostPath
