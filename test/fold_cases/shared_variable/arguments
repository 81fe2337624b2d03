--fold checkUp hostPath
