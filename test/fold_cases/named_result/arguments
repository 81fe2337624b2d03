--fold checkName
