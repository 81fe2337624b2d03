--fold checkIdle
