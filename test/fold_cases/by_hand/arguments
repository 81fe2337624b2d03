--fold parsePort
