parsePort
