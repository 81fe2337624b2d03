start: expanded 1 call, and removed it
enter: expanded 1 call, and removed it
checkName: expanded 1 call, and removed it
