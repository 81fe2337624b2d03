checkName: expanded 2 calls (2 folded), and removed it
hostPath: expanded 1 call (1 folded), and removed it
