checkIdle: expanded 2 calls (2 folded), and removed it
