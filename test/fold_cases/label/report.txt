total: expanded 1 call (1 folded), and removed it
