mode: expanded 2 calls, and removed it
