say: expanded 3 calls, and removed it
