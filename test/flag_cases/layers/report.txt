run: expanded 6 calls, and removed it
restart: expanded 2 calls, and removed it
