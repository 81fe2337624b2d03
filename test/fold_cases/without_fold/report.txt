parsePort: expanded 1 call, and removed it
