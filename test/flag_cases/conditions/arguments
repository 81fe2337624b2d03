evict
