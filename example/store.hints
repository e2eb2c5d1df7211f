# The counters are all that browse() writes.
changes *_sold
changes store.c:*_views

align action_sold 64  # a cache line
