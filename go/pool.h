// A pool holds all of one tracker's memory. It maps that from the system, and unmaps it when the tracker
// ends. malloc won't do, since it keeps what's freed for the thread that allocated it, and Go moves
// goroutines between threads. Each thread could then come to hold a tracker's worth.
//
// A block that's released is kept for the next request of just its size. So the limit has to cover the
// most blocks that there ever were of each size, as the charges in src/config.stet do.
#include <stddef.h>

typedef struct Block Block;
typedef struct Mapping Mapping;

typedef struct {
  size_t held;          // The bytes in the pages that it has used. The tests hold this to the limit.
  size_t mapping_size;  // How much it maps at a time. A page only counts once it's used.
  Mapping *newest;      // New blocks are cut from this one.
  Block *shelves;       // The top block of the first shelf. Each shelf has the spare blocks of one size.
} Pool;

// This returns NULL if the machine is out of memory.
Pool *pageload_pool_new(size_t limit);

// These two are a pageload_Heap's allocator, whose context is a Pool.
void *pageload_pool_allocate(void *context, size_t size);
void pageload_pool_release(void *context, void *contents);

// This frees the pool, and every block that came from it.
void pageload_pool_free(Pool *pool);
