// A pool keeps the blocks that a tracker frees, and hands them back when it needs that size again.
//
// Go moves goroutines between threads, and malloc keeps a freed block for the thread that allocated
// it. Without a pool, each thread could come to hold a tracker's worth of memory.
#include <stddef.h>

typedef struct Block Block;

// The spare blocks of one size.
typedef struct {
  size_t size;
  Block *top;
} Shelf;

// A tracker's blocks come in a few sizes, and one more for each doubling of a list of panes. If there
// were no shelf left for a block, it would go back to malloc.
enum { shelf_count = 64 };

typedef struct {
  size_t held;   // The bytes that it has from malloc, whether in use or spare.
  size_t limit;  // It gives up its spare blocks before it would hold more than this.
  Shelf shelves[shelf_count];
} Pool;

// These two are a pageload_Heap's allocator, whose context is a Pool.
void *pageload_pool_allocate(void *context, size_t size);
void pageload_pool_release(void *context, void *contents);

// This also lets each shelf be used for another size.
void pageload_pool_free_spares(Pool *pool);
