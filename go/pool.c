#include "pool.h"
#include <stdlib.h>

// Its contents come right after it, and are aligned as malloc's are.
struct Block {
  _Alignas(max_align_t) size_t size;
  Block *next_spare;
};

// What malloc adds to a block, for its own header and to round the size up.
enum { malloc_overhead = 24 };

static size_t cost_of(size_t size) { return malloc_overhead + sizeof(Block) + size; }

static Shelf *shelf_for(Pool *pool, size_t size) {
  for (Shelf *shelf = pool->shelves; shelf < pool->shelves + shelf_count; shelf++) {
    if (shelf->size == 0 && !shelf->top) shelf->size = size;
    if (shelf->size == size) return shelf;
  }
  return NULL;
}

static Block *take_spare(Shelf *shelf) {
  Block *block = shelf->top;
  shelf->top = block->next_spare;
  return block;
}

static void free_block(Pool *pool, Block *block) {
  pool->held -= cost_of(block->size);
  free(block);
}

void *pageload_pool_allocate(void *context, size_t size) {
  Pool *pool = context;
  Shelf *shelf = shelf_for(pool, size);
  if (shelf && shelf->top) return take_spare(shelf) + 1;

  if (pool->held + cost_of(size) > pool->limit) pageload_pool_free_spares(pool);
  Block *block = malloc(sizeof(Block) + size);
  if (!block) return NULL;
  block->size = size;
  pool->held += cost_of(size);
  return block + 1;
}

void pageload_pool_release(void *context, void *contents) {
  Pool *pool = context;
  Block *block = (Block *)contents - 1;
  Shelf *shelf = shelf_for(pool, block->size);
  if (shelf) {
    block->next_spare = shelf->top;
    shelf->top = block;
  } else {
    free_block(pool, block);
  }
}

void pageload_pool_free_spares(Pool *pool) {
  for (Shelf *shelf = pool->shelves; shelf < pool->shelves + shelf_count; shelf++) {
    while (shelf->top) free_block(pool, take_spare(shelf));
    shelf->size = 0;
  }
}
