#include "pool.h"
#include <stdbool.h>
#include <sys/mman.h>
#include <unistd.h>

enum { alignment = _Alignof(max_align_t) };

// A limit can be far more than the machine has, so a large one is mapped in pieces of this size.
enum { largest_piece = 16 << 20 };

// This begins each mapping, and counts as used.
struct Mapping {
  _Alignas(alignment) size_t size;
  size_t used;
  Mapping *previous;
};

// Its contents come right after it, and are aligned as malloc's are.
struct Block {
  _Alignas(alignment) size_t size;
  Block *below;       // For a spare block, the next one on its shelf.
  Block *next_shelf;  // For the top block of a shelf, the top of the next.
};

static size_t round_up(size_t size, size_t step) { return (size + step - 1) / step * step; }

static size_t whole_pages(size_t size) { return round_up(size, getpagesize()); }

static bool add_mapping(Pool *pool, size_t room) {
  size_t size = sizeof(Mapping) + room;
  if (size < pool->mapping_size) size = pool->mapping_size;
  Mapping *mapping = mmap(NULL, size, PROT_READ | PROT_WRITE, MAP_PRIVATE | MAP_ANONYMOUS, -1, 0);
  if (mapping == MAP_FAILED) return false;
#ifdef MADV_NOHUGEPAGE
  // A huge page would count in full as soon as any of it was used. This fails where there are none.
  madvise(mapping, size, MADV_NOHUGEPAGE);
#endif

  *mapping = (Mapping){.size = size, .used = sizeof(Mapping), .previous = pool->newest};
  pool->newest = mapping;
  pool->held += whole_pages(mapping->used);
  return true;
}

// Returns memory that has never been used, or NULL.
static void *cut(Pool *pool, size_t size) {
  size = round_up(size, alignment);
  bool fits = pool->newest && size <= pool->newest->size - pool->newest->used;
  if (!fits && !add_mapping(pool, size)) return NULL;

  size_t start = pool->newest->used;
  pool->newest->used += size;
  pool->held += whole_pages(start + size) - whole_pages(start);
  return (char *)pool->newest + start;
}

// Returns the link to the top block of this size, or the NULL that follows the last shelf.
static Block **shelf_for(Pool *pool, size_t size) {
  Block **shelf = &pool->shelves;
  while (*shelf && (*shelf)->size != size) shelf = &(*shelf)->next_shelf;
  return shelf;
}

Pool *pageload_pool_new(size_t limit) {
  Pool first = {.mapping_size = limit < largest_piece ? limit : largest_piece};
  Pool *pool = cut(&first, sizeof(Pool));
  if (pool) *pool = first;
  return pool;
}

void *pageload_pool_allocate(void *context, size_t size) {
  Block **shelf = shelf_for(context, size), *block = *shelf;
  if (!block) {
    block = cut(context, sizeof(Block) + size);
    if (!block) return NULL;
    block->size = size;
  } else if (block->below) {
    block->below->next_shelf = block->next_shelf;
    *shelf = block->below;
  } else {
    *shelf = block->next_shelf;
  }
  return block + 1;
}

void pageload_pool_release(void *context, void *contents) {
  Block *block = (Block *)contents - 1, **shelf = shelf_for(context, block->size);
  block->below = *shelf;
  block->next_shelf = *shelf ? (*shelf)->next_shelf : NULL;
  *shelf = block;
}

void pageload_pool_free(Pool *pool) {
  for (Mapping *mapping = pool->newest, *previous; mapping; mapping = previous) {
    previous = mapping->previous;
    munmap(mapping, mapping->size);
  }
}
