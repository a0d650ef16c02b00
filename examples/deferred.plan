variables
  page.buffer: 256 bytes, changing, moved into env1
  page.rows: 8 bytes, constant, copied

layouts
  env1: 256 bytes on the heap, made by page
    +0 page.buffer
  env2: 16 bytes on the stack, made by page
    +0 copy of page.rows
    +8 pointer to env1

paths
  page: no environment
    page.buffer at env1+0
    page.rows is local
  emit: uses env1
    page.buffer at env+0
  table: uses env2
    page.rows at env+0
  later: uses env1
    calls emit with env

estimate
  env1: 3 x 264 = 792 bytes
  env2: 3 x 16 = 48 bytes
  heap bytes: 792
  heap allocations: 3
  stack bytes: 48
  extra loads: 0
