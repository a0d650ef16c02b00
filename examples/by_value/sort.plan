variables
  sort.key: 8 bytes, constant, copied
  sort.order: 4 bytes, constant, copied
  sort.limit: 4 bytes, constant, lent from the frame in cell1

layouts
  cell1: 8 bytes on the stack, made by sort
    +0 sort.limit
  env1: 8 bytes by value, made by sort
    +0 copy of sort.key
  env2: 16 bytes on the heap, made by sort
    +0 copy of sort.key
    +8 copy of sort.order

paths
  sort: no environment
    sort.key is local
    sort.order is local
    sort.limit at cell1+0
  compare: uses env1
    sort.key at env+0
  resume: uses env2
    sort.key at env+0
    sort.order at env+8
  in_range: uses cell1
    sort.limit at env+0

estimate
  cell1: 50 x 0 = 0 bytes
  env1: 50 x 0 = 0 bytes
  env2: 50 x 24 = 1200 bytes
  heap bytes: 1200
  heap allocations: 50
  stack bytes: 0
  extra loads: 0
