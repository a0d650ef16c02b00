variables
  open.id: 4 bytes, constant, copied
  open.level: 2 bytes, constant, copied
  open.count: 8 bytes, changing, moved into env1
  open.scratch: 64 bytes, changing, lent from the frame in cell1

layouts
  cell1: 64 bytes on the stack, made by open
    +0 open.scratch
  env1: 8 bytes on the heap, made by open
    +0 open.count
  env2: 16 bytes on the heap, made by open
    +0 pointer to env1
    +8 copy of open.level
  env3: 16 bytes on the heap, made by open
    +0 pointer to env2
    +8 copy of open.id
  env4: 16 bytes on the stack, made by open
    +0 pointer to cell1
    +8 pointer to env1

paths
  open: no environment
    open.id is local
    open.level is local
    open.count at env1+0
    open.scratch at cell1+0
    calls setup with env4
  on_data: uses env3
    open.id at env+8
    calls note with [env+0]
  note: uses env2
    open.level at env+8
    calls bump with [env+0]
  bump: uses env1
    open.count at env+0
  setup: uses env4
    open.scratch at [env+0]+0
    calls bump with [env+8]

estimate
  cell1: 10 x 0 = 0 bytes
  env1: 10 x 16 = 160 bytes
  env2: 10 x 24 = 240 bytes
  env3: 10 x 24 = 240 bytes
  env4: 10 x 16 = 160 bytes
  heap bytes: 640
  heap allocations: 30
  stack bytes: 160
  extra loads: 1020
