variables
  top.x: 64 bytes, constant, boxed in cell1
  top.a: 8 bytes, constant, copied
  top.b: 8 bytes, constant, copied

layouts
  cell1: 64 bytes on the heap, made by top
    +0 top.x
  env1: 16 bytes on the heap, made by top
    +0 pointer to cell1
    +8 copy of top.a
  env2: 16 bytes on the heap, made by top
    +0 pointer to cell1
    +8 copy of top.b

paths
  top: no environment
    top.x at cell1+0
    top.a is local
    top.b is local
  f: uses env1
    top.x at [env+0]+0
    top.a at env+8
  g: uses env2
    top.x at [env+0]+0
    top.b at env+8

estimate
  cell1: 1 x 72 = 72 bytes
  env1: 1 x 24 = 24 bytes
  env2: 1 x 24 = 24 bytes
  heap bytes: 120
  heap allocations: 3
  stack bytes: 0
  extra loads: 4
