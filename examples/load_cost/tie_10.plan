variables
  top.x: 64 bytes, constant, copied
  top.a: 8 bytes, constant, copied
  top.b: 8 bytes, constant, copied

layouts
  env1: 72 bytes on the heap, made by top
    +0 copy of top.x
    +64 copy of top.a
  env2: 72 bytes on the heap, made by top
    +0 copy of top.x
    +64 copy of top.b

paths
  top: no environment
    top.x is local
    top.a is local
    top.b is local
  f: uses env1
    top.x at env+0
    top.a at env+64
  g: uses env2
    top.x at env+0
    top.b at env+64

estimate
  env1: 1 x 80 = 80 bytes
  env2: 1 x 80 = 80 bytes
  heap bytes: 160
  heap allocations: 2
  stack bytes: 0
  extra loads: 0
