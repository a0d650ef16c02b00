variables
  top.a: 4 bytes, constant, copied
  top.b: 4 bytes, constant, copied

layouts
  env1: 8 bytes on the heap, made by top
    +0 copy of top.a
    +4 copy of top.b
  env2: 8 bytes on the heap, made by outer
    +0 copy of top.a
  env3: 16 bytes on the stack, made by outer
    +0 pointer to env2
    +8 copy of top.b

paths
  top: no environment
    top.a is local
    top.b is local
  outer: uses env1
    top.a at env+0
    top.b at env+4
  helper: uses env2
    top.a at env+0
  inner: uses env3
    top.b at env+8
    calls helper with [env+0]

estimate
  env1: 2 x 16 = 32 bytes
  env2: 2 x 16 = 32 bytes
  env3: 2 x 16 = 32 bytes
  heap bytes: 64
  heap allocations: 4
  stack bytes: 32
  extra loads: 100
