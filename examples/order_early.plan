variables
  top.a: 8 bytes, constant, copied
  top.b: 8 bytes, constant, copied

layouts
  env1: 8 bytes on the heap, made by top
    +0 copy of top.b
  env2: 8 bytes on the heap, made by top
    +0 copy of top.a
  env3: 16 bytes on the heap, made by top
    +0 pointer to env1
    +8 pointer to env2

paths
  top: no environment
    top.a is local
    top.b is local
  get_b: uses env1
    top.b at env+0
  both: uses env3
    calls get_b with [env+0]
  inner: uses env2
    calls get_a with env
  get_a: uses env2
    top.a at env+0

estimate
  env1: 1 x 16 = 16 bytes
  env2: 1 x 16 = 16 bytes
  env3: 1 x 24 = 24 bytes
  heap bytes: 56
  heap allocations: 3
  stack bytes: 0
  extra loads: 1
