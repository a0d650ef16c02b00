variables
  top.v0: 8 bytes, constant, copied
  top.v1: 8 bytes, constant, copied
  top.v2: 8 bytes, constant, copied

layouts
  env1: 8 bytes on the heap, made by top
    +0 copy of top.v0
  env2: 8 bytes on the heap, made by top
    +0 copy of top.v1
  env3: 16 bytes on the heap, made by top
    +0 copy of top.v0
    +8 copy of top.v1
  env4: 8 bytes on the heap, made by top
    +0 copy of top.v2
  env5: 32 bytes on the heap, made by top
    +0 pointer to env1
    +8 pointer to env2
    +16 pointer to env3
    +24 pointer to env4

paths
  top: no environment
    top.v0 is local
    top.v1 is local
    top.v2 is local
  leaf1: uses env1
    top.v0 at env+0
  leaf2: uses env2
    top.v1 at env+0
  leaf3: uses env3
    top.v0 at env+0
    top.v1 at env+8
  leaf4: uses env4
    top.v2 at env+0
  step1: uses env5
    calls leaf1 with [env+0]
  step2: uses env5
    calls leaf2 with [env+8]
  step3: uses env5
    calls leaf3 with [env+16]
  step4: uses env4
    calls leaf4 with env

estimate
  env1: 1 x 16 = 16 bytes
  env2: 1 x 16 = 16 bytes
  env3: 1 x 24 = 24 bytes
  env4: 1 x 16 = 16 bytes
  env5: 1 x 40 = 40 bytes
  heap bytes: 112
  heap allocations: 5
  stack bytes: 0
  extra loads: 3
