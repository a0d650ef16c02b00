variables
  top.v0: 8 bytes, constant, lent from the frame in cell1
  top.v1: 8 bytes, constant, copied
  top.v2: 8 bytes, constant, copied
  top.v3: 8 bytes, constant, copied

layouts
  cell1: 8 bytes on the stack, made by top
    +0 top.v0
  env1: 16 bytes on the stack, made by top
    +0 copy of top.v1
    +8 pointer to cell1
  env2: 24 bytes on the stack, made by top
    +0 copy of top.v2
    +8 pointer to cell1
    +16 pointer to env1
  env3: 24 bytes on the stack, made by top
    +0 copy of top.v3
    +8 pointer to env1
    +16 pointer to env2

paths
  top: no environment
    top.v0 at cell1+0
    top.v1 is local
    top.v2 is local
    top.v3 is local
  h0: uses cell1
    top.v0 at env+0
  h1: uses env1
    top.v1 at env+0
    calls h0 with [env+8]
  h2: uses env2
    top.v2 at env+0
    calls h0 with [env+8]
    calls h1 with [env+16]
  h3: uses env3
    top.v3 at env+0
    calls h1 with [env+8]
    calls h2 with [env+16]

estimate
  cell1: 1 x 0 = 0 bytes
  env1: 1 x 16 = 16 bytes
  env2: 1 x 24 = 24 bytes
  env3: 1 x 24 = 24 bytes
  heap bytes: 0
  heap allocations: 0
  stack bytes: 64
  extra loads: 5
