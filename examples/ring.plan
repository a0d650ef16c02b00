variables
  top.v0: 8 bytes, constant, lent from the frame in cell1
  top.v1: 8 bytes, constant, lent from the frame in cell2

layouts
  cell1: 8 bytes on the stack, made by top
    +0 top.v0
  cell2: 8 bytes on the stack, made by top
    +0 top.v1
  env1: 16 bytes on the stack, made by top
    +0 pointer to cell1
    +8 pointer to cell2

paths
  top: no environment
    top.v0 at cell1+0
    top.v1 at cell2+0
  leaf1: uses cell1
    top.v0 at env+0
  leaf2: uses cell2
    top.v1 at env+0
  leaf3: uses env1
    top.v0 at [env+0]+0
    top.v1 at [env+8]+0
  h1: uses env1
    calls leaf1 with [env+0]
    calls h2 with env
  h2: uses env1
    calls leaf2 with [env+8]
    calls h3 with env
  h3: uses env1
    calls leaf3 with env
    calls h1 with env

estimate
  cell1: 1 x 0 = 0 bytes
  cell2: 1 x 0 = 0 bytes
  env1: 1 x 16 = 16 bytes
  heap bytes: 0
  heap allocations: 0
  stack bytes: 16
  extra loads: 4
