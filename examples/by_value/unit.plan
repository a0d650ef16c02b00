variables
  top.unit: 0 bytes, changing, moved into env1

layouts
  env1: 0 bytes on the heap, made by top
    +0 top.unit

paths
  top: no environment
    top.unit at env1+0
  set: uses env1
    top.unit at env+0

estimate
  env1: 3 x 8 = 24 bytes
  heap bytes: 24
  heap allocations: 3
  stack bytes: 0
  extra loads: 0
