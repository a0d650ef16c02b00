variables
  top.x: 8 bytes, changing, moved into env1
  mid.x: 4 bytes, constant, lent from the frame in cell1

layouts
  cell1: 8 bytes on the stack, made by mid
    +0 mid.x
  env1: 8 bytes on the heap, made by top
    +0 top.x

paths
  top: no environment
    top.x at env1+0
  mid: uses env1
    top.x at env+0
    mid.x at cell1+0
  early: uses env1
    top.x at env+0
  late: uses cell1
    mid.x at env+0

estimate
  cell1: 1 x 0 = 0 bytes
  env1: 1 x 16 = 16 bytes
  heap bytes: 16
  heap allocations: 1
  stack bytes: 0
  extra loads: 0
