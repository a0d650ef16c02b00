variables
  top.big: 4294967295 bytes, constant, copied

layouts
  env1: 4294967296 bytes on the heap, made by top
    +0 copy of top.big

paths
  top: no environment
    top.big is local
  keep: uses env1
    top.big at env+0

estimate
  env1: 18446744073709551615 x 4294967304 = 79228162661838290178925395960 bytes
  heap bytes: 79228162661838290178925395960
  heap allocations: 18446744073709551615
  stack bytes: 0
  extra loads: 0
