variables
  top.big: 4096 bytes, constant, copied
  top.n: 8 bytes, changing, moved into env1

layouts
  env1: 4104 bytes on the heap, made by top
    +0 copy of top.big
    +4096 top.n

paths
  top: no environment
    top.big is local
    top.n at env1+4096
  f: uses env1
    top.big at env+0
    top.n at env+4096
  g: uses env1
    top.big at env+0
    top.n at env+4096

estimate
  env1: 1000 x 4112 = 4112000 bytes
  heap bytes: 4112000
  heap allocations: 1000
  stack bytes: 0
  extra loads: 0
