variables
  make_counter.count: 8 bytes, changing, boxed in cell1
  make_counter.step: 4 bytes, constant, copied

layouts
  cell1: 8 bytes on the heap, made by make_counter
    +0 make_counter.count
  env1: 16 bytes on the heap, made by make_counter
    +0 pointer to cell1
    +8 copy of make_counter.step

paths
  make_counter: no environment
    make_counter.count at cell1+0
    make_counter.step is local
  next: uses env1
    make_counter.count at [env+0]+0
    make_counter.step at env+8
  peek: uses cell1
    make_counter.count at env+0

estimate
  cell1: 10 x 16 = 160 bytes
  env1: 10 x 24 = 240 bytes
  heap bytes: 400
  heap allocations: 20
  stack bytes: 0
  extra loads: 500
