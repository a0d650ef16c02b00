variables
  grid.flag: 1 byte, constant, copied
  grid.row: 2 bytes, constant, copied
  grid.column: 4 bytes, constant, copied
  grid.id: 8 bytes, constant, copied
  grid.tag: 1 byte, constant, copied
  grid.unit: 0 bytes, constant, copied

layouts
  env1: 8 bytes by value, made by grid
    +0 copy of grid.column
    +4 copy of grid.row
    +6 copy of grid.flag
  env2: 16 bytes on the heap, made by grid
    +0 copy of grid.id
    +8 copy of grid.tag
  env3: 0 bytes by value, made by grid
    +0 copy of grid.unit

paths
  grid: no environment
    grid.flag is local
    grid.row is local
    grid.column is local
    grid.id is local
    grid.tag is local
    grid.unit is local
  on_click: uses env1
    grid.flag at env+6
    grid.row at env+4
    grid.column at env+0
  on_close: uses env2
    grid.id at env+0
    grid.tag at env+8
  on_idle: uses env3
    grid.unit at env+0

estimate
  env1: 10 x 0 = 0 bytes
  env2: 10 x 24 = 240 bytes
  env3: 10 x 0 = 0 bytes
  heap bytes: 240
  heap allocations: 10
  stack bytes: 0
  extra loads: 0
