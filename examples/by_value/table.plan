variables
  table.sheet: 8 bytes, constant, boxed in cell1
  table.width: 4 bytes, constant, lent from the frame in cell2
  each_row.row: 8 bytes, constant, copied

layouts
  cell1: 8 bytes on the heap, made by table
    +0 table.sheet
  cell2: 8 bytes on the stack, made by table
    +0 table.width
  env1: 16 bytes on the stack, made by table
    +0 pointer to cell1
    +8 pointer to cell2
  env2: 8 bytes by value, made by each_row
    +0 copy of each_row.row

paths
  table: no environment
    table.sheet at cell1+0
    table.width at cell2+0
  each_row: uses env1
    table.sheet at [env+0]+0
    table.width at [env+8]+0
    each_row.row is local
  on_edit: uses cell1
    table.sheet at env+0
  on_pick: uses env2
    each_row.row at env+0
  draw: uses cell2
    table.width at env+0

estimate
  cell1: 1 x 16 = 16 bytes
  cell2: 1 x 0 = 0 bytes
  env1: 1 x 16 = 16 bytes
  env2: 500 x 0 = 0 bytes
  heap bytes: 16
  heap allocations: 1
  stack bytes: 16
  extra loads: 0
