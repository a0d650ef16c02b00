variables
  sum.total: 8 bytes, changing, lent from the frame in cell1
  sum.walk: 4 bytes, constant, not captured

layouts
  cell1: 8 bytes on the stack, made by sum
    +0 sum.total

paths
  sum: no environment
    sum.total at cell1+0
    sum.walk is local
    calls walk with cell1
    calls log with nothing
  walk: uses cell1
    sum.total at env+0
    calls walk with env
    calls pure with nothing
  pure: no environment
    calls log with nothing
  log: no environment
    calls sum with nothing

estimate
  cell1: 10 x 0 = 0 bytes
  heap bytes: 0
  heap allocations: 0
  stack bytes: 0
  extra loads: 0
