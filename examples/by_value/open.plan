variables
  open.log: 8 bytes, constant, copied
  open.name: 16 bytes, constant, copied

layouts
  env1: 8 bytes by value, made by open
    +0 copy of open.log
  env2: 24 bytes on the heap, made by open
    +0 copy of open.name
    +16 value of env1

paths
  open: no environment
    open.log is local
    open.name is local
    calls note with env1
  note: uses env1
    open.log at env+0
  on_data: uses env2
    open.name at env+0
    calls note with [env+16]
  on_end: uses env1
    calls note with env

estimate
  env1: 20 x 0 = 0 bytes
  env2: 20 x 32 = 640 bytes
  heap bytes: 640
  heap allocations: 20
  stack bytes: 0
  extra loads: 700
