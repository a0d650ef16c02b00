variables
  bind.self: 8 bytes, constant, copied

layouts
  env1: 8 bytes by value, made by bind
    +0 copy of bind.self

paths
  bind: no environment
    bind.self is local
  method: uses env1
    bind.self at env+0

estimate
  env1: 1000 x 0 = 0 bytes
  heap bytes: 0
  heap allocations: 0
  stack bytes: 0
  extra loads: 0
